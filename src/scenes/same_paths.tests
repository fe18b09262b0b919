// With --same-paths, a copy keeps its path where it can, and nothing else changes.
import server/scenarios { CommandResult, main_host, run_command }
import ../paths_model { Left, kept_paths, without_clashes }
import ../report_model { Color, Place, copies_in, rows_under }
import ./helpers {
  both, has_line, is_all_clear, make_copies, make_link, mount_skull_at, same_paths, send_blue_away,
  with_drives, with_named_drives,
}

test "with --same-paths, a copy goes into its specimen's own folder" with scenarios {
  with_named_drives([("red/rex/tooth.jpg", "tooth\n")], () => {
    result = run_command(same_paths)
    expect result.exit_code == 1 and result.stdout.starts_with("""
      At risk: 1 of 2 records could be lost with one truck or tent.
      Proposed: 1 new copy, 6 B in all.

      """)
    expect result.stdout.ends_with("""
      Proposed copies
        from red (truck) into blue (tent)
          rex/tooth.jpg  6 B

      """)

    expect run_command(both).stdout == result.stdout.replace("into blue", "into blue/real-copies-1")
    expect not run_command("{both} --script").stdout.contains("in_place")
    expect make_copies(same_paths) == ["blue/rex/tooth.jpg"]
    expect is_all_clear(run_command(same_paths), "2 records") and make_copies(same_paths).is_empty()
  })
}

test "copies keep their paths in both directions, at any depth" with scenarios {
  files: List<(Str, [u8])> = [
    ("red/map.jpg", "chart\n"),
    ("red/trike/june/day2/horn.jpg", "horns\n"),
    ("blue/rex/femur.jpg", "femur\n"),
  ]

  with_named_drives(files, () => {
    report = run_command(same_paths).stdout
    expect report.starts_with("At risk: 3 of 4 records") and report.ends_with("""
      Proposed copies
        from blue (tent) into red (truck)
          rex/femur.jpg  6 B
        from red (truck) into blue (tent)
          map.jpg                   6 B
          trike/june/day2/horn.jpg  6 B

      """)

    expect make_copies(same_paths)
      == ["red/rex/femur.jpg", "blue/map.jpg", "blue/trike/june/day2/horn.jpg"]
    expect is_all_clear(run_command(same_paths), "4 records")
  })
}

test "a path is kept whole, even if it begins with an old real-copies-N" with scenarios {
  with_named_drives([("red/real-copies-1/rex/claw.jpg", "claws\n")], () => {
    expect rows_under("Proposed copies", run_command(same_paths).stdout)
      == [("from red (truck) into blue (tent)", "real-copies-1/rex/claw.jpg")]
    expect make_copies(same_paths) == ["blue/real-copies-1/rex/claw.jpg"]
  })
}

test "copies keep their paths while a drive is away" with scenarios {
  with_named_drives([("red/rex/tooth.jpg", "tooth\n"), ("blue/trike/horn.jpg", "horns\n")], () => {
    send_blue_away()
    options = "--drive red truck --drive green jeep --catalog blue.cat tent --same-paths"
    report = run_command(options).stdout
    expect rows_under("Proposed copies", report)
      == [("from red (truck) into green (jeep)", "rex/tooth.jpg")]
    expect report.ends_with("\nPlug in to copy\n  [blue]/trike/horn.jpg  6 B\n")
    expect make_copies(options) == ["green/rex/tooth.jpg"]
  })
}

test "with no room, --same-paths changes nothing" with scenarios {
  with_named_drives([("red/rex/tooth.jpg", "tooth\n")], () => {
    main_host().edit_disk(disk => { disk.free_bytes = 0 })
    result = run_command(same_paths)
    expect has_line(result, "No room: 1 record, 6 B in all, would still be at risk.")
    expect result == run_command(both) and make_copies(same_paths).is_empty()
  })
}

test "a copy whose path is taken goes into a new folder, and the report says so" with scenarios {
  // That's a shortened copy, an empty one, and a photograph that's safe under another name.
  files: List<(Str, [u8])> = [
    ("red/rex/jaw.jpg", "jaws!\n"),
    ("red/rex/tooth.jpg", "tooth\n"),
    ("blue/rex/jaw.jpg", each("jaw", "", "skull\n")),
  ]

  with_named_drives(files, () => {
    expect run_command(same_paths).stdout.ends_with("""
      Proposed copies
        from red (truck) into blue (tent)
          rex/tooth.jpg  6 B
        from red (truck) into blue/real-copies-1 (tent)
          rex/jaw.jpg  6 B

      """)
    expect make_copies(same_paths) == ["blue/rex/tooth.jpg", "blue/real-copies-1/rex/jaw.jpg"]
  })
}

test "a copy doesn't follow a link or a mount off its drive" with scenarios {
  with_named_drives([("red/trike/horn.jpg", "horns\n")], () => {
    if each(true, false) {
      make_link("blue/trike", "../red/photos")
    } else {
      mount_skull_at("blue/trike")
    }

    expect make_copies(same_paths) == ["blue/real-copies-1/trike/horn.jpg"]
  })
}

test "a new folder doesn't take a name that a copy brings with it" with scenarios {
  brought = each("real-copies-1/rex/jaw.jpg", "Real-Copies-1/a", "real-copies-1")
  source = "{each("red", "green")}/{brought}"
  files: List<(Str, [u8])> = [
    ("red/rex/jaw.jpg", "jaws!\n"),
    ("blue/rex/jaw.jpg", "jaw"),
    (source, "claws\n"),
  ]

  with_named_drives(files, () => {
    expect make_copies("{same_paths} --drive green truck").sorted()
      == ["blue/{brought}", "blue/real-copies-2/rex/jaw.jpg"]
  })
}

test "of two drives' paths, kazi clashes with KAZI but kazı doesn't" with scenarios {
  (name, into) = each(("kazı", "blue"), ("kazi", "blue/real-copies-1"))
  with_named_drives([("red/{name}", "notes\n"), ("green/KAZI/a.jpg", "photo\n")], () => {
    expect make_copies("-d red truck -d green truck -d blue tent --same-paths")
      == ["blue/{name}", "{into}/KAZI/a.jpg"]
  })
}

// The report's sections, but for "Proposed copies".
fn other_sections(result: CommandResult) -> List<Text> {
  result.stdout.split_text("\n\n")
    .filter(section => not section.starts_with("Proposed copies"))
    .map(section => "{section}")
}

test "--same-paths only changes where copies land, and agrees with the model on that" (
  places: [Place; 3],
  drawn: List<Left>,
  free_blocks: u8,
) with scenarios {
  with_drives([], () => {
    made = without_clashes(drawn)
    for at, each in made {
      match each.thing {
        :photo => scenarios.write_file(each.path(), "photo {at}\n")
        :empty_file => scenarios.write_file(each.path(), "")
        :link => make_link(each.path(), "/here/red/photos")
      }
    }

    main_host().edit_disk(disk => { disk.free_bytes = Int(free_blocks) % 32 * 4096 })
    options = Color.all.map(color => "-d {color} {places[Int(color)]}").join(" ")
    (plain, same) = (run_command(options), run_command("{options} --same-paths"))
    expect same.exit_code == plain.exit_code and other_sections(same) == other_sections(plain)

    plain_copies = copies_in(run_command("{options} --script").stdout)
    copies = copies_in(run_command("{options} --same-paths --script").stdout)
    expect copies.map(each => "{each.from} {each.to} {each.path}").sorted()
      == plain_copies.map(each => "{each.from} {each.to} {each.path}").sorted()
    expect rows_under("Proposed copies", same.stdout) == copies.map(each => {
      (from, to) = (places[Int(each.from)], places[Int(each.to)])
      ("from {each.from} ({from}) into {each.into()} ({to})", each.path)
    })

    landed = make_copies("{options} --same-paths")
    expect landed.filter(path => not path.contains("real-copies")) == kept_paths(plain_copies, made)
    expect rows_under("Records at risk", run_command(options).stdout).map(row => row.1).sorted()
      == rows_under("No room on any drive in another place", same.stdout).map(row => row.1)
  })
}
