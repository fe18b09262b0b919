// These tests run the real main on a simulated machine.
import file_details
import system
import server/scenarios { CommandResult, main_host, run_command, start_command }
import ./report_model { Camp, Color, Stored, copies_in, rows_under }
import ./scenes/helpers {
  blue_away, blue_is_away, both, has_line, make_copies, make_copy, mount_skull_at, same_paths,
  save_catalog, send_blue_away, with_camp, with_drives, with_named_drives, with_safe_skull,
}

test "the whole report" with scenarios {
  files: List<(Str, [u8])> = [
    ("red/rex/skull.jpg", "skull"),
    ("red/rex/skull again.jpg", "skull"),
    ("red/rex/tooth.jpg", "tooth"),
    ("red/trike/horn.jpg", "horn"),
    ("green/trike/IMG_7.jpg", "horn"),
    ("blue/rex/IMG_2.jpg", "tooth"),
    ("blue/trike/frill.jpg", "frill"),
  ]

  with_drives(files, () => {
    file_details.make_symlink("../../red/rex/skull.jpg", "blue/rex/skull.jpg")
    stdout = """
      At risk: 3 of 4 records could be lost with one truck or tent.
      Proposed: 3 new copies, 14 B in all.

      Drives
        folder  travels in  records  only here    free
        red     truck             3          1  1.0 GB
        green   truck             1          0  1.0 GB
        blue    tent              2          1  1.0 GB

      If one place is lost
        place  records left  records lost  size lost  specimens hit
        truck             2             2        9 B              2
        tent              3             1        5 B              1

      Each specimen's records, by their number of independent copies
        specimen  records  1 (at risk)  2  3 or more  not counted
        rex             2            1  1          0            1
        trike           2            2  0          0            0

      Records at risk
        rex
          red/rex/skull again.jpg  5 B  1 copy  only in truck
        trike
          blue/trike/frill.jpg  5 B  1 copy    only in tent
          red/trike/horn.jpg    4 B  2 copies  only in truck

      Not counted as copies
        blue/rex/skull.jpg  only a link to ../../red/rex/skull.jpg

      Proposed copies
        from blue (tent) into red/real-copies-1 (truck)
          trike/frill.jpg  5 B
        from red (truck) into blue/real-copies-1 (tent)
          rex/skull again.jpg  5 B
          trike/horn.jpg       4 B

      """

    expect run_command("-d red truck -d green truck -d blue tent")
      == CommandResult { exit_code: 1, stdout }
  })
}

test "what's unaccounted for is told in order: links, empty files and disks" with scenarios {
  with_safe_skull([("red/.cache/horn.jpg", "")], () => {
    mount_skull_at("red/stick")
    file_details.make_symlink("gone", "red/link")
    result = run_command(both)
    expect result.exit_code == 1 and result.stdout.starts_with("""
      At risk: 0 of 1 record could be lost with one truck or tent.
      Unaccounted for: 1 link leads to nothing that was surveyed.
      Unaccounted for: 1 file is empty.
      Unaccounted for: 1 mounted disk wasn't surveyed.

      """)
  })
}

test "there's no all-clear for drives that hold no records" with scenarios {
  with_drives([], () => {
    file_details.make_symlink("gone", "red/skull.jpg")
    result = run_command(both)
    expect result.exit_code == 1 and result.stdout.starts_with("No records were found.\n")
    expect result.stdout.lines()[1] == "Unaccounted for: 1 link leads to nothing that was surveyed."
  })
}

test "a pattern finds specimens at any depth, and a record is under each of its own"
    with scenarios {
  files: List<(Str, [u8])> = [
    ("red/june/MOR-1/map.jpg", "map"),
    ("red/MOR-2/quarry.jpg", "map"),
    ("red/june/loose.jpg", "map"),
    ("red/MOR-2/jaw.jpg", "jaw"),
    ("green/dump/IMG_1.jpg", "jaw"),
    ("blue/IMG_1.jpg", "jaw"),
    ("blue/camp.jpg", "camp"),
  ]

  with_drives(files, () => {
    result = run_command("{both} -d green jeep --specimens MOR-* --all")
    expect result.stdout.contains("""
      All records
        MOR-1
          red/june/MOR-1/map.jpg  3 B  1 copy  only in truck
        MOR-2
          red/MOR-2/jaw.jpg     3 B  3 copies  in truck and tent and jeep
          red/MOR-2/quarry.jpg  3 B  1 copy    only in truck
        (no specimen)
          blue/camp.jpg  4 B  1 copy  only in tent
      """)
    expect has_line(result, "MOR-2 2 1 0 1 0")
  })
}

test "a record in four places is among those in three or more" with scenarios {
  with_drives(
    [("red/rex/a", "skull"), ("green/a", "skull"), ("blue/a", "skull"), ("pink/a", "skull")],
    () => {
      expect has_line(run_command("{both} -d green jeep -d pink mule"), "rex 1 0 0 1 0")
    },
  )
}

test "a specimen that has only links is shown with no records" with scenarios {
  with_drives([("red/rex/empty", "")], () => {
    file_details.make_symlink("gone", "red/rex/skull.jpg")
    expect has_line(run_command(both), "rex 0 0 0 0 2")
  })
}

test "only what fits is proposed, and the rest is listed" with scenarios {
  with_drives([("red/rex/big", "b".repeat(90_000)), ("red/rex/small", "s".repeat(9000))], () => {
    main_host().edit_disk(disk => { disk.free_bytes = 100_000 })
    result = run_command(both)
    expect has_line(result, "No room: 1 record, 90.0 kB in all, would still be at risk.")
    expect result.stdout.ends_with("""
      Proposed copies
        from red (truck) into blue/real-copies-1 (tent)
          rex/small  9.0 kB

      No room on any drive in another place
        red/rex/big  90.0 kB

      """)
  })
}

test "the report says what each loss would take, and lists those records by specimen" (camp: Camp)
    with scenarios {
  with_camp(camp, options => {
    result = run_command(options)
    (at_risk, total) = (camp.at_risk().size, camp.photos().size)
    is_safe = at_risk == 0 and total > 0
    expect result.exit_code == if is_safe { 0 } else { 1 }
    expect result.stdout.starts_with("Safe: {total} record") == is_safe
    expect result.stdout.starts_with("At risk: {at_risk} of {total} record") == (at_risk > 0)
    for place in camp.places { expect has_line(result, camp.loss_row(place)) }

    listed = rows_under("Records at risk", result.stdout)
      .map(((specimen, path)) => (specimen, "{camp.photo_at(path)}"))
    expect listed.sorted() == camp.at_risk_by_specimen().sorted()
  })
}

test "the script makes the report's copies, and then only what had no room is at risk" (
  camp: Camp,
  free_blocks: u8,
) with scenarios {
  with_camp(camp, options => {
    free_bytes = Int(free_blocks) % 32 * 4096
    main_host().edit_disk(disk => { disk.free_bytes = free_bytes })
    report = run_command(options).stdout
    script = run_command("{options} --script").stdout
    expect script.starts_with("#!/bin/sh\n# {report.lines()[0]}\n")

    copies = copies_in(script)
    expect copies.all(each => each.folder is not none)
    expect rows_under("Proposed copies", report) == copies.map(each => {
      (from, to) = (camp.places[Int(each.from)], camp.places[Int(each.to)])
      ("from {each.from} ({from}) into {each.into()} ({to})", each.path)
    })

    copied = copies.map(each => camp.photo_at("{each.from}/{each.path}"))
    expect copies.map(each => each.size) == copied.map(photo => "{photo.size}")
    left = rows_under("No room on any drive in another place", report)
      .map(((_, path)) => camp.photo_at(path))
    expect (copied + left).map(photo => photo.name).sorted()
      == camp.at_risk().map(photo => photo.name).sorted()

    // What each drive really gains, in blocks of a file or a folder, fits.
    main_host().edit_disk(disk => { disk.free_bytes = 1_000_000_000 })
    for each in copies {
      expect each.disk == "{(io.stat("./{each.to}") else panic("it's a drive")).device}"
      _ = make_copy(each)
    }

    for color in Color.all {
      gained =
        io.walk("./{color}", _ => true).filter(entry => entry.name.starts_with("real-copies-"))
      expect gained.sum(entry => max(entry.stat.size, 1).round_up(4096)) <= free_bytes
    }

    after = run_command(options)
    still_at_risk =
      rows_under("Records at risk", after.stdout).map(((_, path)) => camp.photo_at(path))
    expect Set.of(still_at_risk) == Set.of(left)
    expect (after.exit_code == 0) == (left.is_empty() and not camp.files.is_empty())
  })
}

test "nothing is proposed for a drive that can't be written" with scenarios {
  with_drives([("red/rex/a", "skull")], () => {
    file_details.chmod("blue", 0o555)
    result = run_command(both)
    expect has_line(result, "blue tent 0 0 read-only") and not result.stdout.contains("Proposed")
  })
}

test "copies go into folders whose names are free" with scenarios {
  files: List<(Str, [u8])> = [
    ("red/rex/a", "skull"),
    ("green/rex/a", "femur"),
    ("blue/Real-Copies-1/rex/a", "sk"),
  ]

  with_drives(files, () => {
    file_details.make_symlink("../red", "blue/real-copies-2")
    result = run_command("{both} -d green truck")
    expect has_line(result, "from red (truck) into blue/real-copies-3 (tent)")
    expect has_line(result, "from green (truck) into blue/real-copies-4 (tent)")
  })
}

test "a link's name can't add lines to the report" with scenarios {
  with_drives([], () => {
    file_details.make_symlink("x", "red/a\nSafe")
    line = "red/a\u{fffd}Safe only a link to x, which leads to nothing that was surveyed"
    expect has_line(run_command(both), line)
  })
}

test "the name of a specimen or a place can't add lines to the report" with scenarios {
  with_drives([("red/a\nSafe/b", "skull")], () => {
    result = run_command("-d red 'c\nSafe' -d blue tent")
    expect has_line(result, "a\u{fffd}Safe")
    expect has_line(result, "from red (c\u{fffd}Safe) into blue/real-copies-1 (tent)")
    expect not result.stdout.lines().any(line => line.trim().starts_with("Safe"))
  })
}

test "mistakes in the command line" with scenarios {
  with_drives([("note", "")], () => {
    expect run_command("-d red truck -d pink tent")
      == CommandResult { exit_code: 2, stderr: "real-copies: \"pink\": no such file or folder\n" }

    refused = run_command(each("", "-d red", "-d red ' '", "-d note truck"))
    expect refused.exit_code == 2 and refused.stdout == ""
  })
}

test "an option isn't taken for a place that was left out" with scenarios {
  with_drives([("red/rex/a", "skull"), ("blue/rex/a", "skull")], () => {
    refused = run_command("-d red truck -d blue --all")
    expect refused.exit_code == 2 and refused.stdout == ""
    expect refused.stderr.contains("each drive needs a place")
  })
}

// An empty shell variable drops a word in the same way.
test "with any one word left out, drives that travel together get no all-clear" with scenarios {
  with_drives([("red/rex/a", "skull"), ("blue/rex/a", "skull")], () => {
    // The options come from the help, so that a new one is tried too.
    options = run_command("--help").stdout
      .split_in(ascii_set(" ,[]\n"))
      .filter(word => { word.starts_with("-") })

    expect options.has("--script")
    for option in options + ["--", "--specimens=rex"] {
      words = "-d red truck {option} -d blue truck {option}".words().list()
      for left_out in 0..words.size {
        result = run_command((words[..left_out] + words[left_out + 1..]).join(" "))
        expect not result.stdout.contains("Safe: ")
      }
    }
  })
}

test "lost output is reported" with scenarios {
  with_drives([], () => {
    process = start_command(both)
    process.close_output()
    expect process.wait_for_exit(1m) == 3
  })
}

test "a drive's name can't add lines to the report" with scenarios {
  with_named_drives([], () => {
    io.rename("blue/.drive-blue", "blue/.drive-a\nb")
    send_blue_away()
    expect has_line(run_command(blue_away), blue_is_away.replace("blue", "a\u{fffd}b"))
  })
}

test "a record is copied from its specimen's folder" with scenarios {
  (loose, filed, pattern) = each(
    ("DCIM/IMG_1.jpg", "MOR-7/tooth.jpg", "--specimens MOR-*"),
    ("IMG_1.jpg", "rex/tooth.jpg", ""),
  )

  with_safe_skull([("red/{loose}", "tooth\n"), ("red/{filed}", "tooth\n")], () => {
    report = run_command("{each(both, same_paths)} {pattern}").stdout
    expect report.ends_with(" (tent)\n    {filed}  6 B\n")
    expect rows_under("Proposed copies", report).size == 1
  })
}

test "a record is copied from a specimen's folder on a later drive, but not on one that's away"
    with scenarios {
  files: List<(Str, [u8])> = [
    ("red/DCIM/IMG_1.jpg", "tooth\n"),
    ("green/MOR-7/tooth.jpg", "tooth\n"),
  ]

  with_named_drives(files, () => {
    save_catalog("green")
    options = "{both} --specimens MOR-*"
    expect rows_under("Proposed copies", run_command("{options} -d green truck").stdout)
      == [("from green (truck) into blue/real-copies-1 (tent)", "MOR-7/tooth.jpg")]
    expect rows_under("Proposed copies", run_command("{options} --catalog green.cat truck").stdout)
      == [("from red (truck) into blue/real-copies-1 (tent)", "DCIM/IMG_1.jpg")]
  })
}

test "once the copies are made, no single loss leaves a copied record without its specimen" (
  drawn: Camp,
  keeps_paths: Bool,
) with scenarios {
  // Each photograph is also loose at the top of its drive.
  loose = drawn.files.map(file => Stored { ..file, folder: :top })
  camp = Camp { ..drawn, files: drawn.files + loose }
  with_camp(camp, options => {
    _ = make_copies(if keeps_paths { "{options} --same-paths" } else { options })
    for lost in camp.places {
      left = Color.all.filter(color => camp.places[Int(color)] != lost)
      if left.is_empty() { continue }
      report = run_command("{left.map(color => "-d {color} camp").join(" ")} --all").stdout
      filed = rows_under("All records", report)
        .filter(((specimen, _)) => specimen != "(no specimen)")
        .map(((_, path)) => io.read_text(system.any_path(path)))

      for photo in camp.lost_with(lost) {
        expect filed.has(photo.text()) == (camp.specimens_of(photo).size > 0)
      }
    }
  })
}
