// The proposed copies fit their drives, replace nothing, and protect their records.
import file_details
import io
import server/scenarios { main_host, run_command }
import ../report_model { Camp, Color, copies_in, rows_under }
import ./helpers { both, has_line, make_copy, with_camp, with_drives }

test "only what fits is proposed, and the rest is listed" with scenarios {
  with_drives([("red/rex/big", "b".repeat(90_000)), ("red/rex/small", "s".repeat(9000))], () => {
    main_host().edit_disk(disk => { disk.free_bytes = 100_000 })
    result = run_command(both)
    expect has_line(result, "No room: 1 record, 90.0 kB in all, would still be at risk.")
    expect result.stdout.ends_with("""
      Proposed copies
        from red (truck) into blue/real-copies-1 (tent)
          rex/small  9.0 kB

      No room on any drive in another place
        red/rex/big  90.0 kB

      """)
  })
}

test "nothing is proposed for a drive that can't be written" with scenarios {
  with_drives([("red/rex/a", "skull")], () => {
    file_details.chmod("blue", 0o555)
    result = run_command(both)
    expect has_line(result, "blue tent 0 0 read-only") and not result.stdout.contains("Proposed")
  })
}

test "copies go into folders whose names are free" with scenarios {
  files: List<(Str, [u8])> = [
    ("red/rex/a", "skull"),
    ("green/rex/a", "femur"),
    ("blue/Real-Copies-1/rex/a", "sk"),
  ]

  with_drives(files, () => {
    file_details.make_symlink("../red", "blue/real-copies-2")
    result = run_command("{both} -d green truck")
    expect has_line(result, "from red (truck) into blue/real-copies-3 (tent)")
    expect has_line(result, "from green (truck) into blue/real-copies-4 (tent)")
  })
}

test "the script makes the report's copies, and then only what had no room is at risk" (
  camp: Camp,
  free_blocks: u8,
) with scenarios {
  with_camp(camp, options => {
    free_bytes = Int(free_blocks) % 32 * 4096
    main_host().edit_disk(disk => { disk.free_bytes = free_bytes })
    report = run_command(options).stdout
    script = run_command("{options} --script").stdout
    expect script.starts_with("#!/bin/sh\n# {report.lines()[0]}\n")

    copies = copies_in(script)
    expect copies.all(each => each.folder is not none)
    expect rows_under("Proposed copies", report) == copies.map(each => {
      (from, to) = (camp.places[Int(each.from)], camp.places[Int(each.to)])
      ("from {each.from} ({from}) into {each.into()} ({to})", each.path)
    })

    copied = copies.map(each => camp.photo_at("{each.from}/{each.path}"))
    expect copies.map(each => each.size) == copied.map(photo => "{photo.size}")
    left = rows_under("No room on any drive in another place", report)
      .map(((_, path)) => camp.photo_at(path))
    expect (copied + left).map(photo => photo.name).sorted()
      == camp.at_risk().map(photo => photo.name).sorted()

    // What each drive really gains, in blocks of a file or a folder, fits.
    main_host().edit_disk(disk => { disk.free_bytes = 1_000_000_000 })
    for each in copies {
      expect each.disk == "{(io.stat("./{each.to}") else panic("it's a drive")).device}"
      _ = make_copy(each)
    }

    for color in Color.all {
      gained =
        io.walk("./{color}", _ => true).filter(entry => entry.name.starts_with("real-copies-"))
      expect gained.sum(entry => max(entry.stat.size, 1).round_up(4096)) <= free_bytes
    }

    after = run_command(options)
    still_at_risk =
      rows_under("Records at risk", after.stdout).map(((_, path)) => camp.photo_at(path))
    expect Set.of(still_at_risk) == Set.of(left)
    expect (after.exit_code == 0) == (left.is_empty() and not camp.files.is_empty())
  })
}
