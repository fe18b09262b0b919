// A drive that's away counts as it was when it was cataloged, and has no part in any copy.
import file_details
import io
import tasks
import server/scenarios { run_command }
import ../report_model { copies_in, rows_under }
import ./helpers {
  blue_away, blue_is_away, both_away, has_line, mount_skull_at, save_catalog, send_blue_away,
  with_named_drives,
}

test "a drive that's away counts, in the place that's given now" with scenarios {
  with_named_drives([], () => {
    send_blue_away()
    expect tasks.sleep(50h) == :woke
    safe = "Safe: 1 record found, and none would be lost with any one truck or tent."
    result = run_command(each(blue_away, "--catalog blue.cat tent --drive red truck"))
    expect result.exit_code == 0 and result.stdout.starts_with("""
      {safe}
      {blue_is_away}

      Drives
        folder  travels in  records  only here    free
        red     truck             1          0  1.0 GB
        [blue]  tent              1          0    away

      """)

    neither = run_command(both_away)
    expect neither.exit_code == 0
      and neither.stdout.starts_with(
        "{safe}\nAway: [red], cataloged 2028-01-07 18:05 UTC.\n{blue_is_away}\n\n"
      )

    for red in ["--drive red", "--catalog red.cat"] {
      together = run_command("{red} truck --catalog blue.cat Truck")
      expect together.exit_code == 1 and together.stdout.starts_with("At risk: 1 of 1 record ")
    }
  })
}

test "the place with a plugged-in drive's catalog doesn't even lend its spelling" with scenarios {
  with_named_drives([], () => {
    send_blue_away()
    expect run_command("--catalog red.cat TENT {blue_away}") == run_command(blue_away)
  })
}

test "copies are only proposed between plugged-in drives, and the rest wait" with scenarios {
  with_named_drives([("red/rex/tooth.jpg", "tooth\n"), ("blue/trike/horn.jpg", "horns\n")], () => {
    send_blue_away()
    options = "--drive red truck --drive green jeep --catalog blue.cat tent"
    waiting = "\nPlug in to copy\n  [blue]/trike/horn.jpg  6 B\n"
    result = run_command(options)
    expect result.exit_code == 1 and result.stdout.ends_with(waiting)
    expect result.stdout.starts_with("""
      At risk: 2 of 3 records could be lost with one truck or tent.
      {blue_is_away}
      Proposed: 1 new copy, 6 B in all.
      Waiting: 1 record is only on drives that are away.

      Drives
      """)

    copies = copies_in(run_command("{options} --script").stdout)
    expect copies.map(each => (each.from, each.to, each.path)) == [(:red, :green, "rex/tooth.jpg")]

    alone = run_command(blue_away).stdout
    no_room = "No room on any drive in another place\n  red/rex/tooth.jpg  6 B\n"
    expect not alone.contains("Proposed") and alone.ends_with("{no_room}{waiting}")

    // With blue in the truck too, red can still supply the skull.
    together = run_command("--catalog blue.cat truck --drive red truck --drive green jeep")
    expect has_line(together, "Proposed: 2 new copies, 12 B in all.")
    expect together.stdout.ends_with(waiting)

    neither = run_command("--catalog red.cat truck --catalog blue.cat truck")
    expect has_line(neither, "Waiting: 3 records are only on drives that are away.")
    expect rows_under("Plug in to copy", neither.stdout).map(row => row.1)
      == ["[blue]/trike/horn.jpg", "[red]/rex/skull.jpg", "[red]/rex/tooth.jpg"]
  })
}

test "what ruled out an all-clear when a drive was cataloged still does" with scenarios {
  with_named_drives([("blue/locked.jpg", "horns\n")], () => {
    file_details.chmod("blue/locked.jpg", 0)
    mount_skull_at("blue/stick")
    io.save("blue/stick/.drive-stick", "")
    save_catalog("blue")

    // The stick has the numbers that it had, but any other disk might have them by now.
    result = run_command("{blue_away} --drive blue/stick jeep")
    expect result.exit_code == 1 and result.stdout.starts_with("""
      At risk: 0 of 1 record could be lost with one truck or tent.
      Incomplete: 1 file or folder couldn't be read, and may hold other records.
      Unaccounted for: 1 mounted disk wasn't surveyed.
      {blue_is_away}

      """)
    expect has_line(result, "[blue]/locked.jpg unreadable: access is denied")
  })
}

test "a file that's away is shortened if it begins one that's plugged in" with scenarios {
  others: List<(Str, [u8])> = [
    ("red/rex/femur.jpg", "femur\n"),
    ("blue/rex/femur.jpg", "fem"),
    ("blue/rex/jaw.jpg", ""),
  ]

  with_named_drives(others, () => {
    file_details.make_symlink("../../red/rex/skull.jpg", "blue/rex/link.jpg")
    save_catalog("red")
    save_catalog("blue")
    result = run_command(blue_away)
    expect result.exit_code == 1 and result.stdout.starts_with("""
      At risk: 1 of 2 records could be lost with one truck or tent.
      Unaccounted for: 1 link leads to nothing that was surveyed.
      Unaccounted for: 1 file is empty.
      {blue_is_away}
      No room: 1 record, 6 B in all, would still be at risk.

      """)
    expect has_line(result, "[blue]/rex/femur.jpg shortened: 3 of the 6 bytes of red/rex/femur.jpg")

    // With the whole file away, the stump is a record of its own.
    for options in [both_away, "--catalog red.cat truck --drive blue tent"] {
      expect run_command(options).stdout.starts_with("At risk: 2 of 3 records ")
    }
  })
}

test "a file that's away is shortened wherever it's cut, but not if its last byte differs"
    with scenarios {
  whole = List.filled_by(70_000, at => u8(at % 251))
  size = each(1, 2, 3, 4095, 4096, 65_537, 69_999)
  var other = copy whole[..size]
  other[size - 1] ^= 1
  with_named_drives([("red/a", whole), ("blue/cut", whole[..size]), ("blue/b", other)], () => {
    send_blue_away()
    result = run_command(blue_away)
    expect result.stdout.starts_with("At risk: 2 of 3 records ")
    expect has_line(
      result,
      "[blue]/cut shortened: {size.with_commas()} of the 70,000 bytes of red/a",
    )
  })
}

test "a file that was shortened when it was cataloged still is" with scenarios {
  with_named_drives([("blue/rex/cut.jpg", "sku")], () => {
    send_blue_away()
    line = "[blue]/rex/cut.jpg shortened: 3 of the 6 bytes of [blue]/rex/skull.jpg"
    expect has_line(run_command(both_away), line)
  })
}
