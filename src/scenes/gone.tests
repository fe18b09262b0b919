// A record that a plugged-in drive has lost since it was cataloged rules out an all-clear.
import io
import server/scenarios { run_command }
import ../report_model { rows_under }
import ./helpers {
  both, both_away, has_line, is_all_clear, save_catalog, send_blue_away, with_named_drives,
}

test "a deleted record is gone, but not one that was renamed or has grown" with scenarios {
  others: List<(Str, [u8])> = [
    ("red/trike/horn.jpg", "horns\n"),
    ("blue/trike/horn.jpg", "horns\n"),
    ("red/log.txt", "day 1"),
    ("blue/log.txt", "day 1"),
  ]

  with_named_drives(others, () => {
    for drive in ["red", "blue"] {
      save_catalog(drive)
      io.remove("./{drive}/trike/horn.jpg")
      io.save("./{drive}/log.txt", "day 1, day 2")
    }

    io.rename("red/rex/skull.jpg", "red/rex/IMG_1.jpg")
    options = "{both} {both_away}"
    gone = "\nGone since it was cataloged\n  red/trike/horn.jpg  6 B\n\nNot counted as copies\n"
    result = run_command(options)
    expect result.exit_code == 1 and result.stdout.contains(gone)
    expect result.stdout.starts_with("""
      At risk: 0 of 2 records could be lost with one truck or tent.
      Unaccounted for: 1 record is gone.

      Drives
      """)
    expect run_command("{options} --all").stdout.contains("in truck and tent\n{gone}")
    expect run_command("{options} --script").exit_code == 1

    save_catalog("red")
    expect has_line(run_command(options), "blue/trike/horn.jpg 6 B")
    save_catalog("blue")
    expect is_all_clear(run_command(options), "2 records")
  })
}

test "a changed record isn't gone while a drive that's away holds it" with scenarios {
  with_named_drives([], () => {
    send_blue_away()
    io.save("red/rex/skull.jpg", "skulk\n")
    result = run_command("--drive red truck {both_away}")
    expect result.stdout.starts_with("At risk: 2 of 2 records ")
    expect not result.stdout.lower_ascii().contains("gone")
    expect result.stdout.ends_with("Plug in to copy\n  [blue]/rex/skull.jpg  6 B\n")

    alone = run_command("--drive red truck --catalog red.cat truck")
    expect alone.stdout.starts_with("At risk: 1 of 1 record ")
    expect has_line(alone, "Unaccounted for: 1 record is gone.")
  })
}

test "a log is gone if it has only grown on a drive that's away" with scenarios {
  with_named_drives([("red/log.txt", "day 1"), ("blue/log.txt", "day 1, day 2")], () => {
    send_blue_away()
    io.remove("red/log.txt")
    expect has_line(run_command("--drive red truck {both_away}"), "red/log.txt 5 B")
  })
}

test "records are gone from a drive that has none left" with scenarios {
  with_named_drives([("red/a/jaw.jpg", "jaw"), ("red/a/jaw 2.jpg", "jaw")], () => {
    save_catalog("red")
    io.remove_tree("red/a")
    io.save("red/rex/skull.jpg", "")
    result = run_command("--drive ./red/ truck --catalog red.cat truck")
    expect result.exit_code == 1 and result.stdout.starts_with("""
      No records were found.
      Unaccounted for: 1 file is empty.
      Unaccounted for: 2 records are gone.

      """)
    expect rows_under("Gone since it was cataloged", result.stdout).map(row => row.1)
      == ["./red/a/jaw 2.jpg", "./red/rex/skull.jpg"]
  })
}
