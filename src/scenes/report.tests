// What the report says as a whole, and that no name can forge a line of it.
import file_details
import io
import server/scenarios { CommandResult, run_command }
import ../report_model { Camp, rows_under }
import ./helpers {
  blue_away, blue_is_away, both, has_line, mount_skull_at, send_blue_away, with_camp, with_drives,
  with_named_drives, with_safe_skull,
}

test "the whole report" with scenarios {
  files: List<(Str, [u8])> = [
    ("red/rex/skull.jpg", "skull"),
    ("red/rex/skull again.jpg", "skull"),
    ("red/rex/tooth.jpg", "tooth"),
    ("red/trike/horn.jpg", "horn"),
    ("green/trike/IMG_7.jpg", "horn"),
    ("blue/rex/IMG_2.jpg", "tooth"),
    ("blue/trike/frill.jpg", "frill"),
  ]

  with_drives(files, () => {
    file_details.make_symlink("../../red/rex/skull.jpg", "blue/rex/skull.jpg")
    stdout = """
      At risk: 3 of 4 records could be lost with one truck or tent.
      Proposed: 3 new copies, 14 B in all.

      Drives
        folder  travels in  records  only here    free
        red     truck             3          1  1.0 GB
        green   truck             1          0  1.0 GB
        blue    tent              2          1  1.0 GB

      If one place is lost
        place  records left  records lost  size lost  specimens hit
        truck             2             2        9 B              2
        tent              3             1        5 B              1

      Each specimen's records, by their number of independent copies
        specimen  records  1 (at risk)  2  3 or more  not counted
        rex             2            1  1          0            1
        trike           2            2  0          0            0

      Records at risk
        rex
          red/rex/skull again.jpg  5 B  1 copy  only in truck
        trike
          blue/trike/frill.jpg  5 B  1 copy    only in tent
          red/trike/horn.jpg    4 B  2 copies  only in truck

      Not counted as copies
        blue/rex/skull.jpg  only a link to ../../red/rex/skull.jpg

      Proposed copies
        from blue (tent) into red/real-copies-1 (truck)
          trike/frill.jpg  5 B
        from red (truck) into blue/real-copies-1 (tent)
          rex/skull again.jpg  5 B
          trike/horn.jpg       4 B

      """

    expect run_command("-d red truck -d green truck -d blue tent")
      == CommandResult { exit_code: 1, stdout }
  })
}

test "the report says what each loss would take, and lists those records by specimen" (camp: Camp)
    with scenarios {
  with_camp(camp, options => {
    result = run_command(options)
    (at_risk, total) = (camp.at_risk().size, camp.photos().size)
    is_safe = at_risk == 0 and total > 0
    expect result.exit_code == if is_safe { 0 } else { 1 }
    expect result.stdout.starts_with("Safe: {total} record") == is_safe
    expect result.stdout.starts_with("At risk: {at_risk} of {total} record") == (at_risk > 0)
    for place in camp.places { expect has_line(result, camp.loss_row(place)) }

    listed = rows_under("Records at risk", result.stdout)
      .map(((specimen, path)) => (specimen, "{camp.photo_at(path)}"))
    expect listed.sorted() == camp.at_risk_by_specimen().sorted()
  })
}

test "what's unaccounted for is told in order: links, empty files and disks" with scenarios {
  with_safe_skull([("red/.cache/horn.jpg", "")], () => {
    mount_skull_at("red/stick")
    file_details.make_symlink("gone", "red/link")
    result = run_command(both)
    expect result.exit_code == 1 and result.stdout.starts_with("""
      At risk: 0 of 1 record could be lost with one truck or tent.
      Unaccounted for: 1 link leads to nothing that was surveyed.
      Unaccounted for: 1 file is empty.
      Unaccounted for: 1 mounted disk wasn't surveyed.

      """)
  })
}

test "there's no all-clear for drives that hold no records" with scenarios {
  with_drives([], () => {
    file_details.make_symlink("gone", "red/skull.jpg")
    result = run_command(both)
    expect result.exit_code == 1 and result.stdout.starts_with("No records were found.\n")
    expect result.stdout.lines()[1] == "Unaccounted for: 1 link leads to nothing that was surveyed."
  })
}

test "a link's name can't add lines to the report" with scenarios {
  with_drives([], () => {
    file_details.make_symlink("x", "red/a\nSafe")
    line = "red/a\u{fffd}Safe only a link to x, which leads to nothing that was surveyed"
    expect has_line(run_command(both), line)
  })
}

test "the name of a specimen or a place can't add lines to the report" with scenarios {
  with_drives([("red/a\nSafe/b", "skull")], () => {
    result = run_command("-d red 'c\nSafe' -d blue tent")
    expect has_line(result, "a\u{fffd}Safe")
    expect has_line(result, "from red (c\u{fffd}Safe) into blue/real-copies-1 (tent)")
    expect not result.stdout.lines().any(line => line.trim().starts_with("Safe"))
  })
}

test "a drive's name can't add lines to the report" with scenarios {
  with_named_drives([], () => {
    io.rename("blue/.drive-blue", "blue/.drive-a\nb")
    send_blue_away()
    expect has_line(run_command(blue_away), blue_is_away.replace("blue", "a\u{fffd}b"))
  })
}
