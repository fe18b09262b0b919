// An unreadable or shortened file is never a backup.
import file_details
import server/scenarios { run_command }
import ./helpers { both, has_line, is_all_clear, with_drives, with_safe_skull }

test "an unreadable file or folder isn't a backup" with scenarios {
  with_drives([("red/rex/a", "skull"), ("blue/rex/a", "skull")], () => {
    shown = each("blue/rex/a", "blue/rex/")
    file_details.chmod(if shown.ends_with("/") { "blue/rex" } else { "blue/rex/a" }, 0)
    result = run_command(both)
    expect result.exit_code == 1 and has_line(result, "truck 0 1 5 B 1")
    expect has_line(result, "{shown} unreadable: access is denied")
  })
}

test "there's no all-clear while something is unreadable" with scenarios {
  with_drives([("red/a", "skull"), ("blue/a", "skull"), ("blue/b", "femur")], () => {
    file_details.chmod("blue/b", 0)
    result = run_command(both)
    expect result.exit_code == 1 and result.stdout.starts_with("At risk: 0 of 1 record ")
    expect has_line(
      result,
      "Incomplete: 1 file or folder couldn't be read, and may hold other records.",
    )
  })
}

test "shortened files aren't backups, even of each other" with scenarios {
  files: List<(Str, [u8])> = [
    ("red/rex/skull.jpg", "the whole skull"),
    ("red/rex/half.jpg", "the whole"),
    ("blue/rex/IMG_1.jpg", "the whole"),
    ("blue/rex/IMG_2.jpg", "t"),
    ("blue/rex/skull.jpg", ""),
  ]

  with_drives(files, () => {
    result = run_command(both)
    expect result.stdout.starts_with("At risk: 1 of 1 record ")
    expect has_line(result, "red/rex/half.jpg shortened: 9 of the 15 bytes of red/rex/skull.jpg")
    expect has_line(result, "blue/rex/IMG_1.jpg shortened: 9 of the 15 bytes of red/rex/skull.jpg")
    expect has_line(result, "blue/rex/IMG_2.jpg shortened: 1 of the 15 bytes of red/rex/skull.jpg")
    expect has_line(result, "blue/rex/skull.jpg empty")
  })
}

test "a file is shortened wherever it's cut, but not if its last byte differs" with scenarios {
  whole = List.filled_by(200_000, at => u8(at % 251))
  size = each(1, 2, 3, 4095, 4096, 65_536, 65_537, 131_071, 199_999)
  var other = copy whole[..size]
  other[size - 1] ^= 1
  with_drives([("red/whole", whole), ("blue/cut", whole[..size]), ("blue/other", other)], () => {
    result = run_command(both)
    expect result.stdout.starts_with("At risk: 2 of 2 records ")
    expect has_line(
      result,
      "blue/cut shortened: {size.with_commas()} of the 200,000 bytes of red/whole",
    )
  })
}

test "a file that happens to begin an unrelated one is shortened, and isn't copied" with scenarios {
  counts: List<(Str, [u8])> = [
    ("red/trike/count.txt", "120"),
    ("blue/trike/count.txt", "120"),
    ("red/rex/count.txt", "12"),
  ]

  with_safe_skull(counts, () => {
    result = run_command(both)
    expect is_all_clear(result, "2 records") and not result.stdout.contains("Proposed")
    expect has_line(result, "red/rex/count.txt shortened: 2 of the 3 bytes of red/trike/count.txt")
  })
}
