// An empty file rules out an all-clear, unless it's a marker.
import io
import server/scenarios { run_command }
import ../report_model { rows_under }
import ./helpers { both, has_line, is_all_clear, none_at_risk, with_safe_skull }

test "there's no all-clear when a photograph is left only as empty files" with scenarios {
  empties: List<(Str, [u8])> = [
    ("red/trike/horn.jpg", ""),
    ("blue/trike/horn.jpg", ""),
    ("red/rex/.nomedia", ""),
  ]

  with_safe_skull(empties, () => {
    result = run_command(both)
    expect result.exit_code == 1 and not result.stdout.contains("Proposed")
    expect result.stdout.starts_with("{none_at_risk}Unaccounted for: 2 files are empty.\n\n")
    for (path, _) in empties { expect has_line(result, "{path} empty") }

    io.remove("red/trike/horn.jpg")
    io.remove("blue/trike/horn.jpg")
    expect is_all_clear(run_command(both), "1 record")
  })
}

test "an empty file rules out an all-clear even once its namesake has a backup" with scenarios {
  with_safe_skull([("red/rex/tooth.jpg", "tooth"), ("blue/rex/tooth.jpg", "")], () => {
    first = run_command(both)
    expect first.stdout.starts_with("At risk: 1 of 2 records ")
    expect has_line(first, "Unaccounted for: 1 file is empty.")
    expect rows_under("Proposed copies", first.stdout)
      == [("from red (truck) into blue/real-copies-1 (tent)", "rex/tooth.jpg")]

    io.make_folders("blue/real-copies-1/rex")
    io.copy_file("red/rex/tooth.jpg", "blue/real-copies-1/rex/tooth.jpg")
    second = run_command(both)
    expect second.exit_code == 1 and second.stdout.starts_with("At risk: 0 of 2 records ")
    expect has_line(second, "Unaccounted for: 1 file is empty.")

    io.remove("blue/rex/tooth.jpg")
    expect is_all_clear(run_command(both), "2 records")
  })
}

table EmptyName | text: Str   | is_marker: Bool {
  photo         | "horn.jpg"  | false
  bare          | "horn"      | false
  dot_last      | "horn."     | false
  spaced        | " .nomedia" | false
  marker        | ".nomedia"  | true
  hidden_photo  | ".horn.jpg" | true
  dots          | "..."       | true
}

test "there's an all-clear exactly when every empty file is a marker" (
  drawn: List<(Bool, u8, EmptyName)>,
) with scenarios {
  folders: List<Text> = ["red", "blue", "red/rex", "blue/.cache", "red/.a/b", "blue/a.b/.c"]
  empties = Map.of(drawn, ((is_deep, pick, name)) => {
    ("{folders[Int(pick) % folders.size]}{if is_deep { "/day 1" } else { "" }}/{name.text}", name)
  })

  paths = empties.keys()
  with_safe_skull(paths.map(path => (path[..], "".bytes)), () => {
    result = run_command(both)
    count = empties.count((_, name) => not name.is_marker)
    expect paths.all(path => has_line(result, "{path} empty".words().list().join(" ")))
    if count == 0 {
      expect is_all_clear(result, "1 record") and not result.stdout.contains("Unaccounted")
    } else {
      files = if count == 1 { "1 file is" } else { "{count} files are" }
      expect result.exit_code == 1
      expect result.stdout.starts_with("{none_at_risk}Unaccounted for: {files} empty.\n\n")
    }
  })
}
