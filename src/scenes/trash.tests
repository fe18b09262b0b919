// Nothing in the trash, or in a folder of the system's, is a backup.
import file_details
import io
import server/scenarios { run_command }
import ./helpers { both, has_line, is_all_clear, with_drives, with_safe_skull }

// Whether each letter of a name is a capital.
type Capitals = [Bool; 25]

fn spelled(name: Str, capitals: Capitals) -> Text {
  letters = List.filled_by(name.size, at => {
    if capitals[at] { name[at..at + 1].upper_ascii() } else { name[at..at + 1].lower_ascii() }
  })

  letters.join("")
}

test "a copy in the trash isn't a backup" with scenarios {
  with_drives([("red/rex/a", "skull"), ("blue/.Trash-1000/files/a", "skull")], () => {
    result = run_command(both)
    expect has_line(result, "truck 0 1 5 B 1")
    expect has_line(result, "blue/.Trash-1000/ trash, or a folder of the system's")
  })
}

test "a copy in the recycle bin of a Windows laptop's own disk isn't a backup" with scenarios {
  with_drives([("red/rex/a", "skull"), ("blue/$Recycle.Bin/S-1-5-21/$R1.jpg", "skull")], () => {
    expect has_line(run_command(both), "truck 0 1 5 B 1")
  })
}

test "a copy in a home folder's trash, or in an old disk's recycle bin, isn't a backup"
    with scenarios {
  files: List<(Str, [u8])> = [
    ("red/rex/skull.jpg", "skull\n"),
    ("blue/home/field/.local/share/Trash/files/skull.jpg", "skull\n"),
    ("blue/old/$RECYCLE.BIN/skull.jpg", "skull\n"),
  ]

  with_drives(files, () => {
    result = run_command(both)
    expect result.exit_code == 1 and result.stdout.starts_with("At risk: 1 of 1 record ")
    for folder in ["blue/home/field/.local/share/Trash/", "blue/old/$RECYCLE.BIN/"] {
      expect has_line(result, "{folder} trash, or a folder of the system's")
    }

    io.make_folders("blue/rex/Trash")
    io.save("blue/rex/Trash/skull.jpg", "skull\n")
    expect is_all_clear(run_command(both), "1 record")
  })
}

test "a folder of the system's is skipped, but only at the top of a drive" with scenarios {
  name = each("lost+found", ".Spotlight-V100", ".fseventsd", "System Volume Information")
  with_drives([("red/rex/{name}/a", "skull"), ("blue/{name}/a", "skull")], () => {
    result = run_command(both)
    expect has_line(result, "truck 0 1 5 B 1")
    expect has_line(result, "blue/{name}/ trash, or a folder of the system's")
  })
}

// These are found on disks that ignore case. lost+found isn't, so Lost+Found is the leader's own.
test "a folder of the system's is known in any mix of capitals" (capitals: Capitals)
    with scenarios {
  names: List<Text> = [
    ".Trash",
    ".Trash-1000",
    ".Trashes",
    "$RECYCLE.BIN",
    ".Spotlight-V100",
    ".fseventsd",
    "System Volume Information",
  ]

  paths = names.map(name => "blue/{spelled(name, capitals)}/a")
  var files: List<(Str, [u8])> = [("red/Lost+Found/a", "skull")]
  for path in paths { files.push((path, "skull")) }
  with_drives(files, () => {
    result = run_command(both)
    expect has_line(result, "truck 0 1 5 B 1")
    expect result.stdout.count("trash, or a folder of the system's") == names.size
  })
}

// Steps on the way down to a file. Those that only look like trash can't add up to any.
table Descent  | path: Str                 | is_trash: Bool {
  home         | "home/field"              | false
  home_trash   | ".local/share/Trash"      | true
  trash        | ".Trash"                  | true
  trashes      | ".Trashes"                | true
  own_trash    | ".Trash-1000"             | true
  recycle_bin  | "$Recycle.Bin"            | true
  plain_trash  | "Trash"                   | false
  shared_trash | "a/share/Trash"           | false
  local_trash  | ".local/Trash"            | false
  longer_start | "my.local/share/Trash"    | false
  longer_end   | ".local/share/Trash 2"    | false
  spread_out   | ".local/share/a/Trash"    | false
  no_dash      | ".Trash1000"              | false
  not_hidden   | "old.Trash-1000"          | false
  old_bin      | "$Recycle.Bin.old"        | false
  not_at_top   | "a/.fseventsd/lost+found" | false
}

type Descents = List<(Descent, Capitals)> where it.size <= 8

test "a file is a backup exactly when no folder above it is trash" (drawn: Descents)
    with scenarios {
  folders = ["blue"] + drawn.map(((descent, capitals)) => spelled(descent.path, capitals))
  with_drives([("red/a", "skull"), ("{folders.join("/")}/a", "skull")], () => {
    result = run_command(both)
    if drawn.find_where(((descent, _)) => descent.is_trash) is some(at) {
      expect result.exit_code == 1 and result.stdout.starts_with("At risk: 1 of 1 record ")
      expect has_line(result, "{folders[..at + 2].join("/")}/ trash, or a folder of the system's")
    } else {
      expect is_all_clear(result, "1 record") and not result.stdout.contains("Not counted")
    }
  })
}

test "a home folder's trash is known wherever the drive's folder is above it" with scenarios {
  with_drives([("red/a", "skull"), ("blue/.local/share/Trash/a", "skull")], () => {
    file_details.make_symlink("blue/.local/share", "alias")
    folder = each("blue", "blue/.local", "blue/.local/share", "alias")
    result = run_command("-d red truck -d {folder} tent")
    expect result.exit_code == 1 and result.stdout.starts_with("At risk: 1 of 1 record ")
  })
}

test "a drive's own folder counts even in the trash" with scenarios {
  with_drives([("red/a", "skull"), ("blue/.Trash-1000/files/a", "skull")], () => {
    folder = each("blue/.Trash-1000", "blue/.Trash-1000/files")
    expect is_all_clear(run_command("-d red truck -d {folder} tent"), "1 record")
  })
}

test "a file that's only in the trash or lost+found doesn't spoil an all-clear" with scenarios {
  folder = each("red/.Trash-1000/", "red/lost+found/")
  with_safe_skull([("{folder}horn.jpg", "horns\n")], () => {
    result = run_command(both)
    expect is_all_clear(result, "1 record")
    expect has_line(result, "{folder} trash, or a folder of the system's")
  })
}
