// What the scenes share. A scene runs the real main on a simulated machine, and each file in this
// folder has those for one rule.
import io
import system
import tasks
import time
import unix { FileControl }
import server/scenarios { CommandResult, main_host, run_command }
import ../main
import ../report_model { Camp, Color, Copying, copies_in }

// Command lines.
pub const both = "-d red truck -d blue tent"
pub const blue_away = "--drive red truck --catalog blue.cat tent"
pub const both_away = "--catalog red.cat truck --catalog blue.cat tent"
pub const same_paths = "--drive red truck --drive blue tent --same-paths"

// What the program says.
pub const none_at_risk = "At risk: 0 of 1 record could be lost with one truck or tent.\n"

pub const is_empty_message =
  "is empty. Is the drive plugged in? If it's a new drive, make a folder on it first."

// The simulated clock starts in March 2027.
pub const blue_is_away = "Away: [blue], cataloged 2028-01-07 18:05 UTC."

// Runs a scene on a machine that has these files, and a disk for each of red, green and blue.
// Each has an empty folder, to show that it's plugged in.
pub fn with_drives(files: [(Str, [u8])], scene: fn()) {
  scenarios.run(main.main, autostart: false, files: files, () => {
    main_host().edit_disk(
      disk => for name in ["red", "green", "blue"] {
        disk.folders[name] = true
        disk.mount(name)
      }
    )

    for name in ["red", "green", "blue"] { io.make_folders("./{name}/photos") }
    scene()
  })
}

// Runs a scene in which red and blue both hold rex/skull.jpg, beside the other files.
pub fn with_safe_skull(others: [(Str, [u8])], scene: fn()) {
  var files: List<(Str, [u8])> = [
    ("red/rex/skull.jpg", "skull\n"),
    ("blue/rex/skull.jpg", "skull\n"),
  ]
  files.extend(others)
  with_drives(files, scene)
}

// Like `with_safe_skull`, with a name on each of the three drives, at the time in `blue_is_away`.
pub fn with_named_drives(others: [(Str, [u8])], scene: fn()) {
  with_safe_skull(others, () => {
    for color in Color.all { io.save("./{color}/.drive-{color}", "") }
    evening = time.parse("2028-01-07T18:05:40Z") else panic("it's a time")
    expect tasks.sleep(evening - Clock.now()) == :woke
    scene()
  })
}

// Runs a scene on a camp's drives, and gives it the options that name them.
pub fn with_camp(camp: Camp, scene: fn(Str)) {
  paths = List.filled_by(camp.files.size, at => camp.path(at))
  texts = camp.files.map(file => file.photo.text())
  files: List<(Str, [u8])> = List.filled_by(paths.size, at => (paths[at][..], texts[at].bytes))
  options = Color.all.map(color => "-d {color} {camp.places[Int(color)]}").join(" ")
  with_drives(files, () => scene(options))
}

// Unlike `make_symlink`, this keeps a /./ in the target, and makes the link's folder.
pub fn make_link(path: Str, target: Str) {
  (folder, some(name)) = path.cut_last('/') else panic("a link's path has a folder")
  opened = io.Folder.open_or_create(system.any_path(folder))
  expect FileControl.any_link_in(target, opened.handle, name) == :done
}

// Mounts another disk at the folder, with the same skull.jpg on it.
pub fn mount_skull_at(folder: Str) {
  io.make_folders(system.any_path(folder))
  main_host().edit_disk(disk => disk.mount(folder))
  io.save(system.any_path("{folder}/skull.jpg"), "skull\n")
}

// Saves the drive's catalog beside it, as red.cat for red.
pub fn save_catalog(drive: Str) {
  made = run_command("--make-catalog {drive}")
  expect made.exit_code == 0
  io.save("./{drive}.cat", made.stdout)
}

// Saves the catalogs of red and blue, and leaves nothing at blue's folder.
pub fn send_blue_away() {
  save_catalog("red")
  save_catalog("blue")
  for name in io.list_names("blue") { io.remove_tree("blue/{name}") }
}

// Makes the copies that the script for these options would, and returns where they landed.
pub fn make_copies(options: Str) -> List<Text> {
  copies_in(run_command("{options} --script").stdout).map(each => make_copy(each))
}

// Returns where the copy landed. It fails if that would replace something.
pub fn make_copy(copying: Copying) -> Text {
  (original, target) = ("{copying.from}/{copying.path}", "{copying.into()}/{copying.path}")
  io.make_folders(system.any_path(target.cut_last('/').0))
  io.save_new(system.any_path(target), io.read(system.any_path(original)))
  target
}

// Whether the output has this line, however its columns are padded.
pub fn has_line(result: CommandResult, line: Str) -> Bool {
  result.stdout.lines().any(each => each.words().list().join(" ") == line)
}

pub fn is_all_clear(result: CommandResult, records: Str) -> Bool {
  result.exit_code == 0 and result.stdout.starts_with("Safe: {records} found")
}

pub fn is_refused(command: Str, message: Str) -> Bool {
  result = run_command(command)
  result.exit_code == 2 and result.stdout == "" and result.stderr.contains(message)
}
