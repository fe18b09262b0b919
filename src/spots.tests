import system { FakeDisk }
import ./disks

with Fs, Disk, FileInfo, FileControl = FakeDisk.new()

fn can_land(path: Str, folder: Path = "blue") -> Bool {
  can_create_file(path, look_along([path], disks.examine(folder, "blue", "tent"), folder).spots)
}

test "a free path can be used, whether or not its folders are there" {
  Fs.write_file("blue/rex/skull.jpg", "skull")
  expect can_land(each("map.jpg", "rex/tooth.jpg", "rex/june/day2/jaw.jpg", "trike/horn.jpg"))

  // This file system tells capitals apart.
  expect can_land(each("rex/SKULL.jpg", "Rex/skull.jpg"))
}

test "a path can't be used if it's taken, or leads through anything but the drive's folders" {
  Fs.write_file("blue/rex/skull.jpg", "skull")
  Fs.write_file("blue/rex/empty.jpg", "")
  io.make_folders("blue/rex/stick")
  Fs.mount("blue/rex/stick")
  file_details.make_symlink("rex", "blue/alias")
  file_details.make_symlink("nowhere", "blue/stray")
  taken = each("rex/skull.jpg", "rex/empty.jpg", "rex/stick", "alias", "stray")
  expect not can_land("{taken}{each("", "/a", "/june/a")}")
  expect not can_land("rex")
}

test "each folder has to be listable, and the last one writable" {
  io.make_folders("blue/rex/june")
  file_details.chmod("blue/rex", 0o555)
  expect can_land("rex/june/a") and not can_land("rex/a") and not can_land("rex/july/a")
  file_details.chmod("blue/rex", 0o333)
  expect not can_land("rex/june/a") and not can_land("rex/a")
}

test "a path can't be used if it would be in the trash on its new drive" {
  io.make_folders(each("home/.local/share", "home/.local/share/Trash"))
  expect not can_land("Trash/a", "home/.local/share")
  expect not can_land("share/Trash/a", "home/.local")
  expect can_land("Trash/a", "home")
}

test "no path can be used on a drive that has been unplugged" {
  io.make_folders("blue")
  drive = disks.examine("blue", "blue", "tent")
  Fs.mount("blue")
  expect not can_create_file("a", look_along(["a"], drive, "blue").spots)
}

test "whichever call of the disk fails, a path that's taken can't be used" {
  Fs.write_file("blue/rex/skull.jpg", "skull")
  drive = disks.examine("blue", "blue", "tent")
  failing = each(0..30)
  Fs.failing_calls = [failing]
  found = look_along(["rex/skull.jpg"], drive, "blue") catch io.Error(_) { return }
  expect not can_create_file("rex/skull.jpg", found.spots)

  // The last run gets through with no failure, so every call has been tried.
  if failing == 29 { expect Fs.failing_calls.size == 1 }
}

test "whichever call of the disk fails, a path can't be used unless its companion was seen" {
  Fs.write_file("blue/rex/finds.db", "femur")
  drive = disks.examine("blue", "blue", "tent")
  failing = each(0..40)
  Fs.failing_calls = [failing]
  found = look_along(["rex/finds.db-wal"], drive, "blue") catch io.Error(_) { return }
  expect not can_create_file("rex/finds.db-wal", found.spots)
    or found.companions == ["rex/finds.db"]

  // The last run gets through with no failure, so every call has been tried.
  if failing == 39 { expect Fs.failing_calls.size == 1 }
}

test "the drive says whether a folder in other capitals holds a companion" {
  ignores_case = each(true, false)
  Fs.ignores_case = ignores_case
  Fs.write_file("blue/Rex/finds.db", "femur")
  found = look_along(["rex/finds.db-wal"], disks.examine("blue", "blue", "tent"), "blue")
  expect found.companions.has("rex/finds.db") == ignores_case
}
