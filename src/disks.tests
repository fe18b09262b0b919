import system { FakeDisk }
import unix { DiskSpace }

with Fs, Disk, FileInfo, FileControl = FakeDisk.new()

fn red() -> Drive {
  io.make_folders("red")
  examine("red", "red", "truck")
}

test "the room is what's available to anyone, and not what's free to root" {
  drive = red()
  FileInfo.disk_space.answer_next(:ok(DiskSpace {
    total: 900,
    free: 500,
    available: 400,
    files: 9,
    files_free: 3,
  }))

  expect measure(drive, "red").room == :free(Space { bytes: 400, files: 3, block_size: 4096 })
}

test "a file system that doesn't count its files, such as exFAT, has no limit on them" {
  drive = red()
  FileInfo.disk_space.answer_next(:ok(DiskSpace {
    total: 900,
    free: 400,
    available: 400,
    files: 0,
    files_free: 0,
  }))

  expect measure(drive, "red").room is :free(Space { files: none, .. })
}

test "the room is unknown if the system doesn't say" {
  drive = red()
  silent = DiskSpace { total: 0, free: 0, available: 0, files: 0, files_free: 0 }
  FileInfo.disk_space.answer_next(each(:ok(silent), :failed(:other)))
  expect measure(drive, "red").room == :unknown
}

test "the room is unknown if the drive has gone, or another disk has taken its place" {
  drive = red()
  if each(true, false) { io.remove("red") } else { Fs.mount("red") }
  expect measure(drive, "red").room == :unknown
}
