import file_details
import io
import system { FakeDisk }
import ./disks
import ./recall { PlacedCatalog, catalog_of, recall }
import ./samples { drives_in, file_on }

fn two_drives() -> FakeDisk {
  var disk = FakeDisk.new()
  for path in ["drive-0/rex/a", "drive-1/rex/a"] { disk.write_file(path, "the whole skull") }
  disk.write_file("drive-1/rex/cut", "the whole")
  disk
}

with Fs, Disk, FileInfo, FileControl = two_drives()

// This asks the disk, so call it before any call is set to fail.
fn truck_and_tent() -> List<Drive> {
  disk = (io.stat("drive-0") else panic("it was made")).device
  drives_in(["truck", "tent"]).map(drive => Drive { ..drive, disk })
}

// The disk fails the survey's calls that have these numbers.
fn survey_both(failing_calls: [Int], recalled: Recalled = Recalled {}) -> Survey {
  drives = truck_and_tent()
  Fs.failing_calls = failing_calls
  take_survey(drives, ["drive-0", "drive-1"], recalled)
}

test "whichever call of the disk fails, the file that it was for is listed and not counted" {
  failing = each(0..100)
  found = survey_both([failing]) catch io.Error(e) {
    expect e.path is "drive-0" | "drive-1"
    return
  }

  // Every file is accounted for exactly once, by itself or by its folder.
  counted = found.records.flat_map(record => record.files)
  for (drive, path) in [(0, "rex/a"), (1, "rex/a"), (1, "rex/cut")] {
    times_counted = counted.count(file => file.drive == drive and file.path == path)
    times_listed =
      found.uncounted.count(each => each.drive == drive and path.starts_with(each.path))
    expect times_counted + times_listed == 1
  }

  expect found.records.map(record => record.contents.size) == [15]
  if found.unreadable_count() == 0 { expect found.at_risk().is_empty() }

  // The last run gets through with no failure, so every call has been tried.
  if failing == 99 { expect Fs.failing_calls.size == 1 }
}

test "whichever call fails for the only whole file, its beginning doesn't take its place" {
  io.remove("drive-1/rex/a")
  failing = each(0..100)
  found = survey_both([failing]) catch io.Error(_) { return }

  // If its folder couldn't be listed, nothing is known of it.
  if not found.uncounted.any(each => each.drive == 0 and each.path is "rex" | "rex/") {
    expect found.records.all(record => record.contents.size == 15)
  }

  // The last run gets through with no failure, so every call has been tried.
  if failing == 99 { expect Fs.failing_calls.size == 1 }
}

test "a read that fails or ends early doesn't make a copy" {
  Disk.read_at_yielding.answer_next(each(:failed(:other), :ok(0)))
  found = survey_both([])
  expect found.uncounted[0] is Uncounted { drive: 0, path: "rex/a", reason: :unreadable(_) }
  expect found.records.size == 1 and found.at_risk().size == 1
}

test "whichever call of the disk fails, a stray link rules out an all-clear" {
  file_details.make_symlink("gone", "drive-1/rex/link")
  failing = each(0..100)
  found = survey_both([failing]) catch _ { return }
  expect not found.is_safe()

  // The last run gets through with no failure, so every call has been tried.
  if failing == 99 {
    expect Fs.failing_calls.size == 1 and found.stray_link_count() == 1
  }
}

test "whichever call of the disk fails, a gone record rules out an all-clear" {
  drives = truck_and_tent()

  // Only a second read can show that the skull doesn't begin with this.
  Fs.write_file("drive-0/rex/b", "the whole jaw")
  catalog = catalog_of(take_survey(drives[..1], ["drive-0"]), "red", Moment.epoch())
  io.remove("drive-0/rex/b")
  recalled = recall(drives, ["red", "blue"], [PlacedCatalog { catalog, place: "truck" }])
  failing = each(0..100)
  found = survey_both([failing], recalled) catch io.Error(_) { return }
  expect not found.is_safe() and found.gone.any(record => record.files[0].path == "rex/b")

  // The last run gets through with no failure, so every call has been tried.
  if failing == 99 { expect Fs.failing_calls.size == 1 and found.gone.size == 1 }
}

// With more drives than cores, a drive may wait hours for its turn.
test "a drive that's unplugged before its turn isn't taken for an empty one" {
  io.make_folders("drive-2")
  folders: List<Path> = ["drive-0", "drive-1", "drive-2"]
  drives = folders.map(folder => disks.examine(folder, "{folder}", "{folder}"))

  // Its mount point is left, as an empty folder on another disk.
  Fs.mount("drive-2")
  expect take_survey(drives, folders) fails scan.Unplugged { folder: "drive-2" }
}

test "a record at risk waits only if no plugged-in drive holds it" {
  drives = drives_in(["truck"]) + ["truck", "tent"].map(at => Drive.away(at, at, Moment.epoch()))
  held = [(0, "skull"), (1, "skull"), (1, "horn"), (1, "tooth"), (2, "tooth")]
  files = held.map(((drive, photo)) => file_on(drive, photo, photo))
  found = Survey { drives, records: records.match_by_contents(files), uncounted: [] }
  expect found.to_copy().map(record => record.files[0].path) == ["skull"]
  expect found.waiting().map(record => record.files[0].path) == ["horn"]
}
