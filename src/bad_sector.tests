// Surveys of a drive that has a bad sector.
import file_details
import io
import system { FakeDisk, OpenFile }
import unix { FileInfo }
import ./disks
import ./recall { PlacedCatalog, catalog_of, recall }
import ./survey { Survey, take_survey }
import ./uncounted { Reason, Uncounted }

with Fs, Disk, FileInfo, FileControl = FakeDisk.new()

// As on Linux, a read stops short of the bad sector, and one that starts there fails.
type BadSector { inode: Int, at: Int }

BadSector is Disk {
  forward open, open_like, open_to_change, open_above, save_target, draft, draft_in_turn
  forward draft_like, create_to_replace, publish, copy_range, read_at, write_at, sync, sync_yielding
  forward resize, reserve, truncate_and_reopen, size, stat_file, lock, is_locked, sync_parent
  forward unlink, keep_open, free_space, close, real_path

  fn read_at_yielding(self, f: OpenFile, at: Int, edit into: [u8]) -> Disk.read_at_yielding {
    is_bad = FileInfo.stat_of(f) is :ok(metadata) and metadata.inode == @inode
    if is_bad and at >= @at { return :failed(:other) }
    count = if is_bad { min(into.size, @at - at) } else { into.size }
    match Disk.read_at(f, at, edit into[..count]) {
      :ok(read) => :ok(read)
      :failed(reason) => :failed(reason)
    }
  }
}

const photo: List<u8> = List.filled_by(200_000, at => u8(at % 251))

// The card holds the photograph, which can only be read up to `bad_at`. The other two drives both
// hold each of `others`, named by its position.
fn survey_with_bad_sector(bad_at: Int, others: [List<u8>], given: [PlacedCatalog] = []) -> Survey {
  Fs.write_file("card/skull.jpg", photo)
  for name in ["red", "blue"] {
    io.make_folders("./{name}")
    for at, bytes in others { Fs.write_file("{name}/{at}", bytes) }
  }

  folders: List<Path> = ["card", "red", "blue"]
  drives = folders.map(folder => disks.examine(folder, "{folder}", "{folder}"))
  inode = (file_details.metadata("card/skull.jpg", false) else panic("it was made")).inode
  recalled = recall(drives, drives.map(drive => drive.folder), given)
  with Disk = BadSector { inode, at: bad_at } { take_survey(drives, folders, recalled) }
}

test "copies that stopped at a bad sector aren't a record with a backup" {
  found = survey_with_bad_sector(81_920, [photo[..81_920]])
  expect found.records.is_empty()
  reason: Reason = :shortened(81_920, 200_000, "card/skull.jpg")
  expect found.uncounted == [
    Uncounted { drive: 0, path: "skull.jpg", reason: :unreadable("{system.FsError.other}") },
    Uncounted { drive: 1, path: "0", reason },
    Uncounted { drive: 2, path: "0", reason },
  ]
}

// The catalog of a drive that held this much of the photograph.
fn catalog_with_cut(name: Str, size: Size) -> PlacedCatalog {
  Fs.write_file("then/cut", photo[..size])
  alone = take_survey([disks.examine("then", "then", "")], ["then"])
  PlacedCatalog { catalog: catalog_of(alone, name, Moment.epoch()), place: "jeep" }
}

test "a copy that stopped at a bad sector isn't a record, even on a drive that's away" {
  found = survey_with_bad_sector(81_920, [], [catalog_with_cut("green", 81_920)])
  reason: Reason = :shortened(81_920, 200_000, "card/skull.jpg")
  expect found.records.is_empty()
  expect found.uncounted[1..] == [Uncounted { drive: 3, path: "cut", reason }]
}

test "a record is gone if all that begins with it is unreadable or a stump" {
  found = survey_with_bad_sector(81_920, [photo[..81_920]], [catalog_with_cut("red", 5000)])
  expect found.gone.map(record => record.contents.size) == [5000]
}

// These are around the powers of two, where files are marked, and the photograph's end.
table Offset | size: Size {
  first      | 1
  third      | 3
  in_block   | 4095
  block      | 4096
  buffer     | 65_536
  past_it    | 65_537
  between    | 81_920
  last_mark  | 131_072
  last       | 199_999
  end        | 200_000
}

test "a file counts exactly when it doesn't begin what can be read of a longer one" {
  (bad, cut) = (each(Offset.all), each(Offset.all))

  // Beside the cut are files that only nearly begin the photograph, and that it doesn't begin.
  var others: List<List<u8>> = [photo[..cut.size]]
  for offset in Offset.all {
    var bytes = copy photo[..offset.size]
    bytes[min(cut.size, offset.size) - 1] ^= 1
    others.push(bytes)
  }

  found = survey_with_bad_sector(bad.size, others)
  for at, bytes in others {
    is_shortened = (bytes.size < photo.size and photo[..bad.size].starts_with(bytes))
      or others.any(other => bytes.size < other.size and other.starts_with(bytes))
    counted = found.records.sum(record => record.files.count(file => file.path == "{at}"))
    listed = found.uncounted.filter(each => each.path == "{at}")
    expect (counted, listed.size) == if is_shortened { (0, 2) } else { (2, 0) }
    expect listed.all(each => each.reason is :shortened(size, _, _) and size == bytes.size)
  }

  expect found.unreadable_count() == if bad == :end { 0 } else { 1 }
}
