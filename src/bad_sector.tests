// Surveys of a drive that has a bad sector.
import file_details
import io
import system { FakeDisk, OpenFile }
import unix { FileInfo }
import ./disks
import ./survey { Survey, take_survey }
import ./uncounted { Reason, Uncounted }

with Fs, Disk, FileInfo, FileControl = FakeDisk.new()

// As on Linux, a read stops short of the bad sector, and one that starts there fails.
type BadSector { inode: Int, at: Int }

BadSector is Disk {
  forward open, open_like, open_to_change, open_above, save_target, draft, draft_in_turn
  forward draft_like, create_to_replace, publish, copy_range, read_at, write_at, sync, sync_yielding
  forward resize, reserve, truncate_and_reopen, size, stat_file, lock, is_locked, sync_parent
  forward unlink, keep_open, free_space, close, real_path

  fn read_at_yielding(self, f: OpenFile, at: Int, edit into: [u8]) -> Disk.read_at_yielding {
    is_bad = FileInfo.stat_of(f) is :ok(metadata) and metadata.inode == @inode
    if is_bad and at >= @at { return :failed(:other) }
    count = if is_bad { min(into.size, @at - at) } else { into.size }
    match Disk.read_at(f, at, edit into[..count]) {
      :ok(read) => :ok(read)
      :failed(reason) => :failed(reason)
    }
  }
}

const photo: List<u8> = List.filled_by(200_000, at => u8(at % 251))

// The card holds the photograph, which can only be read up to `bad_at`. The other two drives both
// hold each of `others`, named by its position.
fn survey_with_bad_sector(bad_at: Int, others: [List<u8>]) -> Survey {
  Fs.write_file("card/skull.jpg", photo)
  for name in ["red", "blue"] {
    io.make_folders("./{name}")
    for at, bytes in others { Fs.write_file("{name}/{at}", bytes) }
  }

  folders: List<Path> = ["card", "red", "blue"]
  drives = folders.map(folder => disks.examine(folder, "{folder}", "{folder}"))
  inode = (file_details.metadata("card/skull.jpg", false) else panic("it was made")).inode
  with Disk = BadSector { inode, at: bad_at } { take_survey(drives, folders) }
}

test "copies that stopped at a bad sector aren't a record with a backup" {
  found = survey_with_bad_sector(81_920, [photo[..81_920]])
  expect found.records.is_empty()
  reason: Reason = :shortened(81_920, 200_000, "card/skull.jpg")
  expect found.uncounted == [
    Uncounted { drive: 0, path: "skull.jpg", reason: :unreadable(:other) },
    Uncounted { drive: 1, path: "0", reason },
    Uncounted { drive: 2, path: "0", reason },
  ]
}
