// Asks the system about the disks that the drives' folders are on.
import file_details
import io
import ./drives { Drive }

pub type NotSeparate = overlapping(Text, Text) | same_disk(Text, Text)

pub fn examine(folder: Path, name: Str, place: Str) -> Drive {
  metadata = file_details.metadata_of(io.Folder.open_to_read(folder))
  Drive { folder: name, place, disk: metadata.device }
}

// Two folders on one disk would pass for two copies. The usual cause is a drive that isn't plugged
// in, whose mount point is then just a folder on the laptop.
pub fn check_separate(drives: [Drive], folders: [Path], may_share_a_disk: Bool) {
  for at, drive in drives {
    for earlier, other in drives[..at] {
      if drive.disk != other.disk { continue }
      if io.is_within(folders[at], folders[earlier])
          or io.is_within(folders[earlier], folders[at]) {
        fail NotSeparate.overlapping(other.folder, drive.folder)
      }

      if not may_share_a_disk { fail NotSeparate.same_disk(other.folder, drive.folder) }
    }
  }
}

pub NotSeparate is Shown {
  fn text(self) -> LogLine {
    match self {
      :overlapping(a, b) => "{a} and {b} are the same folder, or one is inside the other"
      :same_disk(a, b) =>
        "{a} and {b} are on one disk. Is each drive mounted? For a trial, add --pretend-separate"
    }
  }
}
