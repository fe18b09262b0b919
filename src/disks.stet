// Asks the system about the disks that the drives' folders are on.
import file_details
import io
import system
import unix { FileInfo }
import ./drives { Drive }
import ./ledger { BlockSize, Room, Space, Target }

pub type NotSeparate = overlapping(Text, Text) | same_disk(Text, Text)
pub data EmptyDrive { folder: Text }

pub fn examine(folder: Path, name: Str, place: Str) -> Drive {
  claim if succeeds {
    result.folder == name
      and result.place == place
      and not result.is_away()
      and any file_details.metadata_of(_) returned metadata {
        result.disk == metadata.device and result.inode == metadata.inode
      }
  }

  metadata = file_details.metadata_of(io.Folder.open_to_read(folder))
  Drive { folder: name, place, disk: metadata.device, inode: metadata.inode }
}

// A drive that can't be measured gets no copies, but doesn't spoil the survey of what's on it.
pub fn measure(drive: Drive, folder: Path) -> Target {
  claim result.drive == drive and result.room is not :away

  // The room is what the system said was available at this folder, once it was found writable.
  claim if result.room is :free(space) {
    FileInfo.check_access(folder, :write) returned :done
      and any FileInfo.disk_space(path) returned answer {
        path == folder
          and answer is :ok(measured)
          and space.bytes == measured.available
          and (measured.files == 0 or space.files == measured.files_free)
      }
  }

  claim if result.room is :free(space) {
    io.list_names(folder) returned result.names
      and any file_details.metadata_of(_) returned metadata {
        metadata.device == drive.disk and metadata.block_size == space.block_size
      }
  }

  {
    Target { drive, room: room_in(drive, folder), names: io.list_names(folder) }
  } catch _ {
    Target { drive, room: :unknown }
  }
}

fn room_in(drive: Drive, folder: Path) -> Room {
  // The drive may have been unplugged since it was read.
  metadata = file_details.metadata_of(io.Folder.open_to_read(folder))
  if metadata.device != drive.disk { return :unknown }
  match FileInfo.check_access(folder, :write) {
    :done => {}
    :failed(:denied | :read_only) => return :read_only
    :failed(_) | :unsupported => return :unknown
  }

  :ok(space) = FileInfo.disk_space(folder) else return :unknown
  if space.total == 0 { return :unknown }  // The file system doesn't say.

  // `available` leaves out the blocks that are kept for root.
  bytes = Size.of(space.available) else return :unknown
  block_size = BlockSize.of(metadata.block_size) else return :unknown
  files: Int? = if space.files == 0 { none } else { space.files_free }
  :free(Space { bytes, files, block_size })
}

pub spec fn are_on_separate_disks(drives: [Drive]) -> Bool {
  every at, drive in drives {
    every other in drives[..at] { other.disk != drive.disk }
  }
}

// Two folders on one disk would pass for two copies. The usual cause is a drive that isn't plugged
// in, whose mount point is then just a folder on the laptop.
pub fn check_separate(drives: [Drive], folders: [Path], may_share_a_disk: Bool) {
  claim if succeeds and not may_share_a_disk { are_on_separate_disks(drives) }
  claim if are_on_separate_disks(drives) { succeeds }

  for at, drive in drives {
    for earlier, other in drives[..at] {
      if drive.disk != other.disk { continue }
      if io.is_within(folders[at], folders[earlier])
          or io.is_within(folders[earlier], folders[at]) {
        fail NotSeparate.overlapping(other.folder, drive.folder)
      }

      if not may_share_a_disk { fail NotSeparate.same_disk(other.folder, drive.folder) }
    }
  }
}

pub NotSeparate is Shown {
  fn text(self) -> LogLine {
    match self {
      :overlapping(a, b) => "{a} and {b} are the same folder, or one is inside the other"
      :same_disk(a, b) =>
        "{a} and {b} are on one disk. Is each drive mounted? For a trial, add --pretend-separate"
    }
  }
}

pub spec fn has_shown_a_name(folder: Path) -> Bool {
  any io.Folder.open_to_read(path) returned opened {
    path == folder and any io.Folder.list_names(listed, _) returned names {
      identical(listed, opened) and names.size > 0
    }
  }
}

// A drive that isn't plugged in may leave a bare mount point, which would pass for a drive with no
// records. They're all listed first, since a folder that can't be listed is the surer fault.
pub fn check_plugged_in(drives: [Drive], folders: [Path]) {
  claim if succeeds {
    every folder in folders { has_shown_a_name(folder) }
  }

  claim if fails EmptyDrive(_) {
    any io.Folder.list_names(_, _) returned names { names.size == 0 }
  }

  var first_empty: Size? = none
  for at, folder in folders {
    names = io.Folder.open_to_read(folder).list_names()
    if names.is_empty() and first_empty is none { first_empty = at }
  }

  if first_empty is some(at) { fail EmptyDrive { folder: drives[at].folder } }
}

pub EmptyDrive is Shown {
  fn text(self) -> LogLine {
    name = system.unquoted_line(@folder)
    "{name} is empty. Is the drive plugged in? If it's a new drive, make a folder on it first."
  }
}
