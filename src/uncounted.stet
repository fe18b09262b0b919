// What's on a drive, and may look like a backup, but isn't counted as one.
import ./records { File }

pub type Reason =
  | link(target: Text)           // to a file or folder that was surveyed
  | stray_link(target: Text)     // to anything else, or to nothing
  | hard_link(other_name: Text)  // to a file that's counted on an earlier drive
  | unreadable(cause: Text)      // in words, so that a catalog can hold it
  | shortened(size: Size, whole_size: Size, whole_name: Text)
  | empty
  | other_disk(disk: Int, inode: Int)  // mounted inside the drive's folder
  | housekeeping                       // a system's own folder, such as its trash
  | special                            // a pipe, a socket or a device

// `path` starts below the drive's folder, and ends with a slash if it's known to be a folder.
pub data Uncounted { drive: Size, path: Text, reason: Reason }

pub spec fn lists_file(uncounted: [Uncounted], file: File) -> Bool {
  any each in uncounted { each.drive == file.drive and each.path == file.path }
}

// Whether the last name on the path begins with a dot, as that of the marker .nomedia does.
pub spec fn is_marker(path: [u8]) -> Bool {
  any at, byte in path {
    byte == '.' and (at == 0 or path[at - 1] == '/') and not path[at..].has('/')
  }
}

pub fn Uncounted.has_hidden_name(self) -> Bool {
  claim result == is_marker(@path)

  name = @path.cut_last('/').1 else @path
  name.starts_with(".")
}
