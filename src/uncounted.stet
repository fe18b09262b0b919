// What's on a drive, and may look like a backup, but isn't counted as one.
import ./records { Contents, File }

pub type Reason =
  | link(target: Text)           // to a file or folder that was surveyed
  | stray_link(target: Text)     // to anything else, or to nothing
  | hard_link(other_name: Text)  // to a file that's counted on an earlier drive
  | unreadable(cause: Text)      // in words, so that a catalog can hold it
  | shortened(size: Size, whole_size: Size, whole_name: Text)
  | empty
  | other_disk(disk: Int, inode: Int)  // mounted inside the drive's folder
  | housekeeping                       // a system's own folder, such as its trash
  | special                            // a pipe, a socket or a device

// `path` starts below the drive's folder, and ends with a slash if it's known to be a folder.
pub data Uncounted { drive: Size, path: Text, reason: Reason }

pub spec fn lists_file(uncounted: [Uncounted], file: File) -> Bool {
  any each in uncounted { each.drive == file.drive and each.path == file.path }
}

// Whether the last name on the path begins with a dot, as that of the marker .nomedia does.
pub spec fn is_marker(path: [u8]) -> Bool {
  any at, byte in path {
    byte == '.' and (at == 0 or path[at - 1] == '/') and not path[at..].has('/')
  }
}

pub fn Uncounted.has_hidden_name(self) -> Bool {
  claim result == is_marker(@path)

  name = @path.cut_last('/').1 else @path
  name.starts_with(".")
}

pub fn leave_out(file: File, reason: Reason) -> Uncounted {
  Uncounted { drive: file.drive, path: file.path, reason }
}

pub fn leave_all_out(files: [File], reason: Reason, edit uncounted: List<Uncounted>) {
  claim (old uncounted).is_prefix_of(uncounted)
  claim every file in files { lists_file(uncounted, file) }

  for file in files { uncounted.push(leave_out(file, reason)) }
}

// Adds the files whose contents have a reason to `uncounted`, and returns the rest.
pub fn leave_out_by_contents(
  files: [File],
  reasons: Map<Contents, Reason>,
  edit uncounted: List<Uncounted>,
) -> List<File> {
  claim (old uncounted).is_prefix_of(uncounted)
  claim every file: File {
    result.has(file) == (files.has(file) and not reasons.has(file.contents))
  }

  claim every file in files { result.has(file) or lists_file(uncounted, file) }

  var kept = List<File>()
  for file in files {
    if reasons.get(file.contents) is some(reason) {
      uncounted.push(leave_out(file, reason))
    } else {
      kept.push(file)
    }
  }

  kept
}
