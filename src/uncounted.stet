// What's on a drive, and may look like a backup, but isn't counted as one.
import system

pub type Reason =
  | link(target: Text)
  | unreadable(system.FsError)
  | special  // a pipe, a socket or a device

// `path` starts below the drive's folder, and ends with a slash if it's known to be a folder.
pub data Uncounted { drive: Size, path: Text, reason: Reason }
