// Asks the system where a symbolic link ends. Nothing is read through it.
import file_details
import io
import system

// `path` starts below the drive's folder, and `target` is as the link spells it. `end` is the real
// path of what it finally leads to, or none if it can't be followed to anything on the drives.
pub data Link { drive: Size, path: Text, target: Text, end: Text? }

// `real_top` is the real path of the folder `top`.
pub fn examine(drive: Size, top: io.Folder, real_top: Str, path: Str) -> Link {
  claim if succeeds { result.drive == drive and result.path == path }

  target = system.decode_file_name(file_details.link_target_in(top, path))
  Link { drive, path, target, end: follow("{real_top}/{path}") }
}

// An ordinary Path couldn't cross to another drive. The limits in package.stet deny this one if it
// ends outside them all. Whatever the failure is, nothing is known to be at the link's end.
fn follow(path: Str) -> Text? {
  io.real_path(system.any_path(path)) catch _ { none }
}
