// Walks one drive and reads every file on it. It reads through no link, and stays on the drive's
// disk.
part proofs/scan

import file_details
import io
import unix { Metadata }
import ./drives { Drive }
import ./links { Link }
import ./marks { Marks }
import ./reading { Reading }
import ./records { Contents, File }
import ./uncounted { Reason, Uncounted }

// The disk and the inode of a file that has several names.
pub type Identity = (Int, Int)

// `identity` is none if the file has only one name.
pub data Found { file: File, identity: Identity? }

pub data Unplugged { folder: Text }

pub Unplugged is Shown {
  fn text(self) -> LogLine {
    "{@folder} is no longer on the disk that it was on. Has the drive been unplugged?"
  }
}

// What a finished walk found.
pub type Scan {
  pub readonly real_top: Text,      // the real path of the drive's folder
  pub readonly folders: Set<Text>,  // those that were listed
  pub readonly found: List<Found>,
  pub readonly links: List<Link>,
  pub readonly uncounted: List<Uncounted>,
  pub readonly marks: Marks,
}
  // `went_through` searches by halves.
  claim every later in 0..@found.size {
    every earlier in 0..later { @found[earlier].file.path <= @found[later].file.path }
  }

type Walk {
  drive: Size,
  disk: Int,
  real_top: Text,
  found: List<Found> = [],
  links: List<Link> = [],
  uncounted: List<Uncounted> = [],
  marks: Marks = Map(),
  folders_to_visit: List<Text> = [],
  folders_visited: Set<Text> = Set(),
  already_read: Map<Identity, Contents> = Map(),
}

spec fn path_in(folder: [u8], name: [u8]) -> [u8] {
  if folder.size == 0 { name } else { folder + "/" + name }
}

spec fn were_listed(folders: Set<Text>) -> Bool {
  every folder in folders { io.Folder.list_names(path: folder) returned _ }
}

spec fn is_kept(path: [u8], found: [Found], links: [Link], uncounted: [Uncounted]) -> Bool {
  (any each in found { each.file.path.bytes == path })
    or (any link in links { link.path.bytes == path })
    or any each in uncounted { each.path.bytes == path or each.path.bytes == path + "/" }
}

// The system's answer is about the name itself, so a link isn't a regular file.
spec fn is_regular(found: Found, drive: Int, disk: Int?) -> Bool {
  found.file.drive == drive and any file_details.metadata_in(_, path) returned answer {
    path == found.file.path
      and answer is some(metadata)
      and metadata.kind == :file
      and metadata.device == disk
      and if metadata.links > 1 {
        found.identity == (metadata.device, metadata.inode)
      } else {
        found.identity is none
      }
  }
}

spec fn was_read(found: Found) -> Bool {
  any read_file(_, path) returned whole {
    path == found.file.path and whole.contents == found.file.contents
  }
}

spec fn were_marked(contents: Contents, marks: [u64]) -> Bool {
  any read_file(_, _) returned whole { whole.contents == contents and whole.marks == marks }
}

// A hard link has the contents that were read by another of its names.
spec fn is_name_for(found: Found, other: Found) -> Bool {
  found.identity is not none
    and found.identity == other.identity
    and found.file.contents == other.file.contents
}

// Each link that the system has shown is kept, or else is listed as unreadable.
spec fn keeps_links(links: [Link], uncounted: [Uncounted]) -> Bool {
  every file_details.metadata_in(_, path) returned answer {
    if answer is some(metadata) and metadata.kind == :link {
      (any link in links { link.path == path })
        or any each in uncounted { each.path == path and each.reason is :unreadable(_) }
    }
  }
}

// Fails only if the drive's own folder can't be listed, or is no longer on its disk. Trouble below
// it is kept in the result.
pub fn scan_drive(at: Size, drive: Drive, folder: Path) -> Scan {
  // It misses nothing. It starts at the top, and deals with each name in each folder that it lists.
  claim if succeeds { result.folders.has("") and were_listed(result.folders) }
  claim if succeeds {
    every io.Folder.list_names(_, listed) returned names {
      every name in names {
        is_kept(path_in(listed, name), result.found, result.links, result.uncounted)
          or any other in result.folders { other.bytes == path_in(listed, name) }
      }
    }
  }

  // What it lists is the drive, and not whatever has taken its place.
  claim before io.Folder.list_names(listed, _) {
    any file_details.metadata_of<io.Folder>(opened) returned metadata {
      identical(opened, listed) and metadata.device == drive.disk
    }
  }

  // Only regular files on the drive's own disk are found, and only those that were read.
  claim if succeeds {
    every each in result.found {
      is_regular(each, at, drive.disk)
        and (was_read(each)
          or any other in result.found { is_name_for(each, other) and was_read(other) })
    }
  }

  claim if succeeds {
    every contents, own in result.marks { were_marked(contents, own) }
  }

  claim if succeeds { keeps_links(result.links, result.uncounted) }

  // It may have been unplugged while it waited for its turn, leaving an empty mount point.
  top = io.Folder.open_to_read(folder)
  disk = file_details.metadata_of(top).device
  if disk != drive.disk { fail Unplugged { folder: drive.folder } }

  var walk = Walk { drive: at, disk, real_top: io.real_path(folder) }
  walk.visit_folder(top, "")
  while walk.folders_to_visit.pop() is some(path) {
    invariant walk.has_every_name()
    invariant every each in walk.found { is_regular(each, at, drive.disk) }
    invariant every each in walk.found { was_read(each) or walk.is_known(each) }
    invariant every key, contents in walk.already_read { has_read(walk.found, key, contents) }

    walk.visit_folder(top, path) catch e { walk.leave_out("{path}/", :unreadable("{e.reason}")) }
  }

  walk.found.sort_by(each => each.file.path[..])
  Walk { real_top, folders_visited, found, links, uncounted, marks, .. } = take walk
  Scan { real_top, folders: folders_visited, found, links, uncounted, marks }
}

// Whether this is the real path of a folder that was listed, or of a file that was read.
pub spec fn Scan.has_surveyed(self, real_path: [u8]) -> Bool {
  top = @real_top.bytes
  prefix = if top.ends_with("/") { top } else { top + "/" }
  real_path == top
    or (any folder in @folders { real_path == prefix + folder.bytes })
    or any each in @found { real_path == prefix + each.file.path.bytes }
}

pub fn Scan.went_through(self, real_path: Str) -> Bool {
  claim result == @has_surveyed(real_path)

  if real_path == @real_top { return true }
  path = real_path.strip_prefix("{@real_top.trim_suffix("/")}/") else return false
  at = @found.partition_point(each => each.file.path < path)
  @folders.has(path) or (@found.get(at) is some(next) and next.file.path == path)
}

// Each name is looked up by itself, since `list` drops those that a damaged disk calls missing.
fn Walk.visit_folder(edit self, top: io.Folder, folder: Str) {
  claim keeps_links(@links, @uncounted)
  claim @extends(old self)
  claim @adds_only_real_files(old self)
  claim @has_every_name()
  claim if succeeds { @folders_visited.has(folder) }
  claim every other in @folders_visited {
    (old @folders_visited).has(other) or io.Folder.list_names(path: other) returned _
  }

  names = top.list_names(folder)
  for done, name in names {
    // The prover can find the first of these by itself, but slowly.
    invariant @adds_only_real_files(old self)
    invariant every met in names[..done] { @has_met(path_in(folder, met)) }

    // The prover can find this by itself, but slowly.
    invariant keeps_links(@links, @uncounted)

    path = if folder.is_empty() { name } else { "{folder}/{name}" }
    @visit(top, path) catch e { @leave_out(path, :unreadable("{e.reason}")) }
  }

  @folders_visited.add(folder)
}

fn Walk.visit(edit self, top: io.Folder, path: Str) {
  claim @extends(old self)
  claim @adds_only_real_files(old self)
  claim if succeeds { @has_met(path) }

  metadata = file_details.metadata_in(top, path) else fail top.error(path, :missing)
  match metadata.kind {
    :folder if metadata.device != @disk =>
      @leave_out("{path}/", :other_disk(metadata.device, metadata.inode))
    :folder if is_housekeeping(@real_top, path) => @leave_out("{path}/", :housekeeping)
    :folder => @folders_to_visit.push(path)
    :file if metadata.device != @disk =>
      @leave_out(path, :other_disk(metadata.device, metadata.inode))
    :file => @visit_file(top, path, metadata)
    :link => @links.push(links.examine(@drive, top, @real_top, path))
    :pipe | :socket | :char_device | :block_device | :unknown => @leave_out(path, :special)
  }
}

// A file with several names is read once.
fn Walk.visit_file(edit self, top: io.Folder, path: Str, metadata: Metadata) {
  identity: Identity? = if metadata.links > 1 { (metadata.device, metadata.inode) } else { none }
  contents = if identity is some(key) and @already_read.get(key) is some(known) {
    known
  } else {
    whole = read_file(top, path)
    @marks[whole.contents] = whole.marks
    whole.contents
  }

  if identity is some(key) { @already_read[key] = contents }
  @found.push(Found { file: File { drive: @drive, path, contents }, identity })
}

fn read_file(top: io.Folder, path: Str) -> Reading { reading.read_whole(top.open(path)) }

// Whether a survey skips a folder at this path, below the drive whose real path is `real_top`.
pub fn is_housekeeping(real_top: Str, path: Str) -> Bool {
  is_trash(real_top, path) or is_system_folder(path)
}

// What's in the trash may be emptied at any time. This goes by the folder's real path, since the
// drive's own folder may be .local or .local/share.
fn is_trash(real_top: Str, path: Str) -> Bool {
  real_path = "{real_top}/{path}".lower_ascii()
  name = real_path.cut_last('/').1 else panic("the path has a slash")
  real_path.ends_with("/.local/share/trash")
    or name.starts_with(".trash-")
    or name is ".trash" | ".trashes" | "$recycle.bin"
}

// Systems make these at the top of a drive. Only root can read lost+found. The others are found on
// disks that ignore case.
fn is_system_folder(path: Str) -> Bool {
  path == "lost+found"
    or path.lower_ascii() is ".spotlight-v100" | ".fseventsd" | "system volume information"
}

fn Walk.leave_out(edit self, path: Str, reason: Reason) {
  @uncounted.push(Uncounted { drive: @drive, path, reason })
}
