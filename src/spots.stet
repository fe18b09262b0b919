// Asks the system what's on a drive at the paths that copies would like to keep. Each is looked up
// by its name, since only the drive's own file system knows which spellings are one name.
import file_details
import io
import unix { FileInfo }
import ./companions { family_of }
import ./drives { Drive }
import ./scan

// What's at a path. A folder is a real one that a survey goes through, and a name is only vacant if
// a survey would look at what's put there. Anything else is blocked.
pub type Spot = vacant | writable_folder | read_only_folder | blocked

// By their paths below one drive's folder. A path that isn't here can't be used.
pub type Spots = Map<Text, Spot>

// What was seen on one drive. `companions` has the paths of those that the copies would have there,
// if they kept their own.
pub data Seen { spots: Spots = Map(), companions: List<Text> = [] }

pub spec fn Seen.is_empty(self) -> Bool { @spots.is_empty() and @companions.is_empty() }

pub spec fn is_above(folder: [u8], path: [u8]) -> Bool {
  folder.size < path.size and path[..folder.size] == folder and path[folder.size] == '/'
}

// Returns the folders that a path leads through, outermost first, as a and a/b for a/b/c.
pub fn folders_of(path: Str) -> List<Text> {
  claim every folder: Text { result.has(folder) == is_above(folder, path) }

  var folders = List<Text>()
  for end, byte in path.bytes {
    if byte == '/' { folders.push(path[..end]) }
  }

  folders
}

// The system's answer is about the name itself, so a link is neither vacant nor a folder.
spec fn was_seen(path: Str, spot: Spot, drive: Drive) -> Bool {
  spot is :blocked or any file_details.metadata_in(_, asked) returned answer {
    asked == path
      and if answer is some(metadata) {
        spot != :vacant and metadata.kind == :folder and metadata.device == drive.disk
      } else {
        spot == :vacant
      }
  }
}

// Looks at each file's path, at the folders on its way, and for its companions.
pub fn look_along(paths: [Text], drive: Drive, folder: Path) -> Seen {
  claim if succeeds {
    every path, spot in result.spots { was_seen(path, spot, drive) }
  }

  var spots: Spots = Map()
  top = io.Folder.open_to_read(folder)

  // The drive may have been unplugged since it was measured.
  if file_details.metadata_of(top).device != drive.disk { return Seen {} }
  real_top = io.real_path(folder)
  for path in paths {
    for above in folders_of(path) {
      if spots.has(above) { continue }
      spots[above] = if scan.is_housekeeping(real_top, above) {
        :blocked
      } else {
        look_at(above, top, drive, folder) catch _ { :blocked }
      }
    }
  }

  for path in paths {
    if not spots.has(path) {
      spots[path] = look_at(path, top, drive, folder) catch _ { :blocked }
    }
  }

  companions = companions_of(paths.filter(path => can_create_file(path, spots)), spots, top)

  // A listing shows that these names are taken, even if a damaged disk calls one missing.
  for path in companions { spots[path] = :blocked }

  Seen { spots, companions }
}

// Returns the companions that are already there. A name that can't be looked up is taken for one.
fn companions_of(paths: [Text], spots: Spots, top: io.Folder) -> List<Text> {
  families = Set.of(paths.map(path => family_of(path)))
  var found = List<Text>()
  for folder in Set.of(paths.map(path => folders_of(path).last() else "")) {
    if spots.get(folder) == :vacant { continue }
    for name in top.list_names(folder) {
      path = if folder.is_empty() { name } else { "{folder}/{name}" }
      if not families.has(family_of(path)) { continue }
      metadata = file_details.metadata_in(top, path) catch _ { none }
      if metadata?.kind != :folder { found.push(path) }
    }
  }

  found
}

// `top` is the drive's `folder`, opened.
fn look_at(path: Str, top: io.Folder, drive: Drive, folder: Path) -> Spot {
  claim if succeeds { was_seen(path, result, drive) }

  metadata = file_details.metadata_in(top, path) else return :vacant
  if metadata.kind != :folder or metadata.device != drive.disk { return :blocked }

  // No survey would find a copy in a folder that can't be listed.
  _ = top.list_names(path)
  inner = folder.inside(path) else panic("the path came from a listing")
  if FileInfo.check_access(inner, :write) is :done { :writable_folder } else { :read_only_folder }
}

// Nothing is at the path, and nothing but the drive's own folders is on its way.
pub spec fn is_vacant_on_drive(path: Str, spots: Spots) -> Bool {
  spots.get(path) == :vacant and every folder: Text {
    if is_above(folder, path) { spots.get(folder) is some(spot) and spot is not :blocked }
  }
}

// Whether the path is vacant on the drive, and the last folder that's there on its way can be
// written. The drive's own folder is taken to be writable.
pub fn can_create_file(path: Str, spots: Spots) -> Bool {
  claim if result { is_vacant_on_drive(path, spots) }
  claim if is_vacant_on_drive(path, spots) and not result {
    any folder, spot in spots { is_above(folder, path) and spot == :read_only_folder }
  }

  if spots.get(path) != :vacant { return false }
  var can_write = true
  for folder in folders_of(path) {
    match spots.get(folder) else return false {
      :vacant => {}
      :writable_folder => can_write = true
      :read_only_folder => can_write = false
      :blocked => return false
    }
  }

  can_write
}

expect folders_of("trike/june/horn.jpg") == ["trike", "trike/june"]
expect folders_of("map.jpg").is_empty()
