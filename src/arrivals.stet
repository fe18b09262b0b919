// Decides which of the copies that are bound for one drive keep their paths.
import unicode { name_key }
import ./records { File }
import ./spots { Spots, folders_of, is_open }

// The copies from one drive. Those that are set aside go into a new folder.
pub data Split { in_place: List<File>, set_aside: List<File> }

// What the copies that have kept their paths will put on the drive. Many portable drives ignore
// case, and can't be asked about names that aren't there yet, so those are compared by their keys.
pub type Arrivals {
  file_keys: Set<Text> = Set(),
  folder_keys: Set<Text> = Set(),
  folders: Set<Text> = Set(),
}

pub fn Arrivals.new() -> Arrivals { Arrivals {} }

// `files` are all those that come from one drive, and `spots` are those of the drive they go to.
pub fn Arrivals.admit(edit self, files: [File], spots: Spots) -> Split {
  // The ledger charged for each of their folders once, so none may be made in both places.
  var made_aside = Set<Text>()
  for file in files {
    if @has_way_for(file.path, spots) { continue }
    for folder in folders_of(file.path) {
      if @is_missing(folder, spots) { made_aside.add(folder) }
    }
  }

  var split = Split { in_place: [], set_aside: [] }
  for file in files {
    if @has_way_for(file.path, spots)
        and not folders_of(file.path).any(folder => made_aside.has(folder)) {
      split.in_place.push(file)
    } else {
      split.set_aside.push(file)
    }
  }

  for file in split.in_place { @add(file.path) }

  split
}

fn Arrivals.has_way_for(self, path: Str, spots: Spots) -> Bool {
  is_open(path, spots)
    and not @file_keys.has(name_key(path))
    and not @folder_keys.has(name_key(path))
    and not folders_of(path).any(folder => @file_keys.has(name_key(folder)))
}

fn Arrivals.is_missing(self, folder: Str, spots: Spots) -> Bool {
  spots.get(folder) == :vacant and not @folders.has(folder)
}

fn Arrivals.add(edit self, path: Str) {
  @file_keys.add(name_key(path))
  for folder in folders_of(path) {
    @folders.add(folder)
    @folder_keys.add(name_key(folder))
  }
}
