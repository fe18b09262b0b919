// Decides which of the copies that are bound for one drive keep their paths.
import ./companions { are_unrelated, family_of }
import ./records { File }
import ./spelling { path_key }
import ./spots { Spots, folders_of, is_above, is_vacant_on_drive, can_create_file }

// The copies from one drive. Those that are set aside go into a new folder.
pub data Split { in_place: List<File>, set_aside: List<File> }

// What the copies that have kept their paths will put on the drive. Many portable drives ignore
// case, and can't be asked about names that aren't there yet, so those are compared by their keys.
pub type Arrivals {
  file_keys: Set<Text> = Set(),
  families: Set<Text> = Set(),
  folder_keys: Set<Text> = Set(),
  folders: Set<Text> = Set(),
}

pub fn Arrivals.new() -> Arrivals { Arrivals {} }

// Whether two files would have one path, or one would be where the other needs a folder.
pub spec fn collide(a: [u8], b: [u8]) -> Bool { a == b or is_above(a, b) or is_above(b, a) }

pub spec fn Arrivals.expects(self, path: Str) -> Bool {
  (if path_key(path) returns key { @file_keys.has(key) })
    and (if family_of(path) returns family { @families.has(family) })
    and every folder: Text {
      if is_above(folder, path) and path_key(folder) returns key { @folder_keys.has(key) }
    }
}

// `files` are all those that come from one drive, and `spots` are those of the drive they go to.
// `stranger_families` are those that have a companion there which the files' own drive lacks.
pub fn Arrivals.admit(
  edit self,
  files: [File],
  spots: Spots,
  stranger_families: Set<Text>,
) -> Split {
  claim every file: File {
    result.in_place.count_of(file) + result.set_aside.count_of(file) == files.count_of(file)
  }

  // A copy replaces nothing that's on the drive, and nothing that's on its way there.
  claim every file in result.in_place {
    is_vacant_on_drive(file.path, spots) and @expects(file.path)
  }

  claim every file in result.in_place { not stranger_families.has(family_of(file.path)) }
  claim every path: Text {
    if (old self).expects(path) {
      @expects(path) and every file in result.in_place {
        not collide(file.path, path) and are_unrelated(file.path, path)
      }
    }
  }

  // One is only set aside if it has an obstacle, or shares a missing folder with one that does.
  claim every file in result.set_aside {
    any other in files {
      (old self).has_obstacle(other.path, spots, stranger_families)
        and (other == file or (old self).share_a_missing_folder(file.path, other.path, spots))
    }
  }

  // The ledger charged for each of their folders once, so none may be made in both places.
  claim every file in result.in_place {
    every other in result.set_aside {
      not (old self).has_obstacle(other.path, spots, stranger_families)
        or not (old self).share_a_missing_folder(file.path, other.path, spots)
    }
  }

  made_aside = @folders_made_aside(files, spots, stranger_families)
  var split = Split { in_place: [], set_aside: [] }
  for file in files {
    invariant every other in split.set_aside { files.has(other) }
    invariant every kept in split.in_place {
      every folder in made_aside { not is_above(folder, kept.path) }
    }

    if not @has_obstacle(file.path, spots, stranger_families)
        and not folders_of(file.path).any(folder => made_aside.has(folder)) {
      split.in_place.push(file)
    } else {
      split.set_aside.push(file)
    }
  }

  for done, file in split.in_place {
    invariant every added in split.in_place[..done] { @expects(added.path) }

    @add(file.path)
  }

  split
}

// Returns the missing folders of the files that have an obstacle.
fn Arrivals.folders_made_aside(
  self,
  files: [File],
  spots: Spots,
  stranger_families: Set<Text>,
) -> Set<Text> {
  claim every folder: Text {
    result.has(folder)
      == (@is_missing(folder, spots) and any file in files {
        @has_obstacle(file.path, spots, stranger_families) and is_above(folder, file.path)
      })
  }

  var folders = Set<Text>()
  for done, file in files {
    invariant every folder: Text {
      folders.has(folder)
        == (@is_missing(folder, spots) and any each in files[..done] {
          @has_obstacle(each.path, spots, stranger_families) and is_above(folder, each.path)
        })
    }

    if not @has_obstacle(file.path, spots, stranger_families) { continue }
    folders.extend(folders_of(file.path).filter(folder => @is_missing(folder, spots)))
  }

  folders
}

spec fn Arrivals.share_a_missing_folder(self, a: Str, b: Str, spots: Spots) -> Bool {
  any folder: Text {
    is_above(folder, a) and is_above(folder, b) and @is_missing(folder, spots)
  }
}

// There are three kinds of obstacle: the drive can't take a file at that path, the copy would have
// a stranger for a companion, or it clashes with an earlier drive's copy.
fn Arrivals.has_obstacle(self, path: Str, spots: Spots, stranger_families: Set<Text>) -> Bool {
  claim result or (is_vacant_on_drive(path, spots) and not stranger_families.has(family_of(path)))
  claim every other: Text {
    if not result and @expects(other) { not collide(path, other) and are_unrelated(path, other) }
  }

  family = family_of(path)
  not can_create_file(path, spots) or stranger_families.has(family) or @clashes_with(path, family)
}

// Whether an earlier drive's copy would be this one's companion, or would collide with it.
fn Arrivals.clashes_with(self, path: Str, family: Str) -> Bool {
  @families.has(family)
    or @file_keys.has(path_key(path))
    or @folder_keys.has(path_key(path))
    or folders_of(path).any(folder => @file_keys.has(path_key(folder)))
}

fn Arrivals.is_missing(self, folder: Str, spots: Spots) -> Bool {
  spots.get(folder) == :vacant and not @folders.has(folder)
}

fn Arrivals.add(edit self, path: Str) {
  claim @expects(path)
  claim every other: Text {
    if (old self).expects(other) { @expects(other) }
  }

  @file_keys.add(path_key(path))
  @families.add(family_of(path))
  for folder in folders_of(path) {
    @folders.add(folder)
    @folder_keys.add(path_key(folder))
  }
}
