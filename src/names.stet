// The leader names a drive by an empty file at its top. Nothing else identifies a cataloged drive.
import file_details
import io
import system { unquoted_line }
import unicode
import ./drives { Drive }
import ./spelling { key_of }

const prefix = ".drive-"

pub type BadName = not_one(folder: Text) | same(Text, Text)

pub BadName is Shown {
  fn text(self) -> LogLine {
    match self {
      :not_one(folder) =>
        "{unquoted_line(folder)} needs one name: an empty file at its top, such as .drive-blue"
      :same(a, b) => "{unquoted_line(a)} and {unquoted_line(b)} have the same name"
    }
  }
}

// Returns the name that a file called this would give its drive, in lower case. That's how it's
// shown and saved. Names are compared by `key_of`.
fn name_from(file_name: Str) -> Text? {
  if not file_name.lower_ascii().starts_with(prefix) { return none }
  name = unicode.name_key(file_name[prefix.size..])
  if name.is_empty() { none } else { name }
}

// Returns each name once, as it's first spelled.
fn names_in(folder: Path) -> List<Text> {
  top = io.Folder.open_to_read(folder)
  var names = Map<Text, Text>()
  for file_name in top.list_names() {
    name = name_from(file_name) else continue
    metadata = file_details.metadata_in(top, file_name) else fail top.error(file_name, :missing)
    if metadata.kind == :file and metadata.size == 0 { _ = names.get_or_insert(key_of(name), name) }
  }

  names.values()
}

// Returns each drive's name. They're all listed first, since a folder that can't be listed is the
// surer fault.
pub fn read_names(drives: [Drive], folders: [Path]) -> List<Text> {
  claim if succeeds {
    result.size == folders.size and every at, name in result {
      any names_in(folder) returned found { folder == folders[at] and found == [name] }
    }
  }

  var names = List<Text>()
  for at, found in folders.map(folder => names_in(folder)) {
    [name] = found else fail BadName.not_one(drives[at].folder)
    names.push(name)
  }

  names
}

// `owners` has the folder or the catalog that each name came from.
pub fn check_distinct(names: [Text], owners: [Text]) {
  claim succeeds == are_distinct(names)

  keys = names.map(name => key_of(name))
  for at, key in keys {
    if keys[..at].find(key) is some(earlier) { fail BadName.same(owners[earlier], owners[at]) }
  }
}

pub spec fn are_distinct(names: [Text]) -> Bool {
  every at, name in names {
    every other in names[..at] { key_of(other) != key_of(name) }
  }
}

expect name_from(".drive-blue") == "blue"
expect name_from(".DRIVE-Émile 2") == "émile 2"
expect name_from(each(".drive-", ".drive- ", ".drive", "drive-blue", "a.drive-blue")) is none
