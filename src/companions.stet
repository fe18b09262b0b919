// Companions are files or links in one folder whose names match before the last dot, such as a
// database and its journal. Programs take them to belong together, so a wrong one does harm.
import ./records { Record }
import ./spelling { without_case }

// Companions have the same family, which is their path without its capitals or its ending.
pub fn family_of(path: Str) -> Text {
  name_start = if path.find_last('/') is some(slash) { slash + 1 } else { 0 }
  end = if path.find_last('.') is some(dot) and dot > name_start { dot } else { path.size }
  without_case(path[..end])
}

// Whether files at these paths wouldn't be companions.
pub spec fn are_unrelated(a: Str, b: Str) -> Bool {
  if family_of(a) returns first and family_of(b) returns second { first != second }
}

// Whether both drives have a counted file at this path, with the same contents.
pub spec fn is_on_both(path: Str, from: Int, to: Int, records: [Record]) -> Bool {
  opaque
  any record in records {
    (any file in record.files { file.path == path and file.drive == from })
      and any file in record.files { file.path == path and file.drive == to }
  }
}

// The position of a counted file's record, by the file's drive and path.
pub type Holdings = Map<(Size, Text), Size>

spec fn are_true_of(holdings: Holdings, records: [Record]) -> Bool {
  opaque
  every key, at in holdings {
    records.get(at) is some(record)
      and any file in record.files { file.drive == key.0 and file.path == key.1 }
  }
}

pub fn holdings_at(paths: Set<Text>, records: [Record]) -> Holdings {
  claim are_true_of(result, records)

  var holdings: Holdings = Map()
  for at, record in records {
    for file in record.files {
      if paths.has(file.path) { holdings[(file.drive, file.path)] = at }
    }
  }

  holdings
}

// `companions` are on the drive `to`. One is a stranger unless the drive `from` has it too, and no
// copy from that drive may join a stranger's family.
pub fn families_with_strangers(
  companions: [Text],
  from: Size,
  to: Size,
  holdings: Holdings,
) -> Set<Text> {
  claim every records: List<Record> {
    if are_true_of(holdings, records) {
      every path in companions {
        result.has(family_of(path)) or is_on_both(path, from, to, records)
      }
    }
  }

  var families = Set<Text>()
  for path in companions {
    is_shared = holdings.get((to, path)) is some(record) and holdings.get((from, path)) == record
    if not is_shared { families.add(family_of(path)) }
  }

  families
}

expect family_of(each("rex/finds.db", "Rex/FINDS.db-wal", "rex/finds.", "rex/finds")) == "rex/finds"
expect family_of("IMG_1.CR2.xmp") == "img_1.cr2"
expect family_of(each("day.1/.nomedia", "day.1/.nomedia.bak")) == "day.1/.nomedia"
expect family_of("day.1/map") == "day.1/map"
