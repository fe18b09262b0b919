// Sorts the records by specimen, going by the folders that their files are in.
import glob
import ./batches { is_batch_folder }
import ./records { File, Record }
import ./survey { Survey }

// A record, and the first of its files that's in the specimen's folders.
pub data Entry { record: Record, file: File }

// The one with no name has the records that aren't in any specimen's folder.
pub data Specimen { name: Text?, entries: List<Entry> = [], uncounted: Int = 0 }

// Returns the first folder on the path whose name matches the pattern.
fn specimen_of(path: Str, pattern: Str) -> Text? {
  (folders, some(_)) = path.cut_last('/') else return none
  folders.split('/')
    .first_where(folder => not is_batch_folder(folder) and glob.matches_wildcard(pattern, folder))
}

// A record that's filed under several specimens is listed under each. They're sorted by name.
pub fn sort_by_specimen(survey: Survey, pattern: Str) -> List<Specimen> {
  var specimens = Map<Text?, Specimen>()
  for record in survey.records {
    var filed = Map<Text?, File>()
    for file in record.files {
      if specimen_of(file.path, pattern) is some(name) { _ = filed.get_or_insert(name, file) }
    }

    if filed.is_empty() { filed[none] = record.files[0] }
    for name, file in filed {
      specimens.get_or_insert(name, Specimen { name }).entries.push(Entry { record, file })
    }
  }

  // This gives a row even to a specimen that has no real copy of anything.
  for each in survey.uncounted {
    if each.reason is :other_disk | :housekeeping { continue }
    name = specimen_of(each.path, pattern)
    specimens.get_or_insert(name, Specimen { name }).uncounted += 1
  }

  for _, edit specimen in specimens { specimen.entries.sort_by(entry => entry.file.path[..]) }
  specimens.values().sorted_by(specimen => (specimen.name is none, specimen.name else ""))
}

expect specimen_of("rex/day 1/skull.jpg", "*") == "rex"
expect specimen_of("june/MOR-7/MOR-8/skull.jpg", "MOR-*") == "MOR-7"
expect specimen_of("june/MOR-7.jpg", "MOR-*") is none
expect specimen_of("real-copies-2/real-copies-1/rex/skull.jpg", "*") == "rex"
expect specimen_of("rex/", "*") == "rex"
expect specimen_of("skull.jpg", "*") is none
