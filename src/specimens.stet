// Sorts the records by specimen, going by the folders that their files are in.
import glob
import ./batches { is_batch_folder }
import ./records { File, Record }
import ./survey { Survey }

// A record, and the first of its files that's in the specimen's folders. The record has no
// duplicates here, since one that's in every specimen's folder would repeat them all for each.
pub data Entry { record: Record, file: File }

// The one with no name has the records that aren't in any specimen's folder.
pub data Specimen { name: Text?, entries: List<Entry> = [], uncounted: Int = 0 }

spec fn Specimen.holds(self, record: Record) -> Bool {
  any entry in @entries { entry.record.stands_for(record) }
}

spec fn Specimen.has_only(self, records: [Record]) -> Bool {
  every entry in @entries {
    any record in records {
      entry.record.stands_for(record) and record.files.has(entry.file)
    }
  }
}

spec fn are_filed(records: [Record], specimens: Map<Text?, Specimen>) -> Bool {
  every record in records {
    any _, specimen in specimens { specimen.holds(record) }
  }
}

// Returns the first folder on the path whose name matches the pattern.
pub fn specimen_of(path: Str, pattern: Str) -> Text? {
  (folders, some(_)) = path.cut_last('/') else return none
  folders.split('/')
    .first_where(folder => not is_batch_folder(folder) and glob.matches_wildcard(pattern, folder))
}

// A record that's filed under several specimens is listed under each. They're sorted by name.
pub fn sort_by_specimen(survey: Survey, pattern: Str) -> List<Specimen> {
  claim every record in survey.records {
    any specimen in result { specimen.holds(record) }
  }

  claim every specimen in result { specimen.has_only(survey.records) }

  var specimens = Map<Text?, Specimen>()
  for done, record in survey.records {
    invariant are_filed(survey.records[..done], specimens)
    invariant every _, specimen in specimens { specimen.has_only(survey.records) }

    var filed = Map<Text?, File>()
    for file in record.files {
      invariant every _, first in filed { record.files.has(first) }

      if specimen_of(file.path, pattern) is some(name) { _ = filed.get_or_insert(name, file) }
    }

    if filed.is_empty() { filed[none] = record.files[0] }
    brief = record.without_duplicates()
    for name, file in filed {
      invariant are_filed(survey.records[..done], specimens)
      invariant every _, specimen in specimens { specimen.has_only(survey.records) }
      invariant every key, _ in filed {
        _rest.has(key) or (specimens.get(key) is some(specimen) and specimen.holds(record))
      }

      specimens.get_or_insert(name, Specimen { name }).entries.push(Entry { record: brief, file })
    }
  }

  // This gives a row even to a specimen that has no real copy of anything.
  for each in survey.uncounted {
    invariant are_filed(survey.records, specimens)
    invariant every _, specimen in specimens { specimen.has_only(survey.records) }

    if each.reason is :other_disk(_, _) | :housekeeping { continue }
    name = specimen_of(each.path, pattern)
    specimens.get_or_insert(name, Specimen { name }).uncounted += 1
  }

  var sorted = specimens.values()
  spec unsorted = sorted
  for done, edit specimen in sorted {
    invariant sorted.size == unsorted.size and sorted[done..] == unsorted[done..]
    invariant every at in 0..done { is_permutation(sorted[at].entries, unsorted[at].entries) }

    specimen.entries.sort_by(entry => entry.file.path[..])
  }

  sorted.sort_by(specimen => (specimen.name is none, specimen.name else ""))
  sorted
}

expect specimen_of("rex/day 1/skull.jpg", "*") == "rex"
expect specimen_of("june/MOR-7/MOR-8/skull.jpg", "MOR-*") == "MOR-7"
expect specimen_of("june/MOR-7.jpg", "MOR-*") is none
expect specimen_of("real-copies-2/real-copies-1/rex/skull.jpg", "*") == "rex"
expect specimen_of("rex/", "*") == "rex"
expect specimen_of("skull.jpg", "*") is none
