// Finds the records that the plugged-in drives have lost since they were cataloged.
import ./records { Contents, File, Record, match_by_contents }
import ./shortened { Beginning }

// Whether a counted file has these contents, or begins with them, as a log that has grown does.
pub spec fn is_left(contents: Contents, counted: [File], beginnings: [Beginning]) -> Bool {
  any file in counted {
    file.contents == contents or any each in beginnings {
      each.contents == contents and each.of.contents == file.contents
    }
  }
}

// Returns each gone record once, with its old files.
pub fn find_gone(old_files: [File], counted: [File], beginnings: [Beginning]) -> List<Record> {
  claim every file in old_files {
    is_left(file.contents, counted, beginnings) or any record in result { record.files.has(file) }
  }

  claim every record in result {
    not is_left(record.contents, counted, beginnings)
      and every file in record.files { old_files.has(file) }
  }

  claim every i in 0..result.size {
    every j in 0..i { result[i].contents != result[j].contents }
  }

  if old_files.is_empty() { return [] }
  held = Set.of(counted.map(file => file.contents))
  grown = Set.of(beginnings.filter(each => held.has(each.of.contents)).map(each => each.contents))
  prove every contents: Contents {
    held.has(contents) == any file in counted { file.contents == contents }
  }

  prove every contents: Contents {
    grown.has(contents)
      == any each in beginnings { each.contents == contents and held.has(each.of.contents) }
  }

  prove every contents: Contents {
    is_left(contents, counted, beginnings) == (held.has(contents) or grown.has(contents))
  }

  match_by_contents(
    old_files.filter(file => not (held.has(file.contents) or grown.has(file.contents)))
  )
}
