// Turns one drive's survey into a catalog, and says what the leader's catalogs add to a later
// survey of the drives that are plugged in.
import ./catalogs { Catalog, Counted, LeftOut }
import ./drives { Drive, first_spelling }
import ./marks { LastMarks }
import ./names { are_distinct }
import ./records { File }
import ./survey { Survey }
import ./uncounted { Uncounted }

// `place` is as the leader typed it.
pub data PlacedCatalog { catalog: Catalog, place: Text }

pub data Recalled {
  away: List<Drive> = [],           // numbered after the drives that are plugged in
  files: List<File> = [],           // what was counted on them
  uncounted: List<Uncounted> = [],  // and what wasn't
  old_files: List<File> = [],       // what the plugged-in drives had when they were cataloged
  last_marks: LastMarks = Map(),    // of both kinds of file
}

spec fn is_cataloged(file: File, catalog: Catalog) -> Bool {
  any each in catalog.counted { each.path == file.path and each.contents == file.contents }
}

// The drives that are away are numbered from `first`.
spec fn has_files_of(files: [File], away: [PlacedCatalog], first: Int) -> Bool {
  every file: File {
    files.has(file)
      == (away.get(file.drive - first) is some(each) and is_cataloged(file, each.catalog))
  }
}

spec fn lists_left_out(uncounted: [Uncounted], away: [PlacedCatalog], first: Int) -> Bool {
  every at, each in away {
    every left_out in each.catalog.left_out {
      any listed in uncounted { listed.drive == first + at and repeats(listed, left_out) }
    }
  }
}

// Only a shortened file's reason is reworded, since it names a folder.
pub spec fn repeats(listed: Uncounted, left_out: LeftOut) -> Bool {
  listed.path == left_out.path
    and (listed.reason == left_out.reason
      or (listed.reason is :shortened(_, _, _) and left_out.reason is :shortened(_, _, _)))
}

spec fn has_old_files(files: [File], names: [Text], given: [PlacedCatalog]) -> Bool {
  every file: File {
    files.has(file) == any each in given {
      names.get(file.drive) is some(name)
        and each.catalog.is_named(name)
        and is_cataloged(file, each.catalog)
    }
  }
}

spec fn has_marks_of(marks: LastMarks, given: [PlacedCatalog]) -> Bool {
  (every each in given {
    every file in each.catalog.counted { marks.has(file.contents) }
  })
    and every contents, mark in marks {
      any each in given {
        any file in each.catalog.counted { file.contents == contents and file.mark == mark }
      }
    }
}

// Returns the catalog of a drive that was surveyed alone. `recall` is its reverse.
pub fn catalog_of(survey: Survey, name: Str, made: Moment) -> Catalog {
  require survey.drives.size == 1
  claim result.name == name and result.made == made
  claim result.counted.map(each => (each.path, each.contents))
    == survey.records.flat_map(record => record.files).map(file => (file.path, file.contents))
  claim result.left_out.size == survey.uncounted.size
  claim every at, listed in survey.uncounted { repeats(listed, result.left_out[at]) }

  counted = survey.records.flat_map(record => record.files).map(file => {
    mark = survey.marks[file.contents].last() else panic("a counted file isn't empty")
    Counted { path: file.path, contents: file.contents, mark }
  })

  top = survey.drives[0].path_of("")
  left_out = survey.uncounted.map(each => {
    var reason = each.reason
    if edit reason is :shortened(_, _, whole_name) { whole_name = whole_name.trim_prefix(top) }
    LeftOut { path: each.path, reason }
  })

  Catalog { name, made, counted, left_out }
}

// `names` has the name of each of the drives that are plugged in.
pub fn recall(plugged_in: [Drive], names: [Text], given: [PlacedCatalog]) -> Recalled {
  // There's one drive away for each catalog whose name no plugged-in drive has, in the place that's
  // given now. It has just what was counted then, and lists all that wasn't.
  spec unplugged = given.filter(each => not names.any(name => each.catalog.is_named(name)))
  spec spellings = plugged_in.map(drive => drive.place) + unplugged.map(each => each.place)
  claim result.away.size == unplugged.size
  claim every at, each in unplugged {
    result.away[at].cataloged == each.catalog.made
      and result.away[at].place == first_spelling(each.place, spellings)
  }

  claim has_files_of(result.files, unplugged, plugged_in.size)
  claim lists_left_out(result.uncounted, unplugged, plugged_in.size)

  // The old files are those in the other catalogs.
  claim if are_distinct(given.map(each => each.catalog.name)) {
    has_old_files(result.old_files, names, given)
  }

  claim has_marks_of(result.last_marks, given)

  absent = given.filter(each => not names.any(name => each.catalog.is_named(name)))
  places = plugged_in.map(drive => drive.place) + absent.map(each => each.place)
  away = absent.map(each => {
    Drive.away(each.catalog.name, first_spelling(each.place, places), each.catalog.made)
  })

  var files = List<File>(), uncounted = List<Uncounted>()
  for at, PlacedCatalog { catalog, .. } in absent {
    invariant has_files_of(files, absent[..at], plugged_in.size)
    invariant lists_left_out(uncounted, absent[..at], plugged_in.size)

    number = plugged_in.size + at
    files.append(files_in(catalog, number))
    uncounted.append(catalog.left_out.map(each => list_again(each, number, away[at])))
  }

  Recalled {
    away,
    files,
    uncounted,
    old_files: old_files_of(names, given),
    last_marks: marks_in(given),
  }
}

fn old_files_of(names: [Text], given: [PlacedCatalog]) -> List<File> {
  claim if are_distinct(given.map(each => each.catalog.name)) {
    has_old_files(result, names, given)
  }

  var files = List<File>()
  for number, name in names {
    invariant if are_distinct(given.map(each => each.catalog.name)) {
      has_old_files(files, names[..number], given)
    }

    own = given.first_where(each => each.catalog.is_named(name)) else continue
    files.append(files_in(own.catalog, number))
  }

  files
}

fn marks_in(given: [PlacedCatalog]) -> LastMarks {
  claim has_marks_of(result, given)

  var marks: LastMarks = Map()
  for PlacedCatalog { catalog, .. } in given {
    for each in catalog.counted { marks[each.contents] = each.mark }
  }

  marks
}

fn files_in(catalog: Catalog, drive: Size) -> List<File> {
  claim every file: File {
    result.has(file) == (file.drive == drive and is_cataloged(file, catalog))
  }

  catalog.counted.map(each => File { drive, path: each.path, contents: each.contents })
}

fn list_again(left_out: LeftOut, number: Size, drive: Drive) -> Uncounted {
  var reason = left_out.reason
  if edit reason is :shortened(_, _, whole_name) { whole_name = drive.path_of(whole_name) }
  Uncounted { drive: number, path: left_out.path, reason }
}
