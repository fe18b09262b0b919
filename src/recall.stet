// Says what the leader's catalogs add to a survey of the drives that are plugged in.
import ./catalogs { Catalog, LeftOut }
import ./drives { Drive, first_spelling }
import ./records { File }
import ./shortened { Marks }
import ./uncounted { Uncounted }

// `place` is as the leader typed it.
pub data PlacedCatalog { catalog: Catalog, place: Text }

pub data Recalled {
  away: List<Drive> = [],           // numbered after the drives that are plugged in
  files: List<File> = [],           // what was counted on them
  uncounted: List<Uncounted> = [],  // and what wasn't
  old_files: List<File> = [],       // what the plugged-in drives had when they were cataloged
  marks: Marks = Map(),             // of both kinds of file
}

// `names` has the name of each of the drives that are plugged in.
pub fn recall(plugged_in: [Drive], names: [Text], given: [PlacedCatalog]) -> Recalled {
  absent = given.filter(each => not names.has(each.catalog.name))
  places = plugged_in.map(drive => drive.place) + absent.map(each => each.place)
  var recalled = Recalled {}
  for at, PlacedCatalog { catalog, place } in absent {
    number = plugged_in.size + at
    drive = Drive.away(catalog.name, first_spelling(place, places), catalog.made)
    recalled.files.append(files_in(catalog, number))
    recalled.uncounted.append(catalog.left_out.map(each => list_again(each, number, drive)))
    recalled.away.push(drive)
  }

  for number, name in names {
    own = given.first_where(each => each.catalog.name == name) else continue
    recalled.old_files.append(files_in(own.catalog, number))
  }

  for PlacedCatalog { catalog, .. } in given {
    for each in catalog.counted { recalled.marks[each.contents] = [each.mark] }
  }

  recalled
}

fn files_in(catalog: Catalog, drive: Size) -> List<File> {
  catalog.counted.map(each => File { drive, path: each.path, contents: each.contents })
}

fn list_again(left_out: LeftOut, number: Size, drive: Drive) -> Uncounted {
  var reason = left_out.reason
  if edit reason is :shortened(_, _, whole_name) { whole_name = drive.path_of(whole_name) }
  Uncounted { drive: number, path: left_out.path, reason }
}
