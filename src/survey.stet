// Reads all the drives, and puts together what's on them.
import cores
import ./drives { Drive }
import ./links { Link }
import ./records { File, Record }
import ./scan { Found, Identity, Scan }
import ./shortened { Marks }
import ./uncounted { Reason, Uncounted }

pub data Survey { drives: List<Drive>, records: List<Record>, uncounted: List<Uncounted> }

// `folders` has the folder of each of `drives`.
pub fn take_survey(drives: [Drive], folders: [Path]) -> Survey {
  require folders.size == drives.size

  // Each drive has one reader, since more would only make a spinning disk seek.
  positions = List.filled_by(drives.size, at => at)
  scans = cores.map(positions, at => scan.scan_drive(at, drives[at], folders[at]))
  var uncounted = scans.flat_map(each => each.links.map(link => account_for(link, scans)))
  var found = List<Found>(), marks: Marks = Map()
  for each in take scans {
    found.extend(each.found)
    uncounted.extend(each.uncounted)
    for contents, own in each.marks { marks[contents] = own }
  }

  files = without_shared_links(found, drives, edit uncounted)
  whole = shortened.keep_whole(files, marks, drives, folders, edit uncounted)
  uncounted.sort_by(each => (each.drive, each.path[..]))
  Survey { drives, records: records.match_by_contents(whole), uncounted }
}

spec fn stands_for(listed: Uncounted, link: Link, scans: [Scan]) -> Bool {
  is_surveyed = link.end is some(end) and any each in scans { each.has_surveyed(end) }
  listed.drive == link.drive
    and listed.path == link.path
    and listed.reason == if is_surveyed { :link(link.target) } else { :stray_link(link.target) }
}

// A link is never a copy. It's stray unless it ends at something that one of the scans went
// through.
fn account_for(link: Link, scans: [Scan]) -> Uncounted {
  claim stands_for(result, link, scans)

  is_surveyed = link.end is some(end) and scans.any(each => each.went_through(end))
  reason: Reason = if is_surveyed { :link(link.target) } else { :stray_link(link.target) }
  Uncounted { drive: link.drive, path: link.path, reason }
}

// Drives that share a disk can have hard links to one file. Only the first of them has a copy.
fn without_shared_links(
  found: [Found],
  drives: [Drive],
  edit uncounted: List<Uncounted>,
) -> List<File> {
  var files = List<File>(), first_names = Map<Identity, File>()
  for Found { file, identity } in found {
    if identity is some(key) {
      first = first_names.get_or_insert(key, file)
      if first.drive != file.drive {
        reason: Reason = :hard_link(drives[first.drive].path_of(first.path))
        uncounted.push(Uncounted { drive: file.drive, path: file.path, reason })
        continue
      }
    }

    files.push(file)
  }

  files
}

pub fn Survey.at_risk(self) -> List<Record> {
  // No record is left off the list unless it would survive every single loss.
  claim every record in @records {
    result.has(record) or every lost in @drives {
      any file in record.files { not records.is_in(file, lost.place, @drives) }
    }
  }

  // There are no false alarms: each is one of the records, and some single loss would take it.
  claim every record in result {
    @records.has(record) and any lost in @drives {
      every file in record.files { records.is_in(file, lost.place, @drives) }
    }
  }

  // None is listed an extra time.
  claim every record in result { result.count_of(record) == @records.count_of(record) }

  @records.filter(record => record.is_at_risk(@drives))
}

// What couldn't be read may be the only copy of something, and a stray link may stand for something
// that has none, so each rules out an all-clear. So does finding nothing, which usually means that
// the folders are the wrong ones.
pub fn Survey.is_safe(self) -> Bool {
  claim if result {
    every record in @records {
      every lost in @drives {
        any file in record.files { not records.is_in(file, lost.place, @drives) }
      }
    }
  }

  claim if result {
    every each in @uncounted { each.reason is not :unreadable(_) | :stray_link(_) }
  }

  // Nothing else spoils it, such as a link to something that was surveyed.
  claim if not result {
    @records.is_empty()
      or (any record in @records { record.is_at_risk(@drives) })
      or any each in @uncounted { each.reason is :unreadable(_) | :stray_link(_) }
  }

  not @records.is_empty()
    and @at_risk().is_empty()
    and @unreadable_count() == 0
    and @stray_link_count() == 0
}

pub fn Survey.unreadable_count(self) -> Int {
  @uncounted.count(each => each.reason is :unreadable(_))
}

pub fn Survey.stray_link_count(self) -> Int {
  @uncounted.count(each => each.reason is :stray_link(_))
}
