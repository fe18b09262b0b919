// Reads all the drives, and puts together what's on them.
import cores
import ./drives { Drive }
import ./records { Record }
import ./scan
import ./uncounted { Uncounted }

pub data Survey { drives: List<Drive>, records: List<Record>, uncounted: List<Uncounted> }

// `folders` has the folder of each of `drives`.
pub fn take_survey(drives: [Drive], folders: [Path]) -> Survey {
  require folders.size == drives.size

  // Each drive has one reader, since more would only make a spinning disk seek.
  scans = cores.map(List.filled_by(drives.size, at => at), at => scan.scan_drive(at, folders[at]))
  Survey {
    drives,
    records: records.match_by_contents(scans.flat_map(each => each.files)),
    uncounted: scans
      .flat_map(each => each.uncounted)
      .sorted_by(each => (each.drive, each.path[..])),
  }
}

pub fn Survey.at_risk(self) -> List<Record> {
  @records.filter(record => record.is_at_risk(@drives))
}

// What couldn't be read may be the only copy of something, so it rules out an all-clear.
pub fn Survey.unreadable_count(self) -> Int {
  @uncounted.count(each => each.reason is :unreadable(_))
}
