// Says which of a survey's records are at risk, and whether it gets an all-clear.
part of survey

pub fn Survey.at_risk(self) -> List<Record> {
  // No record is left off the list unless it would survive every single loss.
  claim every record in @records {
    result.has(record) or every lost in @drives {
      any file in record.files { not records.is_in(file, lost.place, @drives) }
    }
  }

  // There are no false alarms: each is one of the records, and some single loss would take it.
  claim every record in result {
    @records.has(record) and any lost in @drives {
      every file in record.files { records.is_in(file, lost.place, @drives) }
    }
  }

  // None is listed an extra time.
  claim every record in result { result.count_of(record) == @records.count_of(record) }

  @records.filter(record => record.is_at_risk(@drives))
}

// The records at risk that a plugged-in drive holds.
pub fn Survey.to_copy(self) -> List<Record> {
  claim every record in result { result.count_of(record) == @records.count_of(record) }
  claim every record in @records {
    result.has(record) == (record.is_at_risk(@drives) and not record.is_only_away(@drives))
  }

  @records.filter(record => record.is_at_risk(@drives) and not record.is_only_away(@drives))
}

// The other records at risk.
pub fn Survey.waiting(self) -> List<Record> {
  claim every record in result { result.count_of(record) == @records.count_of(record) }
  claim every record in @records {
    result.has(record) == (record.is_only_away(@drives) and record.is_at_risk(@drives))
  }

  @records.filter(record => record.is_only_away(@drives) and record.is_at_risk(@drives))
}

// What couldn't be read, or is on a disk that wasn't surveyed, may be the only copy of something.
// A stray link or an empty file may stand for something that has none. So each rules out an
// all-clear. So does a record that's gone, and so does finding nothing, which usually means that
// the folders are the wrong ones.
pub fn Survey.is_safe(self) -> Bool {
  claim if result {
    every record in @records {
      every lost in @drives {
        any file in record.files { not records.is_in(file, lost.place, @drives) }
      }
    }
  }

  claim if result {
    every each in @uncounted { each.reason is not :unreadable(_) | :stray_link(_) }
  }

  claim if result {
    every each in @uncounted { each.reason is not :empty or is_marker(each.path) }
  }

  claim if result {
    every each in @uncounted { not is_missed_disk(each, @drives) }
  }

  claim if result { @gone.is_empty() }

  // Nothing else spoils it, such as a link to something that was surveyed.
  claim if not result {
    @records.is_empty()
      or not @gone.is_empty()
      or (any record in @records { record.is_at_risk(@drives) })
      or (any each in @uncounted { each.reason is :unreadable(_) | :stray_link(_) })
      or (any each in @uncounted { each.reason is :empty and not is_marker(each.path) })
      or any each in @uncounted { is_missed_disk(each, @drives) }
  }

  not @records.is_empty()
    and @at_risk().is_empty()
    and @unreadable_count() == 0
    and @stray_link_count() == 0
    and @empty_file_count() == 0
    and @missed_disk_count() == 0
    and @gone.is_empty()
}

pub fn Survey.unreadable_count(self) -> Int {
  @uncounted.count(each => each.reason is :unreadable(_))
}

pub fn Survey.stray_link_count(self) -> Int {
  @uncounted.count(each => each.reason is :stray_link(_))
}

// A marker such as .nomedia is meant to be empty, and isn't counted.
pub fn Survey.empty_file_count(self) -> Int {
  @uncounted.count(each => each.reason is :empty and not each.has_hidden_name())
}

// Whether it's a mounted disk whose folder isn't that of any drive. One inside a drive that's away
// had its numbers at another time, so they can't show that it is.
spec fn is_missed_disk(listed: Uncounted, drives: [Drive]) -> Bool {
  listed.reason is :other_disk(disk, inode)
    and ((drives.get(listed.drive) is some(outer) and outer.is_away())
      or every drive in drives { drive.disk != disk or drive.inode != inode })
}

pub fn Survey.missed_disk_count(self) -> Int {
  @uncounted.count(each => {
    each.reason is :other_disk(disk, inode)
      and (@drives[each.drive].is_away()
        or not @drives.any(drive => drive.disk == disk and drive.inode == inode))
  })
}
