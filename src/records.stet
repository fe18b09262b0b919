// Matches files by their contents, and says what survives a loss.
import ./drives { Drive }

// Two files have the same contents if their sizes and SHA-256 digests agree.
pub data Contents { size: Size, digest: [u8; 32] }

// A regular file that was read to its end. `path` starts below its drive's folder.
pub data File { drive: Size, path: Text, contents: Contents }

// One photograph or document, with all the files that hold it, whatever their names.
pub type Record { pub readonly contents: Contents, pub readonly files: List<File> }
  claim @files.size > 0
  claim every file in @files { file.contents == @contents }

pub fn Record.new(file: File) -> Record { Record { contents: file.contents, files: [file] } }

fn Record.add(edit self, file: File) {
  require file.contents == @contents

  @files.push(file)
}

// Returns a record for each different contents, in the order of their first files.
pub fn match_by_contents(files: [File]) -> List<Record> {
  claim every file in files {
    any record in result { record.files.has(file) }
  }

  claim every record in result {
    every file in record.files { files.has(file) }
  }

  claim every i in 0..result.size {
    every j in 0..i { result[i].contents != result[j].contents }
  }

  var records = Map<Contents, Record>()
  for at, file in files {
    invariant every contents, record in records { record.contents == contents }
    invariant every _, record in records {
      every held in record.files { files.has(held) }
    }

    invariant every done in files[..at] {
      records.get(done.contents) is some(record) and record.files.has(done)
    }

    if edit records.get(file.contents) is some(record) {
      record.add(file)
    } else {
      records[file.contents] = Record(file)
    }
  }

  records.values()
}

pub fn Record.is_on(self, drive: Int) -> Bool {
  claim result == any file in @files { file.drive == drive }

  @files.any(file => file.drive == drive)
}

pub fn Record.is_only_away(self, drives: [Drive]) -> Bool {
  claim result == every file in @files { drives.get(file.drive) is some(drive) and drive.is_away() }

  @files.all(file => drives[file.drive].is_away())
}

// Whether it has only the other's files, and is on all the same drives.
pub spec fn Record.stands_for(self, other: Record) -> Bool {
  @contents == other.contents
    and (every file in @files { other.files.has(file) })
    and every file in other.files {
      any kept in @files { kept.drive == file.drive }
    }
}

// Keeps one file on each drive, so it has the same copies and places.
pub fn Record.without_duplicates(self) -> Record {
  claim result.stands_for(self)

  var brief = Record(@files[0])
  for file in @files {
    if not brief.is_on(file.drive) { brief.add(file) }
  }

  brief
}

// Returns the number of drives that hold the record, however many times each does.
pub fn Record.copies(self, drives: [Drive]) -> Int {
  claim result == range_list(0, drives.size).count(drive => @is_on(drive))

  var copies = 0
  for drive in 0..drives.size {
    if @is_on(drive) { copies += 1 }
  }

  copies
}

pub spec fn is_in(file: File, place: Str, drives: [Drive]) -> Bool {
  drives.get(file.drive) is some(drive) and drive.place == place
}

// Returns the trucks and tents that hold the record. Each counts as one independent copy.
pub fn Record.places(self, drives: [Drive]) -> List<Text> {
  claim every file in @files {
    file.drive < drives.size and result.has(drives[file.drive].place)
  }

  claim every place in result {
    any file in @files { is_in(file, place, drives) }
  }

  claim every i in 0..result.size {
    every j in 0..i { result[i] != result[j] }
  }

  var places = List<Text>()
  for file in @files { places.push_unique(drives[file.drive].place) }
  places
}

pub fn Record.survives_loss_of(self, place: Str, drives: [Drive]) -> Bool {
  claim result == any file in @files { not is_in(file, place, drives) }

  @files.any(file => drives[file.drive].place != place)
}

pub fn Record.is_at_risk(self, drives: [Drive]) -> Bool {
  // A record that's called safe has a file left, whichever place is lost.
  claim if not result {
    every lost in drives {
      any file in @files { not is_in(file, lost.place, drives) }
    }
  }

  // There are no false alarms.
  claim if result {
    any lost in drives {
      every file in @files { is_in(file, lost.place, drives) }
    }
  }

  @places(drives).size == 1
}
