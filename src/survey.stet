// Reads all the drives, and puts together what's on them.
part verdict

import cores
import ./drives { Drive }
import ./gone { find_gone }
import ./hard_links { is_first, without_shared_links }
import ./marks { KnownMarks, Marks }
import ./recall { Recalled }
import ./records { File, Record }
import ./scan { Found, Scan }
import ./shortened
import ./stray_links { judge_links, lists_links }
import ./uncounted { Uncounted, is_marker, lists_file }

pub data Survey {
  drives: List<Drive>,
  records: List<Record>,
  uncounted: List<Uncounted>,
  gone: List<Record> = [],  // with the files that they had when they were cataloged
  marks: Marks = Map(),     // only kept for `recall.catalog_of`, which saves each file's last
}

// `drives` are those that are plugged in, and `folders` has the folder of each.
pub fn take_survey(drives: [Drive], folders: [Path], recalled: Recalled = Recalled {}) -> Survey {
  require folders.size == drives.size
  claim if succeeds { result.drives == drives + recalled.away }
  claim if succeeds {
    any put_together(_, _, _, known) returned survey { known == recalled and survey == result }
  }

  // It's made from a scan of each drive.
  claim before put_together(scans, of_drives, in_folders, _) {
    of_drives == drives
      and in_folders == folders
      and scans.size == drives.size
      and every at, each in scans {
        any scan.scan_drive(number, drive, folder) returned scanned {
          number == at
            and drive == drives[at]
            and folder == folders[at]
            and identical(scanned, each)
        }
      }
  }

  // Each drive has one reader, since more would only make a spinning disk seek.
  positions = List.filled_by(drives.size, at => at)
  scans = cores.map(positions, at => scan.scan_drive(at, drives[at], folders[at]))
  put_together(scans, drives, folders, recalled)
}

fn put_together(
  take scans: List<Scan>,
  drives: [Drive],
  folders: [Path],
  recalled: Recalled,
) -> Survey {
  claim result.drives == drives + recalled.away

  // Every link that a scan met is listed, and so is all that it left out.
  claim lists_links(result.uncounted, old scans)

  claim every each in old scans {
    every listed in each.uncounted { result.uncounted.has(listed) }
  }

  // What's counted is just what `keep_whole` keeps, going by the marks that the scans took, and the
  // files that are away and don't begin one of those, less the stumps of what's unreadable.
  claim any shortened.drop_beginnings_of_unreadable(_, _, _, _, _) returned kept {
    every file: File { is_counted(file, result.records) == kept.has(file) }
  }

  claim before shortened.drop_beginnings_of_unreadable(files, marks, _, _, listed) {
    (any shortened.keep_whole(_, by_marks, _, _, _) returned whole {
      by_marks == marks and every file: File {
        files.has(file)
          == (whole.files.has(file)
            or (recalled.files.has(file)
              and every each in whole.cataloged_beginnings { each.contents != file.contents }))
      }
    })
      and every each in old scans {
        every left_out in each.uncounted { listed.has(left_out) }
      }
  }

  claim before shortened.keep_whole(_, marks, _, _, _) {
    marks.cataloged == recalled.last_marks
      and (every contents, own in marks.scanned {
        any each in old scans { each.marks.get(contents) == own }
      })
      and every each in old scans {
        every contents, _ in each.marks { marks.scanned.has(contents) }
      }
  }

  // Unless it's away, it was found by a scan, and isn't empty, or a hard link to a file on an
  // earlier drive.
  spec all_found = (old scans).flat_map(each => each.found)
  claim every record in result.records {
    every file in record.files {
      recalled.files.has(file)
        or (record.contents.size > 0
          and any at, each in all_found { each.file == file and is_first(all_found, at) })
    }
  }

  // Nothing is dropped of the drives that are away.
  claim every listed in recalled.uncounted { result.uncounted.has(listed) }
  claim every file in recalled.files {
    is_counted(file, result.records) or lists_file(result.uncounted, file)
  }

  // What's gone is judged by what's counted, and by the beginnings that were seen.
  claim any find_gone(old_files, counted, beginnings) returned gone {
    gone == result.gone
      and old_files == recalled.old_files
      and (every file: File { is_counted(file, result.records) == counted.has(file) })
      and any shortened.keep_whole(_, _, _, _, _) returned whole {
        whole.cataloged_beginnings == beginnings
      }
  }

  // Whatever was found is counted or listed.
  claim every each in all_found {
    is_counted(each.file, result.records) or lists_file(result.uncounted, each.file)
  }

  var uncounted = judge_links(scans)
  spec all_scans = scans
  var found = List<Found>(), marks = KnownMarks { scanned: Map(), cataloged: recalled.last_marks }
  for done, each in take scans {
    invariant found == all_scans[..done].flat_map(scanned => scanned.found)

    invariant every scanned in all_scans[..done] {
      every contents, _ in scanned.marks { marks.scanned.has(contents) }
    }

    invariant every scanned in all_scans[..done] {
      every listed in scanned.uncounted { uncounted.has(listed) }
    }

    found.extend(each.found)
    uncounted.extend(each.uncounted)
    for contents, own in each.marks { marks.scanned[contents] = own }
  }

  files = without_shared_links(found, drives, edit uncounted)
  whole = shortened.keep_whole(files, marks, drives, folders, edit uncounted)
  away = shortened.drop_cataloged_beginnings(
    recalled.files,
    whole.cataloged_beginnings,
    drives,
    edit uncounted,
  )
  kept = shortened.drop_beginnings_of_unreadable(
    whole.files + away,
    marks,
    drives,
    folders,
    edit uncounted,
  )
  prove every each in found { kept.has(each.file) or lists_file(uncounted, each.file) }
  uncounted.extend(recalled.uncounted)
  uncounted.sort_by(each => (each.drive, each.path[..]))
  Survey {
    drives: drives + recalled.away,
    records: records.match_by_contents(kept),
    uncounted,
    gone: find_gone(recalled.old_files, kept, whole.cataloged_beginnings),
    marks: take marks.scanned,
  }
}

spec fn is_counted(file: File, counted: [Record]) -> Bool {
  any record in counted { record.files.has(file) }
}
