// Finds the files that are only the beginning of a longer one, as an interrupted copy is. They
// never match the whole file, but two of them would otherwise pass for a record with a backup.
//
// A survey takes three steps, in this order:
// - `keep_whole` drops the plugged-in files that begin another, and finds cataloged ones that do.
// - `drop_cataloged_beginnings` drops those from the drives that are away. It reads nothing.
// - `drop_beginnings_of_unreadable` drops files of either kind that begin an unreadable one.
import io
import ./drives { Drive }
import ./marks { KnownMarks, LastMarks, may_begin, possible_cuts, sizes_by_last_mark }
import ./reading { Reading }
import ./records { Contents, File, match_by_contents }
import ./uncounted {
  Reason, Uncounted, leave_all_out, leave_out, leave_out_by_contents, lists_file,
}

// The file `of` is longer than these contents, and begins with them.
pub data Beginning { contents: Contents, of: File }

// A cataloged file can't be read, so what the whole files begin with is all that shows whether one
// is shortened, or has grown. Each such beginning is here once for each record, the longest first.
pub data Whole { files: List<File>, cataloged_beginnings: List<Beginning> }

// Whether a file with the contents `long` was read again at the size of `short`, and differed.
spec fn was_told_apart(short: Contents, long: Contents) -> Bool {
  any read_again(file, _, _, _) returned beginnings {
    file.contents == long
      and beginnings.any(each => each.size == short.size)
      and not beginnings.has(short)
  }
}

// Whether a longer file was read again, and began with these contents.
spec fn was_a_beginning(short: Contents) -> Bool {
  any read_again(file, _, _, _) returned beginnings {
    short.size < file.contents.size and beginnings.has(short)
  }
}

// Returns the files that are whole, and adds the rest to `uncounted`. A file is read a second time
// only if the marks say that another may be its beginning.
pub fn keep_whole(
  files: [File],
  marks: KnownMarks,
  drives: [Drive],
  folders: [Path],
  edit uncounted: List<Uncounted>,
) -> Whole {
  claim (old uncounted).is_prefix_of(uncounted)
  claim every file in result.files { files.has(file) and file.contents.size > 0 }

  // No file that's kept is the beginning of another.
  claim every short in result.files {
    every long in result.files {
      if may_begin(short.contents, long.contents, marks) {
        was_told_apart(short.contents, long.contents)
      }
    }
  }

  // The rest are listed, and none is left out without cause.
  claim every file in files { result.files.has(file) or lists_file(uncounted, file) }
  claim every file in files { result.files.has(file) or has_fault(file) }

  // Each beginning was seen in a whole file, and none that's cataloged is missed.
  claim every each in result.cataloged_beginnings { result.files.has(each.of) and was_seen(each) }
  claim every long in result.files {
    was_searched(long.contents, marks, result.cataloged_beginnings)
  }

  sizes = sizes_by_last_mark(marks)
  var whole = List<File>(), shortened = Map<Contents, Reason>(), found = List<Beginning>()

  // The longest come first, so a file's beginnings are known by the time that they come up.
  records = match_by_contents(files).sorted_by(each => -each.contents.size)
  for done, record in records {
    invariant (old uncounted).is_prefix_of(uncounted)
    invariant every file in whole { files.has(file) and file.contents.size > 0 }
    invariant every file in whole {
      done == records.size or file.contents.size >= records[done].contents.size
    }

    invariant every file in whole { not shortened.has(file.contents) }
    invariant every contents, _ in shortened { was_a_beginning(contents) }
    invariant every each in found { whole.has(each.of) and was_seen(each) }
    invariant every long in whole { was_searched(long.contents, marks, found) }
    invariant every long in whole { has_been_compared(long.contents, marks, shortened) }
    invariant every earlier in records[..done] {
      every file in earlier.files { whole.has(file) or lists_file(uncounted, file) }
    }

    invariant every earlier in records[..done] {
      every file in earlier.files { whole.has(file) or has_fault(file) }
    }

    size = record.contents.size
    reason: Reason? = if size == 0 { :empty } else { shortened.get(record.contents) }
    if reason is some(known) {
      leave_all_out(record.files, known, edit uncounted)
      continue
    }

    // One file is enough, since the record's others begin in the same way.
    cuts = possible_cuts(marks.scanned[record.contents], size, sizes)
    (first, beginnings) =
      read_one_again(record.files, cuts, marks, folders, edit uncounted) else continue
    prove every short: Contents {
      if may_begin(short, record.contents, marks) {
        beginnings.has(short) or was_told_apart(short, record.contents)
      }
    }

    name = drives[record.files[first].drive].path_of(record.files[first].path)
    note_beginnings(beginnings, size, name, marks, edit shortened)
    whole.extend(record.files[first..])
    note_cataloged(beginnings, record.files[first], marks.cataloged, edit found)
    prove was_searched(record.contents, marks, found)
  }

  Whole { files: whole.sorted_by(file => (file.drive, file.path[..])), cataloged_beginnings: found }
}

spec fn was_seen(beginning: Beginning) -> Bool {
  any read_again(file, _, _, _) returned beginnings {
    file == beginning.of
      and beginning.contents.size < file.contents.size
      and beginnings.has(beginning.contents)
  }
}

spec fn was_searched(long: Contents, marks: KnownMarks, found: [Beginning]) -> Bool {
  every short, _ in marks.cataloged {
    if may_begin(short, long, marks) {
      was_told_apart(short, long)
        or any each in found { each.contents == short and each.of.contents == long }
    }
  }
}

spec fn has_fault(file: File) -> Bool {
  file.contents.size == 0 or was_a_beginning(file.contents) or read_again(file) failed _
}

spec fn has_been_compared(
  long: Contents,
  marks: KnownMarks,
  shortened: Map<Contents, Reason>,
) -> Bool {
  every short: Contents {
    if may_begin(short, long, marks) { shortened.has(short) or was_told_apart(short, long) }
  }
}

// Returns the position and the beginnings of the first of the files that can still be read.
fn read_one_again(
  files: [File],
  cuts: [Size],
  marks: KnownMarks,
  folders: [Path],
  edit uncounted: List<Uncounted>,
) -> (Size, List<Contents>)? {
  claim (old uncounted).is_prefix_of(uncounted)
  claim if result is some((first, beginnings)) {
    first < files.size
      and beginnings.map(each => each.size) == cuts
      and any read_again(file, _, _, _) returned read {
        file == files[first] and read == beginnings
      }
  }

  claim every at, file in files {
    (result is some((first, _)) and at >= first)
      or (lists_file(uncounted, file) and read_again(file) failed _)
  }

  for at, file in files {
    beginnings = read_again(file, cuts, marks, folders) catch e {
      uncounted.push(leave_out(file, :unreadable("{e.reason}")))
      continue
    }

    return (at, beginnings)
  }

  none
}

fn read_again(file: File, cuts: [Size], marks: KnownMarks, folders: [Path]) -> List<Contents> {
  claim if succeeds { result.map(each => each.size) == cuts }

  if cuts.is_empty() { return [] }
  opened = io.Folder.open_to_read(folders[file.drive]).open(file.path)
  first = Reading { contents: file.contents, marks: marks.scanned[file.contents] }
  reading.read_beginnings_again(opened, first, cuts)
}

fn note_cataloged(
  beginnings: [Contents],
  of: File,
  cataloged: LastMarks,
  edit found: List<Beginning>,
) {
  claim every each: Beginning {
    found.has(each)
      == ((old found).has(each)
        or (each.of == of and beginnings.has(each.contents) and cataloged.has(each.contents)))
  }

  claim every contents in beginnings {
    if cataloged.has(contents) { found.has(Beginning { contents, of }) }
  }

  for contents in beginnings {
    if cataloged.has(contents) { found.push(Beginning { contents, of }) }
  }
}

// The files on drives that are away can't be read. Returns those that no plugged-in file was seen
// to begin with, and adds the rest to `uncounted`.
pub fn drop_cataloged_beginnings(
  files: [File],
  beginnings: [Beginning],
  drives: [Drive],
  edit uncounted: List<Uncounted>,
) -> List<File> {
  claim (old uncounted).is_prefix_of(uncounted)
  claim every file: File {
    result.has(file)
      == (files.has(file) and every each in beginnings { each.contents != file.contents })
  }

  claim every file in files { result.has(file) or lists_file(uncounted, file) }

  var shortened = Map<Contents, Reason>()
  for done, Beginning { contents, of } in beginnings {
    invariant every key: Contents {
      shortened.has(key) == any each in beginnings[..done] { each.contents == key }
    }

    if shortened.has(contents) { continue }
    name = drives[of.drive].path_of(of.path)
    shortened[contents] = :shortened(contents.size, of.contents.size, name)
  }

  leave_out_by_contents(files, shortened, edit uncounted)
}

// A file with a bad sector is unreadable, and each copy of it stops there. Returns the files that
// aren't such stumps, and adds the rest to `uncounted`.
pub fn drop_beginnings_of_unreadable(
  files: [File],
  marks: KnownMarks,
  drives: [Drive],
  folders: [Path],
  edit uncounted: List<Uncounted>,
) -> List<File> {
  claim (old uncounted).is_prefix_of(uncounted)
  claim every file in result { files.has(file) }

  // Everything unreadable is tried again, and no file is kept that it was seen to begin with.
  claim every each in old uncounted {
    if each.reason is :unreadable(_) { read_damaged(each) called }
  }

  claim every read_damaged(_, _, _) returned damaged {
    every file in result {
      not (marks.has(file.contents) and damaged.beginnings.has(file.contents))
    }
  }

  // The rest are listed, and none is left out without cause.
  claim every file in files {
    result.has(file) or (lists_file(uncounted, file) and was_a_stump(file.contents))
  }

  sizes = sizes_by_last_mark(marks)
  var stumps = Map<Contents, Reason>()
  for each in uncounted {
    invariant every contents, _ in stumps { was_a_stump(contents) }
    invariant every read_damaged(_, _, _) returned earlier {
      every beginning in earlier.beginnings { stumps.has(beginning) or not marks.has(beginning) }
    }

    if each.reason is not :unreadable(_) { continue }

    // Nothing is known of a folder, or of a file that can't be opened.
    damaged = read_damaged(each, sizes, folders) catch _ { continue }
    name = drives[each.drive].path_of(each.path)
    note_beginnings(damaged.beginnings, damaged.size, name, marks, edit stumps)
  }

  leave_out_by_contents(files, stumps, edit uncounted)
}

spec fn was_a_stump(contents: Contents) -> Bool {
  any read_damaged(_, _, _) returned damaged { damaged.beginnings.has(contents) }
}

// `beginnings` are at the sizes of the shorter files that may begin it, as far as it can be read.
data Damaged { size: Size, beginnings: List<Contents> }

fn read_damaged(unreadable: Uncounted, sizes: Map<u64, Set<Size>>, folders: [Path]) -> Damaged {
  opened = io.Folder.open_to_read(folders[unreadable.drive]).open(unreadable.path)
  size = opened.size()
  cuts = possible_cuts(reading.readable_marks(opened, size), size, sizes)
  Damaged { size, beginnings: reading.readable_beginnings(opened, cuts) }
}

// Only the beginnings that some file really has are noted.
fn note_beginnings(
  beginnings: [Contents],
  whole_size: Size,
  whole_name: Str,
  marks: KnownMarks,
  edit shortened: Map<Contents, Reason>,
) {
  claim every contents: Contents {
    shortened.has(contents)
      == ((old shortened).has(contents) or (beginnings.has(contents) and marks.has(contents)))
  }

  for beginning in beginnings {
    if marks.has(beginning) and not shortened.has(beginning) {
      shortened[beginning] = :shortened(beginning.size, whole_size, whole_name)
    }
  }
}
