// Finds the files that are only the beginning of a longer one, as an interrupted copy is. They
// never match the whole file, but two of them would otherwise pass for a record with a backup.
import io
import ./drives { Drive }
import ./reading { Reading }
import ./records { Contents, File, match_by_contents }
import ./uncounted { Reason, Uncounted }

// The marks of each file's contents, as in a `reading.Reading`.
pub type Marks = Map<Contents, List<u64>>

// Returns the files that are whole, and adds the rest to `uncounted`. A file is read a second time
// only if the marks say that another may be its beginning.
pub fn keep_whole(
  files: [File],
  marks: Marks,
  drives: [Drive],
  folders: [Path],
  edit uncounted: List<Uncounted>,
) -> List<File> {
  claim (old uncounted).is_prefix_of(uncounted)

  sizes = sizes_by_last_mark(marks)
  var whole = List<File>(), shortened = Map<Contents, Reason>()

  // The longest come first, so a file's beginnings are known by the time that they come up.
  for record in match_by_contents(files).sorted_by(each => -each.contents.size) {
    size = record.contents.size
    reason: Reason? = if size == 0 { :empty } else { shortened.get(record.contents) }
    if reason is some(known) {
      for file in record.files { uncounted.push(leave_out(file, known)) }
      continue
    }

    var cuts = possible_cuts(marks[record.contents], size, sizes)
    for file in record.files {
      beginnings = read_again(file, cuts, marks, folders) catch e {
        uncounted.push(leave_out(file, :unreadable(e.reason)))
        continue
      }

      for beginning in beginnings {
        if marks.has(beginning) and not shortened.has(beginning) {
          name = drives[file.drive].path_of(file.path)
          shortened[beginning] = :shortened(beginning.size, size, name)
        }
      }

      cuts.clear()  // The record's other files begin in the same way.
      whole.push(file)
    }
  }

  whole.sorted_by(file => (file.drive, file.path[..]))
}

fn sizes_by_last_mark(marks: Marks) -> Map<u64, Set<Size>> {
  var sizes = Map<u64, Set<Size>>()
  for contents, own in marks {
    if own.last() is some(mark) { sizes.get_or_insert(mark, Set()).add(contents.size) }
  }

  sizes
}

// Returns the sizes of the shorter files that may be the beginning of one with these marks.
fn possible_cuts(own: [u64], size: Size, sizes: Map<u64, Set<Size>>) -> List<Size> {
  var cuts = List<Size>()
  for mark in own {
    if sizes.get(mark) is some(others) { cuts.append(others.keys().filter(other => other < size)) }
  }

  cuts.sorted()
}

fn read_again(file: File, cuts: [Size], marks: Marks, folders: [Path]) -> List<Contents> {
  if cuts.is_empty() { return [] }
  opened = io.Folder.open_to_read(folders[file.drive]).open(file.path)
  first = Reading { contents: file.contents, marks: marks[file.contents] }
  reading.read_beginnings_again(opened, first, cuts)
}

fn leave_out(file: File, reason: Reason) -> Uncounted {
  Uncounted { drive: file.drive, path: file.path, reason }
}
