// A file's marks are short hashes of its first 1, 2, 4, 8 ... bytes. It can only be the beginning
// of a file that has its last mark, so few files have to be read twice.
import ./records { Contents }

// All the marks of each file's contents, which only a scan gives.
pub type Marks = Map<Contents, List<u64>>

// Just the last, which is all that a catalog keeps.
pub type LastMarks = Map<Contents, u64>

// Either kind of contents may turn out to be a beginning, but only of a file that was scanned.
pub data KnownMarks { scanned: Marks, cataloged: LastMarks }

pub fn KnownMarks.has(self, contents: Contents) -> Bool {
  @scanned.has(contents) or @cataloged.has(contents)
}

pub spec fn KnownMarks.last_of(self, contents: Contents) -> u64? {
  if @scanned.get(contents) is some(own) { own.last() } else { @cataloged.get(contents) }
}

// Whether the marks leave it open that `short` is the beginning of `long`.
pub spec fn may_begin(short: Contents, long: Contents, marks: KnownMarks) -> Bool {
  short.size < long.size
    and marks.last_of(short) is some(mark)
    and marks.scanned.get(long) is some(others)
    and others.has(mark)
}

spec fn has_size(sizes: Map<u64, Set<Size>>, mark: u64, size: Size) -> Bool {
  sizes.get(mark) is some(own) and own.has(size)
}

pub fn sizes_by_last_mark(marks: KnownMarks) -> Map<u64, Set<Size>> {
  claim every contents: Contents {
    if marks.last_of(contents) is some(mark) { has_size(result, mark, contents.size) }
  }

  var sizes = Map<u64, Set<Size>>()
  for contents, own in marks.scanned {
    invariant every each, its_marks in marks.scanned {
      _rest.has(each) or if its_marks.last() is some(last) { has_size(sizes, last, each.size) }
    }

    if own.last() is some(mark) { sizes.get_or_insert(mark, Set()).add(contents.size) }
  }

  for contents, mark in marks.cataloged {
    invariant every each: Contents {
      is_done = marks.scanned.has(each) or not _rest.has(each)
      if is_done and marks.last_of(each) is some(last) { has_size(sizes, last, each.size) }
    }

    if not marks.scanned.has(contents) { sizes.get_or_insert(mark, Set()).add(contents.size) }
  }

  sizes
}

// Returns the sizes of the shorter files that may be the beginning of one with these marks.
pub fn possible_cuts(own: [u64], size: Size, sizes: Map<u64, Set<Size>>) -> List<Size> {
  claim every cut in result { cut < size }
  claim every mark in own {
    if sizes.get(mark) is some(others) {
      every other in others { other >= size or result.has(other) }
    }
  }

  var cuts = List<Size>()
  for mark in own {
    if sizes.get(mark) is some(others) { cuts.append(others.keys().filter(other => other < size)) }
  }

  cuts.sorted()
}
