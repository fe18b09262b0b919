// Reads a file's bytes. A file that can't be read in full, or that changes meanwhile, gives no
// Reading at all.
import io
import sha256 { Sha256 }
import ./records { Contents }

// `marks` has a short hash of the file's first 1, 2, 4, 8 ... bytes. A file that's the beginning
// of another shares all its marks with it.
pub data Reading { contents: Contents, marks: List<u64> }

pub spec fn is_contents_of(contents: Contents, bytes: [u8]) -> Bool {
  contents.size == bytes.size and contents.digest == sha256.sha256_of(bytes)
}

pub spec fn is_beginning_of(contents: Contents, bytes: [u8]) -> Bool {
  contents.size <= bytes.size and is_contents_of(contents, bytes[..contents.size])
}

pub spec fn are_marks_of(marks: [u64], bytes: [u8]) -> Bool {
  bytes.size < 1 << marks.size and every at, mark in marks {
    1 << at <= bytes.size and mark == little_endian(sha256.sha256_of(bytes[..1 << at])[..8])
  }
}

pub fn read_whole(file: io.File) -> Reading {
  claim never uses files except [files.read]
  claim every bytes: List<u8> {
    if succeeds and io.holds(file.name, bytes) {
      is_contents_of(result.contents, bytes) and are_marks_of(result.marks, bytes)
    }
  }

  file.fail_if_changed(() => {
    size = file.size()
    var beginnings = read_beginnings(file, marked_lengths(size) + [size])
    contents = beginnings.pop() else panic("there's a result for each length")
    Reading { contents, marks: beginnings.map(mark_of) }
  })
}

fn marked_lengths(size: Size) -> List<Size> {
  claim size < 1 << result.size
  claim every at, each in result { each == 1 << at and each <= size }

  var lengths = List<Size>(), length = 1
  while length <= size {
    // The next length is always the next power of two.
    invariant length == 1 << lengths.size

    lengths.push(length)
    length *= 2
  }

  lengths
}

fn mark_of(contents: Contents) -> u64 {
  contents.digest.le64(0) else panic("a digest has 32 bytes")
}

// Like `read_beginnings`, for a file that gave `first` when it was read whole. It fails if that
// much of the file has changed since, which it tells by reading on to the next mark, or to the end.
pub fn read_beginnings_again(file: io.File, first: Reading, lengths: [Size]) -> List<Contents> {
  require lengths.is_sorted(), lengths.all(length => length <= first.contents.size)
  claim if succeeds { result.map(each => each.size) == lengths }
  claim every bytes: List<u8> {
    if succeeds and io.holds(file.name, bytes) {
      every beginning in result { is_beginning_of(beginning, bytes) }
    }
  }

  var end = 1, mark = 0
  while end < (lengths.last() else 0) { (end, mark) = (end * 2, mark + 1) }
  var beginnings = read_beginnings(file, lengths + [min(end, first.contents.size)])
  last = beginnings.pop() else panic("there's a result for each length")
  is_same = if end < first.contents.size {
    mark_of(last) == first.marks[mark]
  } else {
    last == first.contents
  }

  if not is_same { fail file.error(:changed) }
  beginnings
}

// Returns what the file's contents would be if it were cut at each of `lengths`, in one pass.
fn read_beginnings(file: io.File, lengths: [Size]) -> List<Contents> {
  require lengths.is_sorted()
  claim if succeeds { result.map(each => each.size) == lengths }
  claim every bytes: List<u8> {
    if succeeds and io.holds(file.name, bytes) {
      every beginning in result { is_beginning_of(beginning, bytes) }
    }
  }

  var beginnings = List<Contents>()
  add_beginnings(file, lengths, edit beginnings)
  beginnings
}

// Like `read_beginnings`, for a damaged file. It returns those that come before the damage.
pub fn readable_beginnings(file: io.File, lengths: [Size]) -> List<Contents> {
  require lengths.is_sorted()
  claim every bytes: List<u8> {
    if io.holds(file.name, bytes) {
      every beginning in result { is_beginning_of(beginning, bytes) }
    }
  }

  var beginnings = List<Contents>()
  add_beginnings(file, lengths, edit beginnings) catch _ {}
  beginnings
}

pub fn readable_marks(file: io.File, size: Size) -> List<u64> {
  readable_beginnings(file, marked_lengths(size)).map(mark_of)
}

// If it fails, `beginnings` has those that it got to.
fn add_beginnings(file: io.File, lengths: [Size], edit beginnings: List<Contents>) {
  require lengths.is_sorted(), beginnings.is_empty()
  claim if succeeds { beginnings.map(each => each.size) == lengths }
  claim every bytes: List<u8> {
    if io.holds(file.name, bytes) {
      every beginning in beginnings { is_beginning_of(beginning, bytes) }
    }
  }

  var reader = file.reader(max_bytes: lengths.last() else 0), hash = Sha256()
  spec var seen: List<u8> = []
  for at, length in lengths {
    invariant hash.size() == if at == 0 { 0 } else { lengths[at - 1] }
    invariant reader.name == file.name
      and reader.position() == hash.size()
      and reader.end == (lengths.last() else 0)

    while hash.size() < length {
      invariant hash.size() <= length
      invariant reader.name == file.name
        and reader.position() == hash.size()
        and reader.end == (lengths.last() else 0)
      invariant hash.has_input(seen) and seen.size == hash.size()
      invariant every bytes: List<u8> {
        if io.holds(file.name, bytes) {
          seen.is_prefix_of(bytes)
            and every beginning in beginnings { is_beginning_of(beginning, bytes) }
        }
      }

      if reader.fill(1) == 0 { fail file.error(:changed) }
      count = min(reader.buffered().size, length - hash.size())
      spec earlier = hash
      hash.add(reader.buffered()[..count])

      // Hashing in pieces gives the digest of the pieces joined.
      proof hash.add_appends_input(earlier, seen, reader.buffered()[..count])
      spec seen += reader.buffered()[..count]
      reader.skip(count)
    }

    beginnings.push(Contents { size: hash.size(), digest: hash.digest() })
  }
}

// So a shortened file is always among those that its whole file's marks point to.
pub proof fn beginning_shares_marks(whole: [u8], marks: [u64], cut: Size, cut_marks: [u64]) {
  require 0 < cut <= whole.size, are_marks_of(marks, whole), are_marks_of(cut_marks, whole[..cut])
  claim cut_marks.last() is some(mark) and marks.has(mark)

  last = cut_marks.size - 1
  prove marks[last] == cut_marks[last]
}
