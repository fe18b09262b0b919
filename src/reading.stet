// Reads a file's bytes. A file that can't be read in full, or that changes meanwhile, gives no
// result at all.
import io
import sha256 { Sha256 }
import ./records { Contents }

// `marks` has a short hash of the file's first 1, 2, 4, 8 ... bytes. A file that's the beginning
// of another shares all its marks with it.
pub data Reading { contents: Contents, marks: List<u64> }

pub fn read_whole(file: io.File) -> Reading {
  file.fail_if_changed(() => {
    size = file.size()
    var lengths = List<Size>(), length = 1
    while length <= size {
      lengths.push(length)
      length *= 2
    }

    var beginnings = read_beginnings(file, lengths + [size])
    contents = beginnings.pop() else panic("there's a result for each length")
    Reading { contents, marks: beginnings.map(mark_of) }
  })
}

fn mark_of(contents: Contents) -> u64 {
  contents.digest.le64(0) else panic("a digest has 32 bytes")
}

// Like `read_beginnings`, for a file that gave `first` when it was read whole. It fails if that
// much of the file has changed since, which it tells by reading on to the next mark, or to the end.
pub fn read_beginnings_again(file: io.File, first: Reading, lengths: [Size]) -> List<Contents> {
  require lengths.is_sorted(), lengths.all(length => length <= first.contents.size)

  var end = 1, mark = 0
  while end < (lengths.last() else 0) { (end, mark) = (end * 2, mark + 1) }
  var beginnings = read_beginnings(file, lengths + [min(end, first.contents.size)])
  last = beginnings.pop() else panic("there's a result for each length")
  is_same = if end < first.contents.size {
    mark_of(last) == first.marks[mark]
  } else {
    last == first.contents
  }

  if not is_same { fail file.error(:changed) }
  beginnings
}

// Returns what the file's contents would be if it were cut at each of `lengths`, in one pass.
fn read_beginnings(file: io.File, lengths: [Size]) -> List<Contents> {
  require lengths.is_sorted()
  claim if succeeds { result.map(each => each.size) == lengths }

  var reader = file.reader(max_bytes: lengths.last() else 0)
  var hash = Sha256(), beginnings = List<Contents>()
  for at, length in lengths {
    invariant hash.size() == if at == 0 { 0 } else { lengths[at - 1] }
    invariant beginnings.map(each => each.size) == lengths[..at]

    while hash.size() < length {
      invariant hash.size() <= length

      if reader.fill(1) == 0 { fail file.error(:changed) }
      count = min(reader.buffered().size, length - hash.size())
      hash.add(reader.buffered()[..count])
      reader.skip(count)
    }

    beginnings.push(Contents { size: hash.size(), digest: hash.digest() })
  }

  beginnings
}
