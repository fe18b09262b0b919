import system { FakeDisk }
import ./marks { Marks }
import ./samples { drives_in }

with Fs, Disk, FileInfo, FileControl = FakeDisk.new()

// The second read may come hours after the first.
test "a file that's replaced between its two reads doesn't let its beginnings pass for whole" {
  photo = "the whole skull, seen from the left"
  cut = photo[..each(1, 9, 16, 33)]
  var files = List<File>(), scanned: Marks = Map()
  for (drive, path, text) in [(0, "a", photo), (1, "a", photo), (0, "cut", cut), (1, "cut", cut)] {
    Fs.write_file("drive-{drive}/{path}", text)
    first = reading.read_whole(io.open("drive-{drive}/{path}"))
    scanned[first.contents] = first.marks
    files.push(File { drive, path, contents: first.contents })
  }

  // It differs only in the last byte that the cut has.
  Fs.write_file("drive-0/a", "{photo[..cut.size - 1]}#{photo[cut.size..]}")
  marks = KnownMarks { scanned, cataloged: Map() }
  var uncounted = List<Uncounted>()
  whole =
    keep_whole(files, marks, drives_in(["truck", "tent"]), ["drive-0", "drive-1"], edit uncounted)
  expect whole.files == [files[1]]
  reason: Reason = :shortened(cut.size, photo.size, "drive-1/a")
  expect uncounted == [
    Uncounted { drive: 0, path: "a", reason: :unreadable("{system.FsError.changed}") },
    Uncounted { drive: 0, path: "cut", reason },
    Uncounted { drive: 1, path: "cut", reason },
  ]
}
