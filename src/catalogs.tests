import system { FakeDisk }
import ./samples { file_on }

with Fs, Disk, FileInfo, FileControl = FakeDisk.new()

fn sample() -> Catalog {
  odd_name = system.decode_file_name(concat(["rex/a\n\t\"é\"\\", [0xff]]))
  Catalog {
    name: "blue",
    made: Moment.from_seconds(1_799_345_100),
    counted: [
      Counted { path: odd_name, contents: file_on(0, "", "skull\n").contents, mark: 1 << 63 },
    ],
    left_out: [
      LeftOut { path: ".drive-blue", reason: :empty },
      LeftOut { path: "locked/", reason: :unreadable("access is denied") },
    ],
  }
}

test "a catalog reads back as it was written" (catalog: Catalog) {
  expect decode(encode(catalog)) == catalog
}

test "a catalog's file keeps odd names exactly" {
  Fs.write_file("blue.cat", encode(sample()))
  expect load("blue.cat", "blue.cat") == sample()
}

test "a catalog isn't whole if it's cut anywhere, or any byte is changed, lost or added" {
  saved = encode(sample())
  for at, byte in saved {
    (before, after) = (saved[..at], saved[at + 1..])
    expect decode(before) is none and decode(concat([before, after])) is none
    expect decode(concat([before, [byte, byte], after])) is none
    for bit in 0..8 {
      expect decode(concat([before, [byte ^ (1 << bit)], after])) is none
    }
  }
}

test "a catalog isn't whole with another after it" {
  expect decode(encode(sample()) + encode(sample())) is none
}

test "a right last line doesn't make a catalog of something else" {
  valid = json.encode(sample())
  body: Text = each(
    "",
    "{heading}\{}\n",
    "real-copies catalog 2\n{valid}\n",
    "{heading}{valid.replace(`"size":6`, `"size":0`)}\n",
  )

  expect decode(body + seal_for(body)) is none
}

test "a photograph or a folder isn't a catalog" {
  Fs.write_file("blue/skull.jpg", "skull")
  expect load(each("blue", "blue/skull.jpg"), "it") fails NotWhole { file: "it" }
}
