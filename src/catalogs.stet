// What's remembered of one drive, and the text that it's saved as: a heading, the catalog in JSON,
// and a last line with the digest of all that's above it.
import codec
import io
import json { Json }
import sha256
import system { unquoted_line }
import ./records { Contents }
import ./spelling { key_of }
import ./uncounted { Reason }

const heading = "real-copies catalog 1\n"
const seal_size = "sha256 \n".size + 64

// `mark` is the last of the file's marks, which is enough to find the files that it may begin.
pub data Counted { path: Text, contents: Contents, mark: u64 } where contents.size > 0

pub data LeftOut { path: Text, reason: Reason }

// The paths start below the drive's folder, even that of the whole file in a `shortened` reason.
pub data Catalog { name: Text, made: Moment, counted: List<Counted>, left_out: List<LeftOut> }

pub Catalog is Json { is_saved = true }

pub fn Catalog.is_named(self, name: Str) -> Bool { key_of(@name) == key_of(name) }

pub data NotWhole { file: Text }

pub NotWhole is Shown {
  fn text(self) -> LogLine { "{unquoted_line(@file)} isn't a whole catalog" }
}

fn seal_for(body: [u8]) -> Text { "sha256 {codec.hex(sha256.sha256(body))}\n" }

spec fn is_sealed(saved: [u8]) -> Bool {
  end = saved.size - seal_size
  end >= 0 and saved[end..] == seal_for(saved[..end]).bytes
}

pub fn encode(catalog: Catalog) -> List<u8> {
  body = concat([heading, json.pretty(json.encode(catalog)), "\n"])
  concat([body, seal_for(body)])
}

fn decode(saved: [u8]) -> Catalog? {
  claim if result is not none { is_sealed(saved) and saved.starts_with(heading) }

  end = try Size.of(saved.size - seal_size)
  if saved[end..] != seal_for(saved[..end]).bytes { return none }
  text = try saved[..end].strip_prefix(heading)
  json.decode_saved<Catalog>(text) catch _ { none }
}

// `file` is the path as the leader typed it.
pub fn load(path: Path, file: Str) -> Catalog {
  claim if succeeds {
    any io.Reader.read_all(_, _) returned saved {
      any decode(text) returned catalog { text == saved and catalog == result }
    }
  }

  // The heading is read first, since something else may be far too large to read whole.
  var reader = io.reader(path)
  _ = reader.fill(heading.size) catch io.Error { reason: :is_folder, .. } { fail NotWhole { file } }
  if not reader.buffered().starts_with(heading) { fail NotWhole { file } }
  decode(reader.read_all()) else fail NotWhole { file }
}
