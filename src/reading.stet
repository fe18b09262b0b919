// Reads a file's bytes. A file that can't be read to its end, as it was, gives no result at all.
import io
import sha256 { Sha256 }
import ./records { Contents }

pub fn read_contents(file: io.File) -> Contents {
  file.fail_if_changed(() => {
    size = file.size()
    var hash = Sha256()
    file.read_with(chunk => hash.add(chunk))
    if hash.size() != size { fail file.error(:changed) }
    Contents { size, digest: hash.digest() }
  })
}
