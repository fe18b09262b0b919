// Small values for the tests of the modules that use no ports.
import sha256
import ./drives { Drive }
import ./ledger { BlockSize, Space, Target }
import ./records { Contents, File }

pub fn drives_in(places: [Str]) -> List<Drive> {
  List.filled_by(places.size, at => Drive {
    folder: "drive-{at}",
    place: places[at],
    disk: at,
    inode: 1,
  })
}

pub fn file_on(drive: Size, path: Str, text: Str) -> File {
  File { drive, path, contents: Contents { size: text.size, digest: sha256.sha256(text) } }
}

// Each place has a disk of its own.
pub fn target_in(place: Str, bytes: Size, block_size: BlockSize = 1) -> Target {
  Target {
    drive: Drive { folder: place, place, disk: place.bytes.sum(byte => Int(byte)), inode: 1 },
    room: :free(Space { bytes, files: none, block_size }),
  }
}
