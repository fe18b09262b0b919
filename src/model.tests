// Compares the survey of generated drives with a slow model, which is written from the spec and
// compares whole texts.
import file_details
import io
import system { FakeDisk }
import ./disks
import ./survey { take_survey }

type Place = truck | tent | jeep
type DriveNumber = Int where 0 <= it <= 3

// Some of these begin others, and some only nearly do.
table Photo | text: Str {
  blank     | ""
  s         | "s"
  skull     | "skull"
  skulk     | "skulk"
  skull_top | "skull top"
  skull_cap | "skull cap"
  jaw       | "jaw"
}

// A link leads to one of the files that were made before it.
type Kind = plain(Photo) | unreadable(Photo) | symlink(u8) | hard_link(u8)

data Made { drive: Int, path: Text, text: Text, is_readable: Bool }

fn path_to(drive: Int, name: Str) -> Path { "/here/d{drive}/{name}" }

// Returns the regular files. Hard links stay on their file's drive, as they do on real ones.
fn make_files(entries: [(DriveNumber, Kind)]) -> List<Made> {
  var made = List<Made>()
  for at, (drive, kind) in entries {
    path = "f{at}"
    match kind {
      :plain(photo) | :unreadable(photo) => {
        io.save(path_to(drive, path), photo.text)
        if kind is :unreadable(_) { file_details.chmod(path_to(drive, path), 0) }
        made.push(Made { drive, path, text: photo.text, is_readable: kind is :plain(_) })
      }
      :symlink(pick) => if not made.is_empty() {
        other = made[Int(pick) % made.size]
        file_details.make_symlink(
          system.any_path("../d{other.drive}/{other.path}"),
          path_to(drive, path),
        )
      }
      :hard_link(pick) => if not made.is_empty() {
        other = made[Int(pick) % made.size]
        file_details.make_hard_link(path_to(other.drive, other.path), path_to(other.drive, path))
        made.push(Made { ..other, path })
      }
    }
  }

  made
}

test "the survey agrees with the model" (places: [Place; 4], entries: List<(DriveNumber, Kind)>)
    with Fs, Disk, FileInfo, FileControl = FakeDisk.new() {
  folders: List<Path> = ["d0", "d1", "d2", "d3"]
  for at, folder in folders {
    io.make_folders(folder)
    Fs.mount("d{at}")
  }

  made = make_files(entries)
  drives = List.filled_by(4, at => disks.examine(folders[at], "d{at}", places[at].name))
  found = take_survey(drives, folders)

  readable = made.filter(file => file.is_readable)
  real = readable.filter(file => {
    file.text != ""
      and not readable.any(other => other.text != file.text and other.text.starts_with(file.text))
  })

  expect found.records.size == Set.of(real.map(file => file.text)).size
  for record in found.records {
    first = real.first_where(file => file.path == record.files[0].path)
      else panic("a file was counted that isn't a real copy")
    same = real.filter(file => file.text == first.text)
    expect Set.of(record.files.map(file => file.path)) == Set.of(same.map(file => file.path))
    expect record.copies(drives) == Set.of(same.map(file => file.drive)).size
    expect record.places(drives).size == Set.of(same.map(file => places[file.drive])).size
    expect record.is_at_risk(drives)
      == Place.all.any(lost => same.all(file => places[file.drive] == lost))

    for lost in Place.all {
      expect record.survives_loss_of(lost.name, drives)
        == same.any(file => places[file.drive] != lost)
    }
  }

  // Whatever isn't counted is listed.
  expect found.uncounted.size == folders.sum(folder => io.list_names(folder).size) - real.size
  expect found.unreadable_count() == made.size - readable.size
}
