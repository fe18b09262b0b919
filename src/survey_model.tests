// Compares the survey of generated drives with a slow model, which is written from the spec and
// compares whole files.
import file_details
import io
import system { FakeDisk }
import ./disks
import ./survey { Survey, take_survey }
import ./uncounted { Reason }

with Fs, Disk, FileInfo, FileControl = FakeDisk.new()

type Place = truck | tent | jeep
type DriveNumber = Int where 0 <= it <= 3

// A photograph is the start of one long header, and then an ending. So a shorter header with a
// blank ending is a cut of every longer one, and with any other it differs only in its last bytes.
data Photo { header: Header, ending: Ending }

// With "skull", `block` and `buffer` end exactly at a power of two, where files are marked, and the
// reader's buffer is refilled. `large` ends between two marks.
table Header | size: Size {
  absent     | 0
  short      | 20
  block      | 4091
  buffer     | 65_531
  large      | 70_000
}

// Some of these begin others, and some only nearly do.
table Ending | text: Str {
  blank      | ""
  s          | "s"
  skull      | "skull"
  skulk      | "skulk"
  skull_top  | "skull top"
  skull_cap  | "skull cap"
  jaw        | "jaw"
}

const header: List<u8> = List.filled_by(Header.large.size, at => u8(at % 251))

fn Photo.bytes(self) -> List<u8> { concat([header[..@header.size], @ending.text]) }

// A folder that isn't entered is listed as `skipped_as`.
table Folder | path: Str          | skipped_as: Fate? {
  top        | ""                 | none
  rex        | "rex/"             | none
  rex_day    | "rex/day 1/"       | none
  rex_old    | "rex-old/"         | none
  not_trash  | "rex/Trash/"       | none
  deep_trash | "rex/.Trash-1000/" | :housekeeping
  trash      | ".Trash-1000/"     | :housekeeping
  locked     | "rex/locked/"      | :unreadable
  stick      | "rex/day 1/stick/" | :other_disk
}

// A link leads to one of the files that were made before it.
type Kind = plain(Photo) | unreadable(Photo) | symlink(u8) | hard_link(u8)

data Drawn { drive: DriveNumber, folder: Folder, kind: Kind }

// A regular file. Hard links have the same `inode`.
data Made { drive: Int, folder: Folder, path: Text, bytes: List<u8>, inode: Int, is_readable: Bool }

type Fate =
  | counted
  | link
  | stray_link
  | hard_link
  | unreadable
  | shortened
  | empty
  | other_disk
  | housekeeping
  | special

// The fate of each path that the survey should mention.
type Fates = List<(Int, Text, Text)>

fn path_to(drive: Int, below: Str) -> Path { system.any_path("/here/d{drive}/{below}") }

// Returns the regular files, and adds the fates of the symbolic links and the skipped folders.
fn make_drives(entries: [Drawn], is_one_disk: Bool, edit fates: Fates) -> List<Made> {
  for drive in 0..4 {
    io.make_folders(path_to(drive, ""))
    if not is_one_disk { Fs.mount("d{drive}") }
  }

  folders = Set.of(entries.map(entry => (entry.drive, entry.folder)))
  for (drive, folder) in folders {
    io.make_folders(path_to(drive, folder.path))
    if folder == :stick { Fs.mount("d{drive}/{folder.path.trim_suffix("/")}") }
    if folder.skipped_as is some(fate) { fates.push((drive, folder.path, fate.name)) }
  }

  var made = List<Made>()
  for at, Drawn { drive, folder, kind } in entries {
    path = "{folder.path}f{at}"
    match kind {
      :plain(photo) | :unreadable(photo) => {
        (bytes, is_readable) = (photo.bytes(), kind is :plain(_))
        io.save(path_to(drive, path), bytes, durable: false)
        if not is_readable { file_details.chmod(path_to(drive, path), 0) }
        made.push(Made { drive, folder, path, bytes, inode: at, is_readable })
      }
      :symlink(pick) => if not made.is_empty() {
        other = made[Int(pick) % made.size]
        file_details.make_symlink(path_to(other.drive, other.path), path_to(drive, path))
        fate: Fate = if other.is_read() { :link } else { :stray_link }
        if folder.skipped_as is none { fates.push((drive, path, fate.name)) }
      }
      :hard_link(pick) => if not made.is_empty() {
        // A hard link can't leave its file's disk.
        other = made[Int(pick) % made.size]
        can_be_here =
          folder != :stick and other.folder != :stick and (is_one_disk or drive == other.drive)
        link = if can_be_here {
          Made { ..other, drive, folder, path }
        } else {
          Made { ..other, path: "{other.folder.path}f{at}" }
        }

        file_details.make_hard_link(
          path_to(other.drive, other.path),
          path_to(link.drive, link.path),
        )
        made.push(link)
      }
    }
  }

  for (drive, folder) in folders {
    if folder == :locked { file_details.chmod(path_to(drive, folder.path), 0) }
  }

  made
}

fn Made.is_read(self) -> Bool { @is_readable and @folder.skipped_as is none }

fn Made.is_cut_from(self, other: Made) -> Bool {
  other.is_read() and other.bytes.size > @bytes.size and other.bytes.starts_with(@bytes)
}

// This is none if the file is in a folder that isn't entered.
fn Made.fate(self, all: [Made]) -> Fate? {
  if @folder.skipped_as is not none { return none }
  if not @is_readable { return :unreadable }
  if all.any(other => other.is_read() and other.inode == @inode and other.drive < @drive) {
    return :hard_link
  }

  if @bytes.is_empty() { return :empty }
  if all.any(other => @is_cut_from(other)) { :shortened } else { :counted }
}

fn fate_for(reason: Reason) -> Fate {
  match reason {
    :link(_) => :link
    :stray_link(_) => :stray_link
    :hard_link(_) => :hard_link
    :unreadable(_) => :unreadable
    :shortened(_, _, _) => :shortened
    :empty => :empty
    :other_disk(_, _) => :other_disk
    :housekeeping => :housekeeping
    :special => :special
  }
}

fn fates_in(found: Survey) -> Fates {
  var fates: Fates = []
  for record in found.records {
    for file in record.files { fates.push((file.drive, file.path, Fate.counted.name)) }
  }

  for each in found.uncounted {
    fates.push((each.drive, each.path, fate_for(each.reason).name))
  }

  fates
}

fn compare_with_model(places: [Place; 4], is_one_disk: Bool, entries: [Drawn]) {
  var fates: Fates = []
  made = make_drives(entries, is_one_disk, edit fates)
  for file in made {
    if file.fate(made) is some(fate) { fates.push((file.drive, file.path, fate.name)) }
  }

  folders: List<Path> = ["d0", "d1", "d2", "d3"]
  drives = List.filled_by(4, at => disks.examine(folders[at], "d{at}", places[at].name))
  found = take_survey(drives, folders)

  // Each name is counted or listed exactly once, and for the right reason.
  expect fates_in(found).sorted() == fates.sorted()

  real = made.filter(file => file.fate(made) == :counted)
  expect found.records.size == Set.of(real.map(file => file.bytes)).size
  for record in found.records {
    first = real.first_where(file => file.path == record.files[0].path)
      else panic("a file was counted that isn't a real copy")
    same = real.filter(file => file.bytes == first.bytes)
    expect Set.of(record.files.map(file => file.path)) == Set.of(same.map(file => file.path))
    expect record.contents.size == first.bytes.size
    expect record.copies(drives) == Set.of(same.map(file => file.drive)).size
    expect record.places(drives).size == Set.of(same.map(file => places[file.drive])).size
    expect record.is_at_risk(drives)
      == Place.all.any(lost => same.all(file => places[file.drive] == lost))

    for lost in Place.all {
      expect record.survives_loss_of(lost.name, drives)
        == same.any(file => places[file.drive] != lost)
    }
  }

  // A shortened file is told with its size, and with a file that it really begins.
  for each in found.uncounted {
    :shortened(size, whole_size, name) = each.reason else continue
    cut = made.first_where(file => file.path == each.path) else panic("it has a fate")
    whole = real.first_where(file => "d{file.drive}/{file.path}" == name)
      else panic("the whole file isn't a real copy")
    expect cut.is_cut_from(whole) and size == cut.bytes.size and whole_size == whole.bytes.size
  }

  expect found.unreadable_count() == fates.count(fate => fate.2 == Fate.unreadable.name)
}

test "the survey agrees with the model" (
  places: [Place; 4],
  is_one_disk: Bool,
  entries: List<Drawn>,
) {
  compare_with_model(places, is_one_disk, entries)
}

// Generated drives seldom hold several files with the same long header.
test "the survey agrees with the model on every ending of a header" {
  (longer, left_out) = (each(Header.all), each(Ending.all))
  photos = Ending.all
      .filter(ending => ending != left_out)
      .map(ending => Photo { header: longer, ending })
    + Header.all.map(other => Photo { header: other, ending: :blank })

  entries = List.filled_by(photos.size, at => {
    Drawn { drive: at % 4, folder: Folder.all[at % 5], kind: :plain(photos[at]) }
  })

  compare_with_model([:truck, :tent, :jeep, :truck], false, entries)
}
