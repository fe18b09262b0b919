// A slow model of what the report should say about three drives of whole files, and readers for
// the report and the script. It's written from README.md, and shares no code with the program.
import printf
import shlex

pub type Color = red | green | blue
pub type Place = truck | tent | jeep

// None is the beginning of another.
pub table Photo | size: Size {
  skull         | 1
  tooth         | 700
  horn          | 4096
  jaw           | 4097
  frill         | 20_000
}

pub fn Photo.text(self) -> Text { "{Int(self)}".repeat(@size) }

pub table Folder | path: Str      | specimen: Str? {
  top            | ""             | none
  rex            | "rex/"         | "rex"
  rex_day        | "rex/day 1/"   | "rex"
  trike          | "trike/"       | "trike"
  odd            | "it's $(odd)/" | "it's $(odd)"
}

pub data Stored { drive: Color, folder: Folder, photo: Photo }
pub data Camp { places: [Place; 3], files: List<Stored> }

pub fn Camp.path(self, at: Int) -> Text { "{@files[at].drive}/{@files[at].folder.path}f{at}" }

pub fn Camp.photo_at(self, path: Str) -> Photo {
  at = List.filled_by(@files.size, at => at).first_where(at => @path(at) == path)
    else panic("no file is at {path}")
  @files[at].photo
}

pub fn Camp.photos(self) -> List<Photo> {
  Photo.all.filter(photo => @files.any(file => file.photo == photo))
}

pub fn Camp.lost_with(self, place: Place) -> List<Photo> {
  @photos().filter(photo => {
    @files.all(file => file.photo != photo or @places[Int(file.drive)] == place)
  })
}

pub fn Camp.at_risk(self) -> List<Photo> { Place.all.flat_map(place => @lost_with(place)) }

pub fn Camp.specimens_of(self, photo: Photo) -> Set<Text> {
  Set.of(
    @files
      .filter(file => file.photo == photo)
      .filter_map(file => file.folder.specimen.map(name => "{name}"))
  )
}

// The place's row under "If one place is lost".
pub fn Camp.loss_row(self, place: Place) -> Text {
  lost = @lost_with(place)
  size = printf.format_size(lost.sum(photo => photo.size), :decimal)
  hit = Set.of(lost.flat_map(photo => @specimens_of(photo).keys()))
  "{place} {@photos().size - lost.size} {lost.size} {size} {hit.size}"
}

// Each photograph at risk, with each heading that it should be under.
pub fn Camp.at_risk_by_specimen(self) -> List<(Text, Text)> {
  var listed = List<(Text, Text)>()
  for photo in @at_risk() {
    specimens = @specimens_of(photo)
    if specimens.is_empty() { listed.push(("(no specimen)", photo.name)) }
    for specimen in specimens { listed.push((specimen, photo.name)) }
  }

  listed
}

// Returns the first cell of each row in a section of the report, with the heading that it's under.
// That's the section's own title if it has no others.
pub fn rows_under(title: Str, report: Str) -> List<(Text, Text)> {
  lines = report.lines()
  start = lines.find_where(line => line == title) else return []
  body = lines[start + 1..].split_where(line => line.is_empty())[0]
  has_headings = body.any(line => line.starts_with("    "))
  var rows = List<(Text, Text)>(), heading: Text = title
  for line in body {
    if has_headings and not line.starts_with("    ") {
      heading = line.trim()
    } else {
      rows.push((heading, line.trim().cut_text("  ").0))
    }
  }

  rows
}

// One copy that a script makes, with the words that the shell would give `begin` and `copy`. It has
// no folder if it's made in place.
pub data Copying { from: Color, to: Color, disk: Text, folder: Text?, path: Text, size: Text }

// The folder that the copy's path starts from.
pub fn Copying.into(self) -> Text {
  if @folder is some(name) { "{@to}/{name}" } else { "{@to}" }
}

pub fn copies_in(script: Str) -> List<Copying> {
  var copies = List<Copying>(), begun = List<Text>()
  for line in script.lines() {
    if line.cut(' ').0 is not "begin" | "copy" | "begin_in_place" | "copy_in_place" { continue }
    words = shlex.split(line) else panic("a quote is left open")
    if words[0].starts_with("begin") {
      begun = words
      continue
    }

    folder: Text? = match (begun, words[0]) {
      (["begin", _, _, _, _, name], "copy") => name
      (["begin_in_place", _, _, _, _], "copy_in_place") => none
      else => panic("a copy follows the wrong beginning")
    }

    ([_, from, _, to, disk, ..], [_, path, size, _]) =
      (begun, words) else panic("a command is misquoted")
    copies.push(Copying { from: drive_at(from), to: drive_at(to), disk, folder, path, size })
  }

  copies
}

fn drive_at(real_path: Str) -> Color {
  Color.all.first_where(color => real_path == "/here/{color}") else panic("it isn't a drive")
}
