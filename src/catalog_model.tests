// A slow model of three drives that are cataloged, changed, and then surveyed with some away. It's
// written from README.md, compares whole files, and shares no code with the program.
import ./report_model { Color, Place }

// Some of these begin others, and some only nearly do.
pub type Words = s | sku | skull | skulk | skull_top | skull_cap | jaw

pub table Presence | is_plugged_in: Bool | has_catalog: Bool {
  plugged_in       | true                | false
  compared         | true                | true
  away             | false               | true
}

// What one path held when its drive was cataloged, and what it holds now.
pub data Slot { drive: Color, then: Words?, now: Words? }

pub data Season { places: [Place; 3], presences: [Presence; 3], slots: List<Slot> }

pub data Held { drive: Color, path: Text, text: Text, is_away: Bool }

pub fn Season.options(self) -> Text {
  var options = ""
  for at, color in Color.all {
    presence = @presences[at]
    if presence.is_plugged_in { options.add(" --drive {color} {@places[at]}") }
    place = if presence.is_plugged_in { "mule" } else { @places[at].name }
    if presence.has_catalog { options.add(" --catalog {color}.cat {place}") }
  }

  options
}

pub fn slot_name(at: Int) -> Text { "rex/f{at.zero_pad(6)}" }

// The files on the chosen drives, in the order of those drives and then of their paths.
fn Season.files(self, is_chosen: fn(Presence) -> Bool, words_in: fn(Slot) -> Words?) -> List<Held> {
  var files = List<Held>()
  for drive in Color.all.filter(color => is_chosen(@presences[Int(color)])) {
    is_away = @presences[Int(drive)] == :away
    folder: Text = if is_away { "[{drive}]" } else { drive.name }
    for at, slot in @slots {
      if slot.drive == drive and words_in(slot) is some(words) {
        files.push(Held { drive, path: "{folder}/{slot_name(at)}", text: words.name, is_away })
      }
    }
  }

  files
}

fn Season.known(self) -> List<Held> {
  @files(presence => presence.is_plugged_in, slot => slot.now)
    + @files(presence => presence == :away, slot => slot.then)
}

// A file that's away only shows up the beginnings on its own drive.
pub fn Season.shortened(self) -> List<Held> {
  known = @known()
  known.filter(short => known.any(long => {
    long.text != short.text
      and long.text.starts_with(short.text)
      and (not long.is_away or long.drive == short.drive)
  }))
}

fn Season.counted(self) -> List<Held> {
  shortened = @shortened()
  @known().filter(file => not shortened.has(file))
}

fn by_text(files: [Held]) -> List<List<Held>> {
  Words.all
    .map(words => files.filter(file => file.text == words.name))
    .filter(same => not same.is_empty())
}

pub fn Season.records(self) -> List<List<Held>> { by_text(@counted()) }

pub fn Season.at_risk(self) -> List<List<Held>> {
  @records()
    .filter(files => Place.all.any(lost => files.all(file => @places[Int(file.drive)] == lost)))
}

pub fn Season.waiting_paths(self) -> List<Text> {
  @at_risk().filter(files => files.all(file => file.is_away)).map(files => files[0].path).sorted()
}

pub fn Season.gone_paths(self) -> List<Text> {
  counted = @counted()
  lost = @files(presence => presence == :compared, slot => slot.then).filter(was => {
    not counted.any(file => file.text == was.text)
      and not counted.any(file => not file.is_away and file.text.starts_with(was.text))
  })

  by_text(lost).map(files => files[0].path).sorted()
}
