// A slow model of where --same-paths puts each copy. It's written from README.md and NOTES.md, and
// shares no code with the program.
import ./report_model { Color, Copying }

// There are few paths, and some lead through others, so that they often clash.
pub table Slot | path: Str {
  rex          | "rex"
  tooth        | "rex/tooth"
  june         | "rex/june"
  jaw          | "rex/june/jaw"
  claw         | "rex/june/claw"
  horn         | "trike/horn"
}

pub type Thing = photo | empty_file | link
pub data Left { drive: Color, slot: Slot, thing: Thing }

pub fn Left.path(self) -> Text { "{@drive}/{@slot.path}" }

fn clash(a: Str, b: Str) -> Bool { a == b or a.starts_with("{b}/") or b.starts_with("{a}/") }

// Leaves out what couldn't be made, since something earlier is in its way.
pub fn without_clashes(drawn: [Left]) -> List<Left> {
  var made = List<Left>()
  for each in drawn {
    if not made.any(other => clash(other.path(), each.path())) { made.push(each) }
  }

  made
}

// Returns where the copies that keep their paths land, given those of a run without the option.
pub fn kept_paths(copies: [Copying], made: [Left]) -> List<Text> {
  var taken = made.map(each => each.path())
  for each in copies {
    path = "{each.to}/{each.path}"
    if not taken.any(other => clash(other, path)) { taken.push(path) }
  }

  taken.split_off(made.size)
}
