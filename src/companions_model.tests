// A slow model of which copies their companions keep from their paths. It's written from README.md,
// and shares no code with the program.
import ./report_model { Color, Copying }

// Those with the same number are companions.
pub table Name  | path: Str          | family: Int {
  raw           | "rex/kazı.CR2"     | 1
  labels        | "rex/kazı.xmp"     | 1
  capitals      | "rex/KAZI.JPG"     | 1
  bare          | "rex/kazı"         | 1
  two_dots      | "rex/kazı.CR2.xmp" | 2
  spaced        | "rex/kazı .xmp"    | 3
  top_raw       | "kazı.CR2"         | 4
  top_labels    | "kazı.xmp"         | 4
  hidden        | "rex.2/.a"         | 5
  hidden_backup | "rex.2/.a.bak"     | 5
  other_hidden  | "rex.2/.b"         | 6
}

// A twin has the same contents on each drive, and all repeats have the same whatever their names.
// A link leads to the same name on red.
pub type Kind = own | twin | repeat | empty_file | link | folder

pub data Put { drive: Color, name: Name, kind: Kind }

pub fn Put.path(self) -> Text { "{@drive}/{@name.path}" }

// Each name is drawn with what each drive has there, so that drives often share one.
pub fn puts_of(drawn: Map<Name, [Kind?; 3]>) -> List<Put> {
  var puts = List<Put>()
  for name, kinds in drawn {
    for drive in Color.all {
      if kinds[Int(drive)] is some(kind) { puts.push(Put { drive, name, kind }) }
    }
  }

  puts
}

// Returns where the copies that keep their paths land, given those of a run without the option.
pub fn paths_kept_among(puts: [Put], copies: [Copying]) -> List<Text> {
  var kept = List<(Copying, Name)>()
  for each in copies {
    name = Name.all.first_where(known => known.path == each.path) else panic("it was put there")
    there = puts.filter(put => put.drive == each.to and put.name.family == name.family)
    is_taken = there.any(put => put.name == name)
    meets_a_stranger = there.any(put => {
      put.kind != :folder
        and not (put.kind is :twin | :repeat and puts.has(Put { ..put, drive: each.from }))
    })

    meets_a_copy = kept.any(((other, its_name)) => {
      other.to == each.to and other.from != each.from and its_name.family == name.family
    })

    if not (is_taken or meets_a_stranger or meets_a_copy) { kept.push((each, name)) }
  }

  kept.map(((each, _)) => "{each.to}/{each.path}")
}
