// A slow model of where symbolic links lead, on a small machine whose drives are red and blue. It's
// written from README.md and NOTES.md, and follows a link one name at a time, without asking the
// disk.

// Everything on the machine but the links. The working folder is /here.
pub table Spot | path: Str                         | is_folder: Bool | is_surveyed: Bool {
  blue         | "/here/blue"                      | true            | true
  blue_rex     | "/here/blue/rex"                  | true            | true
  blue_skull   | "/here/blue/rex/skull.jpg"        | false           | true
  empty        | "/here/blue/.empty"               | false           | true
  red          | "/here/red"                       | true            | true
  red_rex      | "/here/red/rex"                   | true            | true
  red_skull    | "/here/red/rex/skull.jpg"         | false           | true
  pipe         | "/here/red/pipe"                  | false           | false
  trash        | "/here/red/.Trash-1000"           | true            | false
  trash_skull  | "/here/red/.Trash-1000/skull.jpg" | false           | false
  stick        | "/here/red/stick"                 | true            | false
  stick_skull  | "/here/red/stick/skull.jpg"       | false           | false
  old_red      | "/here/red-old"                   | true            | false
  old_skull    | "/here/red-old/skull.jpg"         | false           | false
  here         | "/here"                           | true            | false
  root         | ""                                | true            | false
}

// What may come after the start of a link's target.
table Step | text: Str {
  up       | "/.."
  stay     | "/."
  slash    | "/"
  rex      | "/rex"
  skull    | "/skull.jpg"
  missing  | "/gone"
}

// A target starts with the path of a spot or of one of the links, which may be its own.
type Start = spot(Spot) | link(u8)
type Steps = List<Step> where it.size <= 2
type Folder = Spot where it.is_folder and it != :root

pub data Drawn { folder: Folder, start: Start, steps: Steps, is_absolute: Bool }
pub data Link { folder: Spot, path: Text, target: Text }

pub fn links_of(drawn: [Drawn]) -> List<Link> {
  paths = List.filled_by(drawn.size, at => "{drawn[at].folder.path}/link-{at}")
  List.filled_by(drawn.size, at => {
    Drawn { folder, start, steps, is_absolute } = drawn[at]
    to_root = if is_absolute { "/." } else { ".." + "/..".repeat(folder.path.count("/") - 1) }
    from_root: Text = match start {
      :spot(spot) => spot.path
      :link(pick) => paths[Int(pick) % paths.size]
    }

    target = to_root + from_root + steps.map(step => step.text).join("")
    Link { folder, path: paths[at], target }
  })
}

// The stick is a disk that's mounted inside red, and may be given as a third drive.
pub fn Spot.is_reached(self, is_stick_given: Bool) -> Bool {
  @is_surveyed or (is_stick_given and self is :stick | :stick_skull)
}

pub fn Link.is_stray(self, links: [Link], is_stick_given: Bool) -> Bool {
  not (follow(self, links) is some(end) and end.is_reached(is_stick_given))
}

// Linux gives up after 40 links.
fn follow(first: Link, links: [Link]) -> Spot? {
  var at = Spot.root, names = last_name_first(first.path), followed = 0
  while names.pop() is some(name) {
    if not at.is_folder { return none }
    if name is "" | "." { continue }
    path = if name == ".." { "{at.path.cut_last('/').0}" } else { "{at.path}/{name}" }
    if links.first_where(link => link.path == path) is some(link) {
      followed += 1
      if followed > 40 { return none }
      if link.target.starts_with("/") { at = :root }
      names.append(last_name_first(link.target))
    } else {
      at = try Spot.all.first_where(spot => spot.path == path)
    }
  }

  at
}

fn last_name_first(path: Str) -> List<Text> { path.split('/').map(name => "{name}").reversed() }
