import ./samples { file_on }

// Returns the paths that are set aside, on a drive where all but the blocked ones are vacant.
fn Arrivals.turn_away(edit self, paths: [Str], blocked: [Str] = []) -> List<Text> {
  var spots: Spots = Map()
  for path in paths {
    for folder in folders_of(path) { spots[folder] = :vacant }
    spots[path] = :vacant
  }

  for path in blocked { spots[path] = :blocked }
  split = @admit(paths.map(path => file_on(0, path, path)), spots, Set())
  expect split.in_place.size + split.set_aside.size == paths.size
  split.set_aside.map(file => file.path)
}

test "the first drive has a path that two want, and they share its new folder" {
  var arrivals = Arrivals()
  expect arrivals.turn_away(["rex/é.jpg"]).is_empty()
  same = each("rex/é.jpg", "rex/É.JPG")
  expect arrivals.turn_away([same, "rex/b.jpg"]) == [same]
}

test "a file and a folder can't have one path, whichever comes first" {
  var arrivals = Arrivals()
  (first, second) = each(("rex/june", "rex/June/day/a"), ("rex/june/day/a", "rex/June"))
  expect arrivals.turn_away([first]).is_empty()
  expect arrivals.turn_away([second, "rex/junes"]) == [second]
}

test "a copy that's set aside takes no path from a later one" {
  var arrivals = Arrivals()
  expect arrivals.turn_away(["share/Trash/a"], blocked: ["share/Trash"]) == ["share/Trash/a"]
  expect arrivals.turn_away(["share"]).is_empty()
}

test "a missing folder isn't made twice for one drive's copies" {
  var arrivals = Arrivals()
  expect arrivals.turn_away(["rex/a", "share/a", "share/Trash/a"], blocked: ["share/Trash"])
    == ["share/a", "share/Trash/a"]
}
