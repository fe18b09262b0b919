// The expedition's drives. Other modules refer to a drive by its position in the leader's list,
// where those that are plugged in come first.
import unicode
import ./spelling { key_of }

pub data Drive {
  folder: Text,               // as the leader typed it, or its name in brackets if it's away
  place: Text,                // the truck or tent that it travels in
  disk: Int?,                 // the device number of its file system
  inode: Int?,                // of its folder, which with `disk` identifies it however it's spelled
  cataloged: Moment? = none,  // only if it's away
}
  // The numbers that a drive had may be another's by now.
  where (disk is none) == (cataloged is not none), (inode is none) == (disk is none)

pub fn Drive.away(name: Str, place: Str, cataloged: Moment) -> Drive {
  Drive { folder: "[{name}]", place, disk: none, inode: none, cataloged }
}

pub fn Drive.is_away(self) -> Bool { @cataloged is not none }

// "Truck" and "truck" are one place, or a slip in typing would pass for an independent copy.
pub fn first_spelling(place: Str, places: [Text]) -> Text {
  key = key_of(place)
  first = places.first_where(other => key_of(other) == key) else panic("the place is one of them")
  unicode.trim(first)
}

pub proof fn one_spelling_for_each_place(a: Str, b: Str, places: [Text]) {
  claim if first_spelling(a, places) returns first and first_spelling(b, places) returns second {
    key_of(a) != key_of(b) or first == second
  }
}

// Returns each truck or tent once, in the order that the leader first named them.
pub fn places_of(drives: [Drive]) -> List<Text> {
  claim every drive in drives { result.has(drive.place) }

  var places = List<Text>()
  for drive in drives { places.push_unique(drive.place) }
  places
}

pub fn Drive.path_of(self, below: Str) -> Text {
  if @folder.ends_with("/") { "{@folder}{below}" } else { "{@folder}/{below}" }
}
