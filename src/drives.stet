// The expedition's drives. Other modules refer to a drive by its position in the leader's list.

pub data Drive {
  folder: Text,  // as the leader typed it
  place: Text,   // the truck or tent that it travels in
  disk: Int,     // the device number of its file system
  inode: Int,    // of its folder, which with `disk` identifies that however it's spelled
}

// Returns each truck or tent once, in the order that the leader first named them.
pub fn places_of(drives: [Drive]) -> List<Text> {
  claim every drive in drives { result.has(drive.place) }

  var places = List<Text>()
  for drive in drives { places.push_unique(drive.place) }
  places
}

pub fn Drive.path_of(self, below: Str) -> Text {
  if @folder.ends_with("/") { "{@folder}{below}" } else { "{@folder}/{below}" }
}
