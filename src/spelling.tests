// A catalog has its drive's name as `name_key` leaves it.
fn keeps_its_key(name: Str) -> Bool {
  [unicode.upper(name), unicode.lower(name), unicode.name_key(name)].all(
    other => key_of(other) == key_of(name)
  )
}

test "every letter keeps its key in capitals, in lower case and in a catalog" {
  for code in u32(0)..0x20000 {
    letter = Char.of(code) else continue
    if unicode.upper("{letter}") != unicode.lower("{letter}") {
      expect keeps_its_key("{letter}") and keeps_its_key(" é{letter} ")
    }
  }
}

test "any name has the key that it has in a catalog" (name: Text) {
  expect key_of(unicode.name_key(name)) == key_of(name)
}
