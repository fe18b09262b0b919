// Says which spellings are one. The keys are only for comparing, and are never shown or saved.
//
// Capitals are ignored in three ways, each for its own kind of name:
// - `without_case` is for what people mean as one: places, drives' names and companions. Taking one
//   for two could give a false "Safe" or spoil a database, so it even joins the Turkish i's.
// - `path_key` is for the paths that two drives' copies want. It stands in for a file system that
//   ignores case, and those don't follow Turkish, so kazı and KAZI stay two.
// - The prelude's `lower_ascii` is for fixed names, such as real-copies-N, .drive- and .Trash.
//   Those are all ASCII, so A to Z is enough.
import unicode

const dot_above: Char = '\u{307}'

// Two places, or two drives' names, are one if they have the same key.
pub fn key_of(name: Str) -> Text { unicode.words(without_case(name)).join(" ") }

// English pairs i with I, while Turkish pairs i with İ and ı with I, so all four become i.
pub fn without_case(text: Str) -> Text {
  if text.is_ascii() { return text.lower_ascii() }
  var key = "", is_on_i = false
  for char in unicode.nfd(unicode.fold_full(unicode.nfd(text))).replace("ı", "i").chars {
    // İ is an i and a dot by now, and another accent may come between them.
    if unicode.category(char) != :nonspacing_mark { is_on_i = char == 'i' }
    if not (is_on_i and char == dot_above) { key.push_char(char) }
  }

  key
}

// This also drops white space at the path's ends, which `without_case` keeps.
pub fn path_key(path: Str) -> Text { unicode.name_key(path) }

expect without_case("Émile") == without_case("émile") and path_key("Émile") == path_key("émile")
expect without_case("kazı") == without_case("KAZI") and path_key("kazı") != path_key("KAZI")
expect without_case("rex ") != without_case("rex") and path_key("rex ") == path_key("rex")
