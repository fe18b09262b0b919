// Says which spellings are one. The keys are only for comparing, and are never shown or saved.
import unicode

const dot_above: Char = '\u{307}'

// Two places, or two drives' names, are one if they have the same key.
pub fn key_of(name: Str) -> Text { unicode.words(without_case(name)).join(" ") }

// English pairs i with I, while Turkish pairs i with İ and ı with I, so all four become i.
pub fn without_case(text: Str) -> Text {
  if text.is_ascii() { return text.lower_ascii() }
  var key = "", is_on_i = false
  for char in unicode.nfd(unicode.fold_full(unicode.nfd(text))).replace("ı", "i").chars {
    // İ is an i and a dot by now, and another accent may come between them.
    if unicode.category(char) != :nonspacing_mark { is_on_i = char == 'i' }
    if not (is_on_i and char == dot_above) { key.push_char(char) }
  }

  key
}
