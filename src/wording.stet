// The layout that the report's sections share.
import printf
import unicode

pub fn size_text(bytes: Int) -> Text { printf.format_size(bytes, :decimal) }

// Control characters are replaced, so that a file's name can't forge a line.
pub fn section(title: Str, rows: [List<Text>], alignments: [unicode.Align]) -> Text {
  under(printf.replace_control_chars(title), unicode.format_table(rows, alignments))
}

// Indents the body below the title. With no body, there's no title either.
pub fn under(title: Str, body: Str) -> Text {
  if body.is_empty() { return "" }
  var text = "{title}\n"
  for line in body.lines() { text.add("  {line}\n") }
  text
}
