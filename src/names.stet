// The names of sets, performers, ranks and columns.
import unicode

// Gives one spelling to names that look the same, since they mean the same. A spreadsheet doesn't
// show odd spaces, invisible characters or whether an accent is a character of its own.
pub fn tidy(name: Str) -> Text {
  var visible = ""
  for c in name.chars {
    if not unicode.is_default_ignorable(c) { visible.push_char(c) }
  }

  unicode.nfc(unicode.words(visible).join(" "))
}

pub fn column_name(heading: Str) -> Text { tidy(heading).lower_ascii() }

// Tidies a heading, which unlike a name may have line breaks and control characters.
pub fn printable(heading: Str) -> Text {
  var safe = ""
  for c in heading.chars {
    if c.is_space() or not c.is_unsafe_to_print() { safe.push_char(c) }
  }

  tidy(safe)
}
