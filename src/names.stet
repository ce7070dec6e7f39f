// The names of sets, performers and ranks.
import unicode

// Gives one spelling to names that look the same, since they mean the same. A spreadsheet doesn't
// show odd spaces, invisible characters or whether an accent is a character of its own.
pub fn tidy(name: Str) -> Text {
  var visible = ""
  for c in name.chars {
    if not unicode.is_default_ignorable(c) { visible.push_char(c) }
  }

  unicode.nfc(unicode.words(visible).join(" "))
}
