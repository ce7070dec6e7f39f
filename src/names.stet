// The names of sets, performers, ranks and columns.
//
// Every cell loses its padding before the file is parsed (trimming.stet), so that numbers and
// quotes are read as they look. A name, from a cell or from --performer, then needs
// `standard_spelling` before it's compared or printed. A heading needs a little more, which is kept
// beside each use: `column_name` (drill_file.stet) ignores its case, and `heading_in_warning`
// (slips.stet) makes it safe to print.
import unicode

// These include all the marks that set the direction of text.
fn is_invisible(c: Char) -> Bool { unicode.is_default_ignorable(c) }

// These include tabs and line breaks.
pub fn is_control(c: Char) -> Bool { c.is_unsafe_to_print() and not is_invisible(c) }

// What's ignored around a value. A line break isn't, so a name that has one is refused.
pub fn is_padding(c: Char) -> Bool {
  is_invisible(c) or c == '\t' or (c.is_space() and not is_control(c))
}

// Gives one spelling to names that look the same, since they mean the same. A spreadsheet doesn't
// show odd spaces, invisible characters or whether an accent is a character of its own.
pub fn standard_spelling(name: Str) -> Text {
  var visible = ""
  for c in name.chars {
    if not is_invisible(c) { visible.push_char(c) }
  }

  unicode.nfc(unicode.words(visible).join(" "))
}
