// The names of sets, performers, ranks and columns.
import unicode

// These include all the marks that set the direction of text.
fn is_invisible(c: Char) -> Bool { unicode.is_default_ignorable(c) }

// These include tabs and line breaks.
pub fn is_control(c: Char) -> Bool { c.is_unsafe_to_print() and not is_invisible(c) }

// What's ignored around a value. A line break isn't, so a name that has one is refused.
pub fn is_padding(c: Char) -> Bool {
  is_invisible(c) or c == '\t' or (c.is_space() and not is_control(c))
}

// Gives one spelling to names that look the same, since they mean the same. A spreadsheet doesn't
// show odd spaces, invisible characters or whether an accent is a character of its own.
pub fn tidy(name: Str) -> Text {
  var visible = ""
  for c in name.chars {
    if not is_invisible(c) { visible.push_char(c) }
  }

  unicode.nfc(unicode.words(visible).join(" "))
}

// Tidies a heading, which unlike a name may have line breaks and control characters.
pub fn printable(heading: Str) -> Text {
  var safe = ""
  for c in heading.chars {
    if c.is_space() or not is_control(c) { safe.push_char(c) }
  }

  tidy(safe)
}

// Groups the names that differ only in the case of A to Z, or in zeros that lead a run of digits.
// The groups and their names keep the order of `names`, which has each name once.
pub fn look_alikes(names: [Text]) -> List<List<Text>> {
  names.group_by(name => likeness(name)).values().filter(group => group.size > 1)
}

// A run of only zeros keeps its last, so that T0 isn't taken for T.
fn likeness(name: Str) -> List<u8> {
  var kept = List<u8>()
  for at, byte in name.bytes {
    is_in_number = kept.last() is some(previous) and previous.is_digit()
    has_digit_next = name.get(at + 1) is some(next) and next.is_digit()
    if byte != '0' or is_in_number or not has_digit_next { kept.push(byte.lower_ascii()) }
  }

  kept
}
