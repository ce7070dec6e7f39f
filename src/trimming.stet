// Removes what can't be seen around the cells of a CSV file, before it's read. The library's own
// trimming only knows plain spaces, and comes after its checks of quotes, headings and row lengths.
import unicode
import ./names { is_padding }

// A row whose cells all look empty becomes a blank line. Every line keeps its number, and any other
// mistake is left for the reader to refuse.
pub fn trim_cells(text: Str) -> Text {
  split_outside_quotes(text, '\n').map(row => trim_row(row)).join("\n")
}

fn trim_row(row: Str) -> Text {
  cells = split_outside_quotes(row.trim_suffix("\r"), ',').map(cell => trim_cell(cell))
  if cells.all(cell => cell.is_empty()) { return "" }
  cells.join(",") + if row.ends_with("\r") { "\r" } else { "" }
}

fn trim_cell(cell: Str) -> Text {
  trimmed = without_padding(cell)
  in_quotes = trimmed.strip_prefix("\"")?.strip_suffix("\"") else return trimmed
  value = without_padding(in_quotes)
  if value.is_empty() { "" } else { "\"{value}\"" }
}

fn without_padding(text: Str) -> Str { unicode.trim_where(text, c => is_padding(c)) }

// A quote inside a quoted cell is doubled, so it closes the cell and opens it again.
fn split_outside_quotes(text: Str, separator: Ascii) -> List<Str> {
  var parts = List<Str>(), start = 0, is_quoted = false
  for at, byte in text.bytes {
    if byte == '"' { is_quoted = not is_quoted }
    if byte == separator and not is_quoted {
      parts.push(text[start..at])
      start = at + 1
    }
  }

  parts.push(text[start..])
  parts
}
