// The text that the commands print.
import unicode
import ./edition { Page }

// A sheet for each of the performers, with a line for each set that they're in.
pub fn sheets(pages: [Page], performers: [Text]) -> Text {
  heading: List<Text> = ["Set", "Side to side", "Front to back"]
  var tables = Map.of(performers, performer => (performer, List.filled(1, heading)))
  for page in pages {
    for entry in page.entries {
      if edit tables.get(entry.marcher.performer) is some(rows) {
        rows.push([page.set, entry.wording.across, entry.wording.deep])
      }
    }
  }

  tables
    .map((performer, rows) => "Performer {performer}\n{unicode.format_table(rows, [])}")
    .join("\n")
}
