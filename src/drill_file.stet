// Reads the rows of a drill's CSV file, and refuses one that's bad or contradicts an earlier one.
import csv
import ./field { Point, Steps }
import ./names { is_control, standard_spelling }
import ./set_order { Appearance }
import ./timing { Counts }
import ./trimming { trim_cells }

// Where a performer stands in one set, and the ranks that they're in there.
pub data Row { performer: Text, position: Point, ranks: List<Text> }

// Columns count from 1, and the heading is as it was typed.
pub data Column { number: Int, heading: Text }

// What a drill's file says. Everything is in the order in which the file first names it.
pub type DrillFile {
  pub readonly unread_columns: List<Column>,
  pub readonly sets: Map<Text, List<Row>> = Map(),
  pub readonly performers: Set<Text> = Set(),
  pub readonly counts: Map<Text, Counts> = Map(),  // This lacks a set if none of its rows has any.
  pub readonly appearances: List<Appearance> = [],
  placed: Set<Appearance> = Set(),  // The same appearances, for finding one that's repeated.
}
  claim @appearances.all_distinct(appearance => appearance)
  claim every appearance in @appearances { @placed.has(appearance) and @sets.has(appearance.set) }
  claim every name, _ in @sets {
    any appearance in @appearances { appearance.set == name }
  }
  claim every name, rows in @sets {
    rows.all_distinct(row => row.performer) and every row in rows {
      @placed.has(Appearance { set: name, performer: row.performer })
        and @performers.has(row.performer)
    }
  }

pub fn DrillFile.read(text: Str) -> DrillFile {
  trimmed = trim_cells(text)
  var reader = csv.named_reader(trimmed, ',')
  var file = DrillFile { unread_columns: unread_columns(reader.names) }
  reader.rename_columns(heading => column_name(heading))

  options = csv.RecordOptions { allow_missing: ["rank", "counts"] }
  while reader.next() { file.add(reader.decode<Cells>(options), reader.line) }
  if file.sets.is_empty() { fail NoPositions {} }
  file
}

fn DrillFile.add(edit self, cells: Cells, line: Int) {
  (set, performer) = (standard_spelling(cells.set), standard_spelling(cells.performer))
  appearance = Appearance { set, performer }
  if @placed.has(appearance) { fail PlacedTwice { line, set, performer } }

  if cells.counts is some(given) {
    earlier = @counts.get_or_insert(set, given)
    if earlier != given { fail CountsDiffer { line, set, earlier } }
  }

  ranks: List<Text> = if cells.rank is some(list) { ranks_in(list) } else { [] }
  @placed.add(appearance)
  @appearances.push(appearance)
  @performers.add(performer)
  @sets.get_or_insert(set, []).push(Row { performer, position: Point(cells.x, cells.y), ranks })
}

// The name of the field in Cells that a heading stands for, if it stands for any.
fn column_name(heading: Str) -> Text { standard_spelling(heading).lower_ascii() }

fn unread_columns(headings: [Text]) -> List<Column> {
  known = csv.column_names<Cells>()
  var columns = List<Column>()
  for at, heading in headings {
    if not known.has(column_name(heading)) { columns.push(Column { number: at + 1, heading }) }
  }

  columns
}

data Cells {
  set: Name,
  performer: Name,
  x: Coordinate,
  y: Coordinate,
  rank: RankList?,
  counts: Counts?,
}

Cells is csv.Csv

// This is some miles, and keeps sums of lengths far from overflowing.
type Coordinate = Steps where -10_000 <= it <= 10_000, "must be from -10000 to 10000 steps"

// Names are printed, so they mustn't be able to break a line or control a terminal.
type OneLine = Text
  where not standard_spelling(it).is_empty() and not it.chars.any(c => is_control(c)),
    "must be one line of text, and not blank"

type Name = OneLine

// The names of any number of ranks, with semicolons between them.
type RankList = OneLine

fn ranks_in(list: RankList) -> List<Text> {
  var names = List<Text>()
  for typed in list.split(';') {
    name = standard_spelling(typed)
    if not name.is_empty() { names.push_unique(name) }
  }

  names
}

pub data PlacedTwice { line: Int, set: Text, performer: Text }

pub PlacedTwice is Shown {
  fn text(self) -> Text {
    "{@performer} already has a position in set {@set}, on line {@line}"
  }
}

pub data CountsDiffer { line: Int, set: Text, earlier: Counts }

pub CountsDiffer is Shown {
  fn text(self) -> Text { "counts: set {@set} already has {@earlier}, on line {@line}" }
}

pub data NoPositions {}

pub NoPositions is Shown {
  fn text(self) -> Text { "the drill has no positions" }
}
