// A drill: where each performer stands in each set, as read from a CSV file.
import csv
import ./field { Point, Steps }

pub data Marcher { performer: Text, position: Point }

// One of the drill's sets. Nobody is in it twice.
pub data Formation { name: Text, marchers: List<Marcher> = [] }

// Both lists are in the order in which the file first names their items.
pub data Drill { sets: List<Formation>, performers: List<Text> }

// Names are printed as they are, so they mustn't be able to break a line or control a terminal.
type Name = Text
  where not it.is_blank() and not it.chars.any(c => c.is_unsafe_to_print()),
    "must be one line of text, and not blank"

// This is some miles, and keeps sums of lengths far from overflowing.
type Coordinate = Steps where -10_000 <= it <= 10_000, "must be from -10000 to 10000 steps"

data Row { set: Name, performer: Name, x: Coordinate, y: Coordinate }

Row is csv.Csv

pub data PlacedTwice { line: Int, set: Text, performer: Text }

pub PlacedTwice is Shown {
  fn text(self) -> Text {
    "{@performer} already has a position in set {@set}, on line {@line}"
  }
}

pub data NoPositions {}

pub NoPositions is Shown {
  fn text(self) -> Text { "the drill has no positions" }
}

pub fn Drill.read(text: Str) -> Drill {
  var reader = csv.named_reader(text, ',')
  reader.rename_columns(name => name.trim().lower_ascii())

  var sets = Map<Text, Formation>(), performers = Set<Text>(), placed = Set<(Text, Text)>()
  while reader.next() {
    Row { set, performer, x, y } = reader.decode<Row>(csv.RecordOptions { trim_cells: true })
    if placed.has((set, performer)) { fail PlacedTwice { line: reader.line, set, performer } }
    placed.add((set, performer))
    performers.add(performer)
    edit formation = sets.get_or_insert(set, Formation { name: set })
    formation.marchers.push(Marcher { performer, position: Point(x, y) })
  }

  if sets.is_empty() { fail NoPositions {} }
  Drill { sets: sets.values(), performers: performers.keys() }
}
