// A drill: where each performer stands in each set, as read from a CSV file.
import csv
import ./field { Point, Steps }
import ./names { column_name, is_control, look_alikes, tidy }
import ./rank { Member, Rank }
import ./set_order { Appearance, agrees, first_reversal, set_order }
import ./slips { Slip, ignored_columns }
import ./timing { Counts, Timing }
import ./trimming { trim_cells }

pub data Marcher { performer: Text, position: Point }

// One of the drill's sets.
pub data Formation { name: Text, marchers: List<Marcher>, ranks: List<Rank> }

// The sets are in the show's order, and the performers in that in which the file first names them.
pub type Drill {
  pub readonly sets: List<Formation>,
  pub readonly performers: List<Text>,
  pub readonly timing: Timing?,    // This is none if no row gives counts.
  pub readonly slips: List<Slip>,  // These are in the order of their warnings.
}
  claim @performers.all_distinct(performer => performer)
  claim @sets.all_distinct(set => set.name)
  claim if @timing is some(timing) { timing.counts.size == @sets.size }

  // Nobody is in a set twice, and nobody is left off the list that sheets are printed from.
  claim every set in @sets { set.marchers.all_distinct(marcher => marcher.performer) }
  claim every set in @sets {
    every marcher in set.marchers { @performers.has(marcher.performer) }
  }

  // A rank's members are marchers of its set, where they stand.
  claim every set in @sets {
    every rank in set.ranks { are_among(rank.members, set.marchers) }
  }

spec fn are_among(members: [Member], marchers: [Marcher]) -> Bool {
  every member in members {
    member.index < marchers.size and marchers[member.index].position == member.position
  }
}

// Names are printed, so they mustn't be able to break a line or control a terminal.
type Name = Text
  where not tidy(it).is_empty() and not it.chars.any(c => is_control(c)),
    "must be one line of text, and not blank"

// This is some miles, and keeps sums of lengths far from overflowing.
type Coordinate = Steps where -10_000 <= it <= 10_000, "must be from -10000 to 10000 steps"

// `rank` names the ranks that the marcher is in, with semicolons between them.
data Cells {
  set: Name,
  performer: Name,
  x: Coordinate,
  y: Coordinate,
  rank: Name?,
  counts: Counts?,
}

Cells is csv.Csv

data Row { set: Text, performer: Text, position: Point, ranks: List<Text> }

fn Row.new(cells: Cells) -> Row {
  Row {
    set: tidy(cells.set),
    performer: tidy(cells.performer),
    position: Point(cells.x, cells.y),
    ranks: rank_names(cells),
  }
}

pub data PlacedTwice { line: Int, set: Text, performer: Text }

pub PlacedTwice is Shown {
  fn text(self) -> Text {
    "{@performer} already has a position in set {@set}, on line {@line}"
  }
}

pub data CountsDiffer { line: Int, set: Text, earlier: Counts }

pub CountsDiffer is Shown {
  fn text(self) -> Text { "counts: set {@set} already has {@earlier}, on line {@line}" }
}

pub data NoPositions {}

pub NoPositions is Shown {
  fn text(self) -> Text { "the drill has no positions" }
}

pub fn Drill.read(text: Str) -> Drill {
  claim if succeeds {
    any set_order(_) returned names { result.sets.map(set => set.name) == names }
  }

  // The order is warned of exactly when it goes against someone's rows.
  claim if succeeds {
    any set_order(rows) returned names {
      agrees(names, rows) == every slip in result.slips { slip is not :out_of_order(_) }
    }
  }

  trimmed = trim_cells(text)
  var reader = csv.named_reader(trimmed, ',')
  var slips = ignored_columns(reader.names, csv.column_names<Cells>())
  reader.rename_columns(heading => column_name(heading))

  options = csv.RecordOptions { allow_missing: ["rank", "counts"] }
  var sets = Map<Text, List<Row>>(), performers = Set<Text>(), placed = Set<Appearance>()
  var counts = Map<Text, Counts>()
  while reader.next() {
    invariant every name, rows in sets {
      rows.all_distinct(row => row.performer) and every row in rows {
        placed.has(Appearance { set: name, performer: row.performer })
          and performers.has(row.performer)
      }
    }

    invariant every appearance in placed { sets.has(appearance.set) }
    invariant every name, _ in sets {
      any appearance in placed { appearance.set == name }
    }

    cells = reader.decode<Cells>(options)
    row = Row(cells)
    appearance = Appearance { set: row.set, performer: row.performer }
    if placed.has(appearance) {
      fail PlacedTwice { line: reader.line, set: row.set, performer: row.performer }
    }

    if cells.counts is some(given) {
      earlier = counts.get_or_insert(row.set, given)
      if earlier != given {
        fail CountsDiffer { line: reader.line, set: row.set, earlier }
      }
    }

    placed.add(appearance)
    performers.add(row.performer)
    sets.get_or_insert(row.set, []).push(row)
  }

  if sets.is_empty() { fail NoPositions {} }
  appearances = placed.keys()
  order = set_order(appearances)
  formations = order.map(name => formation_of(name, sets[name]))

  // Without this step, the proof that nobody is left off the list takes a long search.
  prove every at, set in formations {
    every index, marcher in set.marchers {
      marcher.performer == sets[order[at]][index].performer and performers.has(marcher.performer)
    }
  }

  timing: Timing? = if counts.is_empty() { none } else { Timing(order, counts) }
  slips += name_slips(sets.keys(), performers.keys(), formations)
  if first_reversal(order, appearances) is some(reversal) { slips.push(:out_of_order(reversal)) }
  Drill { sets: formations, performers: performers.keys(), timing, slips }
}

// `sets` and `performers` are as first named, and `formations` are in the show's order.
fn name_slips(sets: [Text], performers: [Text], formations: [Formation]) -> List<Slip> {
  claim every slip in result { slip is not :out_of_order(_) }

  var slips = List<Slip>()
  for names in look_alikes(sets) { slips.push(:sets_alike(names)) }
  for names in look_alikes(performers) { slips.push(:performers_alike(names)) }
  for set in formations {
    for names in look_alikes(set.ranks.map(rank => rank.name)) {
      slips.push(:ranks_alike(set.name, names))
    }
  }

  slips
}

fn formation_of(name: Str, rows: [Row]) -> Formation {
  claim every rank in result.ranks { are_among(rank.members, result.marchers) }
  claim result.name == name and result.marchers.size == rows.size
  claim every index, row in rows {
    result.marchers[index] == Marcher { performer: row.performer, position: row.position }
  }

  var marchers = List<Marcher>(), ranks = Map<Text, List<Member>>()
  for index, row in rows {
    invariant marchers.size == index
    invariant every _, members in ranks { are_among(members, marchers) }

    position = row.position
    marchers.push(Marcher { performer: row.performer, position })
    for rank in row.ranks {
      invariant every _, members in ranks { are_among(members, marchers) }

      ranks.get_or_insert(rank, []).push(Member { index, position })
    }
  }

  Formation { name, marchers, ranks: ranks.map((rank, members) => Rank(rank, members)) }
}

fn rank_names(cells: Cells) -> List<Text> {
  var names = List<Text>()
  if cells.rank is some(cell) {
    for typed in cell.split(';') {
      name = tidy(typed)
      if not name.is_empty() { names.push_unique(name) }
    }
  }

  names
}
