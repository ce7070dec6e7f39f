// The text that the commands print.
import unicode
import ./comparison { Pairing }
import ./distortion { Distortion, unevenness_on }
import ./drill { Formation }
import ./edition { Page }
import ./field { Axis, ticks_per_step }
import ./legacy { Wording }
import ./move { HalfwayLines, Move, are_moves_of, moves_of }
import ./rank as ranks { Rank }
import ./reprint_list { ReprintList }
import ./rounding { Fraction }
import ./sheet { Sheet, SheetLine }
import ./strides { Limit, Stride }
import ./timing { Timing }
import ./version { Version }

// Only sheets with counts show moves, so only they can have halfway lines.
pub type SheetLayout = plain | counted(Timing, HalfwayLines)

pub fn sheets(all: [Sheet], layout: SheetLayout) -> Text {
  texts = all.map(sheet => match layout {
    :plain => sheet_text(sheet)
    :counted(timing, halfway_lines) => counted_sheet_text(sheet, timing, halfway_lines)
  })

  texts.join("\n")
}

fn sheet_text(sheet: Sheet) -> Text {
  claim any unicode.format_table(rows, _) returned table_text {
    result == "Performer {sheet.performer}\n{table_text}"
      and rows.size == 1 + sheet.lines.size
      and every at, line in sheet.lines {
        rows[1 + at] == [line.set, line.wording.across, line.wording.deep]
      }
  }

  var rows: List<List<Text>> = [["Set", "Side to side", "Front to back"]]
  for line in sheet.lines {
    rows.push([line.set, line.wording.across, line.wording.deep])
  }

  "Performer {sheet.performer}\n{unicode.format_table(rows, [])}"
}

fn counted_sheet_text(sheet: Sheet, timing: Timing, halfway_lines: HalfwayLines) -> Text {
  claim any unicode.format_table(rows, _) returned table_text {
    result == "Performer {sheet.performer}\n{table_text}" and any moves_of(_, _, _) returned moves {
      are_moves_of(sheet, timing, halfway_lines, moves) and shows_moves(rows, sheet.lines, moves)
    }
  }

  moves = moves_of(sheet, timing, halfway_lines)
  var rows: List<List<Text>> = [["Set", "Counts", "Side to side", "Front to back", "Step size"]]
  first = sheet.lines[0]
  rows.push([first.set, "-", first.wording.across, first.wording.deep, "-"])
  for at, move in moves {
    invariant shows_moves(rows, sheet.lines, moves[..at])

    if move.halfway_wording is some(wording) { rows.push(halfway_row(move, wording)) }
    rows.push(move_row(move, sheet.lines[at + 1]))
  }

  "Performer {sheet.performer}\n{unicode.format_table(rows, [])}"
}

spec fn halfway_count(moves: [Move]) -> Int {
  moves.count(move => move.halfway_wording is not none)
}

// After the headings and the first line, each move has its row, with any halfway row just above it.
spec fn shows_moves(rows: [List<Text>], lines: [SheetLine], moves: [Move]) -> Bool {
  moves.size < lines.size
    and rows.size == 2 + moves.size + halfway_count(moves)
    and rows[1] == [lines[0].set, "-", lines[0].wording.across, lines[0].wording.deep, "-"]
    and every at, move in moves {
      own = 2 + at + halfway_count(moves[..at + 1])
      rows.get(own) == move_row(move, lines[at + 1])
        and if move.halfway_wording is some(wording) {
          rows.get(own - 1) == halfway_row(move, wording)
        }
    }
}

fn halfway_row(move: Move, wording: Wording) -> List<Text> {
  claim result.get(0) == "half"
    and result.get(2) == wording.across
    and result.get(3) == wording.deep

  counts = "at {move.counts / 2}{if move.counts % 2 == 1 { ".5" } else { "" }}"
  ["half", counts, wording.across, wording.deep, "-"]
}

fn move_row(move: Move, to: SheetLine) -> List<Text> {
  claim result.get(0) == to.set
    and result.get(2) == to.wording.across
    and result.get(3) == to.wording.deep

  [to.set, "{move.counts}", to.wording.across, to.wording.deep, "{move.step_size}"]
}

// A line for each of the moves that's too long.
pub fn long_strides(all: [Stride], limit: Limit) -> Text {
  claim every stride in all {
    if stride.move.step_size is :to_five(tenths) and tenths < limit.units {
      any unicode.format_table(rows, _) returned table_text {
        result.starts_with(table_text) and any at in 1..rows.size { rows[at] == stride_row(stride) }
      }
    }
  }

  too_long = all.filter(stride => stride.is_too_long(limit))
  total = "Too long: {too_long.size} of {all.size} moves.\n"
  if too_long.is_empty() { return total }

  var rows: List<List<Text>> = [["Set", "Performer", "Counts", "Step size"]]
  for stride in too_long { rows.push(stride_row(stride)) }

  "{unicode.format_table(rows, [])}\n{total}"
}

fn stride_row(stride: Stride) -> List<Text> {
  claim result.get(0) == stride.set and result.get(1) == stride.performer

  [stride.set, stride.performer, "{stride.move.counts}", "{stride.move.step_size}"]
}

// A line for each half of a direction that leads somewhere else on the new sheet.
pub fn comparison(pairings: [Pairing]) -> Text {
  var rows: List<List<Text>> = [["Set", "Performer", "Old sheet", "Off by", "New sheet", "Off by"]]
  for pairing in pairings {
    Pairing { set, older, newer } = pairing
    for axis in Axis.all {
      if older.spot.along(axis) != newer.spot.along(axis) {
        rows.push([
          set,
          newer.marcher.performer,
          older.words(axis),
          steps_text(older.error(axis)),
          newer.words(axis),
          steps_text(newer.error(axis)),
        ])
      }
    }
  }

  changed = pairings.count(pairing => pairing.is_change())
  reworded = pairings.count(pairing => {
    not pairing.is_change() and pairing.older.wording != pairing.newer.wording
  })

  totals = "Directions: {pairings.size}. Moved: {changed}. Only reworded: {reworded}.\n"
  if changed == 0 { return totals }
  "{unicode.format_table(rows, [:left, :left, :left, :right, :left, :right])}\n{totals}"
}

// A row for each performer who needs a new sheet, with the sets that are the reason.
pub fn reprints(list: ReprintList, fraction: Fraction, out_of: Size) -> Text {
  claim list.performers().is_empty() or any unicode.format_table(rows, _) returned table_text {
    result.starts_with(table_text)
      and rows.size == 1 + list.performers().size
      and every at, performer in list.performers() { rows[1 + at].first() == performer }
  }

  match list {
    :against_older(listed, pairings) => {
      changes = pairings
        .filter(pairing => pairing.is_change())
        .group_by(pairing => pairing.newer.marcher.performer)
      rows = listed.map(performer => older_reprint_row(fraction, performer, changes[performer]))
      reprint_table(["Performer", "Wrong in sets", "Adjusted in sets"], rows, out_of)
    }
    :since_printed(listed) => {
      rows = listed.map(reprint => reprint_row(reprint.performer, reprint.changed, reprint.dropped))
      reprint_table(["Performer", "Changed in sets", "Dropped from sets"], rows, out_of)
    }
  }
}

// Has the sets in which the old sheet is wrong, and those in which it just rounds another way.
fn older_reprint_row(fraction: Fraction, performer: Text, changes: [Pairing]) -> List<Text> {
  wrong = changes.filter(change => change.older.is_wrong(fraction))
  adjusted = changes.filter(change => not change.older.is_wrong(fraction))
  reprint_row(performer, wrong.map(change => change.set), adjusted.map(change => change.set))
}

fn reprint_table(take headings: List<Text>, take rows: List<List<Text>>, out_of: Size) -> Text {
  total = "Reprints: {rows.size} of {out_of}.\n"
  if rows.is_empty() { return total }
  "{unicode.format_table([headings] + rows, [])}\n{total}"
}

fn reprint_row(performer: Text, sets: [Text], other_sets: [Text]) -> List<Text> {
  [performer, set_names(sets), set_names(other_sets)]
}

fn set_names(sets: [Text]) -> Text {
  if sets.is_empty() { "-" } else { sets.join(", ") }
}

// `older` is the older module's edition of the same drill.
pub fn distortion(version: Version, older: [Page]) -> Text {
  fraction = version.grid.fraction
  old_measures = measures(Distortion.of(fraction, version.drill, older))
  new_measures = measures(Distortion.of(fraction, version.drill, version.pages))
  var rows: List<List<Text>> = [["Rounded to {fraction} step", "Old", "New"]]
  for at, (title, value) in old_measures { rows.push([title, value, new_measures[at].1]) }
  unicode.format_table(rows, [:left, :right, :right]) + uneven_ranks(version, older)
}

fn measures(distortion: Distortion) -> List<(Text, Text)> {
  [
    ("Worst error, side to side", steps_text(distortion.across.worst)),
    ("Worst error, front to back", steps_text(distortion.deep.worst)),
    ("Mean error, side to side", steps_text(distortion.across.mean)),
    ("Mean error, front to back", steps_text(distortion.deep.mean)),
    ("Wrong directions", "{distortion.wrong_directions}"),
    ("Mirrored pairs split", "{distortion.split_pairs}"),
    ("Even ranks made uneven", "{distortion.uneven_ranks}"),
    ("Spots with more than one marcher", "{distortion.crowded_spots}"),
  ]
}

// Each rank that's uneven anywhere, with how much its gaps differ.
fn uneven_ranks(version: Version, older: [Page]) -> Text {
  // The director sees every rank that's uneven on the new sheets.
  claim every at, set in version.drill.sets {
    every rank in set.ranks {
      if unevenness_on(version.pages[at], rank) > 0 {
        any unicode.format_table(rows, _) returned table_text {
          result == "\n{table_text}" and has_row_for(rows, set, rank)
        }
      }
    }
  }

  var rows: List<List<Text>> = [["Set", "Uneven rank", "Drill", "Old", "New"]]
  for at, set in version.drill.sets {
    invariant every done in 0..at {
      lists_uneven(
        rows,
        version.drill.sets[done],
        version.drill.sets[done].ranks,
        version.pages[done],
      )
    }

    for index, rank in set.ranks {
      invariant lists_uneven(rows, set, set.ranks[..index], version.pages[at])

      in_drill = if rank.is_even() { 0 } else { rank.unevenness() }
      on_old = unevenness_on(older[at], rank)
      on_new = unevenness_on(version.pages[at], rank)
      if in_drill > 0 or on_old > 0 or on_new > 0 {
        rows.push([set.name, rank.name, gaps_text(in_drill), gaps_text(on_old), gaps_text(on_new)])
      }
    }
  }

  if rows.size == 1 { return "" }
  "\n{unicode.format_table(rows, [:left, :left, :right, :right, :right])}"
}

spec fn lists_uneven(rows: [List<Text>], set: Formation, checked: [Rank], page: Page) -> Bool {
  every rank in checked {
    if unevenness_on(page, rank) > 0 { has_row_for(rows, set, rank) }
  }
}

spec fn has_row_for(rows: [List<Text>], set: Formation, rank: Rank) -> Bool {
  any at in 1..rows.size { rows[at].get(0) == set.name and rows[at].get(1) == rank.name }
}

fn gaps_text(unevenness: Int) -> Text {
  if unevenness == 0 { "even" } else { steps_text(unevenness) }
}

type ShownSteps = Decimal(3)

fn steps_text(length: Int) -> Text {
  (ShownSteps.from_ratio(length, ticks_per_step, :half_up) else panic("a length fits")).text()
}
