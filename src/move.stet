// A move takes a performer straight from one line of their sheet to the next.
import ./halfway { halfway_entry }
import ./legacy { Wording }
import ./rounding { Grid }
import ./sheet { Sheet, SheetLine }
import ./step_size { StepSize, is_step_size }
import ./timing { Timing }

// Whether moves get a direction for their middle, and the grid that it's on.
pub type HalfwayLines = left_out | shown_on(Grid)

// `halfway_wording` is none if the move has no halfway line.
pub data Move { counts: Int, step_size: StepSize, halfway_wording: Wording? }

spec fn is_move(move: Move, from: SheetLine, to: SheetLine, timing: Timing) -> Bool {
  from.set_index < to.set_index < timing.counts.size
    and move.counts == timing.counts[from.set_index + 1..to.set_index + 1].sum()
    and is_step_size(move.step_size, from.spot, to.spot, move.counts)
}

// A move has a halfway direction if those are wanted, unless it's a hold or crosses a set.
spec fn has_own_halfway(
  move: Move,
  performer: Text,
  from: SheetLine,
  to: SheetLine,
  halfway_lines: HalfwayLines,
) -> Bool {
  if halfway_lines is :shown_on(grid)
      and move.step_size is not :hold
      and to.set_index - from.set_index == 1 {
    move.halfway_wording == halfway_entry(grid, performer, from.spot, to.spot).wording
  } else {
    move.halfway_wording is none
  }
}

pub spec fn are_moves_of(
  sheet: Sheet,
  timing: Timing,
  halfway_lines: HalfwayLines,
  moves: [Move],
) -> Bool {
  moves.size == max(sheet.lines.size - 1, 0) and every at, move in moves {
    is_move(move, sheet.lines[at], sheet.lines[at + 1], timing)
      and has_own_halfway(
        move,
        sheet.performer,
        sheet.lines[at],
        sheet.lines[at + 1],
        halfway_lines,
      )
  }
}

// Returns the move that arrives at each line but the first.
pub fn moves_of(sheet: Sheet, timing: Timing, halfway_lines: HalfwayLines) -> List<Move> {
  claim are_moves_of(sheet, timing, halfway_lines, result)

  List.filled_by(max(sheet.lines.size - 1, 0), at => {
    Move(sheet.performer, sheet.lines[at], sheet.lines[at + 1], timing, halfway_lines)
  })
}

fn Move.new(
  performer: Text,
  from: SheetLine,
  to: SheetLine,
  timing: Timing,
  halfway_lines: HalfwayLines,
) -> Move {
  claim is_move(result, from, to, timing)
    and has_own_halfway(result, performer, from, to, halfway_lines)

  counts = timing.between(from.set_index, to.set_index)
  var move = Move {
    counts,
    step_size: StepSize.of(from.spot, to.spot, counts),
    halfway_wording: none,
  }

  if halfway_lines is :shown_on(grid)
      and from.spot != to.spot
      and to.set_index == from.set_index + 1 {
    move.halfway_wording = halfway_entry(grid, performer, from.spot, to.spot).wording
  }

  move
}
