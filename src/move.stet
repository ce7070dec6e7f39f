// A move takes a performer straight from one line of their sheet to the next.
import ./sheet { SheetLine }
import ./step_size { StepSize, is_step_size }
import ./timing { Timing }

pub data Move { counts: Int, step_size: StepSize }

pub spec fn is_move(move: Move, from: SheetLine, to: SheetLine, timing: Timing) -> Bool {
  from.set_index < to.set_index < timing.counts.size
    and move.counts == timing.counts[from.set_index + 1..to.set_index + 1].sum()
    and is_step_size(move.step_size, from.spot, to.spot, move.counts)
}

// Returns the move that arrives at each line but the first.
pub fn moves_of(lines: [SheetLine], timing: Timing) -> List<Move> {
  claim result.size == max(lines.size - 1, 0)
  claim every at, move in result { is_move(move, lines[at], lines[at + 1], timing) }

  List.filled_by(max(lines.size - 1, 0), at => Move(lines[at], lines[at + 1], timing))
}

fn Move.new(from: SheetLine, to: SheetLine, timing: Timing) -> Move {
  claim is_move(result, from, to, timing)

  counts = timing.between(from.set_index, to.set_index)
  Move { counts, step_size: StepSize.of(from.spot, to.spot, counts) }
}
