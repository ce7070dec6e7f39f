// Finds the moves whose steps are too long to march.
import ./move { Move, moves_of }
import ./sheet { Sheet }
import ./timing { Timing }

pub type StepsToFive = Decimal(1)

pub type Limit = StepsToFive where it > 0, "must be above 0"

// A performer's move, and the set where it ends.
pub data Stride { set: Text, set_index: Size, performer: Text, move: Move }

// This goes by the step size as it's printed. A Limit has one decimal place, so its `units` are
// tenths too.
pub fn Stride.is_too_long(self, limit: Limit) -> Bool {
  @move.step_size is :to_five(tenths) and tenths < limit.units
}

// Returns every move but the holds, by set and then in the order of the sheets.
pub fn strides_of(sheets: [Sheet], timing: Timing) -> List<Stride> {
  claim every sheet in sheets {
    every at, move in moves_of(sheet, timing, :left_out) {
      to = sheet.lines[at + 1]
      move.step_size is :hold or result.has(Stride {
        set: to.set,
        set_index: to.set_index,
        performer: sheet.performer,
        move,
      })
    }
  }

  var strides = List<Stride>()
  for sheet in sheets {
    for at, move in moves_of(sheet, timing, :left_out) {
      if move.step_size is :hold { continue }
      to = sheet.lines[at + 1]
      strides.push(Stride {
        set: to.set,
        set_index: to.set_index,
        performer: sheet.performer,
        move,
      })
    }
  }

  strides.sort_by_int(stride => stride.set_index)
  strides
}
