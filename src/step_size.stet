// The size of step that takes a marcher from one spot to another in some number of counts.
import big { Integer }
import ./field { Point, are_mirrored, ticks_per_step }

// `to_five` is how many such steps make five yards, in tenths. So a longer stride has fewer.
pub type StepSize = hold | to_five(tenths: i128)

pub StepSize is Shown {
  fn text(self) -> Text {
    match self {
      :hold => "Hold"
      :to_five(tenths) if tenths % 10 == 0 => "{tenths / 10} to 5"
      :to_five(tenths) => "{tenths / 10}.{tenths % 10} to 5"
    }
  }
}

// N is 8 times the counts, divided by the length in steps. It rounds to `tenths` if it's at least
// tenths - 1/2 of them, and less than tenths + 1/2. Both sides are squared, to leave out the root.
pub spec fn is_step_size(size: StepSize, from: Point, to: Point, counts: Int) -> Bool {
  :to_five(tenths) = size else return from == to
  length_squared = (to.x - from.x) * (to.x - from.x) + (to.y - from.y) * (to.y - from.y)
  reach = 20 * 8 * counts * ticks_per_step
  from != to
    and tenths >= 0
    and (tenths == 0 or (2 * tenths - 1) * (2 * tenths - 1) * length_squared <= reach * reach)
    and reach * reach < (2 * tenths + 1) * (2 * tenths + 1) * length_squared
}

// N is 8 times the counts divided by the length, since five yards are 8 steps. It's worked out in
// twentieths, so that the halves between its tenths are whole numbers too.
const steps_per_five_yards = 8
const twentieths = 20

pub fn StepSize.of(from: Point, to: Point, counts: Int) -> StepSize {
  claim is_step_size(result, from, to, counts)

  if from == to { return :hold }

  // Floats could put a half on the wrong side. A move across many sets can outgrow even an i128.
  length_squared = square(to.x - from.x).add(square(to.y - from.y))
  reach_squared = square(i128(counts) * steps_per_five_yards * twentieths * ticks_per_step)

  var low: i128 = 0, high: i128 = 1
  while rounds_to_at_least(high, length_squared, reach_squared) {
    invariant 0 <= low < high and reaches(low, length_squared.value(), reach_squared.value())

    low = high
    high *= 2
  }

  while high - low > 1 {
    invariant 0 <= low < high and reaches(low, length_squared.value(), reach_squared.value())
    invariant not reaches(high, length_squared.value(), reach_squared.value())

    middle = (low + high) / 2
    if rounds_to_at_least(middle, length_squared, reach_squared) {
      low = middle
    } else {
      high = middle
    }
  }

  :to_five(low)
}

spec fn reaches(tenths: Int, length_squared: Int, reach_squared: Int) -> Bool {
  tenths == 0 or (2 * tenths - 1) * (2 * tenths - 1) * length_squared <= reach_squared
}

// In twentieths, N is the reach divided by the length, and it rounds up from 2 * tenths - 1.
fn rounds_to_at_least(tenths: i128, length_squared: Integer, reach_squared: Integer) -> Bool {
  claim tenths == 0 or result == reaches(tenths, length_squared.value(), reach_squared.value())

  square(2 * tenths - 1).mul(length_squared).compare(reach_squared) <= 0
}

fn square(number: i128) -> Integer {
  claim result.value() == number * number

  wide = Integer.from_i128(number)
  wide.mul(wide)
}

// Partners who are on mirrored spots at both ends of a move get the same step size.
pub proof fn partners_step_alike(
  from: Point,
  to: Point,
  their_from: Point,
  their_to: Point,
  counts: Int,
) {
  require are_mirrored(from, their_from), are_mirrored(to, their_to)

  claim StepSize.of(from, to, counts) == StepSize.of(their_from, their_to, counts)

  mine = StepSize.of(from, to, counts)
  has_one_size(mine, StepSize.of(their_from, their_to, counts), from, to, counts)
}

proof fn has_one_size(a: StepSize, b: StepSize, from: Point, to: Point, counts: Int) {
  require is_step_size(a, from, to, counts), is_step_size(b, from, to, counts)

  claim a == b

  if a is :to_five(one) and b is :to_five(other) and one != other {
    square_grows(
      2 * min(one, other) + 1,
      2 * max(one, other) - 1,
      (to.x - from.x) * (to.x - from.x) + (to.y - from.y) * (to.y - from.y),
    )
  }
}

proof fn square_grows(low: Int, high: Int, times: Int) {
  require 0 <= low <= high, times >= 0

  claim low * low * times <= high * high * times
}
