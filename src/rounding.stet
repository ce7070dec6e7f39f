// Chooses a landmark and rounds the distance from it, one axis at a time.
import ./direction { Across, Deep, FromYardLine }
import ./field { Field, Landmark, Steps, ticks, ticks_per_yard }
import ./legacy { MarksPerStep }

// The part of a step that distances are rounded to. Its multiples from a landmark are the marks.
// It divides a step, and is an exact decimal, since that's how sheets print it.
pub data Fraction { size: Steps } where 0 < size <= 1 and 1_000_000 % size.units == 0

pub Fraction is Shown {
  fn text(self) -> Text {
    if @size == 1 { "1" } else { "1/{@marks_per_step()}" }
  }
}

pub Fraction is FromText {
  misfit = "must divide a step into exact decimals, as 1, 1/2, 1/4, 1/8 and 0.1 do"

  fn read(text: Str) -> Fraction? {
    size = if text.strip_prefix("1/") is some(digits) {
      marks = try MarksPerStep.of(try digits.to_int())
      if 1_000_000 % marks != 0 { return none }
      Steps.units(1_000_000 / marks)
    } else {
      try Steps.read(text)
    }

    if 0 < size <= 1 and 1_000_000 % size.units == 0 { Fraction { size } } else { none }
  }
}

pub fn Fraction.marks_per_step(self) -> MarksPerStep { 1_000_000 / @size.units }

// Whether two places on an axis are less than this fraction of a step apart.
pub fn Fraction.covers(self, a: Int, b: Int) -> Bool { (a - b).abs() < ticks(@size) }

// A position lies between two landmarks, and between two marks from either. This picks one of each.
// Every choice is close enough and has a short count, so the code that makes them can't do harm.
pub table Choice | is_far_landmark: Bool | is_far_mark: Bool {
  nearest        | false                 | false
  far_mark       | false                 | true
  far_landmark   | true                  | false
  both_far       | true                  | true
}

// Rounds a length in ticks to one of the marks beside it. At a tie, the higher is the nearest.
fn Fraction.round(self, length: Int, choice: Choice) -> Steps {
  claim (ticks(result) - length).abs() < ticks(@size)
  claim if not choice.is_far_mark { is_nearest_mark(self, ticks(result), length) }
  claim result.units % @size.units == 0
  claim if length % ticks(@size) == 0 { ticks(result) == length }

  spacing = ticks(@size)
  below = length.floor_div(spacing)
  past = length - below * spacing
  is_above_nearest = 2 * past >= spacing
  @size * if past > 0 and is_above_nearest != choice.is_far_mark { below + 1 } else { below }
}

// Everything that a direction depends on, apart from the drill.
pub data Grid { field: Field, fraction: Fraction }

// This works on the distance from midfield and adds the side last, so both sides round alike. The
// yard line is always the nearest, whatever the choice.
pub fn Grid.across(self, x: Int, choice: Choice) -> Across {
  claim @fraction.covers(result.x(@field), x)
  claim if result is :side(_, from) { is_nearest_yard_line(@field, from.yard_line, x) }
  claim if result is :side(_, from) { is_multiple(from.outside, @fraction) }
  claim if choice == :nearest { is_nearest_across(self, result, x) }

  yard_line = nearest_yard_line(@field, x.abs())
  outside = @fraction.round(x.abs() - @field.midfield_to(yard_line), choice)
  if yard_line == @field.midfield_line() and outside == 0 { return :midfield }
  :side(if x < 0 { :one } else { :two }, FromYardLine { yard_line, outside })
}

pub fn Grid.deep(self, y: Int, choice: Choice) -> Deep {
  claim @fraction.covers(result.y(@field), y)
  claim has_no_landmark_between(@field, result.landmark, y)
  claim is_short_count(@field, result.landmark, y)
  claim is_multiple(result.behind, @fraction)
  claim if not choice.is_far_landmark { is_nearest_landmark(@field, result.landmark, y) }
  claim if choice == :nearest { is_nearest_deep(self, result, y) }

  landmark = landmark_for(@field, y, choice)
  Deep { landmark, behind: @fraction.round(y - @field.y_of(landmark), choice) }
}

pub spec fn is_multiple(distance: Steps, fraction: Fraction) -> Bool {
  distance.units % fraction.size.units == 0
}

// Marks are the fraction apart, so the nearest is within half of it. At a tie, it's the higher.
spec fn is_nearest_mark(fraction: Fraction, mark: Int, length: Int) -> Bool {
  -ticks(fraction.size) < 2 * (mark - length) <= ticks(fraction.size)
}

pub spec fn is_nearest_across(grid: Grid, across: Across, x: Int) -> Bool {
  is_nearest_mark(grid.fraction, across.x(grid.field).abs(), x.abs())
}

pub spec fn is_nearest_deep(grid: Grid, deep: Deep, y: Int) -> Bool {
  is_nearest_landmark(grid.field, deep.landmark, y)
    and is_nearest_mark(grid.fraction, deep.y(grid.field), y)
}

// At a tie, it's the one toward the front.
spec fn is_nearest_landmark(field: Field, landmark: Landmark, y: Int) -> Bool {
  every other: Landmark {
    own = (y - field.y_of(landmark)).abs()
    others = (y - field.y_of(other)).abs()
    own < others or (own == others and field.y_of(landmark) <= field.y_of(other))
  }
}

// At a tie, it's the one toward midfield.
pub spec fn is_nearest_yard_line(field: Field, yard_line: Int, x: Int) -> Bool {
  field.has_yard_line(yard_line) and every other in 0..=field.midfield_line() {
    if field.has_yard_line(other) {
      own = (x.abs() - field.midfield_to(yard_line)).abs()
      others = (x.abs() - field.midfield_to(other)).abs()
      own < others or (own == others and yard_line >= other)
    }
  }
}

pub spec fn has_no_landmark_between(field: Field, landmark: Landmark, y: Int) -> Bool {
  every other: Landmark {
    not (min(y, field.y_of(landmark)) < field.y_of(other) < max(y, field.y_of(landmark)))
  }
}

// The landmark is at most 8 steps farther from the marcher than any other.
pub spec fn is_short_count(field: Field, landmark: Landmark, y: Int) -> Bool {
  every other: Landmark {
    (y - field.y_of(landmark)).abs() <= (y - field.y_of(other)).abs() + ticks(8)
  }
}

// Halfway between two lines, this is the one toward midfield.
fn nearest_yard_line(field: Field, from_midfield: Int) -> Int {
  spacing = field.dimensions.line_spacing
  lines_out = (2 * from_midfield - spacing * ticks_per_yard).ceil_div(2 * spacing * ticks_per_yard)
  max(field.midfield_line() - lines_out * spacing, 0)  // An end zone has no lines of its own.
}

// Pacing a count that's longer by more than this loses more than an even rank gains.
const max_extra_count: Steps = 8

// Where the farther landmark is too far to count from, every choice gets the nearest.
fn landmark_for(field: Field, y: Int, choice: Choice) -> Landmark {
  (front, back) = landmarks_around(field, y)
  (to_front, to_back) = ((y - field.y_of(front)).abs(), (y - field.y_of(back)).abs())
  (near, far) = if to_front <= to_back { (front, back) } else { (back, front) }
  is_far_allowed = (to_front - to_back).abs() <= ticks(max_extra_count)
  if choice.is_far_landmark and is_far_allowed { far } else { near }
}

// Beyond a sideline, both are that sideline.
fn landmarks_around(field: Field, y: Int) -> (Landmark, Landmark) {
  (
    Landmark.all.last_where(landmark => field.y_of(landmark) <= y) else :front_sideline,
    Landmark.all.first_where(landmark => field.y_of(landmark) > y) else :back_sideline,
  )
}
