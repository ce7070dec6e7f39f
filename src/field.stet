// The field's geometry, from the dimensions that the older module supplies.
//
// Lengths are whole numbers of ticks. A tick is an eighteenth of a millionth of a step, so that an
// inch and any number of Steps are exact, and so is half of either. Most hashes aren't a decimal
// number of steps.
import ./legacy { Dimensions }

// A step is 22.5 inches, or 8 to 5 yards.
pub type Steps = Decimal(6)

pub const ticks_per_step = 18_000_000
pub const ticks_per_inch = 800_000
pub const ticks_per_yard = 36 * ticks_per_inch

pub fn ticks(steps: Steps) -> Int { steps.units * 18 }

// In ticks. x runs from midfield and is negative on side 1, and y runs from the front sideline.
pub data Point { x: Int, y: Int }

pub fn Point.new(x: Steps, y: Steps) -> Point { Point { x: ticks(x), y: ticks(y) } }

pub spec fn are_mirrored(a: Point, b: Point) -> Bool { a.x == -b.x and a.y == b.y }

// Side to side, or front to back.
pub type Axis = across | deep

pub fn Point.along(self, axis: Axis) -> Int {
  if axis == :across { @x } else { @y }
}

// The lines that run along the field, from front to back.
pub table Landmark | words: Str {
  front_sideline   | "front sideline"
  front_hash       | "front hash"
  back_hash        | "back hash"
  back_sideline    | "back sideline"
}

pub data Field { dimensions: Dimensions }

pub fn Field.y_of(self, landmark: Landmark) -> Int {
  inches: Int = match landmark {
    :front_sideline => 0
    :front_hash => @dimensions.front_hash
    :back_hash => @dimensions.back_hash
    :back_sideline => @dimensions.back_sideline
  }

  inches * ticks_per_inch
}

// Yard lines go by their painted numbers, and the goal line is 0.
pub fn Field.midfield_line(self) -> Int { @dimensions.goal_to_midfield }

pub fn Field.has_yard_line(self, number: Int) -> Bool {
  0 <= number <= @midfield_line() and number % @dimensions.line_spacing == 0
}

pub fn Field.midfield_to(self, yard_line: Int) -> Int {
  (@midfield_line() - yard_line) * ticks_per_yard
}
