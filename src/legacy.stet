// The band's older C module, in legacy/. legacy.c connects it to this port.

pub type Level = high_school | college | pro

// These limits are far beyond any field. They keep a wrong answer from overflowing a length.
pub type Yards = Int where 1 <= it <= 1000
pub type Inches = Int where 1 <= it <= 36_000

pub type MarksPerStep = Int where 1 <= it <= 1_000_000

// The last three are measured from the front sideline.
pub data Dimensions {
  goal_to_midfield: Yards,
  line_spacing: Yards,
  front_hash: Inches,
  back_hash: Inches,
  back_sideline: Inches,
} where goal_to_midfield % line_spacing == 0 and front_hash < back_hash < back_sideline

// A direction as it's printed: side to side, and front to back.
pub data Wording { across: Text, deep: Text }

pub port Legacy {
  dimensions(level: Level) readonly -> Dimensions

  // x and y are in steps, from midfield and from the front sideline.
  directions(level: Level, x: F64, y: F64, marks_per_step: MarksPerStep) readonly -> Wording
}
