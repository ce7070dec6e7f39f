import ./field { ticks_per_inch }
import ./legacy { Legacy, Level }

fn field_of(level: Level) -> Field { Field { dimensions: Legacy.dimensions(level) } }

fn spot_of(level: Level, across: Str, deep: Str) -> Point? {
  field = field_of(level)
  (try Direction.read(Wording { across, deep }, field)).spot(field)
}

test "a direction leads to its place on the field" {
  expect spot_of(:college, "on the 50", "on the front sideline") == Point(0, 0)
  expect spot_of(:college, "Side 1: 2.25 steps inside the 40", "1 step behind the front hash")
    == Point(-13.75, 33)
  expect spot_of(:college, "Side 2: 3 steps outside the goal line", "on the front hash")
    == Point(83, 32)
  expect spot_of(:pro, "Side 2: on the 45", "2 steps in front of the front sideline")
    == Point(8, -2)
}

test "a landmark that's between steps is exact" {
  (level, words, inches) = each(
    (Level.high_school, "on the front hash", 53 * 12 + 4),
    (Level.high_school, "2 steps in front of the back hash", 106 * 12 + 8 - 45),
    (Level.pro, "on the front hash", 70 * 12 + 9),
    (Level.college, "on the back sideline", 160 * 12),
  )

  expect spot_of(level, "on the 50", words) == Point { x: 0, y: inches * ticks_per_inch }
}

test "words that name no place aren't read" {
  across = each(
    "",
    "on the 45",
    "Side 3: on the 45",
    "Side 1: on the 47",
    "Side 1: on the 55",
    "Side 1: -2 steps inside the 45",
    "Side 1: 2 yards inside the 45",
    "Side 1: 2 steps behind the 45",
    "Side 1: 9000000000000 steps inside the 45",
  )

  expect spot_of(:college, across, "on the front hash") is none
  expect spot_of(:college, "on the 50", "on the hash") is none
}

type LineIndex = Int where 0 <= it <= 10
type Distance = Steps where -20_000 <= it <= 20_000

test "any direction's words are read as the same direction" (
  side: Side?,
  line: LineIndex,
  outside: Distance,
  landmark: Landmark,
  behind: Distance,
) {
  field = field_of(:high_school)
  from = FromYardLine { yard_line: line * 5, outside }
  across: Across = if side is some(known) { :side(known, from) } else { :midfield }
  direction = Direction { across, deep: Deep { landmark, behind } }
  expect Direction.read(direction.wording(field), field) == direction
}

test "read back, the older module is wrong just beside midfield on side 2, and nowhere else" {
  level = each(Level.all)
  for tenths in -1000..=1000 {
    steps = Steps.units(tenths * 100_000)
    wording = Legacy.directions(level, F64(steps), F64(steps), 4)
    spot = spot_of(level, wording.across, wording.deep) else panic("it can be read")
    expect (spot.y - ticks(steps)).abs() <= ticks(0.125)
    expect ((spot.x - ticks(steps)).abs() > ticks(0.125)) == (0.125 < steps < 4)
  }
}
