import ./direction { Direction }
import ./helpers { grid_of }
import ./legacy { Legacy, Level, Wording }

fn wording_at(grid: Grid, x: Steps, y: Steps, choice: Choice = :nearest) -> Wording {
  Direction { across: grid.across(ticks(x), choice), deep: grid.deep(ticks(y), choice) }.wording(
    grid.field
  )
}

test "a fraction is read as a ratio or a decimal" {
  expect Fraction.read("1/8") == Fraction { size: 0.125 }
  expect Fraction.read("0.1") == Fraction { size: 0.1 }
  expect Fraction.read("1") == Fraction { size: 1 }
  expect Fraction.read(each("", "0", "2", "-0.5", "0.3", "1/0", "1/3", "1/999999", "3/4")) is none
}

test "side to side" {
  (x, words): (Steps, Str) = each(
    (0.1, "on the 50"),
    (-0.1, "on the 50"),
    (2, "Side 2: 2 steps outside the 50"),
    (-4, "Side 1: 4 steps outside the 50"),
    (4, "Side 2: 4 steps outside the 50"),
    (4.01, "Side 2: 4 steps inside the 45"),
    (-10.125, "Side 1: 2.25 steps outside the 45"),
    (10.125, "Side 2: 2.25 steps outside the 45"),
    (-95, "Side 1: 15 steps outside the goal line"),
  )

  expect wording_at(grid_of(:college, 0.25), x, 0).across == words
}

test "each choice, front to back, where the farther landmark is near enough and where it isn't" {
  (y, choice, words): (Steps, Choice, Str) = each(
    (18.1, Choice.nearest, "10.25 steps in front of the front hash"),
    (18.1, Choice.far_mark, "10.5 steps in front of the front hash"),
    (18.1, Choice.far_landmark, "18 steps behind the front sideline"),
    (18.1, Choice.both_far, "18.25 steps behind the front sideline"),
    (20.1, Choice.nearest, "8.25 steps in front of the front hash"),
    (20.1, Choice.far_mark, "8.5 steps in front of the front hash"),
    (20.1, Choice.far_landmark, "8.25 steps in front of the front hash"),
    (20.1, Choice.both_far, "8.5 steps in front of the front hash"),
  )

  expect wording_at(grid_of(:high_school, 0.25), 0, y, choice).deep == words
}

test "a landmark that's exactly 8 steps farther is near enough" {
  (y, words): (Steps, Str) = each(
    (11.999999, "12 steps behind the front sideline"),
    (12, "20 steps in front of the front hash"),
    (20, "20 steps behind the front sideline"),
    (20.000001, "12 steps in front of the front hash"),
  )

  expect wording_at(grid_of(:college, 1), 0, y, :far_landmark).deep == words
}

test "off the field, there's only the sideline to count from" {
  grid = grid_of(:college, 1)
  choice = each(Choice.nearest, Choice.far_landmark)
  expect wording_at(grid, 0, -3.2, choice).deep == "3 steps in front of the front sideline"
  expect wording_at(grid, 0, 90, choice).deep == "5 steps behind the back sideline"
}

test "whoever stands exactly on a hash or sideline is on it, whatever the choice" {
  grid = grid_of(each(Level.all), each(1, 0.25, 0.1))
  landmark = each(Landmark.all)
  expect grid.deep(grid.field.y_of(landmark), each(Choice.all)) == Deep { landmark, behind: 0 }
}

// The C code is a second opinion on the geometry, which shares nothing with the new code.
test "away from midfield and ties, the old and new words agree" {
  level = each(Level.all)
  fraction: Steps = each(1, 0.5, 0.25, 0.1)
  grid = grid_of(level, fraction)
  for index in -300..300 {
    steps = Steps.units(index * 370_000 + 1001)
    old_wording = Legacy.directions(level, F64(steps), F64(steps), grid.fraction.marks_per_step())
    new_wording = wording_at(grid, steps, steps)
    expect new_wording.deep == old_wording.deep
    expect new_wording.across == old_wording.across or 0 < steps < 4
  }
}
