// These tests call the real C code.

fn across(x: F64) -> Text { Legacy.directions(:college, x, 0.0, 4).across }
fn deep(level: Level, y: F64) -> Text { Legacy.directions(level, 0.0, y, 4).deep }

test "each level has its own hashes" {
  (level, front_hash, back_hash) =
    each((Level.high_school, 640, 1280), (Level.college, 720, 1200), (Level.pro, 849, 1071))

  expect Legacy.dimensions(level) == Dimensions {
    goal_to_midfield: 50,
    line_spacing: 5,
    front_hash,
    back_hash,
    back_sideline: 1920,
  }
}

test "it counts from the nearest yard line" {
  expect across(0.0) == "on the 50"
  expect across(-1.0) == "Side 1: 1 step outside the 50"
  expect across(-16.0) == "Side 1: on the 40"
  expect across(13.7) == "Side 2: 2.25 steps inside the 40"
  expect across(90.0) == "Side 2: 10 steps outside the goal line"
}

test "it counts from the nearest hash or sideline" {
  expect deep(:college, -2.0) == "2 steps in front of the front sideline"
  expect deep(:college, 32.0) == "on the front hash"
  expect deep(:high_school, 32.0) == "3.5 steps behind the front hash"
  expect deep(:pro, 50.0) == "2.5 steps behind the back hash"
  expect deep(:pro, 80.0) == "5.25 steps in front of the back sideline"
}

test "its fault near midfield: side 2's marchers are sent to side 1" {
  expect across(2.0) == "Side 1: 2 steps outside the 50"
  expect across(3.9) == "Side 1: 4 steps outside the 50"
  expect across(4.0) == "Side 2: 4 steps inside the 45"
}

test "its fault at ties: they go toward side 2, which splits a mirrored pair" {
  expect across(-10.125) == "Side 1: 2 steps outside the 45"
  expect across(10.125) == "Side 2: 2.25 steps outside the 45"
}
