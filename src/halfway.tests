import ./field { Steps }
import ./helpers { grid_of }
import ./legacy { Wording }

test "a halfway direction has the same ties as a set's" {
  (fraction, x, y, across, deep): (Steps, Steps, Steps, Str, Str) = each(
    // Between two marks, it goes outward and back.
    (1, 1, 1, "Side 2: 1 step outside the 50", "1 step behind the front sideline"),
    (1, -1, -1, "Side 1: 1 step outside the 50", "on the front sideline"),
    (
      0.015625,
      -0.015625,
      0.015625,
      "Side 1: 0.015625 steps outside the 50",
      "0.015625 steps behind the front sideline",
    ),
    (
      0.000001,
      0.000001,
      -0.000001,
      "Side 2: 0.000001 steps outside the 50",
      "on the front sideline",
    ),
    // Between two lines, it counts from the one toward midfield and the front.
    (1, -8, 32, "Side 1: 4 steps outside the 50", "16 steps behind the front sideline"),
    (
      0.000001,
      8.000001,
      32.000001,
      "Side 2: 3.999999 steps inside the 45",
      "15.999999 steps in front of the front hash",
    ),
  )

  expect halfway_entry(grid_of(:college, fraction), "A", Point(0, 0), Point(x, y)).wording
    == Wording { across, deep }
}
