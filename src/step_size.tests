import ./field { Steps }

const origin = Point { x: 0, y: 0 }

test "a step size goes to the nearest tenth, and a half goes up" {
  (x, y, counts, words): (Steps, Steps, Int, Str) = each(
    (16, 0, 16, "8 to 5"),
    (-8, 8, 16, "11.3 to 5"),
    (32, 0, 25, "6.3 to 5"),  // It's exactly 6.25.
    (19.2, -25.6, 25, "6.3 to 5"),
    (32, 0.000001, 25, "6.2 to 5"),
    (0, 32.1, 40, "10 to 5"),
    (160, 0, 1, "0.1 to 5"),
    (160.000001, 0, 1, "0 to 5"),
    (0, 0, 8, "Hold"),
  )

  expect StepSize.of(origin, Point(x, y), counts).text() == words
}

test "the longest and the shortest moves have exact step sizes" {
  expect StepSize.of(Point(-10_000, -10_000), Point(10_000, 10_000), 9999).text() == "2.8 to 5"
  expect StepSize.of(origin, Point(0, 0.000001), 9999 * 1_000_000_000).text()
    == "79992000000000000000 to 5"
}

type Length = Steps where -200 <= it <= 200
type MoveCounts = Int where 1 <= it <= 30_000

test "marching at the step size ends at the other spot, to the nearest tenth" (
  x: Length,
  y: Length,
  counts: MoveCounts,
) {
  :to_five(tenths) = StepSize.of(Point(3, 5), Point(x + 3, y + 5), counts) else {
    expect x == 0 and y == 0
    return
  }

  exact = 80.0 * F64(counts) / (F64(x) * F64(x) + F64(y) * F64(y)).sqrt()
  expect (F64(Int(tenths)) - exact).abs() <= 0.501
}
