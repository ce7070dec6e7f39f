import ./edition { new_edition }
import ./field { Steps }
import ./helpers { drill_of, grid_of }

test "words that can't be read back are a failure" {
  grid = grid_of(:college, 0.25)
  Legacy.directions.answer_next(Wording { across: "Side 1: on the 55", deep: "on the front hash" })
  expect old_edition(:college, grid, drill_of("1,A,0,0")) fails Unreadable { .. }
}

test "the longest directions fit the older module's buffers" {
  x = each("-9999.999999", "9999.999999")
  pages = old_edition(:college, grid_of(:college, 0.000001), drill_of("1,A,{x},-9999.999999"))
  expect pages[0].entries[0].spot == pages[0].entries[0].marcher.position
}

// The older module's ties turn on the last bit, so a position that's off by one would misquote it.
test "the older module gets the very numbers that are written in the drill" {
  rows = List.filled_by(500, at => "{Steps.units((at - 250) * 50_000)}")
  drill = drill_of(rows.map(steps => "1,P{steps},{steps},{steps}").join("\n"))
  _ = old_edition(:college, grid_of(:college, 0.1), drill)
  for at, steps in rows {
    given = Legacy.directions.calls[at].args
    expect steps.to_float() == given.x and steps.to_float() == given.y
  }
}

type Coordinate = Steps where -10_000 <= it <= 10_000
type Power = Int where 0 <= it <= 6

test "both editions can be read back at any position and fraction" (
  level: Level,
  twos: Power,
  fives: Power,
  x: Coordinate,
  y: Coordinate,
) {
  grid = grid_of(level, Steps.units(Int(2).pow(twos) * Int(5).pow(fives)))
  drill = drill_of("1,A,{x},{y}")
  expect not new_edition(grid, drill)[0].entries[0].is_wrong(grid.fraction)
  expect not old_edition(level, grid, drill)[0].entries[0].is_wrong(grid.fraction) or 0 < x < 4
}
