import ./edition { new_edition }
import ./field { Steps }
import ./helpers { drill_of, grid_of }
import ./legacy { Legacy, Level, Wording }
import ./old_edition { old_edition }

// The real module has no such fault, so the first marcher's words are made up.
test "a direction that's off only from front to back is wrong, and splits its pair" {
  grid = grid_of(:college, 0.25)
  drill = drill_of("1,A,-8,32\n1,B,8,32")
  Legacy.directions.answer_next(Wording {
    across: "Side 1: on the 45",
    deep: "0.25 steps behind the front hash",
  })

  measured = Distortion.of(grid.fraction, drill, old_edition(:college, grid, drill))
  expect measured.wrong_directions == Tally { count: 1, out_of: 2 }
  expect measured.split_pairs == Tally { count: 1, out_of: 1 }
}

test "a pair is split exactly when its words differ in more than the side" {
  level = each(Level.all)
  fraction: Steps = each(1, 0.25, 0.1)
  grid = grid_of(level, fraction)
  for fortieths in 1..=3400 {
    x = Steps.units(fortieths * 25_000)
    drill = drill_of("1,A,{-x},30\n1,B,{x},30")
    for pages in [old_edition(level, grid, drill), new_edition(grid, drill)] {
      (one, two) = (pages[0].entries[0].wording, pages[0].entries[1].wording)
      is_mirrored = two == Wording { ..one, across: one.across.replace("Side 1", "Side 2") }
      expect Distortion.of(grid.fraction, drill, pages).split_pairs
        == Tally { count: if is_mirrored { 0 } else { 1 }, out_of: 1 }
    }
  }
}
