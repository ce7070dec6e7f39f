import ./helpers { drill_of, grid_of }
import ./legacy { Legacy, Wording }
import ./old_edition { old_edition }

// The real module has no such fault, so the first marcher's words are made up.
test "a direction that's off only from front to back is wrong, and splits its pair" {
  grid = grid_of(:college, 0.25)
  drill = drill_of("1,A,-8,32\n1,B,8,32")
  Legacy.directions.answer_next(Wording {
    across: "Side 1: on the 45",
    deep: "0.25 steps behind the front hash",
  })

  measured = Distortion.of(grid.fraction, drill, old_edition(:college, grid, drill))
  expect measured.wrong_directions == Tally { count: 1, out_of: 2 }
  expect measured.split_pairs == Tally { count: 1, out_of: 1 }
}
