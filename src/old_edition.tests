import ./helpers { drill_of, grid_of }

test "words that can't be read back are a failure" {
  grid = grid_of(:college, 0.25)
  Legacy.directions.answer_next(Wording { across: "Side 1: on the 55", deep: "on the front hash" })
  expect old_edition(:college, grid, drill_of("1,A,0,0")) fails Unreadable { .. }
}

test "the longest directions fit the older module's buffers" {
  x = each("-9999.999999", "9999.999999")
  pages = old_edition(:college, grid_of(:college, 0.000001), drill_of("1,A,{x},-9999.999999"))
  expect pages[0].entries[0].spot == pages[0].entries[0].marcher.position
}
