import ./edition { new_edition }
import ./field { Steps }
import ./helpers { drill_of, grid_of }
import ./legacy { Level }

fn crowds_in(level: Level, fraction: Steps, rows: Str) -> List<Text> {
  grid = grid_of(level, fraction)
  crowds(grid.fraction, new_edition(grid, drill_of(rows))[0]).map(crowd => crowd.join(" "))
}

test "each crowded spot is found once, with everyone on it" {
  rows = "1,A,4,0\n1,B,20,9\n1,C,4.3,0.2\n1,D,5,0\n1,E,3.6,0\n1,F,20,9"
  expect crowds_in(:college, 1, rows) == ["A C E", "B F"]
  expect crowds_in(:college, 0.25, rows) == ["B F"]
}

test "a mirrored pair can meet on the 50" {
  expect crowds_in(:college, 1, "1,A,-0.4,8\n1,B,0.4,8") == ["A B"]
  expect crowds_in(:college, 1, "1,A,-0.5,8\n1,B,0.5,8").is_empty()
}

test "different words can lead to one spot" {
  expect crowds_in(:college, 1, "1,A,3.9,15.9\n1,B,4.1,16.1") == ["A B"]

  // One is counted from the sideline and one from the hash, and they end up 1.25 inches apart.
  expect crowds_in(:high_school, 0.25, "1,A,0,14.2\n1,B,0,14.3") == ["A B"]
}

test "a crowd that straddles two landmarks' marks is one crowd, and not its parts as well" {
  // They're sent to 14, 14.194 and 14.25, so only B is on one spot with both of the others.
  expect crowds_in(:high_school, 0.25, "1,A,0,14\n1,B,0,14.3\n1,C,0,14.2") == ["A B C"]
}
