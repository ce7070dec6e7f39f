import ./field { ticks_per_step }
import ./helpers { grid_of }

// Where each set's marchers are sent from side to side, when rounding to whole steps.
fn whole_steps(rows: Str) -> List<Text> {
  pages = new_edition(grid_of(:college, 1), Drill.read("set,performer,x,y,rank\n{rows}"))
  pages.map(page => "{page.entries.map(entry => entry.spot.x / ticks_per_step)}")
}

fn rank_in(set: Int) -> Text {
  "{set},A,1.4,0,r\n{set},B,3.5,0,r\n{set},C,5.6,0,r\n{set},D,7.7,0,r"
}

test "a marcher who holds after a rank breaks up stays put, and one who arrives there is rounded anew" {
  expect whole_steps("{rank_in(1)}\n2,A,1.4,0,\n3,A,1.4,0,\n4,B,1.4,0,")
    == ["[2, 4, 6, 8]", "[2]", "[2]", "[1]"]
}

test "a rank forms around a marcher who holds" {
  expect whole_steps("1,A,1.4,0,\n{rank_in(2)}") == ["[1]", "[1, 3, 5, 7]"]
}

test "a rank is given up before anyone who holds is moved" {
  expect whole_steps("1,A,1.4,0,\n1,D,7.7,0,\n{rank_in(2)}") == ["[1, 8]", "[1, 4, 6, 8]"]
}
