import ./drill { Drill }
import ./helpers { grid_of }

// Each reprint as "performer changed dropped", when rounding to whole steps.
fn listed(columns: Str, printed_rows: Str, revised_rows: Str) -> List<Text> {
  grid = grid_of(:college, 1)
  printed = Version(grid, Drill.read("set,performer,x,y{columns}\n{printed_rows}"))
  revised = Version(grid, Drill.read("set,performer,x,y{columns}\n{revised_rows}"))
  reprints = reprints_between(printed, revised, revised.drill.performers)
  reprints.map(one => "{one.performer} ({one.changed.join(" ")}) ({one.dropped.join(" ")})")
}

test "a move to another spot changes that set, and not the next" {
  moved = each("9,0", "8,1", "-8,0")
  expect listed("", "1,A,0,0\n2,A,8,0\n3,A,16,0", "1,A,0,0\n2,A,{moved}\n3,A,16,0") == ["A (2) ()"]
}

test "a nudge that leads to the same spot isn't a change, even in other words" {
  // The first is 4 steps outside the 50, and the second is 4 steps inside the 45.
  expect listed("", "1,A,3.9,0", "1,A,4.1,0.4") == []
}

test "a nudge that's less than the fraction is a change if it leads to another spot" {
  expect listed("", "1,A,1.49,0", "1,A,1.51,0") == ["A (1) ()"]
}

test "a set that becomes or stops being the first has changed" {
  expect listed("", "1,A,0,0\n2,A,8,0\n3,A,16,0", "2,A,8,0\n3,A,16,0") == ["A (2) (1)"]
  expect listed("", "2,A,8,0\n3,A,16,0", "1,A,0,0\n2,A,8,0\n3,A,16,0") == ["A (1 2) ()"]
}

test "changed sets go in the revised order, and dropped ones in the printed order" {
  expect listed("", "z,A,0,0\nb,A,0,0\ny,A,0,0\na,A,0,0", "a,A,0,0\nb,A,0,0") == ["A (a b) (z y)"]
}

test "a set that's added for others changes nothing, unless it adds to my counts" {
  printed = "1,B,8,0,\n3,B,8,8,16\n1,A,0,0,\n3,A,0,8,"
  (last_counts, expected) = each((8, "B (2 3) ()"), (16, "B (2 3) (); A (3) ()"))
  revised = "1,B,8,0,\n2,B,8,4,8\n3,B,8,8,{last_counts}\n1,A,0,0,\n3,A,0,8,"
  expect listed(",counts", printed, revised).join("; ") == expected
}

test "counts that come or go change every line but the first" {
  (plain, counted) = ("1,A,0,0,\n2,A,8,0,\n2,B,0,0,", "1,A,0,0,4\n2,A,8,0,8\n2,B,0,0,")
  expect listed(",counts", plain, counted) == ["A (2) ()"]
  expect listed(",counts", counted, plain) == ["A (2) ()"]
}

test "a marcher who wasn't edited is listed if a rank now sends them to another spot" {
  // The rank is evened to 2, 4 and 6. Without it, A goes to 1, and so does their partner M.
  others = "1,M,-1.4,0,\n1,A,1.4,0,r\n1,B,3.8,0,r\n2,A,1.4,0,"
  printed = "{others}\n1,C,6.2,0,r"
  expect listed(",rank", printed, "{others}\n1,C,9,0,r") == ["M (1) ()", "A (1 2) ()", "C (1) ()"]
  expect listed(",rank", printed, "{others}\n1,C,6.2,0,") == ["M (1) ()", "A (1 2) ()"]
  expect listed(",rank", printed, others) == ["M (1) ()", "A (1 2) ()"]
}

test "names are matched as they are within one drill" {
  expect listed("", "set  1,Zoe\u{301},0,0", "set\u{a0}1,Zo\u{e9},0,0") == []
  expect listed("", "1a,A,0,0", "1A,A,0,0") == ["A (1A) (1a)"]
}
