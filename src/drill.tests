import ./helpers { problem_with }

test "rows may come in any order, and columns too" {
  drill =
    Drill.read("Performer, Y, X, Set, Note\r\nT2, 4, -2.5, 1A,\r\nT2,0,0,1,hold\r\nT1,8,1,1A,\r\n")
  expect drill.performers == ["T2", "T1"]
  expect drill.sets.map(set => set.name) == ["1A", "1"]
  expect drill.sets[0].marchers == [
    Marcher { performer: "T2", position: Point(-2.5, 4) },
    Marcher { performer: "T1", position: Point(1, 8) },
  ]
}

test "a mistake is reported with its place" {
  (rows, problem) = each(
    ("1,T1,0,0\n2,T1,0,0\n1,T1,4,4", "T1 already has a position in set 1, on line 4"),
    ("1,T1,0", "a row has a different number of cells than the header, on line 2"),
    ("1,T1,left,0", "x: must be a number with at most 6 decimal places, on line 2"),
    ("1,T1,0.1234567,0", "x: must be a number with at most 6 decimal places, on line 2"),
    ("1,T1,0,10000.1", "y: must be from -10000 to 10000 steps, on line 2"),
    ("1, ,0,0", "performer: must be one line of text, and not blank, on line 2"),
    ("1,\"T\n1\",0,0", "performer: must be one line of text, and not blank, on line 2"),
  )

  expect problem_with("set,performer,x,y\n{rows}") == problem
}

test "a file needs its columns and a position" {
  expect problem_with("set,performer,x\n1,T1,0") == "y: there's no column with this name, on line 2"
  expect problem_with(each("", "set,performer,x,y\n")) == "the drill has no positions"
}

test "two headings can't look the same" {
  headings = each("rank,Rank\u{a0}", "note,note", "note,\u{200b}note")
  expect problem_with("set,performer,x,y,{headings}\n1,A,0,0,,")
    == "two columns have the same name, on line 1"
}

test "a marcher can be in several ranks, or none, and each set has its own" {
  rows = "1,A,4,0,front; left;front;\n1,B,0,0,front\n1,C,4,2,left\n1,D,9,9, \n2,A,0,0,front"
  drill = Drill.read("set,performer,x,y,rank\n{rows}")
  described = drill.sets.map(set => {
    set.ranks.map(rank => "{rank.name} {rank.members.map(member => member.index)}").join(", ")
  })

  expect described == ["front [1, 0], left [0, 2]", "front [0]"]
}
