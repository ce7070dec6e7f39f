import random

fn problem_with(text: Str) -> Text {
  _ = Drill.read(text) catch e { return "{e}" }
  "none"
}

test "rows may come in any order, and columns too" {
  drill =
    Drill.read("Performer, Y, X, Set, Note\r\nT2, 4, -2.5, 1A,\r\nT2,0,0,1,hold\r\nT1,8,1,1A,\r\n")
  expect drill.performers == ["T2", "T1"]
  expect drill.sets.map(set => set.name) == ["1A", "1"]
  expect drill.sets[0].marchers == [
    Marcher { performer: "T2", position: Point(-2.5, 4) },
    Marcher { performer: "T1", position: Point(1, 8) },
  ]
}

test "a mistake is reported with its place" {
  (rows, problem) = each(
    ("1,T1,0,0\n2,T1,0,0\n1,T1,4,4", "T1 already has a position in set 1, on line 4"),
    ("1,T1,0", "a row has a different number of cells than the header, on line 2"),
    ("1,T1,left,0", "x: must be a number with at most 6 decimal places, on line 2"),
    ("1,T1,0.1234567,0", "x: must be a number with at most 6 decimal places, on line 2"),
    ("1,T1,0,10000.1", "y: must be from -10000 to 10000 steps, on line 2"),
    ("1, ,0,0", "performer: must be one line of text, and not blank, on line 2"),
    ("1,\"T\n1\",0,0", "performer: must be one line of text, and not blank, on line 2"),
  )

  expect problem_with("set,performer,x,y\n{rows}") == problem
}

test "a file needs its columns and a position" {
  expect problem_with("set,performer,x\n1,T1,0") == "y: there's no column with this name, on line 2"
  expect problem_with(each("", "set,performer,x,y\n")) == "the drill has no positions"
}

test "a marcher can be in several ranks, or none, and each set has its own" {
  rows = "1,A,4,0,front; left;front;\n1,B,0,0,front\n1,C,4,2,left\n1,D,9,9, \n2,A,0,0,front"
  drill = Drill.read("set,performer,x,y,rank\n{rows}")
  described = drill.sets.map(set => {
    set.ranks.map(rank => "{rank.name} {rank.members.map(member => member.index)}").join(", ")
  })

  expect described == ["front [1, 0], left [0, 2]", "front [0]"]
}

// Another way to type a name, which looks the same on a sheet.
fn retyped(edit rng: random.Rng, name: Str) -> Text {
  spaces: List<Text> = [" ", "  ", "\u{a0}", "\u{202f}", "\u{3000}"]
  unseen: List<Text> = ["", "", "\u{ad}", "\u{200b}", "\u{200d}", "\u{2060}", "\u{feff}"]
  var typed = ""
  for c in " {name} ".chars {
    typed.add(unseen[rng.below(unseen.size)])
    typed.add(match c {
      ' ' => spaces[rng.below(spaces.size)]
      'é' if rng.below(2) == 0 => "e\u{301}"
      else => "{c}"
    })
  }

  typed
}

test "a drill is the same however its names are typed" (seed: u64) {
  var rng = random.new(seed), plain = "set,performer,x,y,rank\n", typed = copy plain
  for set in ["1", "Entrée 2"] {
    for at, performer in ["T1", "José B", "Jose B"] {
      plain.add("{set},{performer},{at},0,row 1;côté\n")
      ranks = "{retyped(edit rng, "row 1")};{retyped(edit rng, "")};{retyped(edit rng, "côté")}"
      typed.add("{retyped(edit rng, set)},{retyped(edit rng, performer)},{at},0,{ranks}\n")
    }
  }

  drill = Drill.read(typed)
  expect drill == Drill.read(plain)
  expect drill.performers == ["T1", "José B", "Jose B"]
}

test "a name with nothing to see is blank" {
  expect problem_with("set,performer,x,y\n1,{each("\u{a0}", "\u{200b}", "\u{ad}")},0,0")
    == "performer: must be one line of text, and not blank, on line 2"
}
