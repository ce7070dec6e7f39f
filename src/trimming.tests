import random
import ./drill { Drill }
import ./helpers { problem_with }
import ./unseen { padding }

fn quoted(cell: Str) -> Text { "\"{cell.replace("\"", "\"\"")}\"" }

// Has padding around the value, and around its quotes if it has any.
fn padded(edit rng: random.Rng, cell: Str) -> Text {
  typed = "{padding(edit rng)}{cell}{padding(edit rng)}"
  needs_quotes = cell.has(',') or cell.has('"') or cell.has('\n')
  if not needs_quotes and rng.below(3) > 0 { return typed }
  "{padding(edit rng)}{quoted(typed)}{padding(edit rng)}"
}

test "what can't be seen around cells, or in rows of its own, changes no drill and no refusal" {
  var rng = random.new(4), accepted = 0, refused = 0
  mistakes: List<Text> = ["", "A", "1 2", "1\u{200b}2", "-1", "a\nb", "\n", "rank"]
  for _ in 0..2000 {
    var rows: List<List<Text>> = [
      ["set", "performer", "x", "y", "rank", "counts", "", "", "Note"],
      ["1", "A", "-1.4", "8", "row 1;r", "", "", "", ""],
      ["1", "Lee, \"Bo\"", "3.8", "0", "", "", "?", "", "turn ,\n , , \nthen \"halt\""],
      ["2", "A", "0", "+12", "", "8", "", "", ""],
    ]

    if rng.below(2) == 0 {
      rows[rng.below(4)][rng.below(9)] = mistakes[rng.below(mistakes.size)]
    }

    ending = if rng.below(2) == 0 { "\n" } else { "\r\n" }
    var plain = "", typed = ""
    for row in rows {
      if rng.below(3) == 0 {
        blanks = List.filled(1 + rng.below(11), "")
        plain.add(ending)
        typed.add(blanks.map(cell => padded(edit rng, cell)).join(",") + ending)
      }

      plain.add(row.map(cell => quoted(cell)).join(",") + ending)
      typed.add(row.map(cell => padded(edit rng, cell)).join(",") + ending)
    }

    problem = problem_with(plain)
    expect problem_with(typed) == problem
    if problem == "none" {
      expect Drill.read(typed) == Drill.read(plain)
      accepted += 1
    } else {
      refused += 1
    }
  }

  expect accepted >= 1000 and refused >= 300
}

test "a row that has anything to see isn't skipped" {
  cells = each("1,,,,,,", ",,,,r,,", ",,,,;,,", ",,,,,0,", ",,,,,,note", "\"\n\",,,,,,")
  expect problem_with("set,performer,x,y,rank,counts,\n1,A,0,0,,,\n{cells}").ends_with("on line 3")
}

test "what's inside a number or a pair of quotes isn't trimmed" {
  expect problem_with("set,performer,x,y\n1,A,1{each("\u{a0}", "\u{200b}")}2,0")
    == "x: must be a number with at most 6 decimal places, on line 2"
  expect Drill.read("set,performer,x,y\n1,\"Lee , \"\" Bo \"\"\",0,0").performers
    == ["Lee , \" Bo \""]
}
