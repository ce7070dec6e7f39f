import ./drill { Drill }
import ./helpers { problem_with }

fn counts_in(rows: Str) -> List<Counts>? {
  (try Drill.read("set,performer,x,y,Counts\n{rows}").timing).counts
}

test "one row can give a set's counts, or several if they agree" {
  rows = "1,A,0,0,\n1,B,4,0,\n2,A,0,0,\n2,B,4,0, 16\n3,A,0,0,9999\n3\u{a0},B,4,0,9999\n4,A,0,0,1"
  expect counts_in(rows) == [0, 16, 9999, 1]
}

test "a drill has no counts if no row gives any" {
  expect counts_in("1,A,0,0,\n2,A,0,0, ") is none
  expect Drill.read("set,performer,x,y\n1,A,0,0\n2,A,0,0").timing is none
}

test "the set that needs no counts is the first in the show, and not in the file" {
  expect counts_in("2,A,0,0,8\n1,B,4,0,\n2,B,4,0,") == [0, 8]
  expect problem_with("set,performer,x,y,counts\n2,A,0,0,\n1,B,4,0,8\n2,B,4,0,")
    == "set 2 needs counts of at least 1"
}

test "a bad value for counts is refused with its line, even in the first set" {
  (value, rule) = each(
    ("-1", "must be from 0 to 9999"),
    ("10000", "must be from 0 to 9999"),
    ("7.5", "must be a whole number"),
    ("eight", "must be a whole number"),
    ("8 8", "must be a whole number"),
    ("99999999999999999999", "must be a whole number"),
  )

  expect problem_with("set,performer,x,y,counts\n1,A,0,0,{value}\n2,A,0,0,8")
    == "counts: {rule}, on line 2"
}

test "a set's counts can't differ or be lacking" {
  (rows, problem) = each(
    ("1,A,0,0,\n2,A,0,0,8\n2,B,4,0,\n2,C,8,0,16", "counts: set 2 already has 8, on line 5"),
    ("1,A,0,0,0\n2,A,0,0,8\n1,B,4,0,4", "counts: set 1 already has 0, on line 4"),
    ("1,A,0,0,\n2,A,0,0,8\n3,A,0,0,", "set 3 needs counts of at least 1"),
    ("1,A,0,0,\n2,A,0,0,0\n3,A,0,0,8", "set 2 needs counts of at least 1"),
    ("1,A,0,0,0\n2,A,0,0,", "set 2 needs counts of at least 1"),
  )

  expect problem_with("set,performer,x,y,counts\n{rows}") == problem
}
