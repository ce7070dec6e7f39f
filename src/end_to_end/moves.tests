// The counts and step sizes on a sheet.
import server/scenarios { CommandResult, run_command }
import ../main { inch_off_drill, with_counts, with_drill, with_file }

test "with counts, each line shows the move that arrives there" with scenarios {
  rows = "1,A,-16,8,0\n2,A,0,8,16\n2,B,24,4,\n3,A,0,8,\n3,B,30,12,8\n4,A,8,16,16\n4,B,30,-4,16"
  sheets = """
    Performer A
    Set  Counts  Side to side       Front to back                          Step size
    1    -       Side 1: on the 40  8 steps behind the front sideline      -
    2    16      on the 50          8 steps behind the front sideline      8 to 5
    3    8       on the 50          8 steps behind the front sideline      Hold
    4    16      Side 2: on the 45  12.5 steps in front of the front hash  11.4 to 5

    Performer B
    Set  Counts  Side to side                   Front to back                           Step size
    2    -       Side 2: on the 35              4 steps behind the front sideline       -
    3    8       Side 2: 2 steps inside the 30  12 steps behind the front sideline      6.4 to 5
    4    16      Side 2: 2 steps inside the 30  4 steps in front of the front sideline  8 to 5

    """
  with_counts(rows, () => {
    expect run_command("sheets d.csv") == CommandResult { stdout: sheets }
  })
}

test "a move runs between the printed spots, and other words for one spot are a hold"
    with scenarios {
  sheet = """
    Performer A
    Set  Counts  Side to side                    Front to back                      Step size
    1    -       Side 2: on the 45               4 steps behind the front sideline  -
    2    4       Side 2: 4 steps outside the 45  4 steps behind the front sideline  8 to 5
    3    8       Side 2: 4 steps inside the 40   4 steps behind the front sideline  Hold
    4    25      Side 1: 4 steps outside the 40  4 steps behind the front sideline  6.3 to 5

    """
  with_counts("1,A,8.4,4,32\n2,A,11.6,4,4\n3,A,12.4,4.3,8\n4,A,-20,4,25", () => {
    expect run_command("sheets d.csv --fraction 1") == CommandResult { stdout: sheet }
  })
}

test "a move's counts include those of the sets that are sat out" with scenarios {
  sheets = """
    Performer A
    Set  Counts  Side to side       Front to back          Step size
    1    -       on the 50          on the front sideline  -
    4    20002   Side 2: on the 40  on the front sideline  10001 to 5

    Performer C
    Set  Counts  Side to side       Front to back          Step size
    3    -       Side 2: on the 45  on the front sideline  -

    """
  with_counts(
    "1,A,0,0,32\n4,A,16,0,4\n1,B,0,8,\n2,B,0,8,9999\n3,B,0,8,9999\n4,B,0,8,\n3,C,8,0,",
    () => {
      expect run_command("sheets d.csv --performer A --performer C")
        == CommandResult { stdout: sheets }
    },
  )
}

test "a marcher who holds where a rank put them is told to hold" with scenarios {
  drill = "set,performer,x,y,rank,counts\n1,A,1.4,0,r,\n1,B,3.8,0,r,\n1,C,6.2,0,r,\n2,A,1.4,0,,8"
  with_file(drill, () => {
    expect run_command("sheets d.csv --fraction 1 --performer A").stdout.lines()[3]
      == "2    8       Side 2: 2 steps outside the 50  on the front sideline  Hold"
  })
}

test "a hold doesn't last across a set that's sat out" with scenarios {
  drill = """
    set,performer,x,y,rank,counts
    1,A,1.4,8,r,
    1,B,3.8,8,r,
    1,C,6.2,8,r,
    2,B,3.8,8,,8
    3,A,1.4,8,,8
    3,B,3.8,8,,
    """
  sheet = """
    Performer A
    Set  Counts  Side to side                    Front to back                      Step size
    1    -       Side 2: 2 steps outside the 50  8 steps behind the front sideline  -
    3    16      Side 2: 1 step outside the 50   8 steps behind the front sideline  128 to 5

    """
  with_file(drill, () => {
    expect run_command("sheets d.csv --fraction 1 --performer A") == CommandResult { stdout: sheet }
  })
}

test "spots that are an inch apart aren't a hold" with scenarios {
  with_counts("1,A,0,14.2,\n2,A,0,14.3,8", () => {
    expect run_command("sheets d.csv").stdout.ends_with("  1152 to 5\n")
  })
}

test "a column of counts that's blank leaves the sheets as they are" with scenarios {
  with_drill("1,A,0,0\n2,A,8,0", () => {
    scenarios.write_file("blank.csv", "set,performer,x,y,counts\n1,A,0,0,\n2,A,8,0,")
    expect run_command("sheets blank.csv") == run_command("sheets d.csv")
  })
}

test "counts don't change what's compared, measured or reprinted" with scenarios {
  command = each("compare", "distortion", "reprints")
  rows = inch_off_drill.lines()[1..].map(row => "{row},8\n")
  with_file(inch_off_drill, () => {
    scenarios.write_file("counted.csv", "set,performer,x,y,rank,counts\n{rows.join("")}")
    expect run_command("{command} counted.csv") == run_command("{command} d.csv")
  })
}
