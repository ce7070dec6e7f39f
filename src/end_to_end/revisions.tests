// Who needs a new sheet after a revision, with --since.
import server/scenarios { CommandResult, run_command }
import ../legacy { Legacy }
import ../main { pair_rows, refusal, with_drill, with_revision }

test "a revision lists whoever was moved, and not whoever was only nudged" with scenarios {
  printed = """
    set,performer,x,y
    1,A,-16,8
    1,B,16,8
    1,C,2,20
    2,A,-12,12
    2,B,12,12
    2,C,2,24
    3,A,-8,16
    3,B,8,16
    3,C,2,28
    """
  revised = """
    set,performer,x,y
    1,A,-16,8
    1,B,16.1,8
    1,C,2,20
    2,A,-14,12
    2,B,12,12
    2,C,2,24
    3,A,-8,16.25
    3,B,8,16
    3,C,2,28
    """
  output = """
    Performer  Changed in sets  Dropped from sets
    A          2, 3             -

    Reprints: 1 of 3.

    """
  with_revision(printed, revised, () => {
    expect run_command("reprints d.csv --since p.csv") == CommandResult { stdout: output }
  })
}

test "a revision lists whoever a broken rank now rounds another way, and their partner"
    with scenarios {
  printed = """
    set,performer,x,y,rank
    1,A,1.4,8,r
    1,B,3.8,8,r
    1,C,6.2,8,r
    1,M,-1.4,8,
    1,Z,20,8,
    """
  revised = """
    set,performer,x,y,rank
    1,A,1.4,8,r
    1,B,3.8,8,r
    1,C,9,8,r
    1,M,-1.4,8,
    1,Z,20,8,
    """
  output = """
    Performer  Changed in sets  Dropped from sets
    A          1                -
    C          1                -
    M          1                -

    Reprints: 3 of 5.

    """
  with_revision(printed, revised, () => {
    expect run_command("reprints d.csv --since p.csv --fraction 1")
      == CommandResult { stdout: output }
  })
}

test "a revision is compared on the chosen grid, and the printed drill's crowds aren't reported"
    with scenarios {
  printed = """
    set,performer,x,y
    1,A,-16,8
    1,B,16,8
    1,Z,16,8
    2,A,-12,12
    2,B,12,12
    """
  revised = """
    performer,set,x,y
    B,1,16.0,8
    B,2,12.4,12
    A,1,-16,8
    A,2,-12,12
    """
  output = """
    Reprints: 0 of 2.

    """
  with_revision(printed, revised, () => {
    expect run_command("reprints d.csv --since p.csv --fraction 1 --field college")
      == CommandResult { stdout: output }
  })
}

test "a revision lists the sets that are joined and left, but not a performer who's gone"
    with scenarios {
  printed = """
    set,performer,x,y
    1,A,-16,8
    1,B,16,8
    1,C,0,8
    1,Z,30,8
    2,A,-12,12
    2,B,12,12
    2,C,0,12
    2,Z,30,12
    3,A,-8,16
    3,B,8,16
    3,C,0,16
    3,D,24,16
    """
  revised = """
    set,performer,x,y
    1,A,-16,8
    1,B,16,8
    1,C,0,8
    2,B,12,12
    2,C,0,12
    2,D,24,12
    2,N,30,12
    3,A,-8,16
    3,C,0,16
    3,D,24,16
    3,N,30,16
    """
  output = """
    Performer  Changed in sets  Dropped from sets
    A          3                2
    B          -                3
    D          2, 3             -
    N          2, 3             -

    Reprints: 4 of 5.

    """
  with_revision(printed, revised, () => {
    expect run_command("reprints d.csv --since p.csv") == CommandResult { stdout: output }
  })
}

test "a revision lists the lines whose counts differ" with scenarios {
  printed = """
    set,performer,x,y,counts
    1,A,-16,8,0
    1,B,16,8,
    1,C,0,8,
    2,A,-12,12,8
    3,A,-8,16,16
    3,B,8,16,
    """
  revised = """
    set,performer,x,y,counts
    1,A,-16,8,4
    1,B,16,8,
    1,C,0,8,
    2,A,-12,12,16
    3,A,-8,16,8
    3,B,8,16,
    """
  output = """
    Performer  Changed in sets  Dropped from sets
    A          2, 3             -

    Reprints: 1 of 3.

    """
  with_revision(printed, revised, () => {
    expect run_command("reprints d.csv --since p.csv") == CommandResult { stdout: output }
  })
}

test "a revision goes by the revised drill's order, and reports its crowds" with scenarios {
  printed = """
    set,performer,x,y
    1,A,-16,8
    1,B,16,8
    1,C,0,8
    1,D,4,8
    2,A,-12,12
    3,A,-8,16
    3,B,8,16
    """
  revised = """
    set,performer,x,y,counts
    1,A,-16,8,
    1,B,16,8,
    1,C,0,8,
    1,D,0,8,
    3,A,-8,16,16
    3,B,8,16,
    2,A,-12,12,8
    """
  output = """
    Performer  Changed in sets  Dropped from sets
    A          3, 2             -
    B          3                -
    D          1                -

    Reprints: 3 of 4.

    """
  with_revision(printed, revised, () => {
    expect run_command("reprints d.csv --since p.csv") == CommandResult {
      stdout: output,
      exit_code: 1,
      stderr: "coords: on one spot in set 1: C, D\n",
    }
  })
}

test "a printed drill that's missing or bad is named, and nothing is printed" with scenarios {
  command = each("reprints", "sheets")
  with_revision("set,performer,x,y\n1,A,left,8\n", "set,performer,x,y\n1,A,-16,8\n", () => {
    outcome = run_command("{command} d.csv --since p.csv")
    expect outcome.exit_code == 2 and outcome.stdout == "" and outcome.stderr.contains("p.csv")
    expect run_command("{command} d.csv --since x") == refusal("x: no such file or folder")

    scenarios.write_file("p.csv", "set,performer,x,y,counts\n1,A,0,0,4\n2,A,8,0,\n")
    expect run_command("{command} d.csv --since p.csv")
      == refusal("p.csv: set 2 needs counts of at least 1")
  })
}

test "the older module's directions play no part in a revision" with scenarios {
  with_drill(pair_rows, () => {
    expect run_command("reprints d.csv --since d.csv")
      == CommandResult { stdout: "Reprints: 0 of 2.\n" }
    expect run_command("sheets d.csv --since d.csv {each("", "--reprints")}") == CommandResult {}
    expect Legacy.directions never called
  })
}

test "only the listed performers' sheets are printed after a revision" with scenarios {
  printed = """
    set,performer,x,y
    1,A,-16,8
    1,B,16,8
    1,C,2,20
    2,A,-12,12
    2,B,12,12
    2,C,2,24
    """
  revised = """
    set,performer,x,y
    1,A,-16,8
    1,B,18,8
    1,C,2,20
    2,A,-12,10
    2,B,12,12
    2,C,2,24
    """
  output = """
    Performer A
    Set  Side to side                    Front to back
    1    Side 1: on the 40               8 steps behind the front sideline
    2    Side 1: 4 steps outside the 45  10 steps behind the front sideline

    Performer B
    Set  Side to side                    Front to back
    1    Side 2: 2 steps outside the 40  8 steps behind the front sideline
    2    Side 2: 4 steps outside the 45  12 steps behind the front sideline

    """
  with_revision(printed, revised, () => {
    expect run_command("sheets d.csv --since p.csv") == CommandResult { stdout: output }
  })
}

test "a revision's sheets can be narrowed to some performers, and have halfway lines"
    with scenarios {
  printed = """
    set,performer,x,y,counts
    1,A,-16,8,
    1,B,16,8,
    1,C,2,20,
    2,A,-8,8,16
    2,B,8,8,
    2,C,2,24,
    """
  revised = """
    set,performer,x,y,counts
    1,A,-16,8,
    1,B,16,8,
    1,C,2,20,
    2,A,0,8,16
    2,B,24,8,
    2,C,2,24,
    """
  output = """
    Performer A
    Set   Counts  Side to side       Front to back                      Step size
    1     -       Side 1: on the 40  8 steps behind the front sideline  -
    half  at 8    Side 1: on the 45  8 steps behind the front sideline  -
    2     16      on the 50          8 steps behind the front sideline  8 to 5

    """
  with_revision(printed, revised, () => {
    expect run_command(
      "sheets d.csv --since p.csv --reprints --halfway --performer A --performer C"
    ) == CommandResult { stdout: output }
  })
}

test "a revision's --performer and --halfway go by the revised drill alone" with scenarios {
  plain = "set,performer,x,y\n1,A,0,0\n1,B,8,0\n1,Z,24,0\n2,A,8,0\n2,B,0,0\n"
  counted = "set,performer,x,y,counts\n1,A,0,0,\n1,B,8,0,\n2,A,8,0,8\n2,B,0,0,\n"
  with_revision(plain, counted, () => {
    outcome = run_command("sheets d.csv --since p.csv --halfway --performer A")
    expect outcome == run_command("sheets d.csv --halfway --performer A")
    expect outcome.stderr == "coords: on one spot halfway to set 2: A, B\n"

    expect run_command("sheets d.csv --since p.csv --performer Z")
      == refusal("the drill has no performer Z")
    expect run_command("sheets p.csv --since d.csv --halfway")
      == refusal("--halfway needs a drill with counts")
  })
}
