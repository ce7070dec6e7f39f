// The lines and the warnings that --halfway adds.
import server/scenarios { CommandResult, run_command }
import ../main { with_counts, with_file }

test "a move has a halfway line, unless it crosses a set that's sat out" with scenarios {
  sheets = """
    Performer A
    Set  Counts  Side to side       Front to back                      Step size
    1    -       Side 2: on the 45  on the front hash                  -
    3    20      Side 2: on the 45  8 steps behind the front sideline  6.7 to 5

    Performer B
    Set   Counts  Side to side       Front to back                         Step size
    1     -       Side 1: on the 45  on the front hash                     -
    half  at 6    Side 1: on the 45  6 steps behind the front hash         -
    2     12      Side 1: on the 45  9.25 steps in front of the back hash  7.9 to 5
    half  at 4    Side 1: on the 45  3.25 steps in front of the back hash  -
    3     8       Side 1: on the 45  2.75 steps behind the back hash       5.3 to 5

    """
  with_counts("1,A,8,32,\n3,A,8,8,8\n1,B,-8,32,\n2,B,-8,44,12\n3,B,-8,56,", () => {
    expect run_command("sheets d.csv --field college --halfway") == CommandResult { stdout: sheets }
  })
}

test "mirrored partners get mirrored halfway lines, and a hold gets none" with scenarios {
  rows = "1,L,-10,10,\n1,R,10,10,\n2,L,-14.25,20,7\n2,R,14.25,20,\n3,L,-14.25,20,4\n3,R,14.25,20,"
  sheets = """
    Performer L
    Set   Counts  Side to side                      Front to back                          Step size
    1     -       Side 1: 2 steps outside the 45    10 steps behind the front sideline     -
    half  at 3.5  Side 1: 3.75 steps inside the 40  13.5 steps in front of the front hash  -
    2     7       Side 1: 1.75 steps inside the 40  8.5 steps in front of the front hash   5.2 to 5
    3     4       Side 1: 1.75 steps inside the 40  8.5 steps in front of the front hash   Hold

    Performer R
    Set   Counts  Side to side                      Front to back                          Step size
    1     -       Side 2: 2 steps outside the 45    10 steps behind the front sideline     -
    half  at 3.5  Side 2: 3.75 steps inside the 40  13.5 steps in front of the front hash  -
    2     7       Side 2: 1.75 steps inside the 40  8.5 steps in front of the front hash   5.2 to 5
    3     4       Side 2: 1.75 steps inside the 40  8.5 steps in front of the front hash   Hold

    """
  with_counts(rows, () => {
    expect run_command("sheets d.csv --halfway") == CommandResult { stdout: sheets }
  })
}

test "a halfway line is between the printed spots, and ranks aren't evened there" with scenarios {
  // The rank is printed at 2, 4 and 6, and then at 9, 12 and 15. Halfway, it's at 6, 8 and 11.
  drill = """
    set,performer,x,y,rank,counts
    1,A,1.4,0,r,
    1,B,3.8,0,r,
    1,C,6.2,0,r,
    2,A,9,0,r,9
    2,B,12,0,r,
    2,C,15,0,r,
    """
  halfway = """
    half  at 4.5  Side 2: 2 steps inside the 45   on the front sideline  -
    half  at 4.5  Side 2: on the 45               on the front sideline  -
    half  at 4.5  Side 2: 3 steps outside the 45  on the front sideline  -
    """
  with_file(drill, () => {
    lines = run_command("sheets d.csv --fraction 1 --halfway").stdout.lines()
    expect lines.filter(line => line.starts_with("half")) == halfway.lines()
  })
}

test "marchers who meet halfway are reported, whoever's sheet is printed" with scenarios {
  sheet = """
    Performer C
    Set   Counts  Side to side                    Front to back                      Step size
    1     -       Side 1: 4 steps outside the 50  2 steps behind the front sideline  -
    half  at 4    on the 50                       2 steps behind the front sideline  -
    2     8       Side 2: 4 steps outside the 50  2 steps behind the front sideline  8 to 5

    """
  with_counts("1,A,4,8,\n1,B,8,8,\n1,C,-4,2,\n2,A,12,8,8\n2,B,8,8,\n2,C,4,2,", () => {
    expect run_command("sheets d.csv --halfway --performer C") == CommandResult {
      stdout: sheet,
      exit_code: 1,
      stderr: "coords: on one spot halfway to set 2: A, B\n",
    }
  })
}

test "halfway warnings come before their set's own, and only with --halfway" with scenarios {
  // A and B hold on one spot, and C and D pass through each other. E sits out set 2.
  rows = """
    1,A,0,0,
    1,B,0,0,
    1,C,8,0,
    1,D,16,0,
    1,E,12,4,
    2,D,8,0,8
    2,C,16,0,
    2,B,0,0,
    2,A,0,0,
    3,C,8,0,8
    3,D,16,0,
    3,E,12,-4,
    """
  warnings = """
    coords: on one spot in set 1: A, B
    coords: on one spot halfway to set 2: D, C
    coords: on one spot halfway to set 2: B, A
    coords: on one spot in set 2: B, A
    coords: on one spot halfway to set 3: C, D

    """
  with_counts(rows, () => {
    outcome = run_command("sheets d.csv --halfway {each("", "--reprints")}")
    expect outcome.exit_code == 1 and outcome.stderr == warnings
    expect run_command("{each("sheets", "strides")} d.csv").stderr.lines()
      == warnings.lines().filter(line => not line.contains("halfway"))
  })
}

test "halfway, a holder is at their printed spot, even where a rank put them" with scenarios {
  // A is sent to 16 steps behind the sideline, though the nearest mark is at 16.44. B passes
  // through 15.44, which is only on one spot with the first, or 17.44, which is with neither.
  (end, warnings) = each(("17.4", "coords: on one spot halfway to set 2: A, B\n"), ("21.4", ""))
  drill = """
    set,performer,x,y,rank,counts
    1,C,0,4,r,
    1,D,0,10,r,
    1,A,0,16,r,
    1,B,-4,13,,
    2,A,0,16,,8
    2,B,4,{end},,
    """
  with_file(drill, () => {
    expect run_command("sheets d.csv --fraction 1 --halfway").stderr == warnings
  })
}
