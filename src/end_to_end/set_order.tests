// The order that the sets take. Its warning is tested in slips.tests.
import server/scenarios { CommandResult, run_command }
import ../main { slip_warnings, with_drill, with_file }

test "a sheet keeps its order when an earlier performer sits out a set" with scenarios {
  sheets = """
    Performer A
    Set  Side to side  Front to back
    1    on the 50     10 steps behind the front sideline
    3    on the 50     12 steps behind the front sideline

    Performer B
    Set  Side to side       Front to back
    1    Side 2: on the 45  10 steps behind the front sideline
    2    Side 2: on the 40  10 steps behind the front sideline
    3    Side 2: on the 35  10 steps behind the front sideline

    """
  with_drill("1,A,0,10\n3,A,0,12\n1,B,8,10\n2,B,16,10\n3,B,24,10", () => {
    expect run_command("sheets d.csv") == CommandResult { stdout: sheets }
  })
}

test "a hold is kept in a set that the file names late" with scenarios {
  drill = """
    set,performer,x,y,rank
    1,A,-20,4,
    3,A,-20,6,
    1,B,1.4,10,r
    2,B,1.4,10,
    3,B,16,10,
    1,C,3.8,10,r
    1,D,6.2,10,r
    """
  sheet = """
    Performer B
    Set  Side to side                    Front to back
    1    Side 2: 2 steps outside the 50  10 steps behind the front sideline
    2    Side 2: 2 steps outside the 50  10 steps behind the front sideline
    3    Side 2: on the 40               10 steps behind the front sideline

    """
  with_file(drill, () => {
    expect run_command("sheets d.csv --fraction 1 --performer B") == CommandResult { stdout: sheet }
  })
}

test "of the sets that could come next, it's the one that the file names first" with scenarios {
  drill = """
    intro,A,-20,4
    hit,A,-20,6
    intro,B,1,10
    turn,B,2,10
    hit,B,3,10
    intro,C,-30,4
    box,C,-30,6
    hit,C,-30,8
    intro,D,1,20
    box,D,2,20
    hit,D,3,20
    """
  comparison = """
    Set    Performer  Old sheet                       Off by  New sheet                       Off by
    intro  B          Side 1: 1 step outside the 50    2.000  Side 2: 1 step outside the 50    0.000
    intro  D          Side 1: 1 step outside the 50    2.000  Side 2: 1 step outside the 50    0.000
    turn   B          Side 1: 2 steps outside the 50   4.000  Side 2: 2 steps outside the 50   0.000
    box    D          Side 1: 2 steps outside the 50   4.000  Side 2: 2 steps outside the 50   0.000
    hit    B          Side 1: 3 steps outside the 50   6.000  Side 2: 3 steps outside the 50   0.000
    hit    D          Side 1: 3 steps outside the 50   6.000  Side 2: 3 steps outside the 50   0.000

    Directions: 11. Moved: 6. Only reworded: 0.

    """
  with_drill(drill, () => {
    expect run_command("compare d.csv") == CommandResult { stdout: comparison }
  })
}

test "performers, and sets whose order they disagree on, go as the file first names them"
    with scenarios {
  sheets = """
    Performer Z
    Set  Side to side       Front to back
    10   Side 2: on the 45  on the front sideline
    2    Side 1: on the 40  on the front sideline

    Performer A
    Set  Side to side       Front to back
    10   Side 2: on the 35  on the front sideline
    2    Side 1: on the 30  on the front sideline

    """
  with_drill("10,Z,8,0\n2,A,-32,0\n2,Z,-16,0\n10,A,24,0", () => {
    expect run_command("sheets d.csv") == CommandResult {
      stdout: sheets,
      stderr: slip_warnings(["sets go as first named, though A has 2 before 10"]),
    }

    expect run_command("sheets d.csv --performer A --performer Z --performer A").stdout == sheets
  })
}
