// The distortion command.
import server/scenarios { CommandResult, run_command }
import ../main { inch_off_drill, with_drill, with_file }

test "distortion is measured on both editions" with scenarios {
  drill = """
    set,performer,x,y,rank
    1,A,-2,0.2,
    1,B,2,0.2,
    1,C,11.4,0,saved
    1,D,13.5,0,saved
    1,E,15.6,0,saved
    1,F,17.7,0,saved
    2,A,20,0,lost
    2,B,22.5,0,lost
    2,C,25,0,lost
    2,D,40,0,arc
    2,E,42,1,arc
    2,F,44,0,arc
    """
  measured = """
    Rounded to 1 step                     Old      New
    Worst error, side to side           4.000    0.600
    Worst error, front to back          0.200    0.200
    Mean error, side to side            0.508    0.192
    Mean error, front to back           0.033    0.033
    Wrong directions                  1 of 12  0 of 12
    Mirrored pairs split               1 of 1   0 of 1
    Even ranks made uneven             2 of 2   1 of 2
    Spots with more than one marcher        1        0

    Set  Uneven rank  Drill    Old    New
    1    saved         even  1.000   even
    2    lost          even  1.000  1.000
    2    arc          2.000  2.000  2.000

    """
  with_file(drill, () => {
    expect run_command("distortion d.csv --fraction 1") == CommandResult { stdout: measured }
  })
}

test "a rank that's uneven by an inch, on just one edition, is counted and listed" with scenarios {
  measured = """
    Rounded to 1/4 step                   Old      New
    Worst error, side to side           0.100    0.100
    Worst error, front to back          0.056    0.056
    Mean error, side to side            0.062    0.062
    Mean error, front to back           0.021    0.013
    Wrong directions                  0 of 13  0 of 13
    Mirrored pairs split               0 of 0   0 of 0
    Even ranks made uneven             1 of 2   1 of 2
    Spots with more than one marcher        2        2

    Set  Uneven rank  Drill    Old    New
    1    first         even  0.056   even
    2    second        even   even  0.056

    """
  with_file(inch_off_drill, () => { expect run_command("distortion d.csv").stdout == measured })
}

test "a pair is split if its distances differ, even where its spots are mirrored" with scenarios {
  // The old sheets have these 4 steps outside the 45, and 4 steps inside the 40.
  with_drill("1,A,-12,0\n1,B,12,0", () => {
    expect run_command("distortion d.csv").stdout.lines()[6]
      == "Mirrored pairs split              1 of 1  0 of 1"
  })
}

test "both editions' shared spots are counted, and only the new one's get a warning"
    with scenarios {
  measured = """
    Rounded to 1/2 step                  Old     New
    Worst error, side to side          4.000   0.100
    Worst error, front to back         0.000   0.000
    Mean error, side to side           1.050   0.050
    Mean error, front to back          0.000   0.000
    Wrong directions                  1 of 4  0 of 4
    Mirrored pairs split              1 of 1  0 of 1
    Even ranks made uneven            0 of 0  0 of 0
    Spots with more than one marcher       2       1

    """
  with_drill("1,A,-2,8\n1,B,2,8\n1,C,20.1,8\n1,D,19.9,8\n", () => {
    expect run_command("distortion d.csv --fraction 1/2") == CommandResult {
      exit_code: 1,
      stdout: measured,
      stderr: "coords: on one spot in set 1: C, D\n",
    }
  })
}
