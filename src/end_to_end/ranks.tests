// How ranks are evened, and when they can't be.
import server/scenarios { CommandResult, run_command }
import ../main { with_file }

// One set, with a rank of three on the 50 at these depths.
fn three_deep_at(a: Int, b: Int, c: Int) -> Text {
  "set,performer,x,y,rank\n1,A,0,{a},file\n1,B,0,{b},file\n1,C,0,{c},file\n"
}

test "a marcher on a hash isn't sent to count from the other one" with scenarios {
  sheets = """
    Performer A
    Set  Side to side  Front to back
    1    on the 50     on the front hash

    Performer B
    Set  Side to side  Front to back
    1    on the 50     9.25 steps in front of the back hash

    Performer C
    Set  Side to side  Front to back
    1    on the 50     2.75 steps behind the back hash

    """
  with_file(three_deep_at(32, 44, 56), () => {
    expect run_command("sheets d.csv --field college") == CommandResult { stdout: sheets }
  })
}

test "a rank that needs too long a count is left uneven, and distortion shows it" with scenarios {
  sheets = """
    Performer A
    Set  Side to side  Front to back
    1    on the 50     on the front sideline

    Performer B
    Set  Side to side  Front to back
    1    on the 50     12.5 steps in front of the front hash

    Performer C
    Set  Side to side  Front to back
    1    on the 50     3.5 steps behind the front hash

    """
  measured = """
    Rounded to 1/4 step                  Old     New
    Worst error, side to side          0.000   0.000
    Worst error, front to back         0.056   0.056
    Mean error, side to side           0.000   0.000
    Mean error, front to back          0.037   0.037
    Wrong directions                  0 of 3  0 of 3
    Mirrored pairs split              0 of 0  0 of 0
    Even ranks made uneven            1 of 1  1 of 1
    Spots with more than one marcher       0       0

    Set  Uneven rank  Drill    Old    New
    1    file          even  0.056  0.056

    """
  with_file(three_deep_at(0, 16, 32), () => {
    expect run_command("sheets d.csv") == CommandResult { stdout: sheets }
    expect run_command("distortion d.csv") == CommandResult { stdout: measured }
  })
}

test "a file is evened by a count that's within the limit, and not by one past it" with scenarios {
  drill = "{three_deep_at(10, 14, 18)}2,A,8,10,file\n2,B,8,14.25,file\n2,C,8,18.5,file\n"
  sheets = """
    Performer A
    Set  Side to side       Front to back
    1    on the 50          10 steps behind the front sideline
    2    Side 2: on the 45  10 steps behind the front sideline

    Performer B
    Set  Side to side       Front to back
    1    on the 50          14 steps behind the front sideline
    2    Side 2: on the 45  14.25 steps in front of the front hash

    Performer C
    Set  Side to side       Front to back
    1    on the 50          18 steps behind the front sideline
    2    Side 2: on the 45  10 steps in front of the front hash

    """
  with_file(drill, () => {
    expect run_command("sheets d.csv") == CommandResult { stdout: sheets }
  })
}
