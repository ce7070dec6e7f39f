// The directions on a sheet, and the options that choose them.
import server/scenarios { CommandResult, run_command }
import ../main { pair_rows, with_drill }

test "each performer gets a sheet" with scenarios {
  sheets = """
    Performer T1
    Set  Side to side                    Front to back
    1    Side 1: 2 steps outside the 50  1.5 steps behind the front hash

    Performer T2
    Set  Side to side                    Front to back
    1    Side 2: 2 steps outside the 50  1.5 steps behind the front hash
    2    Side 2: on the 40               on the front sideline

    """
  with_drill(pair_rows, () => {
    expect run_command("sheets d.csv") == CommandResult { stdout: sheets }
  })
}

test "the field, the fraction and the performers can be chosen" with scenarios {
  sheet = """
    Performer T1
    Set  Side to side                      Front to back
    1    Side 1: 2.1 steps outside the 50  2 steps in front of the front hash

    """
  with_drill(pair_rows, () => {
    expect run_command("sheets d.csv --field college --fraction 1/10 --performer T1")
      == CommandResult { stdout: sheet }
  })
}

test "a position off the field counts from the goal line or a sideline" with scenarios {
  sheet = """
    Performer A
    Set  Side to side                               Front to back
    1    Side 1: 4.125 steps outside the goal line  2 steps in front of the front sideline
    2    Side 2: 4 steps outside the 5              on the back hash
    3    on the 50                                  4.625 steps behind the back sideline

    """
  with_drill("1,A,-84.0625,-2\n2,A,76,47.6\n3,A,0.05,90\n", () => {
    expect run_command("sheets d.csv --field pro --fraction 1/8") == CommandResult { stdout: sheet }
  })
}
