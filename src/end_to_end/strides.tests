// The strides command.
import server/scenarios { CommandResult, run_command }
import ../main { pair_rows, refusal, with_counts, with_drill }

test "long strides are listed by set and then by performer, and holds aren't counted"
    with scenarios {
  rows = """
    1,A,0,0,
    1,B,0,4,
    1,C,0,8,
    1,D,0,12,
    2,D,16.25,12,10
    2,C,16,8,
    2,B,20,4,
    2,A,0,0,
    3,A,-25.75,0,16
    3,B,20,4,
    3,C,-16,8,
    3,D,8.25,12,
    """
  list = """
    Set  Performer  Counts  Step size
    2    B          10      4 to 5
    2    D          10      4.9 to 5
    3    C          16      4 to 5

    Too long: 3 of 6 moves.

    """
  with_counts(rows, () => {
    expect run_command("strides d.csv") == CommandResult { stdout: list }
  })
}

test "with no stride too long, only the total is printed" with scenarios {
  with_counts("1,A,0,0,\n1,B,8,0,\n2,A,-14,0,7\n2,B,24,0,7", () => {
    expect run_command("strides d.csv --limit 3.5 --field pro")
      == CommandResult { stdout: "Too long: 0 of 2 moves.\n" }
  })

  with_counts("1,A,0,0,0", () => {
    expect run_command("strides d.csv") == CommandResult { stdout: "Too long: 0 of 0 moves.\n" }
  })
}

test "a stride is judged by its printed size, at the chosen fraction" with scenarios {
  // It's 4.96 to 5 at a tenth of a step, and 4.92 to 5 at a quarter.
  (options, count) = each(("--fraction 0.1", 0), ("--fraction 0.1 --limit 5.1", 1), ("", 1))
  with_counts("1,A,0,0,\n2,A,16.14,0,10", () => {
    expect run_command("strides d.csv {options}").stdout
      .ends_with("Too long: {count} of 1 moves.\n")
  })
}

test "a stride across a set that's sat out is listed where it ends, and crowds are reported"
    with scenarios {
  list = """
    Set    Performer  Counts  Step size
    turn   B          4       2 to 5
    close  A          8       2 to 5

    Too long: 2 of 3 moves.

    """
  with_counts("open,A,0,0,\nclose,A,32,0,4\nopen,B,12,0,\nturn,B,28,0,4\nclose,B,32,0,", () => {
    expect run_command("strides d.csv") == CommandResult {
      exit_code: 1,
      stdout: list,
      stderr: "coords: on one spot in set close: A, B\n",
    }
  })
}

test "a limit is a number above 0 with at most one decimal place" with scenarios {
  with_counts("1,A,0,0,\n2,A,8,0,8", () => {
    outcome = run_command("strides d.csv --limit {each("0", "-1", "4.25", "five")}")
    expect outcome.exit_code == 2 and outcome.stdout == "" and outcome.stderr.contains("--limit")
    expect run_command("strides d.csv --limit 0.1").exit_code == 0
  })
}

test "strides and --halfway refuse a drill without counts" with scenarios {
  with_drill(pair_rows, () => {
    expect run_command("strides d.csv") == refusal("strides needs a drill with counts")
    expect run_command("sheets d.csv --halfway") == refusal("--halfway needs a drill with counts")
  })
}
