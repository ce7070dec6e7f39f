// The warnings of marchers who are on one spot in a set.
import server/scenarios { run_command }
import ../main { with_drill }

test "marchers on one spot are reported, whoever's sheet is printed" with scenarios {
  with_drill("1,A,0,0\n1,B,8,0\n1,C,16,0\n2,A,4.1,0\n2,B,3.9,0\n2,C,16,0", () => {
    outcome = run_command("sheets d.csv --performer C")
    expect outcome.exit_code == 1 and outcome.stdout.starts_with("Performer C\n")
    expect outcome.stderr == "coords: on one spot in set 2: A, B\n"
  })
}

test "what counts as one spot depends on the chosen fraction" with scenarios {
  // One counts from the sideline and one from the hash, so their spots are never quite equal.
  with_drill("1,A,0,14.2\n1,B,0,14.3", () => {
    for options in ["", "--fraction 1", "--fraction 1/2"] {
      outcome = run_command("sheets d.csv {options}")
      expect outcome.exit_code == 1 and outcome.stderr == "coords: on one spot in set 1: A, B\n"
    }

    outcome = run_command("sheets d.csv --fraction 1/20")
    expect outcome.exit_code == 0 and outcome.stderr == ""
  })
}

test "every crowd in every set gets a warning" with scenarios {
  warnings = """
    coords: on one spot in set 1: A, C
    coords: on one spot in set 1: B, D
    coords: on one spot in set 2: A, B, C

    """
  with_drill("1,A,0,0\n1,B,8,0\n1,C,0,0\n1,D,8,0\n2,A,4,0\n2,B,4,0\n2,C,4,0\n3,A,0,0", () => {
    outcome = run_command("sheets d.csv")
    expect outcome.exit_code == 1 and outcome.stderr == warnings
  })
}

test "every command reports marchers on one spot" with scenarios {
  command = each("sheets", "sheets --reprints", "compare", "distortion", "reprints")
  with_drill("1,A,-0.1,0\n1,B,0.1,0", () => {
    outcome = run_command("{command} d.csv")
    expect outcome.exit_code == 1 and outcome.stderr == "coords: on one spot in set 1: A, B\n"
  })
}
