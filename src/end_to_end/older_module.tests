// Comparing with the older module's sheets: compare, reprints and --reprints.
import server/scenarios { CommandResult, run_command }
import ../legacy { Legacy, Wording }
import ../main { inch_off_drill, pair_rows, refusal, with_drill, with_file }

// The old sheets send B to side 1, split C from D, and have other words for E's spot.
const misprinted_rows = "1,A,-2,0\n1,B,2,0\n1,C,-10.125,0\n1,D,10.125,0\n1,E,12,0\n2,B,3,0\n2,A,0,0"

test "the comparison shows what moves, and how far off each sheet is" with scenarios {
  comparison = """
    Set  Performer  Old sheet                       Off by  New sheet                          Off by
    1    B          Side 1: 2 steps outside the 50   4.000  Side 2: 2 steps outside the 50      0.000
    1    C          Side 1: 2 steps outside the 45   0.125  Side 1: 2.25 steps outside the 45   0.125
    2    B          Side 1: 3 steps outside the 50   6.000  Side 2: 3 steps outside the 50      0.000

    Directions: 7. Moved: 3. Only reworded: 1.

    """
  with_drill(misprinted_rows, () => {
    expect run_command("compare d.csv") == CommandResult { stdout: comparison }
  })
}

test "a sheet is reprinted if it leads elsewhere, and not if it's only reworded" with scenarios {
  list = """
    Performer  Wrong in sets  Adjusted in sets
    B          1, 2           -
    C          -              1

    Reprints: 2 of 5.

    """
  with_drill(misprinted_rows, () => {
    expect run_command("reprints d.csv") == CommandResult { stdout: list }
    expect run_command("sheets d.csv --reprints")
      == run_command("sheets d.csv --performer B --performer C")
  })
}

test "reprinted sheets can be narrowed to some performers" with scenarios {
  with_drill(misprinted_rows, () => {
    expect run_command("sheets d.csv --reprints --performer C --performer A")
      == run_command("sheets d.csv --performer C")
    expect run_command("sheets d.csv --reprints --performer A") == CommandResult {}
    expect run_command("sheets d.csv --reprints --performer F")
      == refusal("the drill has no performer F")
  })
}

test "a performer can be wrong in one set and adjusted in another" with scenarios {
  list = """
    Performer  Wrong in sets  Adjusted in sets
    B          1              -
    C          2              1

    Reprints: 2 of 4.

    """
  sheet = """
    Performer C
    Set  Side to side                       Front to back
    1    Side 1: 2.25 steps outside the 45  8 steps behind the front sideline
    2    Side 2: 3 steps outside the 50     12 steps behind the front sideline

    """
  with_drill("1,A,-2,8\n1,B,2,8\n1,C,-10.125,8\n1,D,10.125,8\n2,B,20,8\n2,C,3,12\n", () => {
    expect run_command("reprints d.csv") == CommandResult { stdout: list }
    expect run_command("sheets d.csv --reprints --performer A --performer C")
      == CommandResult { stdout: sheet }
  })
}

test "a change of an inch from front to back is compared and reprinted" with scenarios {
  comparison = """
    Set  Performer  Old sheet                              Off by  New sheet                           Off by
    1    C          12.5 steps in front of the front hash   0.056  16 steps behind the front sideline   0.000
    2    C          12.5 steps in front of the front hash   0.056  16 steps behind the front sideline   0.000

    Directions: 13. Moved: 2. Only reworded: 0.

    """
  list = """
    Performer  Wrong in sets  Adjusted in sets
    C          -              1, 2

    Reprints: 1 of 12.

    """
  with_file(inch_off_drill, () => {
    expect run_command("compare d.csv").stdout == comparison
    expect run_command("reprints d.csv").stdout == list
  })
}

test "whether an old direction is wrong or adjusted goes by the chosen fraction" with scenarios {
  (x, fraction, row) = each(
    ("0.1", "1/10", "A          1              -"),  // It's off by 0.2.
    ("-10.5", "1", "A          -              1"),   // It's off by 0.5.
  )

  with_drill("1,A,{x},0", () => {
    expect run_command("reprints d.csv --fraction {fraction}").stdout.lines()[1] == row
  })
}

test "the old directions are from the chosen field and fraction" with scenarios {
  level = each("high-school", "college", "pro")
  fraction = each("1", "1/4", "1/10")
  options = "d.csv --field {level} --fraction {fraction}"

  // Away from midfield and ties the editions agree, and these marchers count from the hashes.
  with_drill("1,A,-17.37,30.83\n1,B,21.61,52.17", () => {
    expect run_command("compare {options}").stdout == "Directions: 2. Moved: 0. Only reworded: 0.\n"
    expect run_command("reprints {options}").stdout == "Reprints: 0 of 2.\n"
    expect run_command("sheets {options} --reprints") == CommandResult {}
    expect run_command("distortion {options}").stdout.contains(" 0 of 2  0 of 2\n")
  })
}

test "sheets that agree leave nothing to list" with scenarios {
  with_drill("1,A,-16,0\n1,B,16,0", () => {
    expect run_command("compare d.csv").stdout == "Directions: 2. Moved: 0. Only reworded: 0.\n"
    expect run_command("reprints d.csv").stdout == "Reprints: 0 of 2.\n"
    expect run_command("sheets d.csv --reprints") == CommandResult {}
  })
}

test "old words that can't be read stop a report, and not just leave it short" with scenarios {
  command = each("sheets --reprints", "compare", "distortion", "reprints")
  with_drill(pair_rows, () => {
    Legacy.directions.answer_next(Wording {
      across: "Side 1: on the 55",
      deep: "on the front hash",
    })

    expect run_command("{command} d.csv") == CommandResult {
      exit_code: 4,
      stderr: "coords: can't read the older module's words: Side 1: on the 55; on the front hash\n",
    }
  })
}
