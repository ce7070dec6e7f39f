// These tests run the real main and the real C code on a simulated machine.
import server/scenarios { CommandResult, run_command }
import ./legacy { Wording }

// Runs a test's commands on a machine that has this drill in the file d.csv.
pub fn with_file(text: Str, scene: fn()) {
  scenarios.run(main, autostart: false, files: [("d.csv", text)], scene)
}

pub fn with_drill(rows: Str, scene: fn()) { with_file("set,performer,x,y\n{rows}", scene) }

pub fn with_counts(rows: Str, scene: fn()) { with_file("set,performer,x,y,counts\n{rows}", scene) }

// The printed drill is in p.csv, and the revised one in d.csv.
pub fn with_revision(printed: Str, revised: Str, scene: fn()) {
  with_file(revised, () => {
    scenarios.write_file("p.csv", printed)
    scene()
  })
}

pub fn refusal(message: Str) -> CommandResult {
  CommandResult { exit_code: 2, stderr: "coords: {message}\n" }
}

// The warnings of these slips in d.csv.
pub fn slip_warnings(messages: [Text]) -> Text {
  messages.map(message => "coords: d.csv: {message}\n").join("")
}

pub const pair_rows = "1,T1,-2.1,30\n1,T2,2.1,30\n2,T2,16,0\n"

test "each performer gets a sheet" with scenarios {
  sheets = """
    Performer T1
    Set  Side to side                    Front to back
    1    Side 1: 2 steps outside the 50  1.5 steps behind the front hash

    Performer T2
    Set  Side to side                    Front to back
    1    Side 2: 2 steps outside the 50  1.5 steps behind the front hash
    2    Side 2: on the 40               on the front sideline

    """
  with_drill(pair_rows, () => {
    expect run_command("sheets d.csv") == CommandResult { stdout: sheets }
  })
}

test "the field, the fraction and the performers can be chosen" with scenarios {
  sheet = """
    Performer T1
    Set  Side to side                      Front to back
    1    Side 1: 2.1 steps outside the 50  2 steps in front of the front hash

    """
  with_drill(pair_rows, () => {
    expect run_command("sheets d.csv --field college --fraction 1/10 --performer T1")
      == CommandResult { stdout: sheet }
  })
}

test "marchers on one spot are reported, whoever's sheet is printed" with scenarios {
  with_drill("1,A,0,0\n1,B,8,0\n1,C,16,0\n2,A,4.1,0\n2,B,3.9,0\n2,C,16,0", () => {
    outcome = run_command("sheets d.csv --performer C")
    expect outcome.exit_code == 1 and outcome.stdout.starts_with("Performer C\n")
    expect outcome.stderr == "coords: on one spot in set 2: A, B\n"
  })
}

test "what counts as one spot depends on the chosen fraction" with scenarios {
  // One counts from the sideline and one from the hash, so their spots are never quite equal.
  with_drill("1,A,0,14.2\n1,B,0,14.3", () => {
    for options in ["", "--fraction 1", "--fraction 1/2"] {
      outcome = run_command("sheets d.csv {options}")
      expect outcome.exit_code == 1 and outcome.stderr == "coords: on one spot in set 1: A, B\n"
    }

    outcome = run_command("sheets d.csv --fraction 1/20")
    expect outcome.exit_code == 0 and outcome.stderr == ""
  })
}

test "every crowd in every set gets a warning" with scenarios {
  warnings = """
    coords: on one spot in set 1: A, C
    coords: on one spot in set 1: B, D
    coords: on one spot in set 2: A, B, C

    """
  with_drill("1,A,0,0\n1,B,8,0\n1,C,0,0\n1,D,8,0\n2,A,4,0\n2,B,4,0\n2,C,4,0\n3,A,0,0", () => {
    outcome = run_command("sheets d.csv")
    expect outcome.exit_code == 1 and outcome.stderr == warnings
  })
}

// The old sheets send B to side 1, split C from D, and have other words for E's spot.
const misprinted_rows = "1,A,-2,0\n1,B,2,0\n1,C,-10.125,0\n1,D,10.125,0\n1,E,12,0\n2,B,3,0\n2,A,0,0"

test "the comparison shows what moves, and how far off each sheet is" with scenarios {
  comparison = """
    Set  Performer  Old sheet                       Off by  New sheet                          Off by
    1    B          Side 1: 2 steps outside the 50   4.000  Side 2: 2 steps outside the 50      0.000
    1    C          Side 1: 2 steps outside the 45   0.125  Side 1: 2.25 steps outside the 45   0.125
    2    B          Side 1: 3 steps outside the 50   6.000  Side 2: 3 steps outside the 50      0.000

    Directions: 7. Moved: 3. Only reworded: 1.

    """
  with_drill(misprinted_rows, () => {
    expect run_command("compare d.csv") == CommandResult { stdout: comparison }
  })
}

test "a sheet is reprinted if it leads elsewhere, and not if it's only reworded" with scenarios {
  list = """
    Performer  Wrong in sets  Adjusted in sets
    B          1, 2           -
    C          -              1

    Reprints: 2 of 5.

    """
  with_drill(misprinted_rows, () => {
    expect run_command("reprints d.csv") == CommandResult { stdout: list }
    expect run_command("sheets d.csv --reprints")
      == run_command("sheets d.csv --performer B --performer C")
  })
}

test "reprinted sheets can be narrowed to some performers" with scenarios {
  with_drill(misprinted_rows, () => {
    expect run_command("sheets d.csv --reprints --performer C --performer A")
      == run_command("sheets d.csv --performer C")
    expect run_command("sheets d.csv --reprints --performer A") == CommandResult {}
    expect run_command("sheets d.csv --reprints --performer F")
      == refusal("the drill has no performer F")
  })
}

test "the old directions are from the chosen field and fraction" with scenarios {
  level = each("high-school", "college", "pro")
  fraction = each("1", "1/4", "1/10")
  options = "d.csv --field {level} --fraction {fraction}"

  // Away from midfield and ties the editions agree, and these marchers count from the hashes.
  with_drill("1,A,-17.37,30.83\n1,B,21.61,52.17", () => {
    expect run_command("compare {options}").stdout == "Directions: 2. Moved: 0. Only reworded: 0.\n"
    expect run_command("reprints {options}").stdout == "Reprints: 0 of 2.\n"
    expect run_command("sheets {options} --reprints") == CommandResult {}
    expect run_command("distortion {options}").stdout.contains(" 0 of 2  0 of 2\n")
  })
}

test "sheets that agree leave nothing to list" with scenarios {
  with_drill("1,A,-16,0\n1,B,16,0", () => {
    expect run_command("compare d.csv").stdout == "Directions: 2. Moved: 0. Only reworded: 0.\n"
    expect run_command("reprints d.csv").stdout == "Reprints: 0 of 2.\n"
    expect run_command("sheets d.csv --reprints") == CommandResult {}
  })
}

test "distortion is measured on both editions" with scenarios {
  drill = """
    set,performer,x,y,rank
    1,A,-2,0.2,
    1,B,2,0.2,
    1,C,11.4,0,saved
    1,D,13.5,0,saved
    1,E,15.6,0,saved
    1,F,17.7,0,saved
    2,A,20,0,lost
    2,B,22.5,0,lost
    2,C,25,0,lost
    2,D,40,0,arc
    2,E,42,1,arc
    2,F,44,0,arc
    """
  measured = """
    Rounded to 1 step                     Old      New
    Worst error, side to side           4.000    0.600
    Worst error, front to back          0.200    0.200
    Mean error, side to side            0.508    0.192
    Mean error, front to back           0.033    0.033
    Wrong directions                  1 of 12  0 of 12
    Mirrored pairs split               1 of 1   0 of 1
    Even ranks made uneven             2 of 2   1 of 2
    Spots with more than one marcher        1        0

    Set  Uneven rank  Drill    Old    New
    1    saved         even  1.000   even
    2    lost          even  1.000  1.000
    2    arc          2.000  2.000  2.000

    """
  with_file(drill, () => {
    expect run_command("distortion d.csv --fraction 1") == CommandResult { stdout: measured }
  })
}

// The new sheets even the first rank by counting C from the sideline, an inch from C's old spot. C
// then holds, which leaves the second rank uneven, though the old sheets have it even. Set 2 also
// has two shared spots.
pub const inch_off_drill = """
  set,performer,x,y,rank
  1,A,-16.1,12,first
  1,B,-16.1,14,first
  1,C,-16.1,16,first
  2,C,-16.1,16,second
  2,D,-16.1,24,second
  2,E,-16.1,32,second
  2,L,-16.1,40,second
  2,F,-40,0,
  2,G,-40.1,0,
  2,H,-48,0,
  2,I,-48,0,
  2,J,-56,0,
  2,K,-56.25,0,
  """

test "a change of an inch from front to back is compared and reprinted" with scenarios {
  comparison = """
    Set  Performer  Old sheet                              Off by  New sheet                           Off by
    1    C          12.5 steps in front of the front hash   0.056  16 steps behind the front sideline   0.000
    2    C          12.5 steps in front of the front hash   0.056  16 steps behind the front sideline   0.000

    Directions: 13. Moved: 2. Only reworded: 0.

    """
  list = """
    Performer  Wrong in sets  Adjusted in sets
    C          -              1, 2

    Reprints: 1 of 12.

    """
  with_file(inch_off_drill, () => {
    expect run_command("compare d.csv").stdout == comparison
    expect run_command("reprints d.csv").stdout == list
  })
}

test "a rank that's uneven by an inch, on just one edition, is counted and listed" with scenarios {
  measured = """
    Rounded to 1/4 step                   Old      New
    Worst error, side to side           0.100    0.100
    Worst error, front to back          0.056    0.056
    Mean error, side to side            0.062    0.062
    Mean error, front to back           0.021    0.013
    Wrong directions                  0 of 13  0 of 13
    Mirrored pairs split               0 of 0   0 of 0
    Even ranks made uneven             1 of 2   1 of 2
    Spots with more than one marcher        2        2

    Set  Uneven rank  Drill    Old    New
    1    first         even  0.056   even
    2    second        even   even  0.056

    """
  with_file(inch_off_drill, () => { expect run_command("distortion d.csv").stdout == measured })
}

// One set, with a rank of three on the 50 at these depths.
fn three_deep_at(a: Int, b: Int, c: Int) -> Text {
  "set,performer,x,y,rank\n1,A,0,{a},file\n1,B,0,{b},file\n1,C,0,{c},file\n"
}

test "a marcher on a hash isn't sent to count from the other one" with scenarios {
  sheets = """
    Performer A
    Set  Side to side  Front to back
    1    on the 50     on the front hash

    Performer B
    Set  Side to side  Front to back
    1    on the 50     9.25 steps in front of the back hash

    Performer C
    Set  Side to side  Front to back
    1    on the 50     2.75 steps behind the back hash

    """
  with_file(three_deep_at(32, 44, 56), () => {
    expect run_command("sheets d.csv --field college") == CommandResult { stdout: sheets }
  })
}

test "a rank that needs too long a count is left uneven, and distortion shows it" with scenarios {
  sheets = """
    Performer A
    Set  Side to side  Front to back
    1    on the 50     on the front sideline

    Performer B
    Set  Side to side  Front to back
    1    on the 50     12.5 steps in front of the front hash

    Performer C
    Set  Side to side  Front to back
    1    on the 50     3.5 steps behind the front hash

    """
  measured = """
    Rounded to 1/4 step                  Old     New
    Worst error, side to side          0.000   0.000
    Worst error, front to back         0.056   0.056
    Mean error, side to side           0.000   0.000
    Mean error, front to back          0.037   0.037
    Wrong directions                  0 of 3  0 of 3
    Mirrored pairs split              0 of 0  0 of 0
    Even ranks made uneven            1 of 1  1 of 1
    Spots with more than one marcher       0       0

    Set  Uneven rank  Drill    Old    New
    1    file          even  0.056  0.056

    """
  with_file(three_deep_at(0, 16, 32), () => {
    expect run_command("sheets d.csv") == CommandResult { stdout: sheets }
    expect run_command("distortion d.csv") == CommandResult { stdout: measured }
  })
}

test "a file is evened by a count that's within the limit, and not by one past it" with scenarios {
  drill = "{three_deep_at(10, 14, 18)}2,A,8,10,file\n2,B,8,14.25,file\n2,C,8,18.5,file\n"
  sheets = """
    Performer A
    Set  Side to side       Front to back
    1    on the 50          10 steps behind the front sideline
    2    Side 2: on the 45  10 steps behind the front sideline

    Performer B
    Set  Side to side       Front to back
    1    on the 50          14 steps behind the front sideline
    2    Side 2: on the 45  14.25 steps in front of the front hash

    Performer C
    Set  Side to side       Front to back
    1    on the 50          18 steps behind the front sideline
    2    Side 2: on the 45  10 steps in front of the front hash

    """
  with_file(drill, () => {
    expect run_command("sheets d.csv") == CommandResult { stdout: sheets }
  })
}

test "a pair is split if its distances differ, even where its spots are mirrored" with scenarios {
  // The old sheets have these 4 steps outside the 45, and 4 steps inside the 40.
  with_drill("1,A,-12,0\n1,B,12,0", () => {
    expect run_command("distortion d.csv").stdout.lines()[6]
      == "Mirrored pairs split              1 of 1  0 of 1"
  })
}

test "whether an old direction is wrong or adjusted goes by the chosen fraction" with scenarios {
  (x, fraction, row) = each(
    ("0.1", "1/10", "A          1              -"),  // It's off by 0.2.
    ("-10.5", "1", "A          -              1"),   // It's off by 0.5.
  )

  with_drill("1,A,{x},0", () => {
    expect run_command("reprints d.csv --fraction {fraction}").stdout.lines()[1] == row
  })
}

test "old words that can't be read stop a report, and not just leave it short" with scenarios {
  command = each("sheets --reprints", "compare", "distortion", "reprints")
  with_drill(pair_rows, () => {
    Legacy.directions.answer_next(Wording {
      across: "Side 1: on the 55",
      deep: "on the front hash",
    })

    expect run_command("{command} d.csv") == CommandResult {
      exit_code: 4,
      stderr: "coords: can't read the older module's words: Side 1: on the 55; on the front hash\n",
    }
  })
}

test "every command reports marchers on one spot" with scenarios {
  command = each("sheets", "sheets --reprints", "compare", "distortion", "reprints")
  with_drill("1,A,-0.1,0\n1,B,0.1,0", () => {
    outcome = run_command("{command} d.csv")
    expect outcome.exit_code == 1 and outcome.stderr == "coords: on one spot in set 1: A, B\n"
  })
}
