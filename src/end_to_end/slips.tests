// The warnings of likely mistakes in a drill's file.
import random
import server/scenarios { CommandResult, run_command }
import ../helpers { drawn_rows }
import ../main { slip_warnings, with_counts, with_drill, with_file, with_revision }

// Only a slip makes the first differ from the second: A's row for set 2 was added at the end.
const late_row_drill =
  "set,performer,x,y,counts\n1,B,0,0,\n2,B,8,0,8\n3,B,16,0,8\n1,A,0,4,\n3,A,16,0,\n2,A,8,4,"

const in_order_drill =
  "set,performer,x,y,counts\n1,B,0,0,\n2,B,8,0,8\n3,B,16,0,8\n1,A,0,4,\n2,A,8,4,\n3,A,16,0,"

// Each performer's sets, as their printed sheet lists them.
fn sets_on_sheets(output: Str) -> Map<Text, List<Text>> {
  var listed = Map<Text, List<Text>>()
  for sheet in output.split_text("\n\n") {
    lines = sheet.lines()
    listed[lines[0].trim_prefix("Performer ")] = lines[2..].map(line => "{line.cut(' ').0}")
  }

  listed
}

test "every command warns of a slip first, and changes nothing else" with scenarios {
  command = each(
    "sheets",
    "sheets --halfway",
    "sheets --performer Z",
    "sheets --since missing.csv",
    "sheets --since d.csv",
    "compare",
    "distortion",
    "reprints",
    "reprints --since p.csv",
    "strides",
  )

  with_revision(in_order_drill, in_order_drill, () => {
    usual = run_command("{command} d.csv")
    scenarios.write_file("d.csv", late_row_drill)
    warnings = slip_warnings(["sets go as first named, though A has 3 before 2"])
    expect run_command("{command} d.csv")
      == CommandResult { ..usual, stderr: warnings + usual.stderr }
  })
}

test "the printed drill's slips get no warning" with scenarios {
  command = each("sheets", "reprints")
  with_revision(late_row_drill, in_order_drill, () => {
    expect run_command("{command} d.csv --since p.csv").stderr
      == "coords: on one spot in set 3: B, A\n"
  })
}

test "slips go by columns, sets, performers and ranks, and then the order" with scenarios {
  drill = """
    Note,set,performer,x,y,rank,count
    ,1a,A,0,0,r,
    ,2,B,4,0,r;R,
    ,1a,B,4,0,R,
    ,2,A,0,0,,
    ,1A,a,0,0,,
    """
  warnings = slip_warnings([
    "column 1 is ignored: Note",
    "column 7 is ignored: count",
    "sets look alike: 1a, 1A",
    "performers look alike: A, a",
    "ranks look alike in set 1a: r, R",
    "ranks look alike in set 2: r, R",
    "sets go as first named, though B has 2 before 1a",
  ])

  with_file(drill, () => {
    expect run_command("strides d.csv") == CommandResult {
      exit_code: 2,
      stderr: "{warnings}coords: strides needs a drill with counts\n",
    }
  })
}

test "a column that's ignored gets a warning, unless its heading is blank" with scenarios {
  sheet = """
    Performer A
    Set  Side to side       Front to back
    1    on the 50          8 steps behind the front sideline
    2    Side 2: on the 45  8 steps behind the front sideline

    """
  with_file("set,performer,x,y,,Count\n1,A,0,8,,\n2,A,8,8,,8\n", () => {
    expect run_command("sheets d.csv")
      == CommandResult { stdout: sheet, stderr: slip_warnings(["column 6 is ignored: Count"]) }
  })
}

test "sets whose names look alike get a warning, since they can hide a shared spot" with scenarios {
  with_drill("2,A,0,8\n02,B,0,8", () => {
    outcome = run_command("sheets d.csv")
    expect outcome.exit_code == 0 and outcome.stderr == slip_warnings(["sets look alike: 2, 02"])
  })
}

test "performers whose names look alike stay separate, and get a warning" with scenarios {
  list = """
    Set  Performer  Counts  Step size
    2    T10        8       4 to 5

    Too long: 1 of 1 moves.

    """
  rows = "1,T1,0,8,\n1,T10,0,12,\n2,t1,16,8,8\n2,T10,16,12,\n3,T01,0,8,8\n3,T10,16,12,\n"
  with_counts(rows, () => {
    expect run_command("strides d.csv") == CommandResult {
      stdout: list,
      stderr: slip_warnings(["performers look alike: T1, t1, T01"]),
    }
  })
}

test "ranks whose names look alike in one set get a warning" with scenarios {
  sheet = """
    Performer B
    Set  Side to side       Front to back
    2    Side 1: on the 35  8 steps behind the front sideline

    """
  warnings = """
    coords: d.csv: ranks look alike in set 2: Row 1, row 1
    coords: on one spot in set 2: A, B

    """
  with_file("set,performer,x,y,rank\n1,A,-16,8,row 1\n2,A,-24,8,Row 1\n2,B,-24,8,row 1\n", () => {
    expect run_command("sheets d.csv --performer B")
      == CommandResult { exit_code: 1, stdout: sheet, stderr: warnings }
  })
}

test "a forgotten row at the end leaves the sets as first named, with a warning" with scenarios {
  sheet = """
    Performer B
    Set  Side to side       Front to back
    1    Side 2: on the 45  10 steps behind the front sideline
    2    Side 2: on the 45  12 steps behind the front sideline
    3    Side 2: on the 45  14 steps behind the front sideline

    """
  with_drill("1,A,0,10\n2,A,0,12\n3,A,0,14\n2,B,8,12\n3,B,8,14\n1,B,8,10", () => {
    expect run_command("sheets d.csv --performer B") == CommandResult {
      stdout: sheet,
      stderr: slip_warnings(["sets go as first named, though B has 3 before 1"]),
    }
  })
}

test "a forgotten row that puts someone else's sheet out of order gets a warning" with scenarios {
  sheet = """
    Performer C
    Set  Counts  Side to side       Front to back                       Step size
    1    -       on the 50          12 steps behind the front sideline  -
    3    8       Side 2: on the 40  12 steps behind the front sideline  4 to 5
    2    8       Side 2: on the 45  12 steps behind the front sideline  8 to 5

    """
  with_counts("1,A,0,8,\n3,A,16,8,8\n1,C,0,12,\n2,C,8,12,8\n3,C,16,12,\n2,A,8,8,\n", () => {
    expect run_command("sheets d.csv --performer C") == CommandResult {
      stdout: sheet,
      stderr: "coords: d.csv: sets go as first named, though C has 2 before 3\n",
    }
  })
}

test "the director is warned exactly when a sheet doesn't list its sets as the file does"
    with scenarios {
  var rng = random.new(2), warned = 0
  with_file(
    "",
    () => for _ in 0..200 {
      rows = drawn_rows(edit rng)
      if rows.is_empty() { continue }

      var drill = "set,performer,x,y\n"
      for at, (set, performer) in rows { drill.add("{set},{performer},{at},0\n") }
      scenarios.write_file("d.csv", drill)
      outcome = run_command("sheets d.csv")
      listed = sets_on_sheets(outcome.stdout)

      var against_sheets = List<Text>()
      for at, (set, performer) in rows {
        (previous, _) = rows[..at].last_where(row => row.1 == performer) else continue
        if listed[performer].first_where(name => name == set or name == previous) == set {
          against_sheets.push(
            "sets go as first named, though {performer} has {previous} before {set}"
          )
        }
      }

      is_as_filed = listed.all(
        (performer, sets) => sets == rows.filter(row => row.1 == performer).map(row => row.0)
      )
      expect outcome.stderr.is_empty() == is_as_filed
      expect outcome.stderr == slip_warnings(against_sheets.first_items(1))
        and outcome.exit_code == 0
      if not is_as_filed { warned += 1 }
    },
  )

  expect warned >= 20
}
