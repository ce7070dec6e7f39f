// How a drill's headings, cells and names are read, and what's refused.
import server/scenarios { CommandResult, run_command }
import ../main { pair_rows, refusal, slip_warnings, with_counts, with_drill, with_file }

test "a spreadsheet's byte order mark, line endings and quotes are read" with scenarios {
  sheet = """
    Performer Lee, Bo
    Set  Side to side       Front to back
    2    on the 50          8 steps behind the front sideline
    02   Side 2: on the 45  8 steps behind the front sideline

    """
  drill = "\u{feff}Set,Performer,X,Y\r\n2, \"Lee, Bo\" ,0,8\r\n02,\"Lee,  Bo\",8,8\r\n"
  with_file(drill, () => {
    expect run_command("sheets d.csv")
      == CommandResult { stdout: sheet, stderr: slip_warnings(["sets look alike: 2, 02"]) }
  })
}

test "a heading is read as it looks" with scenarios {
  sheets = """
    Performer A
    Set  Side to side                    Front to back
    1    Side 2: 2 steps outside the 50  8 steps behind the front sideline

    Performer B
    Set  Side to side                    Front to back
    1    Side 2: 4 steps outside the 50  8 steps behind the front sideline

    Performer C
    Set  Side to side                   Front to back
    1    Side 2: 2 steps inside the 45  8 steps behind the front sideline

    """
  header = "set,performer,{each("x", "\u{200b}x")},y,Rank\u{a0}"
  with_file("{header}\n1,A,1.4,8,r\n1,B,3.8,8,r\n1,C,6.2,8,r\n", () => {
    expect run_command("sheets d.csv --fraction 1") == CommandResult { stdout: sheets }
  })
}

test "cells that look empty are empty, and a row of them is skipped" with scenarios {
  sheet = """
    Performer A
    Set  Counts  Side to side       Front to back                      Step size
    1    -       Side 1: on the 45  8 steps behind the front sideline  -
    2    8       on the 50          8 steps behind the front sideline  8 to 5

    """
  drill = """
    set,performer,x,y,rank,counts
    1,A,\u{200e}-8,8\u{a0},\u{a0},\u{200b}
    ,,,,,
    2,A,0,8,\u{200b},\u{a0}8
    \u{a0},,, ,,

    """
  with_file(drill, () => {
    expect run_command("sheets d.csv") == CommandResult { stdout: sheet }
  })
}

test "a row with anything in it still needs its performer" with scenarios {
  with_drill("1,A,0,8\n,,,\n2,\u{200e}\u{a0},4,8\n", () => {
    expect run_command("compare d.csv")
      == refusal("d.csv: performer: must be one line of text, and not blank, on line 4")
  })
}

test "a performer gets one whole sheet, however their accent was typed" with scenarios {
  sheet = """
    Performer Jos\u{e9}
    Set  Side to side       Front to back
    1    Side 2: on the 45  on the front sideline
    2    Side 2: on the 40  on the front sideline

    """
  options = each("", "--performer Jos\u{e9}", "--performer Jose\u{301}")
  with_drill("1,Jos\u{e9},8,0\n2,Jose\u{301},16,0", () => {
    expect run_command("sheets d.csv {options}") == CommandResult { stdout: sheet }
  })
}

test "text-direction marks in a name are neither refused nor printed" with scenarios {
  sheets = """
    Performer Ann
    Set  Side to side                    Front to back
    1    on the 50                       8 steps behind the front sideline
    2    Side 2: 4 steps outside the 50  8 steps behind the front sideline

    Performer Bo
    Set  Side to side                    Front to back
    2    Side 1: 4 steps outside the 50  8 steps behind the front sideline

    """
  drill = """
    set,performer,x,y,rank
    1,\u{202a}Ann\u{202c},0,8,r\u{61c}
    2\u{200f},Ann\u{200e},4,8,
    2,\u{2066}Bo\u{2069},-4,8,r
    """
  with_file(drill, () => {
    expect run_command("sheets d.csv") == CommandResult { stdout: sheets }
  })
}

test "a stray no-break space in a set's name doesn't hide a shared spot" with scenarios {
  with_drill("1,A,8,0\n1\u{a0},B,8,0", () => {
    outcome = run_command("sheets d.csv")
    expect outcome.exit_code == 1 and outcome.stderr == "coords: on one spot in set 1: A, B\n"
  })
}

test "bad input prints no sheets" with scenarios {
  with_drill(pair_rows, () => {
    expect run_command("sheets x") == refusal("x: no such file or folder")
    expect run_command("sheets d.csv --performer T3") == refusal("the drill has no performer T3")
    expect run_command("sheets d.csv --fraction 1/3").exit_code == 2
  })

  with_drill("", () => {
    expect run_command("sheets d.csv") == refusal("d.csv: the drill has no positions")
  })
}

test "a performer can't be in a set twice, however their name is padded" with scenarios {
  with_drill("1,A,0,8\n2,A,4,8\n1,A\u{a0},8,8\n", () => {
    expect run_command("sheets d.csv")
      == refusal("d.csv: A already has a position in set 1, on line 4")
  })
}

test "every command refuses a set that lacks its counts" with scenarios {
  command = each("sheets", "compare", "distortion", "reprints", "strides")
  with_counts("opener,A,0,0,0\nballad,A,8,0,\ncloser,A,16,0,8\n", () => {
    expect run_command("{command} d.csv") == refusal("d.csv: set ballad needs counts of at least 1")
  })
}

test "a damaged drill is converted or refused, without a crash" (position: u16, new_byte: u8?)
    with scenarios {
  var drill =
    copy "set,performer,x,y,rank\n1,A,1.4,9,r;s\n1,B,3.5,9,r\n1,C,5.6,9,r\n2,A,1.4,9,".bytes
  index = Int(position) % drill.size
  if new_byte is some(byte) { drill[index] = byte } else { drill.truncate(index) }
  with_file("", () => {
    scenarios.write_file("d.csv", drill)
    outcome = run_command("distortion d.csv")
    expect if outcome.stdout.is_empty() { outcome.exit_code == 2 } else { outcome.exit_code <= 1 }
  })
}
