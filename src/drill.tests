import random
import unicode
import ./helpers { drawn_rows }
import ./timing { Counts }
import ./unseen { padding, retyped }

fn problem_with(text: Str) -> Text {
  _ = Drill.read(text) catch e { return "{e}" }
  "none"
}

test "rows may come in any order, and columns too" {
  drill =
    Drill.read("Performer, Y, X, Set, Note\r\nT2, 4, -2.5, 1A,\r\nT2,0,0,1,hold\r\nT1,8,1,1A,\r\n")
  expect drill.performers == ["T2", "T1"]
  expect drill.sets.map(set => set.name) == ["1A", "1"]
  expect drill.sets[0].marchers == [
    Marcher { performer: "T2", position: Point(-2.5, 4) },
    Marcher { performer: "T1", position: Point(1, 8) },
  ]
}

test "a mistake is reported with its place" {
  (rows, problem) = each(
    ("1,T1,0,0\n2,T1,0,0\n1,T1,4,4", "T1 already has a position in set 1, on line 4"),
    ("1,T1,0", "a row has a different number of cells than the header, on line 2"),
    ("1,T1,left,0", "x: must be a number with at most 6 decimal places, on line 2"),
    ("1,T1,0.1234567,0", "x: must be a number with at most 6 decimal places, on line 2"),
    ("1,T1,0,10000.1", "y: must be from -10000 to 10000 steps, on line 2"),
    ("1, ,0,0", "performer: must be one line of text, and not blank, on line 2"),
    ("1,\"T\n1\",0,0", "performer: must be one line of text, and not blank, on line 2"),
  )

  expect problem_with("set,performer,x,y\n{rows}") == problem
}

test "a file needs its columns and a position" {
  expect problem_with("set,performer,x\n1,T1,0") == "y: there's no column with this name, on line 2"
  expect problem_with(each("", "set,performer,x,y\n")) == "the drill has no positions"
}

test "a marcher can be in several ranks, or none, and each set has its own" {
  rows = "1,A,4,0,front; left;front;\n1,B,0,0,front\n1,C,4,2,left\n1,D,9,9, \n2,A,0,0,front"
  drill = Drill.read("set,performer,x,y,rank\n{rows}")
  described = drill.sets.map(set => {
    set.ranks.map(rank => "{rank.name} {rank.members.map(member => member.index)}").join(", ")
  })

  expect described == ["front [1, 0], left [0, 2]", "front [0]"]
}

// All the characters that have a Unicode property.
fn chars_with(property: Str) -> List<Char> {
  var chars = List<Char>()
  for range in (unicode.property_ranges(property) else panic("it's a property")).chunks(2) {
    for code in range[0]..=range[1] {
      chars.push(Char.of(u32(code)) else panic("it's a character"))
    }
  }

  chars
}

test "no invisible character or text-direction mark makes a difference in any name" {
  plain = Drill.read("set,performer,x,y,rank\n1a,Ann,0,0,r;s")
  for c in chars_with(each("Bidi_Control", "Default_Ignorable_Code_Point")) {
    expect Drill.read("set,performer,x,y,rank\n{c}1{c}a,A{c}nn{c},0,0,{c}r{c};{c};s") == plain
  }
}

test "every line break and control character is refused in any name" {
  (before, after) = each(("A", "B"), ("", "A"), ("A", ""))
  for c in chars_with(each("Cc", "Zl", "Zp")) {
    // A tab at either end of a cell counts as a space.
    name = if c == '\t' { "\"A\tB\"" } else { "\"{before}{c}{after}\"" }
    for (column, row) in [
      ("set", "{name},A,0,0,"),
      ("performer", "1,{name},0,0,"),
      ("rank", "1,A,0,0,{name}"),
    ] {
      expect problem_with("set,performer,x,y,rank\n{row}")
        == "{column}: must be one line of text, and not blank, on line 2"
    }
  }
}

test "a drill is the same however its names are typed" (seed: u64) {
  var rng = random.new(seed), plain = "set,performer,x,y,rank\n", typed = copy plain
  for set in ["1", "Entrée 2"] {
    for at, performer in ["T1", "José B", "Jose B"] {
      plain.add("{set},{performer},{at},0,row 1;côté\n")
      ranks = "{retyped(edit rng, "row 1")};{retyped(edit rng, "")};{retyped(edit rng, "côté")}"
      typed.add("{retyped(edit rng, set)},{retyped(edit rng, performer)},{at},0,{ranks}\n")
    }
  }

  drill = Drill.read(typed)
  expect drill == Drill.read(plain)
  expect drill.performers == ["T1", "José B", "Jose B"]
}

fn slips_in(text: Str) -> List<Text> { Drill.read(text).slips.map(slip => "{slip}") }

test "each column is used or warned of, however its heading is typed" (seed: u64) {
  var rng = random.new(seed)
  used = [("Set", "1"), ("performer", "A"), ("X", "4"), ("y", "8"), ("Rank", "r"), ("counts", "0")]
  others = [("ranks", "s"), ("Count", "4"), ("Côté 2", "?"), ("x y", ""), ("", "?"), ("", "")]
  var columns = copy used[..]
  columns.extend(others.filter(_ => rng.below(2) == 0))
  rng.shuffle(edit columns)

  var headings = List<Text>(), warnings = List<Text>()
  for at, (heading, cell) in columns {
    headings.push(retyped(edit rng, heading))
    if heading != "" and not used.has((heading, cell)) {
      warnings.push("column {at + 1} is ignored: {heading}")
    }
  }

  text = "{headings.join(",")}\n{columns.map(column => column.1).join(",")}"
  drill = Drill.read(text)
  plain = Drill.read("set,performer,x,y,rank,counts\n1,A,4,8,r,0")
  expect drill.sets == plain.sets and drill.timing == plain.timing
  expect slips_in(text) == warnings
}

test "a heading is printed on one line, with no control characters" {
  (heading, warnings) = each(
    ("\"Drum\r\nmajor\"", "column 5 is ignored: Drum major"),
    ("a\tb\u{2028}c", "column 5 is ignored: a b c"),
    ("\u{1b}[31mRed \u{7f} \u{202e}ink\u{9b}", "column 5 is ignored: [31mRed ink"),
    ("\u{1}", ""),
  )

  expect slips_in("set,performer,x,y,{heading}\n1,A,0,0,").join("\n") == warnings
}

test "two headings can't look the same" {
  headings = each("rank,Rank\u{a0}", "note,note", "note,\u{200b}note")
  expect problem_with("set,performer,x,y,{headings}\n1,A,0,0,,")
    == "two columns have the same name, on line 1"
}

test "a name with nothing to see is blank" {
  expect problem_with("set,performer,x,y\n1,{each("\u{a0}", "\u{200b}", "\u{ad}")},0,0")
    == "performer: must be one line of text, and not blank, on line 2"
}

fn quoted(cell: Str) -> Text { "\"{cell.replace("\"", "\"\"")}\"" }

// Has padding around the value, and around its quotes if it has any.
fn padded(edit rng: random.Rng, cell: Str) -> Text {
  typed = "{padding(edit rng)}{cell}{padding(edit rng)}"
  needs_quotes = cell.has(',') or cell.has('"') or cell.has('\n')
  if not needs_quotes and rng.below(3) > 0 { return typed }
  "{padding(edit rng)}{quoted(typed)}{padding(edit rng)}"
}

test "what can't be seen around cells, or in rows of its own, changes no drill and no refusal" {
  var rng = random.new(4), accepted = 0, refused = 0
  mistakes: List<Text> = ["", "A", "1 2", "1\u{200b}2", "-1", "a\nb", "\n", "rank"]
  for _ in 0..2000 {
    var rows: List<List<Text>> = [
      ["set", "performer", "x", "y", "rank", "counts", "", "", "Note"],
      ["1", "A", "-1.4", "8", "row 1;r", "", "", "", ""],
      ["1", "Lee, \"Bo\"", "3.8", "0", "", "", "?", "", "turn ,\n , , \nthen \"halt\""],
      ["2", "A", "0", "+12", "", "8", "", "", ""],
    ]

    if rng.below(2) == 0 {
      rows[rng.below(4)][rng.below(9)] = mistakes[rng.below(mistakes.size)]
    }

    ending = if rng.below(2) == 0 { "\n" } else { "\r\n" }
    var plain = "", typed = ""
    for row in rows {
      if rng.below(3) == 0 {
        blanks = List.filled(1 + rng.below(11), "")
        plain.add(ending)
        typed.add(blanks.map(cell => padded(edit rng, cell)).join(",") + ending)
      }

      plain.add(row.map(cell => quoted(cell)).join(",") + ending)
      typed.add(row.map(cell => padded(edit rng, cell)).join(",") + ending)
    }

    problem = problem_with(plain)
    expect problem_with(typed) == problem
    if problem == "none" {
      expect Drill.read(typed) == Drill.read(plain)
      accepted += 1
    } else {
      refused += 1
    }
  }

  expect accepted >= 1000 and refused >= 300
}

test "a row that has anything to see isn't skipped" {
  cells = each("1,,,,,,", ",,,,r,,", ",,,,;,,", ",,,,,0,", ",,,,,,note", "\"\n\",,,,,,")
  expect problem_with("set,performer,x,y,rank,counts,\n1,A,0,0,,,\n{cells}").ends_with("on line 3")
}

test "what's inside a number or a pair of quotes isn't trimmed" {
  expect problem_with("set,performer,x,y\n1,A,1{each("\u{a0}", "\u{200b}")}2,0")
    == "x: must be a number with at most 6 decimal places, on line 2"
  expect Drill.read("set,performer,x,y\n1,\"Lee , \"\" Bo \"\"\",0,0").performers
    == ["Lee , \" Bo \""]
}

// Every order of the names. Of two orders, the first has the earlier name where they part.
fn orders_of(names: [Text]) -> List<List<Text>> {
  if names.is_empty() { return [[]] }
  names.flat_map(first => {
    orders_of(names.filter(name => name != first)).map(rest => [copy first] + rest)
  })
}

test "the sets take the earliest order that agrees with everyone, or else go as first named" {
  var rng = random.new(1), reordered = 0, with_a_choice = 0, with_no_order = 0
  for _ in 0..2000 {
    rows = drawn_rows(edit rng)
    if rows.is_empty() { continue }

    first_named = Set.of(rows.map(row => row.0)).keys()
    own_rows = rows.group_by(row => row.1).map((_, own) => own.map(row => row.0))
    agreeing = orders_of(first_named).filter(order => {
      own_rows.all(own => order.filter(set => own.has(set)) == own)
    })

    lines = rows.map(((set, performer)) => "{set},{performer},0,0\n")
    drill = Drill.read("set,performer,x,y\n{lines.join("")}")
    order = drill.sets.map(set => set.name)
    expect order == (agreeing.first() else first_named)
    expect drill.performers == Set.of(rows.map(row => row.1)).keys()

    if order != first_named { reordered += 1 }
    if order != first_named and agreeing.size > 1 { with_a_choice += 1 }
    if agreeing.is_empty() { with_no_order += 1 }
  }

  expect reordered >= 100 and with_a_choice >= 100 and with_no_order >= 100
}

// Names look alike exactly when they're in one of these families.
const families: List<List<Text>> = [
  ["1", "01", "001"],
  ["10", "010"],
  ["100"],
  ["0", "00"],
  ["T"],
  ["T0", "t00"],
  ["T1", "t1", "T01"],
  ["T 1", "t 01"],
  ["T11"],
  ["T101", "t0101"],
  ["2a3", "02A03", "2a003"],
  ["1.5", "1.05"],
  ["1.50"],
  ["Zoé", "zOé"],
  ["ZoÉ"],
  ["Zoe"],
  ["99999999999999999999", "099999999999999999999"],
]

// The warnings for these names, which are in the file's order and may repeat.
fn alike_warnings(label: Str, named: [Text]) -> List<Text> {
  names = Set.of(named).keys()
  names.filter_map(name => {
    family = families.first_where(each_family => each_family.has(name)) else panic("it was drawn")
    alike = names.filter(other => family.has(other))
    if alike.size > 1 and alike[0] == name { "{label}: {alike.join(", ")}" } else { none }
  })
}

test "each group of names that look alike gets one warning, and nothing else does" {
  var rng = random.new(3), names = families.flat_map(family => family), reordered = 0
  for _ in 0..500 {
    rng.shuffle(edit names)
    show = copy names[..8]
    rng.shuffle(edit names)
    var rows = List<(Text, Text, Text)>()
    for performer in names[..10] {
      for set in show.filter(_ => rng.below(3) > 0) {
        rows.push((set, performer, names[rng.below(names.size)]))
      }
    }

    lines = rows.map(((set, performer, rank)) => "{set},{performer},0,0,{rank}\n")
    text = "set,performer,x,y,rank\n{lines.join("")}"
    order = Drill.read(text).sets.map(set => set.name)
    var warnings = alike_warnings("sets look alike", rows.map(row => row.0))
    warnings += alike_warnings("performers look alike", rows.map(row => row.1))
    for set in order {
      ranks = rows.filter(row => row.0 == set).map(row => row.2)
      warnings += alike_warnings("ranks look alike in set {set}", ranks)
    }

    expect slips_in(text) == warnings
    if order != Set.of(rows.map(row => row.0)).keys() { reordered += 1 }
  }

  expect reordered >= 100
}

fn counts_in(rows: Str) -> List<Counts>? {
  (try Drill.read("set,performer,x,y,Counts\n{rows}").timing).counts
}

test "one row can give a set's counts, or several if they agree" {
  rows = "1,A,0,0,\n1,B,4,0,\n2,A,0,0,\n2,B,4,0, 16\n3,A,0,0,9999\n3\u{a0},B,4,0,9999\n4,A,0,0,1"
  expect counts_in(rows) == [0, 16, 9999, 1]
}

test "a drill has no counts if no row gives any" {
  expect counts_in("1,A,0,0,\n2,A,0,0, ") is none
  expect Drill.read("set,performer,x,y\n1,A,0,0\n2,A,0,0").timing is none
}

test "the set that needs no counts is the first in the show, and not in the file" {
  expect counts_in("2,A,0,0,8\n1,B,4,0,\n2,B,4,0,") == [0, 8]
  expect problem_with("set,performer,x,y,counts\n2,A,0,0,\n1,B,4,0,8\n2,B,4,0,")
    == "set 2 needs counts of at least 1"
}

test "a bad value for counts is refused with its line, even in the first set" {
  (value, rule) = each(
    ("-1", "must be from 0 to 9999"),
    ("10000", "must be from 0 to 9999"),
    ("7.5", "must be a whole number"),
    ("eight", "must be a whole number"),
    ("8 8", "must be a whole number"),
    ("99999999999999999999", "must be a whole number"),
  )

  expect problem_with("set,performer,x,y,counts\n1,A,0,0,{value}\n2,A,0,0,8")
    == "counts: {rule}, on line 2"
}

test "a set's counts can't differ or be lacking" {
  (rows, problem) = each(
    ("1,A,0,0,\n2,A,0,0,8\n2,B,4,0,\n2,C,8,0,16", "counts: set 2 already has 8, on line 5"),
    ("1,A,0,0,0\n2,A,0,0,8\n1,B,4,0,4", "counts: set 1 already has 0, on line 4"),
    ("1,A,0,0,\n2,A,0,0,8\n3,A,0,0,", "set 3 needs counts of at least 1"),
    ("1,A,0,0,\n2,A,0,0,0\n3,A,0,0,8", "set 2 needs counts of at least 1"),
    ("1,A,0,0,0\n2,A,0,0,", "set 2 needs counts of at least 1"),
  )

  expect problem_with("set,performer,x,y,counts\n{rows}") == problem
}
