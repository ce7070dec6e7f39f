import random
import ./drill { Drill }
import ./unseen { retyped }

fn slips_in(text: Str) -> List<Text> { Drill.read(text).slips.map(slip => "{slip}") }

// Names look alike exactly when they're in one of these families.
const families: List<List<Text>> = [
  ["1", "01", "001"],
  ["10", "010"],
  ["100"],
  ["0", "00"],
  ["T"],
  ["T0", "t00"],
  ["T1", "t1", "T01"],
  ["T 1", "t 01"],
  ["T11"],
  ["T101", "t0101"],
  ["2a3", "02A03", "2a003"],
  ["1.5", "1.05"],
  ["1.50"],
  ["Zoé", "zOé"],
  ["ZoÉ"],
  ["Zoe"],
  ["99999999999999999999", "099999999999999999999"],
]

// The warnings for these names, which are in the file's order and may repeat.
fn alike_warnings(label: Str, named: [Text]) -> List<Text> {
  names = Set.of(named).keys()
  names.filter_map(name => {
    family = families.first_where(each_family => each_family.has(name)) else panic("it was drawn")
    alike = names.filter(other => family.has(other))
    if alike.size > 1 and alike[0] == name { "{label}: {alike.join(", ")}" } else { none }
  })
}

test "each column is used or warned of, however its heading is typed" (seed: u64) {
  var rng = random.new(seed)
  used = [("Set", "1"), ("performer", "A"), ("X", "4"), ("y", "8"), ("Rank", "r"), ("counts", "0")]
  others = [("ranks", "s"), ("Count", "4"), ("Côté 2", "?"), ("x y", ""), ("", "?"), ("", "")]
  var columns = copy used[..]
  columns.extend(others.filter(_ => rng.below(2) == 0))
  rng.shuffle(edit columns)

  var headings = List<Text>(), warnings = List<Text>()
  for at, (heading, cell) in columns {
    headings.push(retyped(edit rng, heading))
    if heading != "" and not used.has((heading, cell)) {
      warnings.push("column {at + 1} is ignored: {heading}")
    }
  }

  text = "{headings.join(",")}\n{columns.map(column => column.1).join(",")}"
  drill = Drill.read(text)
  plain = Drill.read("set,performer,x,y,rank,counts\n1,A,4,8,r,0")
  expect drill.sets == plain.sets and drill.timing == plain.timing
  expect slips_in(text) == warnings
}

test "a heading is printed on one line, with no control characters" {
  (heading, warnings) = each(
    ("\"Drum\r\nmajor\"", "column 5 is ignored: Drum major"),
    ("a\tb\u{2028}c", "column 5 is ignored: a b c"),
    ("\u{1b}[31mRed \u{7f} \u{202e}ink\u{9b}", "column 5 is ignored: [31mRed ink"),
    ("\u{1}", ""),
  )

  expect slips_in("set,performer,x,y,{heading}\n1,A,0,0,").join("\n") == warnings
}

test "each group of names that look alike gets one warning, and nothing else does" {
  var rng = random.new(3), names = families.flat_map(family => family), reordered = 0
  for _ in 0..500 {
    rng.shuffle(edit names)
    show = copy names[..8]
    rng.shuffle(edit names)
    var rows = List<(Text, Text, Text)>()
    for performer in names[..10] {
      for set in show.filter(_ => rng.below(3) > 0) {
        rows.push((set, performer, names[rng.below(names.size)]))
      }
    }

    lines = rows.map(((set, performer, rank)) => "{set},{performer},0,0,{rank}\n")
    text = "set,performer,x,y,rank\n{lines.join("")}"
    order = Drill.read(text).sets.map(set => set.name)
    var warnings = alike_warnings("sets look alike", rows.map(row => row.0))
    warnings += alike_warnings("performers look alike", rows.map(row => row.1))
    for set in order {
      ranks = rows.filter(row => row.0 == set).map(row => row.2)
      warnings += alike_warnings("ranks look alike in set {set}", ranks)
    }

    expect slips_in(text) == warnings
    if order != Set.of(rows.map(row => row.0)).keys() { reordered += 1 }
  }

  expect reordered >= 100
}
