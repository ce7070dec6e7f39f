import random
import ./drill { Drill }
import ./helpers { problem_with }
import ./unseen { retyped }

// All the characters that have a Unicode property.
fn chars_with(property: Str) -> List<Char> {
  var chars = List<Char>()
  for range in (unicode.property_ranges(property) else panic("it's a property")).chunks(2) {
    for code in range[0]..=range[1] {
      chars.push(Char.of(u32(code)) else panic("it's a character"))
    }
  }

  chars
}

test "no invisible character or text-direction mark makes a difference in any name" {
  plain = Drill.read("set,performer,x,y,rank\n1a,Ann,0,0,r;s")
  for c in chars_with(each("Bidi_Control", "Default_Ignorable_Code_Point")) {
    expect Drill.read("set,performer,x,y,rank\n{c}1{c}a,A{c}nn{c},0,0,{c}r{c};{c};s") == plain
  }
}

test "every line break and control character is refused in any name" {
  (before, after) = each(("A", "B"), ("", "A"), ("A", ""))
  for c in chars_with(each("Cc", "Zl", "Zp")) {
    // A tab at either end of a cell counts as a space.
    name = if c == '\t' { "\"A\tB\"" } else { "\"{before}{c}{after}\"" }
    for (column, row) in [
      ("set", "{name},A,0,0,"),
      ("performer", "1,{name},0,0,"),
      ("rank", "1,A,0,0,{name}"),
    ] {
      expect problem_with("set,performer,x,y,rank\n{row}")
        == "{column}: must be one line of text, and not blank, on line 2"
    }
  }
}

test "a drill is the same however its names are typed" (seed: u64) {
  var rng = random.new(seed), plain = "set,performer,x,y,rank\n", typed = copy plain
  for set in ["1", "Entrée 2"] {
    for at, performer in ["T1", "José B", "Jose B"] {
      plain.add("{set},{performer},{at},0,row 1;côté\n")
      ranks = "{retyped(edit rng, "row 1")};{retyped(edit rng, "")};{retyped(edit rng, "côté")}"
      typed.add("{retyped(edit rng, set)},{retyped(edit rng, performer)},{at},0,{ranks}\n")
    }
  }

  drill = Drill.read(typed)
  expect drill == Drill.read(plain)
  expect drill.performers == ["T1", "José B", "Jose B"]
}

test "a name with nothing to see is blank" {
  expect problem_with("set,performer,x,y\n1,{each("\u{a0}", "\u{200b}", "\u{ad}")},0,0")
    == "performer: must be one line of text, and not blank, on line 2"
}
