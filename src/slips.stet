// Likely mistakes in a drill's file, which get a warning and change nothing else.
import ./drill { Formation }
import ./drill_file { Column, DrillFile }
import ./names { is_control, standard_spelling }
import ./set_order { Reversal, agrees, first_reversal }

pub type Slip =
  | ignored_column(number: Int, heading: Text)
  | sets_alike(names: List<Text>)
  | performers_alike(names: List<Text>)
  | ranks_alike(set: Text, names: List<Text>)
  | out_of_order(Reversal)

pub Slip is Shown {
  fn text(self) -> Text {
    match self {
      :ignored_column(number, heading) => "column {number} is ignored: {heading}"
      :sets_alike(names) => "sets look alike: {names.join(", ")}"
      :performers_alike(names) => "performers look alike: {names.join(", ")}"
      :ranks_alike(set, names) => "ranks look alike in set {set}: {names.join(", ")}"
      :out_of_order(Reversal { performer, previous, set }) =>
        "sets go as first named, though {performer} has {previous} before {set}"
    }
  }
}

// Returns them in the order of their warnings. `sets` are the file's, in the show's order.
pub fn find_slips(file: DrillFile, sets: [Formation]) -> List<Slip> {
  proved require sets.all_distinct(set => set.name)

  claim agrees(sets.map(set => set.name), file.appearances)
    == every slip in result { slip is not :out_of_order(_) }

  var slips = column_slips(file.unread_columns) + name_slips(file, sets)
  if first_reversal(sets.map(set => set.name), file.appearances) is some(reversal) {
    slips.push(:out_of_order(reversal))
  }

  slips
}

fn column_slips(unread: [Column]) -> List<Slip> {
  claim every slip in result { slip is :ignored_column(_, _) }

  var slips = List<Slip>()
  for column in unread {
    shown = heading_in_warning(column.heading)
    if not shown.is_empty() { slips.push(:ignored_column(column.number, shown)) }
  }

  slips
}

// Unlike a name, a heading isn't refused for a line break or a control character. So they're taken
// out here, where it's printed.
fn heading_in_warning(heading: Str) -> Text {
  var safe = ""
  for c in heading.chars {
    if c.is_space() or not is_control(c) { safe.push_char(c) }
  }

  standard_spelling(safe)
}

fn name_slips(file: DrillFile, sets: [Formation]) -> List<Slip> {
  claim every slip in result { slip is not :out_of_order(_) }

  var slips = List<Slip>()
  for names in look_alikes(file.sets.keys()) { slips.push(:sets_alike(names)) }
  for names in look_alikes(file.performers.keys()) { slips.push(:performers_alike(names)) }
  for set in sets {
    for names in look_alikes(set.ranks.map(rank => rank.name)) {
      slips.push(:ranks_alike(set.name, names))
    }
  }

  slips
}

// Groups the names that differ only in the case of A to Z, or in zeros that lead a run of digits.
// The groups and their names keep the order of `names`, which has each name once.
fn look_alikes(names: [Text]) -> List<List<Text>> {
  names.group_by(name => likeness(name)).values().filter(group => group.size > 1)
}

// A run of only zeros keeps its last, so that T0 isn't taken for T.
fn likeness(name: Str) -> List<u8> {
  var kept = List<u8>()
  for at, byte in name.bytes {
    is_in_number = kept.last() is some(previous) and previous.is_digit()
    has_digit_next = name.get(at + 1) is some(next) and next.is_digit()
    if byte != '0' or is_in_number or not has_digit_next { kept.push(byte.lower_ascii()) }
  }

  kept
}
