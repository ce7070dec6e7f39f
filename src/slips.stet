// Likely mistakes in a drill's file, which get a warning and change nothing else.
import ./drill_file { Column }
import ./names { printable }
import ./set_order { Reversal }

pub type Slip =
  | ignored_column(number: Int, heading: Text)
  | sets_alike(names: List<Text>)
  | performers_alike(names: List<Text>)
  | ranks_alike(set: Text, names: List<Text>)
  | out_of_order(Reversal)

pub Slip is Shown {
  fn text(self) -> Text {
    match self {
      :ignored_column(number, heading) => "column {number} is ignored: {heading}"
      :sets_alike(names) => "sets look alike: {names.join(", ")}"
      :performers_alike(names) => "performers look alike: {names.join(", ")}"
      :ranks_alike(set, names) => "ranks look alike in set {set}: {names.join(", ")}"
      :out_of_order(Reversal { performer, previous, set }) =>
        "sets go as first named, though {performer} has {previous} before {set}"
    }
  }
}

pub fn ignored_columns(unread: [Column]) -> List<Slip> {
  claim every slip in result { slip is :ignored_column(_, _) }

  var slips = List<Slip>()
  for column in unread {
    shown = printable(column.heading)
    if not shown.is_empty() { slips.push(:ignored_column(column.number, shown)) }
  }

  slips
}
