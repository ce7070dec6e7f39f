// Likely mistakes in a drill's file, which get a warning and change nothing else.
import ./set_order { Reversal }

pub type Slip = out_of_order(Reversal)

pub Slip is Shown {
  fn text(self) -> Text {
    match self {
      :out_of_order(Reversal { performer, previous, set }) =>
        "sets go as first named, though {performer} has {previous} before {set}"
    }
  }
}
