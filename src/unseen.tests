// Types text with characters that can't be seen, for the tests of reading a drill.
import random

const spaces: List<Text> = [" ", "  ", "\u{a0}", "\u{2009}", "\u{202f}", "\u{3000}"]

const invisibles: List<Text> = [
  "\u{ad}",
  "\u{200b}",
  "\u{200d}",
  "\u{200e}",
  "\u{202e}",
  "\u{2060}",
  "\u{feff}",
]

// A tab is only a space around a value. Inside a name, it's refused.
const paddings: List<Text> = spaces + invisibles + ["\t"]

fn one_of(edit rng: random.Rng, choices: [Text]) -> Text { choices[rng.below(choices.size)] }

// Another way to type a name, which looks the same on a sheet.
pub fn retyped(edit rng: random.Rng, name: Str) -> Text {
  var typed = ""
  for c in " {name} ".chars {
    if rng.below(3) > 0 { typed.add(one_of(edit rng, invisibles)) }
    typed.add(match c {
      ' ' => one_of(edit rng, spaces)
      'é' if rng.below(2) == 0 => "e\u{301}"
      else => "{c}"
    })
  }

  typed
}

// Up to two of the things that are ignored around a value.
pub fn padding(edit rng: random.Rng) -> Text {
  var typed = ""
  for _ in 0..rng.below(3) { typed.add(one_of(edit rng, paddings)) }
  typed
}
