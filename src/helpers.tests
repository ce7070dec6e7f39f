// Shared by several modules' tests.
import random
import ./drill { Drill }
import ./field { Field, Steps }
import ./legacy { Legacy, Level }
import ./rounding { Fraction, Grid }

pub fn grid_of(level: Level, fraction: Steps) -> Grid {
  Grid {
    field: Field { dimensions: Legacy.dimensions(level) },
    fraction: Fraction { size: fraction },
  }
}

pub fn drill_of(rows: Str) -> Drill { Drill.read("set,performer,x,y\n{rows}") }

// Why a drill is refused, or "none" if it isn't.
pub fn problem_with(text: Str) -> Text {
  _ = Drill.read(text) catch e { return "{e}" }
  "none"
}

// Rows of a set and a performer. Each performer is in some of one show's sets, and may have a row
// out of place. Their rows are mixed with the others', or come all together.
pub fn drawn_rows(edit rng: random.Rng) -> List<(Text, Text)> {
  var show: List<Text> = ["1", "2", "10", "1A", "hit"], unlisted = List<List<Text>>()
  rng.shuffle(edit show)
  for _ in 0..1 + rng.below(4) {
    var own = show.filter(_ => rng.below(5) < 3)
    if not own.is_empty() and rng.below(3) == 0 { own.push(own.remove(rng.below(own.size))) }
    unlisted.push(own)
  }

  var rows = List<(Text, Text)>()
  is_mixed = rng.below(2) == 0
  while unlisted.find_where(own => not own.is_empty()) is some(first) {
    performer = if is_mixed { rng.below(unlisted.size) } else { first }
    if not unlisted[performer].is_empty() {
      rows.push((unlisted[performer].remove(0), "P{performer}"))
    }
  }

  rows
}
