// Shared by several modules' tests.
import ./drill { Drill }
import ./field { Field, Steps }
import ./legacy { Legacy, Level }
import ./rounding { Fraction, Grid }

pub fn grid_of(level: Level, fraction: Steps) -> Grid {
  Grid {
    field: Field { dimensions: Legacy.dimensions(level) },
    fraction: Fraction { size: fraction },
  }
}

pub fn drill_of(rows: Str) -> Drill { Drill.read("set,performer,x,y\n{rows}") }
