// Shared by several modules' tests.
import ./field { Field, Steps }
import ./legacy { Legacy, Level }
import ./rounding { Fraction, Grid }

pub fn grid_of(level: Level, fraction: Steps) -> Grid {
  Grid {
    field: Field { dimensions: Legacy.dimensions(level) },
    fraction: Fraction { size: fraction },
  }
}
