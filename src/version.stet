// One version of the drill, such as DRILL or PRINTED, with its new edition.
import ./drill { Drill }
import ./edition { Page, is_edition_of, new_edition }
import ./rounding { Grid }

pub type Version {
  pub readonly grid: Grid,
  pub readonly drill: Drill,
  pub readonly pages: List<Page>,
}
  claim is_edition_of(@drill, @pages)

pub fn Version.new(grid: Grid, take drill: Drill) -> Version {
  claim result.grid == grid and result.drill == old drill
  claim new_edition(grid, result.drill) returned result.pages

  pages = new_edition(grid, drill)
  Version { grid, drill, pages }
}
