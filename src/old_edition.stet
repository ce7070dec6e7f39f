// The directions that the older module writes for a drill, read back as the new ones are.
import ./direction { Direction }
import ./drill { Drill, Marcher }
import ./edition { Entry, Page, is_edition_of }
import ./field { ticks_per_step }
import ./legacy { Legacy, Level, Wording }
import ./rounding { Grid }

pub data Unreadable { wording: Wording }

pub fn old_edition(level: Level, grid: Grid, drill: Drill) -> List<Page> {
  claim if succeeds { is_edition_of(drill, result) }

  drill.sets.map(set => Page {
    set: set.name,
    entries: set.marchers.map(marcher => old_entry(level, grid, marcher)),
  })
}

fn old_entry(level: Level, grid: Grid, marcher: Marcher) -> Entry {
  claim if succeeds {
    result.marcher == marcher
      and any Legacy.directions(_, _, _, _) returned wording { result.wording == wording }
      and Direction.read(result.wording, grid.field) == result.direction
      and result.direction.spot(grid.field) == result.spot
  }

  x = F64(marcher.position.x) / F64(ticks_per_step)
  y = F64(marcher.position.y) / F64(ticks_per_step)
  wording = Legacy.directions(level, x, y, grid.fraction.marks_per_step())
  direction = Direction.read(wording, grid.field) else fail Unreadable { wording }
  Entry { marcher, wording, direction, spot: direction.spot(grid.field) }
}
