// The directions that the older module writes for a drill, read back as the new ones are.
import ./direction { Direction }
import ./drill { Drill, Marcher }
import ./edition { Entry, Page }
import ./field { ticks_per_step }
import ./legacy { Legacy, Level, Wording }
import ./rounding { Grid }

pub data Unreadable { wording: Wording }

pub fn old_edition(level: Level, grid: Grid, drill: Drill) -> List<Page> {
  drill.sets.map(set => Page {
    set: set.name,
    entries: set.marchers.map(marcher => old_entry(level, grid, marcher)),
  })
}

fn old_entry(level: Level, grid: Grid, marcher: Marcher) -> Entry {
  x = F64(marcher.position.x) / F64(ticks_per_step)
  y = F64(marcher.position.y) / F64(ticks_per_step)
  wording = Legacy.directions(level, x, y, grid.fraction.marks_per_step())
  direction = Direction.read(wording, grid.field) else fail Unreadable { wording }
  Entry { marcher, wording, direction, spot: direction.spot(grid.field) }
}
