// An edition is every direction in a drill, as one converter words it and as it reads back.
import ./direction { Direction }
import ./drill { Drill, Formation, Marcher }
import ./field { Point, ticks }
import ./legacy { Wording }
import ./plan { Plan }
import ./rounding { Grid }

// `direction` is what the words were read as, and `spot` is where that leads.
pub data Entry { marcher: Marcher, wording: Wording, direction: Direction, spot: Point }

// One set's entries, in the order of its marchers.
pub data Page { set: Text, entries: List<Entry> }

pub fn new_edition(grid: Grid, drill: Drill) -> List<Page> {
  claim result.size == drill.sets.size
  claim every at, page in result {
    page.entries.map(entry => entry.marcher) == drill.sets[at].marchers
  }

  claim every page in result { is_accurate(grid, page) and is_symmetric(page) }
  claim every page in result {
    every entry in page.entries {
      Direction.read(entry.wording, grid.field) == entry.direction
        and entry.direction.spot(grid.field) == entry.spot
    }
  }

  drill.sets.map(set => new_page(grid, set, Plan(grid, set)))
}

fn new_page(grid: Grid, set: Formation, plan: Plan) -> Page {
  claim result.entries.map(entry => entry.marcher) == set.marchers
  claim is_accurate(grid, result) and is_symmetric(result)

  Page { set: set.name, entries: set.marchers.map(marcher => new_entry(grid, marcher, plan)) }
}

fn new_entry(grid: Grid, marcher: Marcher, plan: Plan) -> Entry {
  claim Direction.read(result.wording, grid.field) == result.direction

  direction = plan.direction(grid, marcher.position)
  wording = direction.wording(grid.field)
  if Direction.read(wording, grid.field) != direction {
    panic("a direction's words don't read back")
  }

  Entry { marcher, wording, direction, spot: direction.spot(grid.field) }
}

spec fn is_accurate(grid: Grid, page: Page) -> Bool {
  every entry in page.entries {
    (entry.spot.x - entry.marcher.position.x).abs() < ticks(grid.fraction.size)
      and (entry.spot.y - entry.marcher.position.y).abs() < ticks(grid.fraction.size)
  }
}

spec fn is_symmetric(page: Page) -> Bool {
  every a in page.entries {
    every b in page.entries {
      if a.marcher.position.x == -b.marcher.position.x
          and a.marcher.position.y == b.marcher.position.y {
        a.direction.mirrors(b.direction) and a.spot.x == -b.spot.x and a.spot.y == b.spot.y
      }
    }
  }
}
