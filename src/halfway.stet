// Where marchers are sent in the middle of a move.
import ./drill { Marcher }
import ./edition { Entry, Page, nearest_entry }
import ./field { Point }
import ./rounding { Grid }

// `from` and `to` are the spots that the performer's two directions lead to.
pub fn halfway_entry(grid: Grid, performer: Text, from: Point, to: Point) -> Entry {
  middle = Point { x: (from.x + to.x) / 2, y: (from.y + to.y) / 2 }
  nearest_entry(grid, Marcher { performer, position: middle })
}

// Returns where everyone is halfway to each set but the first.
pub fn halfway_pages(grid: Grid, pages: [Page]) -> List<Page> {
  List.filled_by(max(pages.size - 1, 0), at => halfway_page(grid, pages[at], pages[at + 1]))
}

// This has everyone who's in both sets, in the order of the later one.
fn halfway_page(grid: Grid, before: Page, after: Page) -> Page {
  starts = Map.of(before.entries, entry => (entry.marcher.performer, entry.spot))
  var entries = List<Entry>()
  for to in after.entries {
    from = starts.get(to.marcher.performer) else continue

    // A holder isn't rounded again, since a rank may have put them off the nearest mark.
    entries.push(
      if from == to.spot { to } else { halfway_entry(grid, to.marcher.performer, from, to.spot) }
    )
  }

  Page { set: after.set, entries }
}
