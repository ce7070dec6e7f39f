// Where marchers are sent in the middle of a move.
import ./drill { Marcher }
import ./edition { Entry, Page, is_nearest_entry, nearest_entry }
import ./field { Point, are_mirrored }
import ./rounding { Grid }

// `from` and `to` are the spots that the performer's two directions lead to.
pub fn halfway_entry(grid: Grid, performer: Text, from: Point, to: Point) -> Entry {
  claim result.marcher.performer == performer and is_nearest_entry(grid, result)
  claim if [from, to].all(spot => spot.x % 2 == 0 and spot.y % 2 == 0) {
    2 * result.marcher.position.x == from.x + to.x
      and 2 * result.marcher.position.y == from.y + to.y
  }

  claim result.direction.across == grid.across((from.x + to.x) / 2, :nearest)
  claim result.direction.deep == grid.deep((from.y + to.y) / 2, :nearest)

  middle = Point { x: (from.x + to.x) / 2, y: (from.y + to.y) / 2 }
  nearest_entry(grid, Marcher { performer, position: middle })
}

// Partners who are on mirrored spots at both ends of a move get mirrored halfway directions.
pub proof fn partners_mirror_halfway(
  grid: Grid,
  me: Text,
  from: Point,
  to: Point,
  partner: Text,
  their_from: Point,
  their_to: Point,
) {
  require are_mirrored(from, their_from), are_mirrored(to, their_to)

  claim if halfway_entry(grid, me, from, to) returns mine {
    if halfway_entry(grid, partner, their_from, their_to) returns theirs {
      mine.direction.mirrors(theirs.direction)
    }
  }

  prove (their_from.x + their_to.x) / 2 == -((from.x + to.x) / 2)
}

// Where a performer who's in two sets in a row is halfway between them.
spec fn is_between(grid: Grid, from: Entry, to: Entry, entry: Entry) -> Bool {
  from.marcher.performer == to.marcher.performer
    and entry
      == if from.spot == to.spot {
        to
      } else {
        halfway_entry(grid, to.marcher.performer, from.spot, to.spot)
      }
}

// The page has everyone who's in both sets, once each, and nobody else.
spec fn is_halfway_page(grid: Grid, before: Page, after: Page, page: Page) -> Bool {
  page.set == after.set
    and page.entries.all_distinct(entry => entry.marcher.performer)
    and (every from in before.entries {
      every to in after.entries {
        if from.marcher.performer == to.marcher.performer {
          any entry in page.entries { is_between(grid, from, to, entry) }
        }
      }
    })
    and every entry in page.entries {
      any from in before.entries {
        any to in after.entries { is_between(grid, from, to, entry) }
      }
    }
}

// Returns where everyone is halfway between two sets in a row. It has those who are in both, in the
// order of the later one.
pub fn halfway_page(grid: Grid, before: Page, after: Page) -> Page {
  proved require before.entries.all_distinct(entry => entry.marcher.performer)
  proved require after.entries.all_distinct(entry => entry.marcher.performer)

  claim is_halfway_page(grid, before, after, result)

  starts = Map.of(before.entries, entry => (entry.marcher.performer, entry.spot))
  var entries = List<Entry>()
  for to in after.entries {
    from = starts.get(to.marcher.performer) else continue

    // A holder isn't rounded again, since a rank may have put them off the nearest mark.
    entries.push(
      if from == to.spot { to } else { halfway_entry(grid, to.marcher.performer, from, to.spot) }
    )
  }

  Page { set: after.set, entries }
}
