// Measures how far an edition's read-back spots stray from the drill.
import ./crowding { crowds }
import ./direction { Direction }
import ./drill { Drill }
import ./edition { Entry, Page }
import ./field { Axis, Point }
import ./rank { Rank, unevenness }
import ./rounding { Fraction }

pub data Errors { worst: Int, mean: Int }  // In ticks.

pub data Tally { count: Int = 0, out_of: Int = 0 }

fn Tally.add(edit self, is_counted: Bool) {
  @out_of += 1
  if is_counted { @count += 1 }
}

pub Tally is Shown {
  fn text(self) -> Text { "{@count} of {@out_of}" }
}

pub data Distortion {
  across: Errors,
  deep: Errors,
  wrong_directions: Tally,
  split_pairs: Tally,
  uneven_ranks: Tally,  // Out of those that are even in the drill.
  crowded_spots: Int,
}

// `pages` is an edition of the drill, which has at least one position.
pub fn Distortion.of(fraction: Fraction, drill: Drill, pages: [Page]) -> Distortion {
  var wrong_directions = Tally {}, split_pairs = Tally {}, uneven_ranks = Tally {}
  for at, page in pages {
    for entry in page.entries { wrong_directions.add(entry.is_wrong(fraction)) }
    for (one, two) in mirrored_pairs(page.entries) { split_pairs.add(not one.mirrors(two)) }
    for rank in drill.sets[at].ranks {
      if rank.is_even() { uneven_ranks.add(unevenness_on(page, rank) > 0) }
    }
  }

  Distortion {
    across: errors_along(:across, pages),
    deep: errors_along(:deep, pages),
    wrong_directions,
    split_pairs,
    uneven_ranks,
    crowded_spots: pages.sum(page => crowds(fraction, page).size),
  }
}

// From where the sheets send one of a rank's members, to where they send the next.
spec fn gap_before(page: Page, rank: Rank, at: Int) -> (Int, Int) {
  from = page.entries[rank.members[at - 1].index].spot
  to = page.entries[rank.members[at].index].spot
  (to.x - from.x, to.y - from.y)
}

pub fn unevenness_on(page: Page, rank: Rank) -> Int {
  claim result >= 0
  claim (result == 0)
    == every at in 2..rank.members.size { gap_before(page, rank, at) == gap_before(page, rank, 1) }

  unevenness(rank.members.map(member => page.entries[member.index].spot))
}

fn errors_along(axis: Axis, pages: [Page]) -> Errors {
  errors = pages.flat_map(page => page.entries.map(entry => entry.error(axis)))
  worst = errors.max() else panic("a drill has a position")
  Errors { worst, mean: errors.sum() / errors.size }
}

fn mirrored(point: Point) -> Point { Point { x: -point.x, y: point.y } }

// The directions for each mirrored pair of positions: side 1's, and then side 2's.
fn mirrored_pairs(entries: [Entry]) -> List<(Direction, Direction)> {
  directions = Map.of(entries, entry => (entry.marcher.position, entry.direction))
  directions.filter_map((position, direction) => {
    if position.x < 0 { (direction, try directions.get(mirrored(position))) } else { none }
  })
}
