// Finds the marchers that an edition puts on one spot.
import ./edition { Entry, Page }
import ./field { Point, ticks }
import ./rounding { Fraction }

// Spots that are counted from different landmarks can miss each other by an inch, so it isn't
// enough to look for equal ones. These are nearer than two marks, on both axes.
fn is_one_spot(fraction: Fraction, a: Point, b: Point) -> Bool {
  claim result == (max((a.x - b.x).abs(), (a.y - b.y).abs()) < ticks(fraction.size))

  fraction.covers(a.x, b.x) and fraction.covers(a.y, b.y)
}

pub spec fn is_crowded(fraction: Fraction, page: Page) -> Bool {
  any i, a in page.entries {
    any j, b in page.entries { i != j and is_one_spot(fraction, a.spot, b.spot) }
  }
}

spec fn are_separate(groups: [List<Text>]) -> Bool {
  every i, group in groups {
    every j, other in groups {
      i == j or any performer in group { not other.has(performer) }
    }
  }
}

// Returns the performers at each spot that has more than one.
pub fn crowds(fraction: Fraction, page: Page) -> List<List<Text>> {
  claim every i, a in page.entries {
    every j, b in page.entries {
      if i != j and is_one_spot(fraction, a.spot, b.spot) {
        any crowd in result {
          crowd.has(a.marcher.performer) and crowd.has(b.marcher.performer)
        }
      }
    }
  }

  claim result.is_empty() == not is_crowded(fraction, page)
  claim every crowd in result {
    crowd.size > 1
      and any entry in page.entries { crowd == performers_at(fraction, page, entry.spot) }
  }

  // No crowd is reported again, whole or in part.
  claim are_separate(result)

  var found = List<List<Text>>()
  for entry in page.entries {
    crowd = performers_at(fraction, page, entry.spot)
    if crowd.size > 1 { found.push_unique(crowd) }
  }

  without_parts(found)
}

// Leaves out each group that's all within another.
fn without_parts(groups: [List<Text>]) -> List<List<Text>> {
  claim are_separate(result)
  claim every group in groups {
    any kept in result { is_within(group, kept) }
  }

  claim every kept in result { groups.has(kept) }

  var whole = List<List<Text>>()
  for group in groups {
    if whole.any(kept => is_within(group, kept)) { continue }
    whole.retain(kept => not is_within(kept, group))
    whole.push(group)
  }

  whole
}

fn is_within(group: [Text], other: [Text]) -> Bool { group.all(performer => other.has(performer)) }

fn performers_at(fraction: Fraction, page: Page, spot: Point) -> List<Text> {
  page.entries
    .filter(entry => is_one_spot(fraction, spot, entry.spot))
    .map(entry => entry.marcher.performer)
}
