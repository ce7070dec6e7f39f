// An edition is every direction in a drill, as one converter words it and as it reads back.
import ./direction { Direction }
import ./drill { Drill, Formation, Marcher }
import ./field { Axis, Point, ticks }
import ./legacy { Wording }
import ./plan { Plan, has_even_rank_at, has_holder_at, key_of }
import ./rounding {
  Fraction, Grid, has_no_landmark_between, is_multiple, is_nearest_across, is_nearest_deep,
  is_nearest_yard_line, is_short_count,
}

// `direction` is what the words were read as, and `spot` is where that leads.
pub data Entry { marcher: Marcher, wording: Wording, direction: Direction, spot: Point }

pub fn Entry.words(self, axis: Axis) -> Str {
  if axis == :across { @wording.across } else { @wording.deep }
}

// How far the words leave the marcher from their position, in ticks.
pub fn Entry.error(self, axis: Axis) -> Int {
  (@spot.along(axis) - @marcher.position.along(axis)).abs()
}

pub fn Entry.is_wrong(self, fraction: Fraction) -> Bool {
  claim result == (max(@error(:across), @error(:deep)) >= ticks(fraction.size))

  Axis.all.any(axis => not fraction.covers(@spot.along(axis), @marcher.position.along(axis)))
}

// One set's entries, in the order of its marchers.
pub data Page { set: Text, entries: List<Entry> }

// There's a page for each of the drill's sets, with an entry for each of its marchers, in order.
pub spec fn is_edition_of(drill: Drill, pages: [Page]) -> Bool {
  pages.size == drill.sets.size and every at, page in pages {
    page.set == drill.sets[at].name
      and page.entries.map(entry => entry.marcher) == drill.sets[at].marchers
  }
}

pub fn new_edition(grid: Grid, drill: Drill) -> List<Page> {
  claim is_edition_of(drill, result)
  claim every page in result { is_accurate(grid, page) and is_symmetric(page) }
  claim every page in result { rounds_alike(page) }
  claim every page in result {
    counts_from_nearby(grid, page) and is_on_marks(grid.fraction, page)
  }

  claim every page in result {
    every entry in page.entries {
      Direction.read(entry.wording, grid.field) == entry.direction
        and entry.direction.spot(grid.field) == entry.spot
    }
  }

  claim every at in 1..result.size { keeps_holds(result[at - 1], result[at]) }

  claim every at, page in result { is_nearest_outside_ranks(grid, drill.sets, at, page) }

  var pages = List<Page>(), plan = Plan()
  for at, set in drill.sets {
    invariant pages.size == at  // So the last page is that of the set before.
    invariant every done in 1..at { keeps_holds(pages[done - 1], pages[done]) }
    invariant every done, page in pages { is_nearest_outside_ranks(grid, drill.sets, done, page) }
    invariant every axis: Axis {
      every key: Int {
        plan.is_plain_at(axis, key) or involves_rank(drill.sets, at - 1, axis, key)
      }
    }

    invariant if at > 0 {
      follows(grid, drill.sets[at - 1].marchers, plan, pages[at - 1])
    }

    before: [Marcher] = if at == 0 { [] } else { drill.sets[at - 1].marchers }
    spec earlier_plan = plan
    plan = plan.next(grid, before, set)
    prove every axis: Axis {
      every key: Int {
        plan.is_plain_at(axis, key) or involves_rank(drill.sets, at, axis, key)
      }
    }

    page = new_page(grid, set, plan)
    prove is_nearest_outside_ranks(grid, drill.sets, at, page)

    prove if at > 0 { keeps_holds(pages[at - 1], page) } by {
      holders_stay(grid, before, earlier_plan, pages[at - 1], set, plan, page)
    }

    pages.push(page)
  }

  pages
}

spec fn follows(grid: Grid, marchers: [Marcher], plan: Plan, page: Page) -> Bool {
  every entry in page.entries {
    marchers.has(entry.marcher) and entry.direction == plan.direction(grid, entry.marcher.position)
  }
}

// A holder was in the set before, where the earlier plan gave them the same direction.
proof fn holders_stay(
  grid: Grid,
  before: [Marcher],
  earlier_plan: Plan,
  earlier_page: Page,
  set: Formation,
  plan: Plan,
  page: Page,
) {
  require follows(grid, before, earlier_plan, earlier_page), follows(grid, set.marchers, plan, page)
  require every marcher in set.marchers {
    if before.has(marcher) {
      plan.direction(grid, marcher.position) == earlier_plan.direction(grid, marcher.position)
    }
  }

  claim keeps_holds(earlier_page, page)
}

fn new_page(grid: Grid, set: Formation, plan: Plan) -> Page {
  claim result.set == set.name and result.entries.map(entry => entry.marcher) == set.marchers
  claim is_accurate(grid, result) and is_symmetric(result) and counts_from_nearby(grid, result)
  claim is_on_marks(grid.fraction, result) and rounds_alike(result)
  claim follows(grid, set.marchers, plan, result)
  claim every entry in result.entries {
    position = entry.marcher.position
    (not plan.is_plain_at(:across, key_of(:across, position.x))
        or is_nearest_across(grid, entry.direction.across, position.x))
      and (not plan.is_plain_at(:deep, key_of(:deep, position.y))
        or is_nearest_deep(grid, entry.direction.deep, position.y))
  }

  Page { set: set.name, entries: set.marchers.map(marcher => new_entry(grid, marcher, plan)) }
}

fn new_entry(grid: Grid, marcher: Marcher, plan: Plan) -> Entry {
  claim Direction.read(result.wording, grid.field) == result.direction

  direction = plan.direction(grid, marcher.position)
  wording = direction.wording(grid.field)
  if Direction.read(wording, grid.field) != direction {
    panic("a direction's words don't read back")
  }

  Entry { marcher, wording, direction, spot: direction.spot(grid.field) }
}

// Goes to the nearest mark from the nearest lines, whatever ranks there are.
pub fn nearest_entry(grid: Grid, marcher: Marcher) -> Entry {
  claim result.marcher == marcher and is_nearest_entry(grid, result)

  new_entry(grid, marcher, Plan())
}

pub spec fn is_nearest_entry(grid: Grid, entry: Entry) -> Bool {
  Point { x, y } = entry.marcher.position
  Direction.read(entry.wording, grid.field) == entry.direction
    and entry.direction.spot(grid.field) == entry.spot
    and 2 * max((entry.spot.x - x).abs(), (entry.spot.y - y).abs()) <= ticks(grid.fraction.size)
    and is_nearest_across(grid, entry.direction.across, x)
    and is_nearest_deep(grid, entry.direction.deep, y)
    and is_multiple(entry.direction.deep.behind, grid.fraction)
    and if entry.direction.across is :side(_, from) {
      is_nearest_yard_line(grid.field, from.yard_line, x)
        and is_multiple(from.outside, grid.fraction)
    }
}

spec fn is_accurate(grid: Grid, page: Page) -> Bool {
  every entry in page.entries {
    (entry.spot.x - entry.marcher.position.x).abs() < ticks(grid.fraction.size)
      and (entry.spot.y - entry.marcher.position.y).abs() < ticks(grid.fraction.size)
  }
}

spec fn counts_from_nearby(grid: Grid, page: Page) -> Bool {
  every entry in page.entries {
    has_no_landmark_between(grid.field, entry.direction.deep.landmark, entry.marcher.position.y)
      and is_short_count(grid.field, entry.direction.deep.landmark, entry.marcher.position.y)
      and if entry.direction.across is :side(_, from) {
        is_nearest_yard_line(grid.field, from.yard_line, entry.marcher.position.x)
      }
  }
}

spec fn is_on_marks(fraction: Fraction, page: Page) -> Bool {
  every entry in page.entries {
    is_multiple(entry.direction.deep.behind, fraction)
      and if entry.direction.across is :side(_, from) { is_multiple(from.outside, fraction) }
  }
}

// In set `at`, an even rank has a member at this distance from midfield or at this depth, or
// someone has been holding there ever since one did.
spec fn involves_rank(sets: [Formation], at: Int, axis: Axis, key: Int) -> Bool {
  if not (0 <= at < sets.size) { return false }
  if has_even_rank_at(sets[at], axis, key) { return true }
  at > 0
    and has_holder_at(sets[at - 1].marchers, sets[at], axis, key)
    and involves_rank(sets, at - 1, axis, key)
}

spec fn is_nearest_outside_ranks(grid: Grid, sets: [Formation], at: Int, page: Page) -> Bool {
  every entry in page.entries {
    Point { x, y } = entry.marcher.position
    (involves_rank(sets, at, :across, x.abs())
        or is_nearest_across(grid, entry.direction.across, x))
      and (involves_rank(sets, at, :deep, y) or is_nearest_deep(grid, entry.direction.deep, y))
  }
}

spec fn is_symmetric(page: Page) -> Bool {
  every a in page.entries {
    every b in page.entries {
      if a.marcher.position.x == -b.marcher.position.x
          and a.marcher.position.y == b.marcher.position.y {
        a.direction.mirrors(b.direction) and a.spot.x == -b.spot.x and a.spot.y == b.spot.y
      }
    }
  }
}

// Rows and columns stay straight, whether or not they're named as ranks.
spec fn rounds_alike(page: Page) -> Bool {
  every a in page.entries {
    every b in page.entries {
      (a.marcher.position.x.abs() != b.marcher.position.x.abs() or a.spot.x.abs() == b.spot.x.abs())
        and (a.marcher.position.x != b.marcher.position.x
          or a.direction.across == b.direction.across)
        and (a.marcher.position.y != b.marcher.position.y or a.direction.deep == b.direction.deep)
    }
  }
}

spec fn keeps_holds(before: Page, after: Page) -> Bool {
  every a in before.entries {
    every b in after.entries {
      if a.marcher == b.marcher { a.direction == b.direction }
    }
  }
}
