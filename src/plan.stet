// Decides which way to round each coordinate in a set, so that its even ranks stay even.
//
// A choice belongs to a coordinate and not to a marcher, and both sides of the field share it. So
// whatever is chosen, mirrored pairs stay mirrored, and rows and columns stay straight.
import ./direction { Direction }
import ./drill { Formation, Marcher }
import ./field { Axis, Point }
import ./rounding { Choice, Grid }

pub fn key_of(axis: Axis, coordinate: Int) -> Int {
  if axis == :across { coordinate.abs() } else { coordinate }
}

// The coordinate that a marcher is sent to.
fn mark_of(grid: Grid, axis: Axis, coordinate: Int, choice: Choice) -> Int {
  match axis {
    :across => grid.across(coordinate, choice).x(grid.field)
    :deep => grid.deep(coordinate, choice).y(grid.field)
  }
}

// Choices on one axis, by key. A key that's missing goes to the nearest mark.
type Choices = Map<Int, Choice>

fn choice_at(choices: Choices, key: Int) -> Choice { choices.get(key) else :nearest }

pub type Plan { across: Choices, deep: Choices }

// This rounds everything to the nearest mark.
pub fn Plan.new() -> Plan { Plan { across: Map(), deep: Map() } }

pub spec fn Plan.is_plain_at(self, axis: Axis, key: Int) -> Bool {
  choice_at(if axis == :across { @across } else { @deep }, key) == :nearest
}

pub spec fn has_even_rank_at(set: Formation, axis: Axis, key: Int) -> Bool {
  any rank in set.ranks {
    rank.is_even()
      and any member in rank.members { key_of(axis, member.position.along(axis)) == key }
  }
}

pub spec fn has_holder_at(before: [Marcher], set: Formation, axis: Axis, key: Int) -> Bool {
  any marcher in set.marchers {
    before.has(marcher) and key_of(axis, marcher.position.along(axis)) == key
  }
}

// Plans a set, where self is the plan for the set before it, which had the marchers in `before`.
pub fn Plan.next(self, grid: Grid, before: [Marcher], set: Formation) -> Plan {
  // Whoever holds their position keeps their direction.
  claim every marcher in set.marchers {
    if before.has(marcher) {
      result.direction(grid, marcher.position) == @direction(grid, marcher.position)
    }
  }

  // Only an even rank leads away from the nearest mark, and only a hold makes that last.
  claim every axis: Axis {
    every key: Int {
      result.is_plain_at(axis, key)
        or has_even_rank_at(set, axis, key)
        or (has_holder_at(before, set, axis, key) and not @is_plain_at(axis, key))
    }
  }

  earlier = Set.of(before)
  holders = set.marchers.filter(marcher => earlier.has(marcher))
  Plan {
    across: plan_axis(grid, :across, set, held_choices(@across, :across, holders)),
    deep: plan_axis(grid, :deep, set, held_choices(@deep, :deep, holders)),
  }
}

fn held_choices(choices: Choices, axis: Axis, holders: [Marcher]) -> Choices {
  claim every holder in holders {
    key = key_of(axis, holder.position.along(axis))
    result.get(key) == choice_at(choices, key)
  }

  claim every key, choice in result {
    choice == choice_at(choices, key)
      and any holder in holders { key_of(axis, holder.position.along(axis)) == key }
  }

  var held: Choices = Map()
  for holder in holders {
    key = key_of(axis, holder.position.along(axis))
    held[key] = choice_at(choices, key)
  }

  held
}

spec fn includes(choices: Choices, fixed: Choices) -> Bool {
  every key, choice in fixed { choices.get(key) == choice }
}

pub fn Plan.direction(self, grid: Grid, position: Point) -> Direction {
  Direction {
    across: grid.across(position.x, choice_at(@across, key_of(:across, position.x))),
    deep: grid.deep(position.y, choice_at(@deep, key_of(:deep, position.y))),
  }
}

// One rank on one axis, with every way to space it evenly, best first.
data Line { layouts: List<Choices>, size: Size }

fn Line.is_even_under(self, choices: Choices) -> Bool {
  @layouts.any(layout => layout.all((key, choice) => choice_at(choices, key) == choice))
}

fn first_clash(layout: Choices, fixed: Choices) -> Int? {
  for key, choice in layout {
    if fixed.has(key) and fixed.get(key) != choice { return key }
  }

  none
}

fn is_part_of(part: Choices, whole: Choices) -> Bool {
  part.all((key, choice) => whole.get(key) == choice)
}

fn overlaid(take below: Choices, above: Choices) -> Choices {
  claim every key: Int {
    result.get(key) == (above.get(key) else (old below).get(key))
  }

  for key, choice in above { below[key] = choice }
  below
}

// Ranks that share a coordinate may not all be possible. Those that plain rounding keeps even have
// priority, and then longer ones. A rank is only given up if it can't be had with those before it.
fn plan_axis(grid: Grid, axis: Axis, set: Formation, held: Choices) -> Choices {
  claim includes(result, held)
  claim every key, _ in result { held.has(key) or has_even_rank_at(set, axis, key) }

  var lines = List<Line>()
  for rank in set.ranks {
    invariant only_moves_ranks(lines, set, axis)

    coordinates = rank.members.map(member => member.position.along(axis))
    if rank.is_even() and can_become_uneven(coordinates) {
      lines.push(Line { layouts: even_layouts(grid, axis, coordinates), size: coordinates.size })
    }
  }

  lines.sort_by(line => (not line.is_even_under(Map()), -line.size))

  var choices = copy held, kept = List<Line>()
  for line in take lines {
    invariant only_moves_ranks(kept, set, axis)
    invariant every key, _ in choices { held.has(key) or has_even_rank_at(set, axis, key) }

    kept.push(line)
    var dead_ends = List<Choices>()
    match repaired(kept, choices, held, edit dead_ends) {
      :even(better) => choices = better
      :dead_end(_) => _ = kept.pop()
    }
  }

  choices
}

spec fn only_moves_ranks(lines: [Line], set: Formation, axis: Axis) -> Bool {
  every line in lines {
    every layout in line.layouts {
      every key, _ in layout { has_even_rank_at(set, axis, key) }
    }
  }
}

fn can_become_uneven(coordinates: [Int]) -> Bool {
  coordinates.size > 2 and coordinates.any(coordinate => coordinate != coordinates[0])
}

// A dead end is some choices that leave no way to make all the lines even, whatever the others are.
type Repair = even(Choices) | dead_end(Choices)

// Changes `choices` until all the lines are even, leaving `fixed` as it is, or returns the part of
// `fixed` that prevents it. It only visits lines that a change upsets, and takes the one with the
// fewest ways out first, so a dead end shows up before there's much to undo. Remembering dead ends
// saves it from searching one again for each layout of each line that has nothing to do with it.
fn repaired(
  lines: [Line],
  choices: Choices,
  fixed: Choices,
  edit dead_ends: List<Choices>,
) -> Repair {
  claim if includes(choices, fixed) and result is :even(found) { includes(found, fixed) }
  claim if result is :even(found) {
    every key, _ in found {
      choices.has(key) or any line in lines {
        any layout in line.layouts { layout.has(key) }
      }
    }
  }

  if dead_ends.last_where(known => is_part_of(known, fixed)) is some(known) {
    return :dead_end(known)
  }

  upset = lines.filter(line => not line.is_even_under(choices))
  line = upset.min_by(line => line.layouts.count(layout => first_clash(layout, fixed) is none))
    else return :even(choices)

  var blamed: Choices = Map()
  for layout in line.layouts {
    if first_clash(layout, fixed) is some(key) {
      blamed[key] = fixed[key]
      continue
    }

    tried = overlaid(copy choices, layout)
    match repaired(lines, tried, overlaid(copy fixed, layout), edit dead_ends) {
      :even(found) => return :even(found)
      :dead_end(cause) => for key, choice in cause {
        if fixed.has(key) { blamed[key] = choice }
      }
    }
  }

  dead_ends.push(blamed)
  :dead_end(blamed)
}

spec fn only_moves(layout: Choices, axis: Axis, coordinates: [Int]) -> Bool {
  every key, _ in layout {
    any coordinate in coordinates { key_of(axis, coordinate) == key }
  }
}

// The first two marks decide where the rest have to be. The best layout has the fewest marchers
// counting from their farther landmark, and then the least error.
fn even_layouts(grid: Grid, axis: Axis, coordinates: [Int]) -> List<Choices> {
  require coordinates.size >= 2

  claim every layout in result { only_moves(layout, axis, coordinates) }

  var layouts = List<Choices>()
  for first in Choice.all {
    for second in Choice.all {
      start = mark_of(grid, axis, coordinates[0], first)
      gap = mark_of(grid, axis, coordinates[1], second) - start
      if layout_from(grid, axis, coordinates, start, gap) is some(layout) {
        layouts.push_unique(layout)
      }
    }
  }

  layouts.sorted_by(layout => cost_of(grid, axis, coordinates, layout))
}

// This goes by the marchers and not by the layout's keys, since several of them can share a key.
fn cost_of(grid: Grid, axis: Axis, coordinates: [Int], layout: Choices) -> (Int, Int) {
  var far_landmarks = 0, error = 0
  for coordinate in coordinates {
    choice = choice_at(layout, key_of(axis, coordinate))
    if choice.is_far_landmark { far_landmarks += 1 }
    error += (mark_of(grid, axis, coordinate, choice) - coordinate).abs()
  }

  (far_landmarks, error)
}

// Where several choices reach a mark, this always takes the first. So two layouts that agree on a
// mark agree on its choice, and a choice has the nearest landmark whenever that reaches the mark.
fn layout_from(grid: Grid, axis: Axis, coordinates: [Int], start: Int, gap: Int) -> Choices? {
  claim if result is some(found) { only_moves(found, axis, coordinates) }

  var layout: Choices = Map()
  for at, coordinate in coordinates {
    choice = try Choice.all.first_where(
      choice => mark_of(grid, axis, coordinate, choice) == start + at * gap
    )

    // A rank that crosses midfield can have both halves of a mirrored pair.
    if layout.get_or_insert(key_of(axis, coordinate), choice) != choice { return none }
  }

  layout
}
