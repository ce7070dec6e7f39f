import random
import ./drill { Drill }
import ./field { Steps }
import ./helpers { grid_of }
import ./legacy { Level }
import ./rank { unevenness }
import ./rank_model { Model, has_equal_gaps }

// Each row is "x,y,ranks", and gets a performer of its own.
fn set_of(rows: [Text]) -> Formation {
  lines = List.filled_by(rows.size, at => "1,P{at},{rows[at]}")
  Drill.read("set,performer,x,y,rank\n{lines.join("\n")}").sets[0]
}

// Each item is a rank's name and its members' x. Every rank gets a row of the field to itself.
fn ranks_across(ranks: [(Str, List<Steps>)]) -> Formation {
  var rows = List<Text>()
  for at, (name, xs) in ranks {
    for x in xs { rows.push("{x},{2 * at},{name}") }
  }

  set_of(rows)
}

fn spots(grid: Grid, set: Formation) -> List<Point> {
  plan = Plan().next(grid, [], set)
  set.marchers.map(marcher => plan.direction(grid, marcher.position).spot(grid.field))
}

// Where each marcher is sent from side to side, when rounding to whole steps.
fn xs_for_ranks(ranks: [(Str, List<Steps>)]) -> List<Int> {
  spots(grid_of(:college, 1), ranks_across(ranks)).map(spot => spot.x / field.ticks_per_step)
}

test "a rank that plain rounding would break stays even, with the least error" {
  expect xs_for_ranks([("", [1.3, 3.4, 5.5, 7.6])]) == [1, 3, 6, 8]
  expect xs_for_ranks([("a", [1.3, 3.4, 5.5, 7.6])]) == [1, 3, 5, 7]
  expect xs_for_ranks([("a", [1.4, 3.5, 5.6, 7.7])]) == [2, 4, 6, 8]
}

test "a mirrored partner outside the rank moves with it" {
  expect xs_for_ranks([("a", [1.4, 3.5, 5.6, 7.7]), ("", [-1.4])]) == [2, 4, 6, 8, -2]
}

test "a rank is left alone if it isn't even, or can't be" {
  expect xs_for_ranks([("arc", [1.3, 3.4, 5.6])]) == [1, 3, 6]
  expect xs_for_ranks([("a", [0, 2.5, 5, 7.5])]) == [0, 3, 5, 8]
}

test "a rank across midfield isn't evened at the cost of its symmetry" {
  // -4, -1, 2, 5 would be even.
  expect xs_for_ranks([("a", [-4.2, -1.4, 1.4, 4.2])]) == [-4, -1, 1, 4]
  expect xs_for_ranks([("a", [-4.8, -2.4, 0, 2.4, 4.8])]) == [-4, -2, 0, 2, 4]
}

test "an earlier rank changes its layout to make room for a later one" {
  expect xs_for_ranks([("a", [0.1, 2.2, 4.3, 6.4]), ("b", [6.4, 8.2, 10])])
    == [0, 2, 4, 6, 6, 8, 10]
  expect xs_for_ranks([("a", [0.1, 2.2, 4.3, 6.4]), ("b", [6.4, 7.7, 9, 10.3, 11.6])])
    == [1, 3, 5, 7, 7, 8, 9, 10, 11]
}

test "a rank that plain rounding keeps isn't given up for a longer one" {
  expect xs_for_ranks([("long", [6.4, 7.7, 9, 10.3, 11.6]), ("short", [0, 3.2, 6.4])])
    == [6, 8, 9, 10, 12, 0, 3, 6]
}

test "of two ranks that can't both be even, the longer is kept, or else the first" {
  // Plain rounding breaks all three. The first needs 6.4 to go to 7, and the others need 6.
  up: List<Steps> = [6.4, 7.7, 9, 10.3, 11.6]
  down: List<Steps> = [6.4, 8.1, 9.8, 11.5, 13.2]
  longer: List<Steps> = [6.4, 8.2, 10, 11.8, 13.6, 15.4]
  expect xs_for_ranks([("a", up), ("b", longer)]) == [6, 8, 9, 10, 12, 6, 8, 10, 12, 14, 16]
  expect xs_for_ranks([("a", up), ("b", down)]) == [7, 8, 9, 10, 11, 7, 8, 10, 12, 13]
  expect xs_for_ranks([("b", down), ("a", up)]) == [6, 8, 10, 12, 14, 6, 8, 9, 10, 12]
}

// Each marcher's words from front to back, at a quarter step. The rows are as for `set_of`.
fn deep_words(level: Level, rows: [Text]) -> List<Text> {
  grid = grid_of(level, 0.25)
  set = set_of(rows)
  plan = Plan().next(grid, [], set)
  set.marchers.map(marcher => plan.direction(grid, marcher.position).wording(grid.field).deep)
}

// The same, for one rank at these depths on a high-school field.
fn depths(ys: [Steps]) -> List<Text> {
  deep_words(:high_school, List.filled_by(ys.size, at => "{2 * at},{ys[at]},r"))
}

test "a file counts from one landmark where two would make it uneven" {
  expect deep_words(:high_school, ["0,10,f", "0,12,f", "0,14,f", "0,16,f", "4,16,", "4,18,"]) == [
    "10 steps behind the front sideline",
    "12 steps behind the front sideline",
    "14 steps behind the front sideline",
    "16 steps behind the front sideline",
    "16 steps behind the front sideline",
    "10.5 steps in front of the front hash",
  ]
}

test "a marcher who stands exactly on a hash is told so, though it leaves their file uneven" {
  // A college field's front hash is at 32, and its back hash at 53.333.
  expect deep_words(:college, ["0,32,f", "0,44,f", "0,56,f"]) == [
    "on the front hash",
    "9.25 steps in front of the back hash",
    "2.75 steps behind the back hash",
  ]
}

test "a rank counts from the landmark that most of it is nearest, even if the other is more exact" {
  expect depths([14, 16, 18]) == [
    "14.5 steps in front of the front hash",
    "12.5 steps in front of the front hash",
    "10.5 steps in front of the front hash",
  ]
}

test "the limit on a longer count goes by the drill's position, and not by its mark" {
  // Halfway from the sideline to the hash is 14.2222..., so the limits are 4 steps to each side.
  (ys, end, words): (List<Steps>, Int, Str) = each(
    ([10.222223, 15.222223, 20.222223], 0, "18.25 steps in front of the front hash"),
    ([10.222222, 15.222222, 20.222222], 0, "10.25 steps behind the front sideline"),
    ([8.222222, 13.222222, 18.222222], 2, "18.25 steps behind the front sideline"),
    ([8.222223, 13.222223, 18.222223], 2, "10.25 steps in front of the front hash"),
  )

  expect depths(ys)[end] == words
}

test "marchers at one depth each count toward the choice of a landmark" {
  // Halfway from the sideline to the hash is 14.222.
  expect depths([14.22, 14.23, 14.23, 14.23]).all(words => words.ends_with("front hash"))
  expect depths([14.22, 14.22, 14.22, 14.23]).all(words => words.ends_with("front sideline"))
}

test "a lone rank has the fewest marchers on their farther landmark, and then the least error" {
  level = each(Level.all)
  fraction: Steps = each(1, 0.25, 0.1)
  axis = each(Axis.all)
  grid = grid_of(level, fraction)
  model = Model(axis, level, fraction)
  var rng = random.new(1), evened = 0
  for _ in 0..300 {
    // In thousandths of a step. It's near midfield or halfway between two landmarks, and wobbles.
    line = rng.below(3)
    halfway = (model.landmarks[line] + model.landmarks[line + 1]) / 2 / 9000
    gap = if rng.below(3) == 0 { 0 } else { rng.below(2500) }
    start = (if axis == :deep { halfway } else { 500 * rng.below(2) }) - rng.below(4 * gap + 10)
    var rows = List<Text>()
    for at in 0..3 + rng.below(4) {
      steps = Steps.units((start + at * gap + 10 * rng.below(2)) * 1000)
      rows.push(if axis == :across { "{steps},{3 * at},r" } else { "{3 * at},{steps},r" })
    }

    set = set_of(rows)
    rank = set.marchers.map(marcher => marcher.position.along(axis))
    least = model.least_cost(rank) else continue
    marks = spots(grid, set).map(spot => spot.along(axis))
    expect has_equal_gaps(marks)
    expect model.cost(rank, Map.of_pairs(List.filled_by(rank.size, at => (rank[at], marks[at]))))
      == least
    evened += 1
  }

  expect evened >= 100
}

// A rank of three, by the depth of its middle and its gap. Each gets a part of the field to itself.
fn trios(depths: [(Steps, Steps)]) -> Formation {
  var rows = List<Text>()
  for at, (middle, gap) in depths {
    for place in -1..=1 { rows.push("{4 * at + place},{middle + gap * place},{at}") }
  }

  set_of(rows)
}

fn even_ranks(grid: Grid, set: Formation) -> List<Bool> {
  sent_to = spots(grid, set)
  set.ranks.map(rank => unevenness(rank.members.map(member => sent_to[member.index])) == 0)
}

test "a row of forty trios that each lean a little further is planned in a moment" {
  // The last is best with the shared depth counted from the hash. Most of the forty have two ways
  // to follow it, and only the two after them, which reach the sideline, show that it's a dead end.
  leaning =
    List.filled_by(40, at => (Steps.units(12_200_000), Steps.units(1_010_000 + 20_000 * at)))
  conflicting: List<(Steps, Steps)> = [(12.2, 1.85), (5.35, 5), (26.2, 14)]
  expect even_ranks(grid_of(:high_school, 0.25), trios(leaning + conflicting))
    .all(is_even => is_even)
}

test "a file through a hash or sideline is as even as a full search can make it" {
  // These are all the landmarks that a drill can put someone exactly on.
  (level, line): (Level, Steps) =
    each((:high_school, 0), (:college, 0), (:college, 32), (:pro, 0), (:pro, 47.6))
  fraction: Steps = each(1, 0.25, 0.1)
  grid = grid_of(level, fraction)
  model = Model(:deep, level, fraction)
  for fifths in 1..=250 {
    gap = Steps.units(fifths * 200_000)
    for place in -1..=1 {
      set = trios([(line + gap * place, gap)])
      file = set.marchers.map(marcher => marcher.position.y)
      marks = spots(grid, set).map(spot => spot.y)
      cost = model.cost(file, Map.of_pairs(List.filled_by(3, at => (file[at], marks[at]))))
      expect model.least_cost(file) == if has_equal_gaps(marks) { cost } else { none }
    }
  }
}

// Trios in front of a high-school hash, each of which shares its middle or an end with an earlier
// one. So they form stars and chains, along which a change of landmark has to spread. The last
// two reach past the hash and the sideline, and pull that change both ways. If `all_may_switch`,
// the rest are near enough to the hash to count from it, so nothing stops the change early.
fn linked_trios(
  edit rng: random.Rng,
  count: Int,
  fraction: Steps,
  all_may_switch: Bool,
) -> Formation {
  // In thousandths of a step.
  mark = fraction.units / 1000
  reach = 1 + rng.below(count)
  shallowest = if all_may_switch { 10_250 } else { 0 }
  start = if all_may_switch { 11_500 + rng.below(1000) } else { 9500 + rng.below(3000) }
  var trios_so_far = List<(Int, Int)>(), depths: List<Int> = [start]
  while trios_so_far.size < count {
    link = depths[depths.size - 1 - rng.below(min(reach, depths.size))]
    gap = 100 + rng.below(4000)
    middle = link + gap * (rng.below(3) - 1)
    trio: List<Int> = [middle - gap, middle, middle + gap]

    // Keep those that plain rounding leaves even, and that have two ways to count from the hash.
    from_sideline = trio.map(depth => (depth + mark / 2) / mark)
    from_hash = trio.map(depth => (depth - 28_444).floor_div(mark))
    if trio[0] > shallowest
        and trio[2] < 14_000
        and has_equal_gaps(from_sideline)
        and not has_equal_gaps(from_hash) {
      trios_so_far.push((middle, gap))
      for depth in trio { depths.push_unique(depth) }
    }
  }

  last = depths[depths.size - 1]
  trios_so_far.push((last - 8000, 8000))
  trios_so_far.push((depths[0] + 10_000, 10_000))
  trios(trios_so_far.map(((middle, gap)) => (Steps.units(middle * 1000), Steps.units(gap * 1000))))
}

test "a few linked trios come out as a full search says" {
  fraction: Steps = each(1, 0.25, 0.1)
  all_may_switch = each(false, true)
  var rng = random.new(u64(fraction.units))
  for _ in 0..100 {
    set = linked_trios(edit rng, 2 + rng.below(7), fraction, all_may_switch)
    ranks = set.ranks.map(rank => rank.members.map(member => member.position.y))
    expect even_ranks(grid_of(:high_school, fraction), set)
      == Model(:deep, :high_school, fraction).evened(ranks, Map())
  }
}

test "a whole band of linked trios is planned in a moment, and no even one is spoiled" {
  fraction: Steps = each(1, 0.25, 0.1)
  all_may_switch = each(false, true)
  var rng = random.new(u64(fraction.units))
  for _ in 0..100 {
    set = linked_trios(edit rng, 150, fraction, all_may_switch)
    expect even_ranks(grid_of(:high_school, fraction), set)[..150].all(is_even => is_even)
  }
}

// These are tenths of a step, and are few enough that ranks often share a coordinate.
type Start = Int where 0 <= it <= 30
type Gap = Int where 1 <= it <= 12
type Count = Int where 3 <= it <= 5
type Run = (Start, Gap, Count)

test "ranks all come out even exactly when a full search says that they can" (
  is_across: Bool,
  a: Run,
  b: Run,
  c: Run?,
) {
  var runs: List<Run> = [a, b], rows = List<Text>()
  if c is some(third) { runs.push(third) }
  for name, (start, gap, count) in runs {
    for at in 0..count {
      // The runs straddle midfield, or the point halfway between the sideline and the hash.
      steps = Steps.units((start + at * gap) * 100_000)
      rows.push(if is_across { "{steps - 2},0,{name}" } else { "0,{steps + 12},{name}" })
    }
  }

  set = set_of(rows)
  sent_to = spots(grid_of(:high_school, 1), set)
  coordinates = set.ranks.map(rank => {
    rank.members.map(member => if is_across { member.position.x } else { member.position.y })
  })

  expect set.ranks.all(rank => unevenness(rank.members.map(member => sent_to[member.index])) == 0)
    == Model(if is_across { :across } else { :deep }, :high_school, 1)
      .can_all_be_even(coordinates, Map())
}
