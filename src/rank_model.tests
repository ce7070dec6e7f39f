// A slow model of how ranks are evened on one axis, written from NOTES.md. It has its own field and
// tries every mark, so it shares nothing with the planner or the rounding. Lengths are in ticks.
import ./field { Axis, Steps }
import ./legacy { Level }

pub data Model { axis: Axis, spacing: Int, landmarks: List<Int> }

pub fn Model.new(axis: Axis, level: Level, fraction: Steps) -> Model {
  hash = match level {
    :high_school => 640
    :college => 720
    :pro => 849
  }

  inches: List<Int> = [0, hash, 1920 - hash, 1920]
  Model { axis, spacing: fraction.units * 18, landmarks: inches.map(inch => inch * 800_000) }
}

// The lines that a coordinate can count from, nearest first. They cross no other, and are at most 8
// steps farther than the nearest. Yard lines are whole steps apart, so their marks are midfield's.
fn Model.lines_for(self, coordinate: Int) -> List<Int> {
  if @axis == :across { return [0] }
  lines = @landmarks.filter(line => {
    not @landmarks.any(other => min(line, coordinate) < other < max(line, coordinate))
  })

  by_distance = lines.sorted_by(line => (line - coordinate).abs())
  shortest = (by_distance[0] - coordinate).abs()
  by_distance.filter(line => (line - coordinate).abs() - shortest <= 8 * 18_000_000)
}

fn Model.marks_from(self, line: Int, coordinate: Int) -> List<Int> {
  count = (coordinate - line) / @spacing
  List
    .filled_by(5, at => line + (count + at - 2) * @spacing)
    .filter(mark => (mark - coordinate).abs() < @spacing)
}

// Where plain rounding sends a coordinate. A tie goes outward or back.
fn Model.nearest_mark(self, coordinate: Int) -> Int {
  marks = @marks_from(@lines_for(coordinate)[0], coordinate)
  marks.min_by(
    mark => ((mark - coordinate).abs(), if @axis == :across { -mark.abs() } else { -mark })
  ) else panic("a mark is in reach")
}

// The mark that each coordinate is sent to.
pub type Marks = Map<Int, Int>

// Sends a coordinate to a mark, and its mirror image with it.
pub fn Model.send(self, edit marks: Marks, coordinate: Int, mark: Int) {
  marks[coordinate] = mark
  if @axis == :across { marks[-coordinate] = -mark }
}

pub fn has_equal_gaps(marks: [Int]) -> Bool {
  for at in 2..marks.size {
    if marks[at] - marks[at - 1] != marks[1] - marks[0] { return false }
  }

  true
}

// Every way to add to `chosen` that makes the rank even.
fn Model.even_ways(self, rank: [Int], chosen: Marks) -> List<Marks> {
  next = rank.find_where(coordinate => not chosen.has(coordinate)) else rank.size
  if not has_equal_gaps(rank[..next].map(coordinate => chosen[coordinate])) { return [] }
  coordinate = rank.get(next) else return [copy chosen]
  marks = Set.of(@lines_for(coordinate).flat_map(line => @marks_from(line, coordinate)))
  marks.keys().flat_map(mark => {
    var more = copy chosen
    @send(edit more, coordinate, mark)
    @even_ways(rank, more)
  })
}

pub fn Model.can_all_be_even(self, ranks: [List<Int>], chosen: Marks) -> Bool {
  rank = ranks.first() else return true
  @even_ways(rank, chosen).any(more => @can_all_be_even(ranks[1..], more))
}

// Whether each rank ends up even, when the marks in `held` can't change.
pub fn Model.evened(self, ranks: [List<Int>], held: Marks) -> List<Bool> {
  by_priority = List.filled_by(ranks.size, at => at).sorted_by(at => {
    is_plainly_even = has_equal_gaps(ranks[at].map(coordinate => @nearest_mark(coordinate)))
    (not is_plainly_even, -ranks[at].size, at)
  })

  var kept = List<List<Int>>(), is_even = List.filled(ranks.size, false)
  for at in by_priority {
    is_even[at] = @can_all_be_even(kept + [ranks[at]], held)
    if is_even[at] { kept.push(ranks[at]) }
  }

  is_even
}

// How many of a rank's members have a mark that's only reached from their farther landmark, and the
// sum of their errors. Less is better.
pub fn Model.cost(self, rank: [Int], marks: Marks) -> (Int, Int) {
  far = rank.count(coordinate => {
    not @marks_from(@lines_for(coordinate)[0], coordinate).has(marks[coordinate])
  })

  (far, rank.sum(coordinate => (marks[coordinate] - coordinate).abs()))
}

// Returns none if the rank can't be even.
pub fn Model.least_cost(self, rank: [Int]) -> (Int, Int)? {
  @even_ways(rank, Map()).map(marks => @cost(rank, marks)).min()
}
