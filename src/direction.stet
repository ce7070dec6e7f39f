// A marcher's direction: its words, and where on the field it leads.
import ./field { Field, Landmark, Point, Steps, ticks }
import ./legacy { Wording }

pub table Side | words: Str {
  one          | "Side 1"
  two          | "Side 2"
}

// `outside` is away from midfield, and is negative for steps inside the line.
pub data FromYardLine { yard_line: Int, outside: Steps }

pub type Across = midfield | side(Side, FromYardLine)

// `behind` is negative for steps in front of the landmark.
pub data Deep { landmark: Landmark, behind: Steps }

pub data Direction { across: Across, deep: Deep }

pub fn Across.x(self, field: Field) -> Int {
  :side(side, from) = self else return 0
  from_midfield = field.midfield_to(from.yard_line) + ticks(from.outside)
  if side == :one { -from_midfield } else { from_midfield }
}

pub fn Deep.y(self, field: Field) -> Int { field.y_of(@landmark) + ticks(@behind) }

// Where a marcher who follows the direction ends up.
pub fn Direction.spot(self, field: Field) -> Point {
  claim result.x % 2 == 0 and result.y % 2 == 0  // So the middle of two spots is exact.

  Point { x: @across.x(field), y: @deep.y(field) }
}

// Whether the two have the same distances from the same lines, on opposite sides.
pub fn Direction.mirrors(self, other: Direction) -> Bool {
  @deep == other.deep and match (@across, other.across) {
    (:midfield, :midfield) => true
    (:side(side, from), :side(other_side, other_from)) => side != other_side and from == other_from
    else => false
  }
}

// The words for a negative and a positive distance along one axis.
data Ways { negative: Str, positive: Str }

const across_ways = Ways { negative: "inside", positive: "outside" }
const deep_ways = Ways { negative: "in front of", positive: "behind" }

pub fn Direction.wording(self, field: Field) -> Wording {
  across = match @across {
    :midfield => midfield_words(field)
    :side(side, from) => {
      line = if from.yard_line == 0 { "goal line" } else { "{from.yard_line}" }
      "{side.words}: {distance_words(from.outside, across_ways)} the {line}"
    }
  }

  Wording { across, deep: "{distance_words(@deep.behind, deep_ways)} the {@deep.landmark.words}" }
}

fn midfield_words(field: Field) -> Text { "on the {field.midfield_line()}" }

fn distance_words(distance: Steps, ways: Ways) -> Text {
  if distance == 0 { return "on" }
  noun = if distance.abs() == 1 { "step" } else { "steps" }
  way = if distance < 0 { ways.negative } else { ways.positive }
  "{distance.abs().text().without_trailing_zeros()} {noun} {way}"
}

// Reads the words on an old sheet or a new one. Returns none if they name no place on this field.
pub fn Direction.read(wording: Wording, field: Field) -> Direction? {
  Direction { across: try read_across(wording.across, field), deep: try read_deep(wording.deep) }
}

fn read_across(words: Str, field: Field) -> Across? {
  if words == midfield_words(field) { return :midfield }
  (side_words, some(rest)) = words.cut_text(": ") else return none
  side = try Side.all.first_where(side => side.words == side_words)
  (distance, some(line)) = rest.cut_text(" the ") else return none
  yard_line = if line == "goal line" { 0 } else { try line.to_int() }
  if not field.has_yard_line(yard_line) { return none }
  :side(side, FromYardLine { yard_line, outside: try read_distance(distance, across_ways) })
}

fn read_deep(words: Str) -> Deep? {
  (distance, some(name)) = words.cut_text(" the ") else return none
  landmark = try Landmark.all.first_where(landmark => landmark.words == name)
  Deep { landmark, behind: try read_distance(distance, deep_ways) }
}

// A direction that's longer than this is nonsense, and could overflow a length.
const max_distance: Steps = 1_000_000

fn read_distance(words: Str, ways: Ways) -> Steps? {
  if words == "on" { return 0 }
  (number, some(rest)) = words.cut(' ') else return none
  (noun, some(way)) = rest.cut(' ') else return none
  distance = try Steps.read(number)
  if noun is not "step" | "steps" or not (0 < distance <= max_distance) { return none }
  if way == ways.positive { distance } else if way == ways.negative { -distance } else { none }
}
