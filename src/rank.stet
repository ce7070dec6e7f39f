// A rank is a named line of marchers in one set. It may run across, front to back or diagonally.
import ./field { Point, Steps, ticks }

pub data Member { index: Size, position: Point }  // The index is among the set's marchers.

// The members are in order from one end to the other.
pub data Rank { name: Text, members: List<Member> }

pub fn Rank.new(name: Str, members: [Member]) -> Rank {
  // Sorting along the longer axis keeps a slight wobble on the other from mixing up the order.
  is_wide = spread(members.map(member => member.position.x))
    >= spread(members.map(member => member.position.y))
  Rank {
    name,
    members: members.sorted_by(member => if is_wide {
      member.position.x
    } else {
      member.position.y
    }),
  }
}

// A drill that's written to two decimal places has gaps that differ by up to this much.
const drill_slack: Steps = 0.02

// Whether the drill means the rank to be straight and evenly spaced.
pub fn Rank.is_even(self) -> Bool { @unevenness() <= ticks(drill_slack) }

pub fn Rank.unevenness(self) -> Int { unevenness(@members.map(member => member.position)) }

// How much the largest gap between neighbors exceeds the smallest, on the axis where that's worse.
pub fn unevenness(points: [Point]) -> Int {
  claim result >= 0
  claim (result == 0) == every at in 2..points.size {
    points[at].x - points[at - 1].x == points[1].x - points[0].x
      and points[at].y - points[at - 1].y == points[1].y - points[0].y
  }

  max(spread(gaps(points.map(point => point.x))), spread(gaps(points.map(point => point.y))))
}

fn gaps(values: [Int]) -> List<Int> {
  List.filled_by(max(values.size - 1, 0), at => values[at + 1] - values[at])
}

fn spread(values: [Int]) -> Int {
  if values.min() is some(low) and values.max() is some(high) { high - low } else { 0 }
}
