fn rank_of(points: [Point]) -> Rank {
  Rank("r", List.filled_by(points.size, index => Member { index, position: points[index] }))
}

test "members are put in order along the rank" {
  file = rank_of([Point(8, 4), Point(8.001, 0), Point(8, 2)])
  expect file.members.map(member => member.index) == [1, 2, 0] and file.is_even()
}

test "a rank is even if its gaps match on both axes" {
  expect rank_of([Point(0, 0), Point(2.33, -1), Point(4.67, -2), Point(7, -3)]).is_even()
  expect rank_of([Point(0, 0)]).is_even()
  expect not rank_of([Point(0, 0), Point(2, 0), Point(4.03, 0)]).is_even()
  expect rank_of([Point(0, 0), Point(2, 0), Point(4.02, 0)]).is_even()
  expect not rank_of([Point(0, 0), Point(2, 0), Point(4.020001, 0)]).is_even()
  expect not rank_of([Point(0, 0), Point(2, 1), Point(4, 0)]).is_even()
}

expect unevenness([Point(0, 0), Point(2.25, 0), Point(4.75, 0), Point(7, 0)]) == ticks(0.25)
