// How many counts it takes to get from one set to another.

pub type Counts = Int where 0 <= it <= 9999, "must be from 0 to 9999"

// Sets go by their place in the show, from 0. A set's counts are those taken to reach it from the
// one before, so the first set's aren't used.
pub type Timing { pub readonly counts: List<Counts>, totals: List<Int> }
  claim every at in 1..@counts.size { @counts[at] >= 1 }

  // With running totals, a move across many sets takes no longer to count than any other.
  claim @totals.size == @counts.size
    and every at, total in @totals { total == @counts[..at + 1].sum() }

pub data NoCounts { set: Text }

pub NoCounts is Shown {
  fn text(self) -> Text { "set {@set} needs counts of at least 1" }
}

// `sets` has the sets' names in the show's order, and `given` has the counts that the file gives.
pub fn Timing.new(sets: [Text], given: Map<Text, Counts>) -> Timing {
  claim fails == any at in 1..sets.size { not given.has(sets[at]) or given[sets[at]] == 0 }
  claim if succeeds {
    result.counts.size == sets.size
      and every at in 1..sets.size { given.get(sets[at]) == result.counts[at] }
  }

  var counts = List<Counts>(), totals = List<Int>()
  for at, set in sets {
    own = given.get(set) else 0
    if at > 0 and own == 0 { fail NoCounts { set } }
    counts.push(own)
    totals.push((totals.last() else 0) + own)
  }

  Timing { counts, totals }
}

// The counts from one set to a later one, including those of the sets on the way.
pub fn Timing.between(self, from: Size, to: Size) -> Int {
  require from < to < @counts.size

  claim result == @counts[from + 1..to + 1].sum()
  claim result >= 1

  @totals[to] - @totals[from]
}
