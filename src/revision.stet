// Compares the performers' sheets with those that were printed before the drill was revised.
import ./field { Point }
import ./sheet { Sheet, SheetLine, each_set_once, is_sent, lines_are_entries, own_lines, sheets_of }
import ./timing { Timing }
import ./version { Version }

// What a line of a sheet tells its performer, whatever its words. `from` is the set on the line
// above, and `counts` is none where the sheet has "-" or no counts at all.
data Arrival { set: Text, spot: Point, from: Text?, counts: Int? }

// The counts on a line, or none where there aren't any.
spec fn counts_on(lines: [SheetLine], at: Int, timing: Timing?) -> Int? {
  known = try timing
  (from, to) = ((try lines.get(at - 1)).set_index, (try lines.get(at)).set_index)
  if from < to < known.counts.size { known.counts[from + 1..to + 1].sum() } else { none }
}

spec fn are_arrivals_of(lines: [SheetLine], timing: Timing?, arrivals: [Arrival]) -> Bool {
  arrivals.size == lines.size and every at, arrival in arrivals {
    arrival.set == lines[at].set
      and arrival.spot == lines[at].spot
      and (if at == 0 { arrival.from is none } else { arrival.from == lines[at - 1].set })
      and arrival.counts == counts_on(lines, at, timing)
  }
}

fn arrivals_of(sheet: Sheet, timing: Timing?) -> List<Arrival> {
  claim are_arrivals_of(sheet.lines, timing, result)

  List.filled_by(sheet.lines.size, at => {
    to = sheet.lines[at]
    from = sheet.lines.get(at - 1)
      else return Arrival { set: to.set, spot: to.spot, from: none, counts: none }
    counts = timing.map(known => known.between(from.set_index, to.set_index))
    Arrival { set: to.set, spot: to.spot, from: from.set, counts }
  })
}

// The names of the sets in which a performer's sheet has changed, and of those that it has lost.
pub data Reprint { performer: Text, changed: List<Text>, dropped: List<Text> }

// This goes by where directions lead, and not by whose position was edited. Evening a rank can send
// a marcher to another spot when it's only their neighbor who was moved.
fn Reprint.new(performer: Text, printed: [Arrival], revised: [Arrival]) -> Reprint {
  claim result.performer == performer
  claim result.changed.is_empty() == every arrival in revised { printed.has(arrival) }
  claim result.dropped.is_empty() == every was in printed {
    any arrival in revised { arrival.set == was.set }
  }

  known = Set.of(printed)
  kept = Set.of(revised.map(arrival => arrival.set))
  Reprint {
    performer,
    changed: revised.filter(arrival => not known.has(arrival)).map(arrival => arrival.set),
    dropped: printed.filter(arrival => not kept.has(arrival.set)).map(arrival => arrival.set),
  }
}

// The performer's two sheets have the same sets in the same order, with the same spots and counts.
pub spec fn marches_alike(performer: Text, printed: Version, revised: Version) -> Bool {
  printed_lines = own_lines(performer, printed.pages)
  revised_lines = own_lines(performer, revised.pages)
  printed_lines.size == revised_lines.size and every at, line in revised_lines {
    line.set == printed_lines[at].set
      and line.spot == printed_lines[at].spot
      and counts_on(revised_lines, at, revised.drill.timing)
        == counts_on(printed_lines, at, printed.drill.timing)
  }
}

// Returns one for each of the performers whose printed sheet has to be replaced.
pub fn reprints_between(printed: Version, revised: Version, performers: [Text]) -> List<Reprint> {
  claim result.map(reprint => reprint.performer)
    == performers.filter(performer => not marches_alike(performer, printed, revised))

  printed_sheets = sheets_of(printed.pages, performers)
  revised_sheets = sheets_of(revised.pages, performers)
  var reprints = List<Reprint>()
  for at, performer in performers {
    printed_arrivals = arrivals_of(printed_sheets[at], printed.drill.timing)
    revised_arrivals = arrivals_of(revised_sheets[at], revised.drill.timing)
    reprint = Reprint(performer, printed_arrivals, revised_arrivals)
    is_current = reprint.changed.is_empty() and reprint.dropped.is_empty()
    prove is_current == marches_alike(performer, printed, revised) by {
      each_set_once(printed, performer)
      kept_exactly_when_alike(performer, printed, revised, printed_arrivals, revised_arrivals)
    }

    if not is_current { reprints.push(reprint) }
  }

  reprints
}

spec fn is_chain(arrivals: [Arrival]) -> Bool {
  every at, arrival in arrivals {
    if at == 0 { arrival.from is none } else { arrival.from == arrivals[at - 1].set }
  }
}

// Each arrival names the set before it, so arrivals that are all known are in their old order.
proof fn same_start(printed: [Arrival], revised: [Arrival], count: Int) {
  require is_chain(printed), is_chain(revised), printed.all_distinct(arrival => arrival.set)
  require every arrival in revised { printed.has(arrival) }
  require 0 <= count <= revised.size

  claim count <= printed.size and every at in 0..count { printed[at] == revised[at] }

  if count > 0 {
    same_start(printed, revised, count - 1)
    prove printed.has(revised[count - 1])
  }
}

proof fn kept_exactly_when_alike(
  performer: Text,
  printed: Version,
  revised: Version,
  printed_arrivals: [Arrival],
  revised_arrivals: [Arrival],
) {
  require are_arrivals_of(
    own_lines(performer, printed.pages),
    printed.drill.timing,
    printed_arrivals,
  )
  require are_arrivals_of(
    own_lines(performer, revised.pages),
    revised.drill.timing,
    revised_arrivals,
  )
  require own_lines(performer, printed.pages).all_distinct(line => line.set)

  claim marches_alike(performer, printed, revised)
    == ((every arrival in revised_arrivals { printed_arrivals.has(arrival) })
      and every was in printed_arrivals {
        any arrival in revised_arrivals { arrival.set == was.set }
      })

  if every arrival in revised_arrivals { printed_arrivals.has(arrival) } {
    same_start(printed_arrivals, revised_arrivals, revised_arrivals.size)
  }
}

// Whoever keeps their printed sheet is sent just where a new one would send them.
pub proof fn nobody_is_misled(
  performer: Text,
  printed: Version,
  revised: Version,
  set: Text,
  spot: Point,
) {
  require marches_alike(performer, printed, revised)

  claim is_sent(performer, printed.pages, set, spot) == is_sent(performer, revised.pages, set, spot)

  // Each edition sends the performer where its sheet does, and the two sheets agree.
  lines_are_entries(performer, printed.pages, set, spot)
  lines_are_entries(performer, revised.pages, set, spot)
}

// A drill that's compared with itself lists nobody.
pub proof fn unchanged_drill_needs_no_reprints(version: Version, performers: [Text]) {
  claim reprints_between(version, version, performers).is_empty()
}
