// Compares the performers' sheets with those that were printed before the drill was revised.
import ./edition { Page }
import ./field { Point }
import ./sheet { Sheet, sheets_of }
import ./timing { Timing }

// All that the sheets for one version of the drill are made from.
pub data Version { pages: [Page], timing: Timing? }

// What a line of a sheet tells its performer, whatever its words. `from` is the set on the line
// above, and `counts` is none where the sheet has "-" or no counts at all.
data Arrival { set: Text, spot: Point, from: Text?, counts: Int? }

fn arrivals_of(sheet: Sheet, timing: Timing?) -> List<Arrival> {
  List.filled_by(sheet.lines.size, at => {
    to = sheet.lines[at]
    from = sheet.lines.get(at - 1)
      else return Arrival { set: to.set, spot: to.spot, from: none, counts: none }
    counts = timing.map(known => known.between(from.set_index, to.set_index))
    Arrival { set: to.set, spot: to.spot, from: from.set, counts }
  })
}

// The names of the sets in which a performer's sheet has changed, and of those that it has lost.
pub data Reprint { performer: Text, changed: List<Text>, dropped: List<Text> }

// This goes by where directions lead, and not by whose position was edited. Evening a rank can send
// a marcher to another spot when it's only their neighbor who was moved.
fn Reprint.new(performer: Text, printed: [Arrival], revised: [Arrival]) -> Reprint {
  known = Set.of(printed)
  kept = Set.of(revised.map(arrival => arrival.set))
  Reprint {
    performer,
    changed: revised.filter(arrival => not known.has(arrival)).map(arrival => arrival.set),
    dropped: printed.filter(arrival => not kept.has(arrival.set)).map(arrival => arrival.set),
  }
}

// Returns one for each of the performers whose printed sheet has to be replaced.
pub fn reprints_between(printed: Version, revised: Version, performers: [Text]) -> List<Reprint> {
  earlier = sheets_of(printed.pages, performers)
  later = sheets_of(revised.pages, performers)
  all = List.filled_by(
    performers.size,
    at => Reprint(
      performers[at],
      arrivals_of(earlier[at], printed.timing),
      arrivals_of(later[at], revised.timing),
    ),
  )

  all.filter(reprint => not reprint.changed.is_empty() or not reprint.dropped.is_empty())
}
