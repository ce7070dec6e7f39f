// Compares the old and the new edition of one drill.
import ./edition { Entry, Page }

// One marcher in one set, in both editions.
pub data Pairing { set: Text, older: Entry, newer: Entry }

// Other words for the same spot aren't a change.
pub fn Pairing.is_change(self) -> Bool { @older.spot != @newer.spot }

// The two have the same sets, and the same marchers in each, in the same order.
pub spec fn line_up(older: [Page], newer: [Page]) -> Bool {
  older.size == newer.size and every at, page in newer {
    older[at].set == page.set
      and older[at].entries.size == page.entries.size
      and every index, entry in page.entries { older[at].entries[index].marcher == entry.marcher }
  }
}

pub fn pairings(older: [Page], newer: [Page]) -> List<Pairing> {
  proved require line_up(older, newer)

  claim every at, page in newer {
    every index, entry in page.entries {
      any pairing in result {
        pairing.set == page.set
          and pairing.older == older[at].entries[index]
          and pairing.newer == entry
      }
    }
  }

  claim every pairing in result {
    pairing.older.marcher == pairing.newer.marcher and any at, page in newer {
      any index, entry in page.entries {
        pairing.set == page.set
          and pairing.older == older[at].entries[index]
          and pairing.newer == entry
      }
    }
  }

  var all = List<Pairing>()
  for at, page in newer {
    for index, entry in page.entries {
      all.push(Pairing { set: page.set, older: older[at].entries[index], newer: entry })
    }
  }

  all
}

// In some set, the performer's old direction leads to another spot than their new one.
pub spec fn is_moved(performer: Text, older: [Page], newer: [Page]) -> Bool {
  any at, page in newer {
    any index, entry in page.entries {
      entry.marcher.performer == performer
        and at < older.size
        and index < older[at].entries.size
        and older[at].entries[index].spot != entry.spot
    }
  }
}

// Returns those of the performers whose old sheet has to be replaced.
pub fn needing_reprints(performers: [Text], pairings: [Pairing]) -> List<Text> {
  // Whoever keeps their old sheet is sent where the new one would send them.
  claim every pairing in pairings {
    performer = pairing.newer.marcher.performer
    if performers.has(performer) and not result.has(performer) {
      pairing.older.spot == pairing.newer.spot
    }
  }

  // No sheet is reprinted for nothing.
  claim every performer in result {
    performers.has(performer) and any pairing in pairings {
      pairing.newer.marcher.performer == performer and pairing.older.spot != pairing.newer.spot
    }
  }

  // They keep their order.
  claim result == performers.filter(performer => result.has(performer))

  moved = Set.of(
    pairings.filter(pairing => pairing.is_change()).map(pairing => pairing.newer.marcher.performer)
  )
  performers.filter(performer => moved.has(performer))
}
