// Compares the old and the new edition of one drill.
import ./edition { Entry, Page }

// One marcher in one set, in both editions.
pub data Pairing { set: Text, older: Entry, newer: Entry }

// Other words for the same spot aren't a change.
pub fn Pairing.is_change(self) -> Bool { @older.spot != @newer.spot }

pub fn pairings(older: [Page], newer: [Page]) -> List<Pairing> {
  require older.size == newer.size
  require every at, page in newer { older[at].entries.size == page.entries.size }

  var all = List<Pairing>()
  for at, page in newer {
    for index, entry in page.entries {
      all.push(Pairing { set: page.set, older: older[at].entries[index], newer: entry })
    }
  }

  all
}
