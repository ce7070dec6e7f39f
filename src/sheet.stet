// Deals an edition's directions out to the performers.
import ./drill { Formation }
import ./edition { Entry, Page }
import ./field { Point }
import ./legacy { Wording }
import ./version { Version }

// `set_index` is the set's place in the show, and `spot` is where the words lead.
pub data SheetLine { set: Text, set_index: Size, wording: Wording, spot: Point }

pub data Sheet { performer: Text, lines: List<SheetLine> }

// The performer's own directions and no others, in the order of the sets.
pub spec fn own_lines(performer: Text, pages: [Page]) -> [SheetLine] {
  last = pages.last() else return []
  at = pages.size - 1
  own_lines(performer, pages[..at]) + lines_from(performer, last.set, at, last.entries)
}

spec fn lines_from(performer: Text, set: Text, set_index: Size, entries: [Entry]) -> [SheetLine] {
  entries
    .filter(entry => entry.marcher.performer == performer)
    .map(entry => SheetLine { set, set_index, wording: entry.wording, spot: entry.spot })
}

pub fn sheets_of(pages: [Page], performers: [Text]) -> List<Sheet> {
  claim result.map(sheet => sheet.performer) == performers
  claim every sheet in result { sheet.lines == own_lines(sheet.performer, pages) }

  var lines = Map.of(performers, performer => (performer, List<SheetLine>()))
  for at, page in pages {
    invariant every performer in performers { lines.has(performer) }
    invariant every performer, own in lines { own == own_lines(performer, pages[..at]) }

    for index, entry in page.entries {
      invariant every performer in performers { lines.has(performer) }
      invariant every performer, own in lines {
        own
          == own_lines(performer, pages[..at])
            + lines_from(performer, page.set, at, page.entries[..index])
      }

      if edit lines.get(entry.marcher.performer) is some(own) {
        own.push(SheetLine {
          set: page.set,
          set_index: at,
          wording: entry.wording,
          spot: entry.spot,
        })
      }
    }
  }

  performers.map(performer => Sheet { performer, lines: lines[performer] })
}

spec fn is_in(performer: Text, set: Formation) -> Bool {
  any marcher in set.marchers { marcher.performer == performer }
}

spec fn sets_with(performer: Text, sets: [Formation]) -> [Text] {
  sets.filter(set => is_in(performer, set)).map(set => set.name)
}

// A sheet has one line for each set that its performer is in, and none for any other.
pub proof fn one_line_for_each_set(version: Version, performer: Text) {
  claim own_lines(performer, version.pages).map(line => line.set)
    == sets_with(performer, version.drill.sets)

  one_line_for_first_sets(version, performer, version.pages.size)
}

proof fn one_line_for_first_sets(version: Version, performer: Text, count: Int) {
  require 0 <= count <= version.pages.size

  claim own_lines(performer, version.pages[..count]).map(line => line.set)
    == sets_with(performer, version.drill.sets[..count])

  if count > 0 {
    at = count - 1
    one_line_for_first_sets(version, performer, at)
    one_line_for_a_set(version.drill.sets[at], at, version.pages[at].entries, performer)
    prove sets_with(performer, version.drill.sets[..count])
      == sets_with(performer, version.drill.sets[..at])
        + if is_in(performer, version.drill.sets[at]) { [version.drill.sets[at].name] } else { [] }
  }
}

proof fn one_line_for_a_set(set: Formation, at: Size, entries: [Entry], performer: Text) {
  require set.marchers.all_distinct(marcher => marcher.performer)
  require entries.map(entry => entry.marcher) == set.marchers

  claim lines_from(performer, set.name, at, entries).map(line => line.set)
    == if is_in(performer, set) { [set.name] } else { [] }
}

pub proof fn each_set_once(version: Version, performer: Text) {
  claim own_lines(performer, version.pages).all_distinct(line => line.set)

  one_line_for_each_set(version, performer)
}

pub spec fn is_sent(performer: Text, pages: [Page], set: Text, spot: Point) -> Bool {
  any page in pages {
    page.set == set
      and any entry in page.entries { entry.marcher.performer == performer and entry.spot == spot }
  }
}

// A sheet sends its performer wherever the edition does, and nowhere else.
pub proof fn lines_are_entries(performer: Text, pages: [Page], set: Text, spot: Point) {
  claim is_sent(performer, pages, set, spot)
    == any line in own_lines(performer, pages) { line.set == set and line.spot == spot }

  if pages.size > 0 {
    lines_are_entries(performer, pages[..pages.size - 1], set, spot)
  }
}
