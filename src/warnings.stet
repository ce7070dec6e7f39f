// Prints the two kinds of warning: of slips in a drill's file, and of marchers on one spot.
import cli
import io
import system
import ./crowding { crowds, is_crowded }
import ./edition { Page }
import ./halfway { halfway_page }
import ./rounding { Fraction }
import ./slips { Slip }
import ./version { Version }

pub fn warn_of_slips(file: cli.File, slips: [Slip]) {
  claim every slip in slips { io.print_error(slip_warning(file, slip)) called }

  for slip in slips { io.print_error(slip_warning(file, slip)) }
}

fn slip_warning(file: cli.File, slip: Slip) -> Text {
  "coords: {system.unquoted_line("{file}")}: {slip}"
}

// Each set's warnings come after those for halfway to it. Returns whether there were any.
pub fn warn_of_crowds(version: Version, wants_halfway: Bool) -> Bool {
  claim result == has_crowd(version, wants_halfway)
  claim every page in version.pages { has_warned_of(version.grid.fraction, "in", page) }
  claim if wants_halfway {
    every at in 1..version.pages.size {
      on_the_way = halfway_page(version.grid, version.pages[at - 1], version.pages[at])
      has_warned_of(version.grid.fraction, "halfway to", on_the_way)
    }
  }

  fraction = version.grid.fraction
  var has_warned = false
  for at, page in version.pages {
    invariant has_warned == any done in 0..at { has_crowd_at(version, wants_halfway, done) }

    if wants_halfway and at > 0 {
      on_the_way = halfway_page(version.grid, version.pages[at - 1], page)
      if warn_of_page(fraction, "halfway to", on_the_way) { has_warned = true }
    }

    if warn_of_page(fraction, "in", page) { has_warned = true }
  }

  has_warned
}

pub spec fn has_crowd(version: Version, wants_halfway: Bool) -> Bool {
  any at in 0..version.pages.size { has_crowd_at(version, wants_halfway, at) }
}

// Two marchers are on one spot in set `at`, or halfway to it if that's wanted.
spec fn has_crowd_at(version: Version, wants_halfway: Bool, at: Int) -> Bool {
  (grid, pages) = (version.grid, version.pages)
  is_crowded(grid.fraction, pages[at])
    or (wants_halfway
      and at > 0
      and is_crowded(grid.fraction, halfway_page(grid, pages[at - 1], pages[at])))
}

spec fn has_warned_of(fraction: Fraction, when: Str, page: Page) -> Bool {
  every crowd in crowds(fraction, page) {
    io.print_error(crowd_warning(when, page.set, crowd)) called
  }
}

// Returns whether there were any.
fn warn_of_page(fraction: Fraction, when: Str, page: Page) -> Bool {
  claim result == is_crowded(fraction, page)
  claim has_warned_of(fraction, when, page)

  found = crowds(fraction, page)
  for crowd in found { io.print_error(crowd_warning(when, page.set, crowd)) }
  not found.is_empty()
}

fn crowd_warning(when: Str, set: Str, crowd: [Text]) -> Text {
  "coords: on one spot {when} set {set}: {crowd.join(", ")}"
}
