// What a command gets from outside: a drill from its file, and directions from the older module.
import cli
import io
import ./drill { Drill }
import ./edition { Page, new_edition }
import ./failure { Failure }
import ./legacy { Level }
import ./old_edition { old_edition }
import ./rounding { Grid }
import ./version { Version }

pub fn read_drill(file: cli.File) -> Drill {
  text = io.read_text(file.path()) catch e { fail Failure.bad_input(e.unquoted()) }

  Drill.read(text) catch e { fail Failure.bad_input("{file}: {e}") }
}

// The version has the drill that was read from `file`, and its new edition on this grid.
pub spec fn is_version_in(file: cli.File, grid: Grid, version: Version) -> Bool {
  version.grid == grid
    and read_drill(file) returned version.drill
    and new_edition(grid, version.drill) returned version.pages
}

pub fn old_pages(level: Level, version: Version) -> List<Page> {
  old_edition(level, version.grid, version.drill) catch e {
    words = "{e.wording.across}; {e.wording.deep}"
    fail Failure.unreadable("can't read the older module's words: {words}")
  }
}
