// coords COMMAND DRILL [--field LEVEL] [--fraction PART]
//
// Reads the drill, takes the field's dimensions from the older module, and prints one report.
import cli
import io
import system
import ./commands { output_of }
import ./edition { new_edition }
import ./failure { Failure }
import ./field { Field }
import ./inputs { is_version_in, read_drill }
import ./legacy { Legacy }
import ./old_edition { old_edition }
import ./options { Options }
import ./rounding { Grid }
import ./version { Version }
import ./warnings { has_crowd, warn_of_crowds, warn_of_slips }

// The exit code when the report is complete, and two marchers are on one spot.
const crowded: u8 = 1

spec fn is_chosen_grid(options: Options, grid: Grid) -> Bool {
  grid.fraction == options.fraction
    and any Legacy.dimensions(level) returned dimensions {
      level == options.field and grid.field.dimensions == dimensions
    }
}

// The version is DRILL's, on the chosen field and at the chosen fraction.
spec fn is_chosen(options: Options, version: Version) -> Bool {
  is_chosen_grid(options, version.grid)
    and is_version_in(options.command.drill(), version.grid, version)
}

fn run(options: Options) -> u8 {
  // What's printed is the chosen report on the new edition.
  claim if succeeds {
    any output_of(asked, version) returned output {
      asked == options and is_chosen(options, version) and io.printed() == output.bytes
    }
  }

  // Every edition is of a drill that was read, on the chosen field and at the chosen fraction.
  claim before new_edition(grid, drill) {
    is_chosen_grid(options, grid) and read_drill(_) returned drill
  }

  claim before old_edition(_, grid, drill) {
    is_chosen_grid(options, grid) and read_drill(options.command.drill()) returned drill
  }

  claim before Legacy.directions(level, _, _, marks_per_step) {
    level == options.field and marks_per_step == options.fraction.marks_per_step()
  }

  // DRILL's slips are warned of even if the command then fails, and PRINTED's never are.
  claim before output_of(_, version) {
    read_drill(options.command.drill()) returned version.drill
      and warn_of_slips(options.command.drill(), version.drill.slips) returned _
  }

  claim before warn_of_slips(file, slips) {
    file == options.command.drill()
      and output_of never called
      and any read_drill(source) returned drill { source == file and slips == drill.slips }
  }

  // Crowds are looked for in DRILL alone, and halfway exactly when that's asked for.
  claim before warn_of_crowds(version, wants_halfway) {
    is_chosen(options, version)
      and wants_halfway == (options.command is :sheets(_, wanted) and wanted.wants_halfway)
  }

  // The warnings go first, since a reader that closes the output early ends the program.
  claim before io.with_stdout(_) { warn_of_crowds returned _ }

  claim if succeeds {
    any warn_of_crowds(version, wants_halfway) returned _ {
      result == if has_crowd(version, wants_halfway) { 1 } else { 0 }
    }
  }

  drill = read_drill(options.command.drill())
  warn_of_slips(options.command.drill(), drill.slips)
  grid = Grid {
    field: Field { dimensions: Legacy.dimensions(options.field) },
    fraction: options.fraction,
  }

  version = Version(grid, drill)
  output = output_of(options, version)
  has_warned = warn_of_crowds(version, options.command.wants_halfway())
  io.with_stdout(add => add(output)) catch e {
    fail Failure.output_lost("the output is incomplete: {e}")
  }

  if has_warned { crowded } else { 0 }
}

fn main() -> u8 {
  // A run that prints its report decides the exit code, and one that fails can't pass for it.
  claim every run(_) returned exit_code { result == exit_code }
  claim every run(_) failed failure { result == failure.exit_code and result > 1 }

  // Nothing else adds to the report. The other two are for --help.
  claim never uses Stdout except [run, cli.read, cli.report]

  options = cli.read<Options>("coords") catch e { return cli.report(e) }
  run(options) catch failure {
    io.report(failure.exit_code, "coords: {system.unquoted_line(failure.message)}")
  }
}
