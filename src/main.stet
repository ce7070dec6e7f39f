// coords COMMAND DRILL [--field LEVEL] [--fraction PART]
//
// Reads the drill, takes the field's dimensions from the older module, and prints one report.
import cli
import io
import system
import ./comparison { pairings }
import ./drill { Drill }
import ./edition { new_edition }
import ./failure { Failure }
import ./field { Field }
import ./inputs { old_pages, read_drill }
import ./legacy { Legacy, Level }
import ./names { tidy }
import ./old_edition { old_edition }
import ./options { Options, Sheets }
import ./report { SheetLayout }
import ./reprint_list { are_out_of_date, reprint_list }
import ./rounding { Grid }
import ./sheet { own_lines, sheets_of }
import ./strides { strides_of }
import ./timing { Timing }
import ./version { Version }
import ./warnings { has_crowd, warn_of_crowds, warn_of_slips }

const crowded: u8 = 1

fn timing_for(needed_by: Str, drill: Drill) -> Timing {
  drill.timing else fail Failure.bad_input("{needed_by} needs a drill with counts")
}

// Those whom --performer names, or everyone if it isn't given.
spec fn asked_for(drill: Drill, names: [Text]) -> [Text] {
  drill.performers.filter(
    performer => names.is_empty() or any name in names { tidy(name) == performer }
  )
}

fn chosen_performers(drill: Drill, typed: [Text]) -> List<Text> {
  claim if succeeds { result == asked_for(drill, typed) }

  names = typed.map(name => tidy(name))
  if names.first_where(name => not drill.performers.has(name)) is some(unknown) {
    fail Failure.bad_input("the drill has no performer {unknown}")
  }

  drill.performers.filter(performer => names.is_empty() or names.has(performer))
}

// Whose sheets the `sheets` command prints.
fn performers_to_print(wanted: Sheets, level: Level, version: Version) -> List<Text> {
  claim if succeeds { result.all_distinct(performer => performer) }
  claim if succeeds {
    asked = asked_for(version.drill, wanted.performer)
    if wanted.reprints or wanted.since is not none {
      are_out_of_date(result, asked, wanted.since, version)
    } else {
      result == asked
    }
  }

  chosen = chosen_performers(version.drill, wanted.performer)

  // A full run of sheets has no use for the old ones.
  if wanted.since is none and not wanted.reprints { return chosen }
  reprint_list(chosen, wanted.since, level, version).performers()
}

// Sheets have the drill's counts if it has any, and halfway lines exactly when they're asked for.
spec fn is_layout_for(wanted: Sheets, version: Version, layout: SheetLayout) -> Bool {
  match layout {
    :plain => version.drill.timing is none and not wanted.wants_halfway
    :counted(timing, :left_out) => version.drill.timing == timing and not wanted.wants_halfway
    :counted(timing, :shown_on(grid)) =>
      version.drill.timing == timing and wanted.wants_halfway and grid == version.grid
  }
}

fn layout_for(wanted: Sheets, version: Version) -> SheetLayout {
  if wanted.wants_halfway {
    return :counted(timing_for("--halfway", version.drill), :shown_on(version.grid))
  }

  if version.drill.timing is some(timing) { :counted(timing, :left_out) } else { :plain }
}

fn output_of(options: Options, version: Version) -> Text {
  claim if succeeds and options.command is :sheets(_, wanted) {
    any report.sheets(sheets, layout) returned text {
      result == text
        and is_layout_for(wanted, version, layout)
        and performers_to_print(wanted, options.field, version) returned _
        and (any performers_to_print(_, _, _) returned performers {
          sheets.map(sheet => sheet.performer) == performers
        })
        and every sheet in sheets { sheet.lines == own_lines(sheet.performer, version.pages) }
    }
  }

  claim if succeeds and options.command is :reprints(_, wanted) {
    any report.reprints(list, _, out_of) returned text {
      result == text
        and out_of == version.drill.performers.size
        and are_out_of_date(list.performers(), version.drill.performers, wanted.since, version)
        and (list is :against_older(_, _)) == (wanted.since is none)
    }
  }

  claim if succeeds and options.command is :distortion(_) {
    any report.uneven_ranks(measured, _) returned text {
      measured == version and result.ends_with(text)
    }
  }

  claim if succeeds and options.command is :strides(_, wanted) {
    any strides_of(sheets, timing) returned strides {
      report.long_strides(strides, wanted.limit) returned result
        and timing == version.drill.timing
        and sheets.map(sheet => sheet.performer) == version.drill.performers
        and every sheet in sheets { sheet.lines == own_lines(sheet.performer, version.pages) }
    }
  }

  level = options.field
  drill = version.drill
  match options.command {
    :sheets(_, wanted) => {
      sheets = sheets_of(version.pages, performers_to_print(wanted, level, version))
      report.sheets(sheets, layout_for(wanted, version))
    }
    :compare(_) => report.comparison(pairings(old_pages(level, version), version.pages))
    :distortion(_) => report.distortion(version, old_pages(level, version))
    :reprints(_, wanted) => {
      list = reprint_list(drill.performers, wanted.since, level, version)
      report.reprints(list, version.grid.fraction, drill.performers.size)
    }
    :strides(_, wanted) => {
      timing = timing_for("strides", drill)
      report.long_strides(
        strides_of(sheets_of(version.pages, drill.performers), timing),
        wanted.limit,
      )
    }
  }
}

spec fn is_chosen_grid(options: Options, grid: Grid) -> Bool {
  grid.fraction == options.fraction
    and any Legacy.dimensions(level) returned dimensions {
      level == options.field and grid.field.dimensions == dimensions
    }
}

spec fn is_chosen(options: Options, grid: Grid, drill: Drill) -> Bool {
  is_chosen_grid(options, grid) and read_drill(options.command.drill()) returned drill
}

fn run(options: Options) -> u8 {
  // What's printed is the chosen report on the new edition.
  claim if succeeds {
    any output_of(asked, version) returned output {
      asked == options
        and is_chosen(options, version.grid, version.drill)
        and new_edition(version.grid, version.drill) returned version.pages
        and io.printed() == output.bytes
    }
  }

  // Every edition is of a drill that was read, on the chosen field and at the chosen fraction.
  claim before new_edition(grid, drill) {
    is_chosen_grid(options, grid) and read_drill(_) returned drill
  }

  claim before old_edition(_, grid, drill) { is_chosen(options, grid, drill) }
  claim before Legacy.directions(level, _, _, marks_per_step) {
    level == options.field and marks_per_step == options.fraction.marks_per_step()
  }

  // DRILL's slips are warned of even if the command then fails, and PRINTED's never are.
  claim before output_of(_, version) {
    read_drill(options.command.drill()) returned version.drill
      and warn_of_slips(options.command.drill(), version.drill.slips) returned _
  }

  claim before warn_of_slips(file, slips) {
    file == options.command.drill()
      and output_of never called
      and any read_drill(source) returned drill { source == file and slips == drill.slips }
  }

  // Crowds are looked for in DRILL alone, and halfway exactly when that's asked for.
  claim before warn_of_crowds(version, wants_halfway) {
    is_chosen(options, version.grid, version.drill)
      and new_edition(version.grid, version.drill) returned version.pages
      and wants_halfway == (options.command is :sheets(_, wanted) and wanted.wants_halfway)
  }

  // The warnings go first, since a reader that closes the output early ends the program.
  claim before io.with_stdout(_) { warn_of_crowds returned _ }

  claim if succeeds {
    any warn_of_crowds(version, wants_halfway) returned _ {
      result == if has_crowd(version, wants_halfway) { 1 } else { 0 }
    }
  }

  drill = read_drill(options.command.drill())
  warn_of_slips(options.command.drill(), drill.slips)
  grid = Grid {
    field: Field { dimensions: Legacy.dimensions(options.field) },
    fraction: options.fraction,
  }

  version = Version(grid, drill)
  output = output_of(options, version)
  has_warned = warn_of_crowds(version, options.command.wants_halfway())
  io.with_stdout(add => add(output)) catch e {
    fail Failure.output_lost("the output is incomplete: {e}")
  }

  if has_warned { crowded } else { 0 }
}

fn main() -> u8 {
  // A run that prints its report decides the exit code, and one that fails can't pass for it.
  claim every run(_) returned exit_code { result == exit_code }
  claim every run(_) failed failure { result == failure.exit_code and result > 1 }

  // Nothing else adds to the report. The other two are for --help.
  claim never uses Stdout except [run, cli.read, cli.report]

  options = cli.read<Options>("coords") catch e { return cli.report(e) }
  run(options) catch failure {
    io.report(failure.exit_code, "coords: {system.unquoted_line(failure.message)}")
  }
}
