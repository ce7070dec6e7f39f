// What each command prints for a drill.
import ./comparison { pairings }
import ./drill { Drill }
import ./failure { Failure }
import ./inputs { old_pages }
import ./legacy { Level }
import ./names { standard_spelling }
import ./options { Options, Reprints, Sheets, Strides }
import ./report { SheetLayout }
import ./reprint_list { are_out_of_date, reprint_list }
import ./sheet { Sheet, own_lines, sheets_of }
import ./strides { strides_of }
import ./timing { Timing }
import ./version { Version }

pub fn output_of(options: Options, version: Version) -> Text {
  claim if succeeds {
    match options.command {
      :sheets(_, wanted) => sheets_output(wanted, options.field, version) returned result
      :compare(_) => compare_output(options.field, version) returned result
      :distortion(_) => distortion_output(options.field, version) returned result
      :reprints(_, wanted) => reprints_output(wanted, options.field, version) returned result
      :strides(_, wanted) => strides_output(wanted, version) returned result
    }
  }

  match options.command {
    :sheets(_, wanted) => sheets_output(wanted, options.field, version)
    :compare(_) => compare_output(options.field, version)
    :distortion(_) => distortion_output(options.field, version)
    :reprints(_, wanted) => reprints_output(wanted, options.field, version)
    :strides(_, wanted) => strides_output(wanted, version)
  }
}

fn sheets_output(wanted: Sheets, level: Level, version: Version) -> Text {
  claim if succeeds {
    any report.sheets(sheets, layout) returned text {
      performers = sheets.map(sheet => sheet.performer)
      result == text
        and is_layout_for(wanted, version, layout)
        and have_own_lines(sheets, version)
        and performers_to_print(wanted, level, version) returned performers
    }
  }

  sheets = sheets_of(version.pages, performers_to_print(wanted, level, version))
  report.sheets(sheets, layout_for(wanted, version))
}

spec fn have_own_lines(sheets: [Sheet], version: Version) -> Bool {
  every sheet in sheets { sheet.lines == own_lines(sheet.performer, version.pages) }
}

// Whose sheets the `sheets` command prints.
fn performers_to_print(wanted: Sheets, level: Level, version: Version) -> List<Text> {
  claim if succeeds { result.all_distinct(performer => performer) }
  claim if succeeds {
    asked = asked_for(version.drill, wanted.performer)
    if wanted.reprints or wanted.since is not none {
      are_out_of_date(result, asked, wanted.since, version)
    } else {
      result == asked
    }
  }

  chosen = chosen_performers(version.drill, wanted.performer)
  prove chosen.all_distinct(performer => performer)

  // A full run of sheets has no use for the old ones.
  if wanted.since is none and not wanted.reprints { return chosen }
  reprint_list(chosen, wanted.since, level, version).performers()
}

// Those whom --performer names, or everyone if it isn't given.
spec fn asked_for(drill: Drill, names: [Text]) -> [Text] {
  drill.performers.filter(
    performer => names.is_empty() or any name in names { standard_spelling(name) == performer }
  )
}

fn chosen_performers(drill: Drill, typed: [Text]) -> List<Text> {
  claim if succeeds { result == asked_for(drill, typed) }

  names = typed.map(name => standard_spelling(name))
  if names.first_where(name => not drill.performers.has(name)) is some(unknown) {
    fail Failure.bad_input("the drill has no performer {unknown}")
  }

  drill.performers.filter(performer => names.is_empty() or names.has(performer))
}

// Sheets have the drill's counts if it has any, and halfway lines exactly when they're asked for.
spec fn is_layout_for(wanted: Sheets, version: Version, layout: SheetLayout) -> Bool {
  match layout {
    :plain => version.drill.timing is none and not wanted.wants_halfway
    :counted(timing, :left_out) => version.drill.timing == timing and not wanted.wants_halfway
    :counted(timing, :shown_on(grid)) =>
      version.drill.timing == timing and wanted.wants_halfway and grid == version.grid
  }
}

fn layout_for(wanted: Sheets, version: Version) -> SheetLayout {
  if wanted.wants_halfway {
    return :counted(timing_for("--halfway", version.drill), :shown_on(version.grid))
  }

  if version.drill.timing is some(timing) { :counted(timing, :left_out) } else { :plain }
}

fn timing_for(needed_by: Str, drill: Drill) -> Timing {
  drill.timing else fail Failure.bad_input("{needed_by} needs a drill with counts")
}

fn compare_output(level: Level, version: Version) -> Text {
  report.comparison(pairings(old_pages(level, version), version.pages))
}

fn distortion_output(level: Level, version: Version) -> Text {
  claim if succeeds {
    any report.uneven_ranks(measured, _) returned text {
      measured == version and result.ends_with(text)
    }
  }

  report.distortion(version, old_pages(level, version))
}

fn reprints_output(wanted: Reprints, level: Level, version: Version) -> Text {
  claim if succeeds {
    any report.reprints(list, _, out_of) returned text {
      result == text
        and out_of == version.drill.performers.size
        and are_out_of_date(list.performers(), version.drill.performers, wanted.since, version)
        and (list is :against_older(_, _)) == (wanted.since is none)
    }
  }

  everyone = version.drill.performers
  list = reprint_list(everyone, wanted.since, level, version)
  report.reprints(list, version.grid.fraction, everyone.size)
}

fn strides_output(wanted: Strides, version: Version) -> Text {
  claim if succeeds {
    any strides_of(sheets, timing) returned strides {
      report.long_strides(strides, wanted.limit) returned result
        and timing == version.drill.timing
        and sheets.map(sheet => sheet.performer) == version.drill.performers
        and have_own_lines(sheets, version)
    }
  }

  timing = timing_for("strides", version.drill)
  sheets = sheets_of(version.pages, version.drill.performers)
  report.long_strides(strides_of(sheets, timing), wanted.limit)
}
