// coords COMMAND DRILL [--field LEVEL] [--fraction PART]
//
// Reads the drill, takes the field's dimensions from the older module, and prints one report.
import cli
import io
import system
import ./drill { Drill }
import ./edition { new_edition }
import ./field { Field }
import ./legacy { Legacy, Level }
import ./report
import ./rounding { Fraction, Grid }

// Writes marchers' coordinate sheets, and checks them against the older module's.
data Options {
  field: Level = :high_school,                   // which hash marks the field has
  fraction: Fraction = Fraction { size: 0.25 },  // the part of a step to round to
  command: Command,
}

type Command =
  | sheets(drill: cli.File, Sheets)  // print the new sheets

data Sheets {
  performer: List<Text>,  // print only this performer's
}

Options is cli.Cli {
  field as "--field", fraction as "--fraction PART", command as "COMMAND"
}

Sheets is cli.Cli { performer as "--performer NAME" }

type Failure { exit_code: u8, message: Text }

const bad_input: u8 = 2
const output_lost: u8 = 3

fn read_drill(file: cli.File) -> Drill {
  text = io.read_text(file.path()) catch e {
    fail Failure { exit_code: bad_input, message: e.unquoted() }
  }

  Drill.read(text) catch e {
    fail Failure { exit_code: bad_input, message: "{file}: {e}" }
  }
}

fn chosen_performers(drill: Drill, names: [Text]) -> List<Text> {
  if names.first_where(name => not drill.performers.has(name)) is some(unknown) {
    fail Failure { exit_code: bad_input, message: "the drill has no performer {unknown}" }
  }

  drill.performers.filter(performer => names.is_empty() or names.has(performer))
}

fn run(options: Options) {
  :sheets(file, sheets) = options.command
  drill = read_drill(file)
  grid = Grid {
    field: Field { dimensions: Legacy.dimensions(options.field) },
    fraction: options.fraction,
  }

  output = report.sheets(new_edition(grid, drill), chosen_performers(drill, sheets.performer))
  io.with_stdout(add => add(output)) catch e {
    fail Failure { exit_code: output_lost, message: "the output is incomplete: {e}" }
  }
}

fn main() -> u8 {
  options = cli.read<Options>("coords") catch e { return cli.report(e) }
  run(options) catch failure {
    return io.report(failure.exit_code, "coords: {system.unquoted_line(failure.message)}")
  }

  0
}
