// The command line. The comments on these types and their fields are the text of --help.
import cli
import ./legacy { Level }
import ./rounding { Fraction }
import ./strides { Limit }

// Writes marchers' coordinate sheets, and checks them against the older module's.
pub data Options {
  field: Level = :high_school,                   // which hash marks the field has
  fraction: Fraction = Fraction { size: 0.25 },  // the part of a step to round to
  command: Command,
}

pub type Command =
  | sheets(drill: cli.File, Sheets)      // print the new sheets
  | compare(drill: cli.File)             // show where the old and the new sheets differ
  | distortion(drill: cli.File)          // measure how far both stray from the drill
  | reprints(drill: cli.File, Reprints)  // list who needs a new sheet
  | strides(drill: cli.File, Strides)    // list the moves whose steps are too long

pub fn Command.drill(self) -> cli.File {
  match self {
    :sheets(file, _)
      | :compare(file)
      | :distortion(file)
      | :reprints(file, _)
      | :strides(file, _) => file
  }
}

pub fn Command.wants_halfway(self) -> Bool { self is :sheets(_, wanted) and wanted.wants_halfway }

pub data Sheets {
  performer: List<Text>,  // print only this performer's
  reprints: Bool,         // print only those that replace an old sheet
  since: cli.File?,       // print only those that differ from this drill's
  wants_halfway: Bool,    // add the direction for the middle of each move
}

pub data Reprints {
  since: cli.File?,  // compare with the sheets from this drill, and not the older module's
}

pub data Strides {
  limit: Limit = 5,  // list the moves that take fewer steps than this to five yards
}

pub Options is cli.Cli {
  field as "--field", fraction as "--fraction PART", command as "COMMAND"
}

pub Sheets is cli.Cli {
  performer as "--performer NAME", since as "--since PRINTED", wants_halfway as "--halfway"
}

pub Reprints is cli.Cli { since as "--since PRINTED" }
pub Strides is cli.Cli { limit as "--limit N" }
