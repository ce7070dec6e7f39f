// Why a command printed no report, or not all of it.

// Exit codes 0 and 1 are for a command that printed its report.
pub type Failure { pub readonly exit_code: u8, pub readonly message: Text }
  claim @exit_code > 1

pub fn Failure.bad_input(message: Str) -> Failure { Failure { exit_code: 2, message } }

pub fn Failure.output_lost(message: Str) -> Failure { Failure { exit_code: 3, message } }

// The older module wrote words that name no place on the field.
pub fn Failure.unreadable(message: Str) -> Failure { Failure { exit_code: 4, message } }
