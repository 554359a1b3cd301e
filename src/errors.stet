// Tells the user what has gone wrong, on standard error.
import io
import system

pub const program_name = "one-second-of-red"

// Returns `exit_code`.
pub fn report(exit_code: u8, failure: io.Error) -> u8 {
  io.report(exit_code, "{system.unquoted_line(program_name)}: {failure}")
}
