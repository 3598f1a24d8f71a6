// Prints failures and warnings on standard error.
import cli
import io
import system
import ./archive { ChannelDay }
import ./ruled_lines { Unused }
import ./warnings { Warning }

// Each case holds the message for the user.
pub type Failure = bad_input(Text) | bad_argument(Text) | write_failed(Text)

// Prints the message, and returns the exit code.
pub fn Failure.report(self) -> u8 {
  match self {
    :bad_input(message) => report_with(1, message)
    :bad_argument(message) => report_with(2, message)
    :write_failed(message) => report_with(3, message)
  }
}

fn report_with(exit_code: u8, message: Str) -> u8 {
  io.report(exit_code, "consolidate: {system.unquoted_line(message)}")
}

fn warn(message: Str) {
  Log.line("consolidate: warning: {system.unquoted_line(message)}")
}

pub fn warn_of_days(found: [Warning]) {
  for warning in found { warn(warning.message()) }
}

pub fn warn_of_unused(file: cli.File, rows: [Unused]) {
  for row in rows {
    warn("{file.text()}:{row.line_number}: unused ruling: {row.why.message}")
  }
}

pub fn warn_of_undelivered(days: [ChannelDay]) {
  if days.first() is some(first) {
    count = days.size.with_noun("billed day", "billed days")
    warn("no delivery covers {count}, such as {first}")
  }
}
