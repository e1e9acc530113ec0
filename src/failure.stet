// The ways that a command can fail, and the exit code of each.
import cli
import io
import system

// Each case holds the message for the user.
pub type Failure = bad_input(Text) | bad_request(Text) | write_failed(Text)

// Prints the message, and returns the exit code.
pub fn Failure.report(self) -> u8 {
  (exit_code, message): (u8, Str) = match self {
    :bad_input(text) => (1, text)
    :bad_request(text) => (2, text)
    :write_failed(text) => (3, text)
  }

  io.report(exit_code, "facetpack: {system.unquoted_line(message)}")
}

// What a message calls the input.
pub fn name_of(input: cli.FileOrDash) -> Str {
  if input.path() is none { "standard input" } else { input.text() }
}
