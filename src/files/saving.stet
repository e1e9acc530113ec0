// Writes the output. No other module changes a file.
import cli
import cores
import file_changes
import io
import ../failure { Failure }
import ../printout { Printout }

pub fn save_packed(output: cli.FileOrDash, bytes: [u8]) fails Failure {
  claim succeeds or fails :write_failed(_)

  save(output, add => add(bytes))
}

// A file is replaced whole or not at all.
fn save(output: cli.FileOrDash, fill: fn(fn([u8]) fails io.Error) fails io.Error) fails Failure {
  io.save_or_print(output.path(), fill) catch e { fail :write_failed("{e}") }
}

// A plain file is written by one core while the others make its next pieces.
pub fn save_printout(output: cli.FileOrDash, file: Printout) fails Failure {
  claim succeeds or fails :write_failed(_)

  numbers = file.piece_numbers()
  if numbers.size == 1 or output.path() is not some(path) or not is_plain_or_missing(path) {
    return save(output, add => file.write(add))
  }

  file_changes.save_by_writer(path, f: (edit writer) => {
    writer = cores.fold(
      numbers,
      :in_order,
      writer.take(),
      number => file.piece(number),
      (edit out, take piece) => out.add(piece),
    )
  }) catch e {
    fail :write_failed("{e}")
  }
}

fn is_plain_or_missing(path: Path) -> Bool {
  found = io.stat_no_follow(path) catch _ { return false }
  found is none or found?.kind == :file
}
