// Reads the input. A model goes to the reader that suits its size and its format.
import cli
import cores
import io
import ../failure { Failure, name_of }
import ../model_file { Contents, NeedsWholeFile }
import ../obj
import ../pieces
import ../stl
import ./changes { refuse_change, stamp_of }

pub fn read_bytes(input: cli.FileOrDash) -> List<u8> fails Failure {
  io.reader_or_stdin(input.path()).read_all() catch e { fail :bad_request("{e}") }
}

// A change is reported ahead of any other fault, since it may be the cause.
pub fn read_unchanged_model(input: cli.FileOrDash) -> Contents fails Failure {
  file = (if input.path() is some(path) { io.open(path) } else { io.open_stdin() }) catch e {
    fail :bad_request("{e}")
  }

  before = stamp_of(file)
  contents = read_contents(file, input) catch problem {
    refuse_change(before, file, input)
    fail problem
  }

  refuse_change(before, file, input)
  contents
}

fn read_contents(file: io.File?, input: cli.FileOrDash) -> Contents fails Failure {
  opened = file else return parse(read_bytes(input), input)
  if take read_large_file(opened) is some(contents) { return contents }
  bytes = opened.reader().read_all() catch e { fail :bad_request("{e}") }
  parse(bytes, input)
}

// Returns none unless it's a plain file that's worth reading in pieces, and that succeeds. If
// anything goes wrong, reading the whole file will say what.
fn read_large_file(file: io.File) -> Contents? {
  stat = file.stat() catch _ { return none }
  if stat.kind != :file or stat.size <= pieces.piece_size { return none }

  cores.use_huge_pages()
  pieces.read(stat.size, fill: (at, edit buffer) => {
    count = file.read_at(at, edit buffer) catch _ { 0 }
    if count != buffer.size { fail NeedsWholeFile {} }
  }) catch _ {
    return none
  }
}

fn parse(file: [u8], input: cli.FileOrDash) -> Contents fails Failure {
  if file.size > pieces.piece_size {
    {
      return pieces.read(
        file.size,
        fill: (at, edit buffer) => buffer.copy_from(file[at..at + buffer.size]),
      )
    } catch NeedsWholeFile(_) {}
  }

  (if stl.is_stl(file) { stl.read(file) } else { obj.read(file) }) catch model_file.Malformed(e) {
    fail :bad_input("{name_of(input)}: {e.message}")
  }
}
