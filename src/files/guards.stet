// The two checks that keep an output from destroying a file: it isn't the input, and it doesn't
// hold something that has to be kept.
import cli
import io
import ../archive
import ../failure { Failure }
import ../stl
import ./stats

// With no output, it's standard output that's compared.
pub fn refuse_same_file(input: cli.FileOrDash, output: cli.FileOrDash?) fails Failure {
  found = (stats.of_input(input.path()), stats.of_output(output?.path())) catch e {
    fail :bad_request("{e}")
  }

  if found is (some(from), some(to)) and from.is_same_file(to) {
    fail :bad_request("the output would overwrite the input")
  }
}

// What a command is about to write, and what it says of a file that this mustn't replace.
pub table OutputKind | objection: Str {
  packed             | "isn't a packed model"
  model              | "is a packed model"
}

// `start` is the first bytes of a file that isn't empty.
fn OutputKind.may_replace(self, start: [u8], file_size: Size) -> Bool {
  match self {
    // A binary STL file may begin with anything.
    :packed => start.starts_with(archive.signature) and not stl.has_binary_size(start, file_size)
    :model => not start.starts_with(archive.signature)
  }
}

pub fn refuse_overwrite(output: cli.FileOrDash, kind: OutputKind) fails Failure {
  path = output.path() else return
  is_allowed = is_free_to_write(path, kind) catch e {
    fail :bad_request("won't overwrite a file that can't be read: {e}")
  }

  if not is_allowed {
    fail :bad_request("won't overwrite {output.text()}, which {kind.objection}")
  }
}

fn is_free_to_write(path: Path, kind: OutputKind) -> Bool fails io.Error {
  stat = io.stat(path) else return true
  if stat.kind != :file or stat.size == 0 { return true }

  // A save replaces nothing by way of a link such as /dev/stdout, even if that leads to a file.
  if io.stat_no_follow(path)?.kind == :link and Disk.save_target(path) is :same { return true }

  file = io.open(path)
  kind.may_replace(file.reader(max_bytes: stl.header_size).read_all(), file.size())
}
