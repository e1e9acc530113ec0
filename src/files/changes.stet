// Notices if a file is saved over while it's being read, by its size and its modification time.
import cli
import io
import system
import ../failure { Failure, name_of }
import ./stats

internal data Stamp { size: Int, modified: system.FileTime }

// Only a plain file has one. With no file, it's that of standard input, which is read as a stream.
internal fn stamp_of(file: io.File?) -> Stamp? fails Failure {
  stat = if file is some(opened) {
    opened.stat() catch e { fail :bad_request("{e}") }
  } else {
    try stats.of_stream("/dev/stdin")
  }

  if stat.kind == :file { Stamp { size: stat.size, modified: stat.modified } } else { none }
}

internal fn refuse_change(before: Stamp?, file: io.File?, input: cli.FileOrDash) fails Failure {
  if stamp_of(file) != before {
    fail :bad_request("{name_of(input)}: it changed while it was being read")
  }
}
