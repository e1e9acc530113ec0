// Asks which file an input or an output is, whether it has a name or is a standard stream.
import io
import system

internal fn of_input(path: Path?) -> system.Stat? fails io.Error {
  if path is some(name) { return io.stat(name) }

  // This needs no /dev, but doesn't see a file that's open for writing too.
  if Stdin.stat_file() is :ok(stat) { stat } else { of_stream("/dev/stdin") }
}

internal fn of_output(path: Path?) -> system.Stat? fails io.Error {
  if path is some(name) { io.stat(name) } else { of_stream("/dev/stdout") }
}

// Only a plain file counts, since a terminal loses nothing by being both input and output. A stream
// still works where the system won't say what it leads to.
internal fn of_stream(name: Path) -> system.Stat? {
  stat = try (io.stat(name) catch _ { none })
  if stat.kind == :file { stat } else { none }
}
