// The facetpack command. Only this module touches files.
import cli
import cores
import file_changes
import io
import system
import ./archive
import ./command_line { Command, Packing, Reading }
import ./geometry { Symmetry }
import ./model_file { Contents, NeedsWholeFile }
import ./obj
import ./pieces
import ./printout { FileType, Printout }
import ./report
import ./selection { Filter }
import ./stl
import ./unpacking { Unpacked }

// Each case holds the message for the user.
type Failure = bad_input(Text) | bad_request(Text) | write_failed(Text)

// Prints the message, and returns the exit code.
fn Failure.report(self) -> u8 {
  (exit_code, message): (u8, Str) = match self {
    :bad_input(text) => (1, text)
    :bad_request(text) => (2, text)
    :write_failed(text) => (3, text)
  }

  io.report(exit_code, "facetpack: {system.unquoted_line(message)}")
}

// Nothing else writes a file, and these only do once the output has been told apart from the input.
claim never uses files except [files.read, save_packed, save_printout]
claim before save_packed(output, _) { refuse_same_file(_, output) returned _ }
claim before save_printout(output, _) { refuse_same_file(_, output) returned _ }

// Nor do they unless the latest look at the output found nothing that has to be kept.
claim before save_packed(output, _) { last refuse_overwrite(output, Writer.pack) returned _ }
claim before save_printout(output, _) { last refuse_overwrite(output, Writer.unpack) returned _ }

// No file is ever replaced by a packed model that has nothing in it.
claim before save_packed(_, bytes) {
  if archive.unpack(bytes) returns unpacked { unpacked.model.faces.size > 0 }
}

fn main() -> u8 {
  run(command_line.read()) catch e {
    return match e {
      cli.Error(refusal) => cli.report(refusal)
      Failure(failure) => failure.report()
    }
  }

  0
}

fn run(command: Command) fails Failure | cli.Error {
  // A run that refuses its input or its command line has written no file.
  claim if fails :bad_input(_) or fails :bad_request(_) or fails cli.Error(_) {
    save_packed never called and save_printout never called
  }

  match command {
    :pack(model, packed, packing) => pack(model, packed, packing)
    :unpack(packed, model, reading, restoring) =>
      unpack(packed, model, reading, restoring.filter(), restoring.symmetry())
    :report(packed, reading) => print_report(packed, reading)
    :parts(packed, reading) => print_parts(packed, reading)
  }
}

fn pack(input: cli.FileOrDash, output: cli.FileOrDash, packing: Packing) fails Failure {
  claim if succeeds { save_packed returned _ }
  claim before save_packed(to, _) { refuse_same_file(input, to) returned _ }
  claim before save_packed(_, bytes) {
    last read_model returned file
      and last archive.pack(model, _, labels) returned made
      and identical(model, file.model)
      and identical(labels, file.labels)
      and bytes == made.bytes
  }

  refuse_same_file(input, output)
  refuse_overwrite(output, :pack)
  contents = read_model(input)
  packed = archive.pack(take contents.model, packing.forced_size, contents.labels)
  refuse_overwrite(output, :pack)  // A file may have been saved there meanwhile.
  save_packed(output, packed.bytes)
  io.print_error(report.summary(packed.totals, packed.bytes.size))
}

fn unpack(
  input: cli.FileOrDash,
  output: cli.FileOrDash,
  reading: Reading,
  filter: Filter,
  axes: Symmetry,
) fails Failure {
  claim if succeeds { save_printout returned _ }
  claim before save_printout(to, _) { refuse_same_file(input, to) returned _ }
  claim before save_printout(_, file) {
    last archive.unpack returned unpacked
      and file.is_from(unpacked.model, unpacked.tagging, filter, axes)
  }

  refuse_same_file(input, output)
  refuse_overwrite(output, :unpack)
  unpacked = decode(read(input), input, reading)
  file_type: FileType = if output.text().ends_with_no_case_ascii(".stl") { :stl } else { :obj }
  file = Printout.of(file_type, take unpacked.model, unpacked.tagging, filter, axes)
  if filter != Filter {} and file.excerpt.model.faces.is_empty() {
    fail :bad_input("{name_of(input)}: it has no triangles with those tags")
  }

  refuse_overwrite(output, :unpack)  // A file may have been saved there meanwhile.
  save_printout(output, file)
  if file_type == :stl and file.excerpt.tagging.has_tags() {
    io.print_error("facetpack: STL has no tags, so the parts, groups and materials are left out")
  }
}

fn print_report(input: cli.FileOrDash, reading: Reading) fails Failure {
  claim before io.with_stdout(_) { refuse_same_file(input, _) returned _ }

  refuse_same_file(input, none)
  bytes = read(input)
  unpacked = decode(bytes, input, reading)
  io.with_stdout(add => report.write(unpacked, bytes.size, add)) catch e {
    fail :write_failed("{e}")
  }
}

fn print_parts(input: cli.FileOrDash, reading: Reading) fails Failure {
  claim before io.with_stdout(_) { refuse_same_file(input, _) returned _ }

  refuse_same_file(input, none)
  unpacked = decode(read(input), input, reading)
  io.with_stdout(add => report.write_parts(unpacked.tagging, add)) catch e {
    fail :write_failed("{e}")
  }
}

fn read_model(input: cli.FileOrDash) -> Contents fails Failure {
  claim if succeeds {
    result.model.is_valid_within_limits() and result.model.faces.size > 0
  }

  contents = read_unchanged(input)

  // This is what an export leaves if it fails before its first face.
  if contents.model.faces.is_empty() { fail :bad_input("{name_of(input)}: it has no triangles") }
  if contents.has_extras {
    io.print_error(
      "facetpack: only the triangles are kept, with their tags, and not colors, textures, smoothing or normals"
    )
  }

  if contents.has_merged_solids {
    io.print_error("facetpack: the file's solids are merged, and their names aren't kept")
  }

  contents
}

// A change is reported ahead of any other fault, since it may be the cause.
fn read_unchanged(input: cli.FileOrDash) -> Contents fails Failure {
  file = (if input.path() is some(path) { io.open(path) } else { io.open_stdin() }) catch e {
    fail :bad_request("{e}")
  }

  before = stamp_of(file)
  contents = read_contents(file, input) catch failure {
    refuse_change(before, file, input)
    fail failure
  }

  refuse_change(before, file, input)
  contents
}

fn refuse_change(before: Stamp?, file: io.File?, input: cli.FileOrDash) fails Failure {
  if stamp_of(file) != before {
    fail :bad_request("{name_of(input)}: it changed while it was being read")
  }
}

data Stamp { size: Int, modified: system.FileTime }

// Only a plain file has one. With no file, it's that of standard input, which is read as a stream.
fn stamp_of(file: io.File?) -> Stamp? fails Failure {
  stat = if file is some(opened) {
    opened.stat() catch e { fail :bad_request("{e}") }
  } else {
    try stat_of_stream("/dev/stdin")
  }

  if stat.kind == :file { Stamp { size: stat.size, modified: stat.modified } } else { none }
}

fn read_contents(file: io.File?, input: cli.FileOrDash) -> Contents fails Failure {
  opened = file else return parse(read(input), input)
  if take read_large_file(opened) is some(contents) { return contents }
  bytes = opened.reader().read_all() catch e { fail :bad_request("{e}") }
  parse(bytes, input)
}

// Returns none unless it's a plain file that's worth reading in pieces, and that succeeds. If
// anything goes wrong, reading the whole file will say what.
fn read_large_file(file: io.File) -> Contents? {
  stat = file.stat() catch _ { return none }
  if stat.kind != :file or stat.size <= pieces.piece_size { return none }

  cores.use_huge_pages()
  pieces.read(stat.size, fill: (at, edit buffer) => {
    count = file.read_at(at, edit buffer) catch _ { 0 }
    if count != buffer.size { fail NeedsWholeFile {} }
  }) catch _ {
    return none
  }
}

fn parse(file: [u8], input: cli.FileOrDash) -> Contents fails Failure {
  if file.size > pieces.piece_size {
    {
      return pieces.read(
        file.size,
        fill: (at, edit buffer) => buffer.copy_from(file[at..at + buffer.size]),
      )
    } catch NeedsWholeFile(_) {}
  }

  (if stl.is_stl(file) { stl.read(file) } else { obj.read(file) }) catch model_file.Malformed(e) {
    fail :bad_input("{name_of(input)}: {e.message}")
  }
}

fn decode(bytes: [u8], input: cli.FileOrDash, reading: Reading) -> Unpacked fails Failure {
  // With no option, the limit is the one that `archive.pack` claims to meet.
  claim before archive.unpack(given, allowed) {
    given == bytes and (reading.limit is not none or allowed == archive.usual_limit(bytes.size))
  }

  limit = reading.limit else archive.usual_limit(bytes.size)
  archive.unpack(bytes, limit) catch archive.Unreadable(e) {
    advice = if e == :too_large {
      " of {limit.with_commas()}, which --max-triangles can raise"
    } else {
      ""
    }

    fail :bad_input("{name_of(input)}: {e.message}{advice}")
  }
}

fn name_of(input: cli.FileOrDash) -> Str {
  if input.path() is none { "standard input" } else { input.text() }
}

fn read(input: cli.FileOrDash) -> List<u8> fails Failure {
  io.reader_or_stdin(input.path()).read_all() catch e { fail :bad_request("{e}") }
}

fn save_packed(output: cli.FileOrDash, bytes: [u8]) fails Failure {
  save(output, add => add(bytes))
}

// A file is replaced whole or not at all.
fn save(output: cli.FileOrDash, fill: fn(fn([u8]) fails io.Error) fails io.Error) fails Failure {
  io.save_or_print(output.path(), fill) catch e { fail :write_failed("{e}") }
}

// A plain file is written by one core while the others make its next pieces.
fn save_printout(output: cli.FileOrDash, file: Printout) fails Failure {
  numbers = file.piece_numbers()
  if numbers.size == 1 or output.path() is not some(path) or not is_plain_or_missing(path) {
    return save(output, add => file.write(add))
  }

  file_changes.save_by_writer(path, f: (edit writer) => {
    writer = cores.fold(
      numbers,
      :in_order,
      writer.take(),
      number => file.piece(number),
      (edit out, take piece) => out.add(piece),
    )
  }) catch e {
    fail :write_failed("{e}")
  }
}

fn is_plain_or_missing(path: Path) -> Bool {
  found = io.stat_no_follow(path) catch _ { return false }
  found is none or found?.kind == :file
}

table Writer | spares: Str {
  pack       | "isn't a packed model"
  unpack     | "is a packed model"
}

// `start` is the first bytes of a file that isn't empty.
fn Writer.may_replace(self, start: [u8], file_size: Size) -> Bool {
  match self {
    // A binary STL file may begin with anything.
    :pack => start.starts_with(archive.signature) and not stl.has_binary_size(start, file_size)
    :unpack => not start.starts_with(archive.signature)
  }
}

fn refuse_overwrite(output: cli.FileOrDash, writer: Writer) fails Failure {
  path = output.path() else return
  is_allowed = is_free_to_write(path, writer) catch e {
    fail :bad_request("won't overwrite a file that can't be read: {e}")
  }

  if not is_allowed {
    fail :bad_request("won't overwrite {output.text()}, which {writer.spares}")
  }
}

fn is_free_to_write(path: Path, writer: Writer) -> Bool fails io.Error {
  stat = io.stat(path) else return true
  if stat.kind != :file or stat.size == 0 { return true }

  // A save replaces nothing by way of a link such as /dev/stdout, even if that leads to a file.
  if io.stat_no_follow(path)?.kind == :link and Disk.save_target(path) is :same { return true }

  file = io.open(path)
  writer.may_replace(file.reader(max_bytes: stl.header_size).read_all(), file.size())
}

// With no output, it's standard output that's compared.
fn refuse_same_file(input: cli.FileOrDash, output: cli.FileOrDash?) fails Failure {
  stats = (stat_of_input(input.path()), stat_of_output(output?.path())) catch e {
    fail :bad_request("{e}")
  }

  if stats is (some(from), some(to)) and from.is_same_file(to) {
    fail :bad_request("the output would overwrite the input")
  }
}

fn stat_of_input(path: Path?) -> system.Stat? fails io.Error {
  if path is some(name) { return io.stat(name) }

  // This needs no /dev, but doesn't see a file that's open for writing too.
  if Stdin.stat_file() is :ok(stat) { stat } else { stat_of_stream("/dev/stdin") }
}

fn stat_of_output(path: Path?) -> system.Stat? fails io.Error {
  if path is some(name) { io.stat(name) } else { stat_of_stream("/dev/stdout") }
}

// Only a plain file counts, since a terminal loses nothing by being both input and output. A stream
// still works where the system won't say what it leads to.
fn stat_of_stream(name: Path) -> system.Stat? {
  stat = try (io.stat(name) catch _ { none })
  if stat.kind == :file { stat } else { none }
}
