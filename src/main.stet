// The facetpack command.
import cli
import cores
import io
import system
import ./archive
import ./command_line { Command, Packing, Reading }
import ./failure { Failure }
import ./files/guards { OutputKind, refuse_overwrite, refuse_same_file }
import ./files/saving { save_packed, save_printout }
import ./files/stats
import ./geometry { Symmetry }
import ./model_file { Contents, NeedsWholeFile }
import ./obj
import ./pieces
import ./printout { FileType, Printout }
import ./report
import ./selection { Filter }
import ./stl
import ./unpacking { Unpacked }

// Nothing else writes a file, and these only do once the output has been told apart from the input.
claim never uses files except [files.read, save_packed, save_printout]
claim before save_packed(output, _) { refuse_same_file(_, output) returned _ }
claim before save_printout(output, _) { refuse_same_file(_, output) returned _ }

// Nor do they unless the latest look at the output found nothing that has to be kept.
claim before save_packed(output, _) { last refuse_overwrite(output, OutputKind.packed) returned _ }
claim before save_printout(output, _) { last refuse_overwrite(output, OutputKind.model) returned _ }

// No file is ever replaced by a packed model that has nothing in it.
claim before save_packed(_, bytes) {
  if archive.unpack(bytes) returns unpacked { unpacked.model.faces.size > 0 }
}

fn main() -> u8 {
  run(command_line.read()) catch e {
    return match e {
      cli.Error(refusal) => cli.report(refusal)
      Failure(problem) => problem.report()
    }
  }

  0
}

fn run(command: Command) fails Failure | cli.Error {
  // A run that refuses its input or its command line has written no file.
  claim if fails :bad_input(_) or fails :bad_request(_) or fails cli.Error(_) {
    save_packed never called and save_printout never called
  }

  match command {
    :pack(model, packed, packing) => pack(model, packed, packing)
    :unpack(packed, model, reading, restoring) =>
      unpack(packed, model, reading, restoring.filter(), restoring.symmetry())
    :report(packed, reading) => print_report(packed, reading)
    :parts(packed, reading) => print_parts(packed, reading)
  }
}

fn pack(input: cli.FileOrDash, output: cli.FileOrDash, packing: Packing) fails Failure {
  claim if succeeds { save_packed returned _ }
  claim before save_packed(to, _) { refuse_same_file(input, to) returned _ }
  claim before save_packed(_, bytes) {
    last read_model returned file
      and last archive.pack(model, _, labels) returned made
      and identical(model, file.model)
      and identical(labels, file.labels)
      and bytes == made.bytes
  }

  refuse_same_file(input, output)
  refuse_overwrite(output, :packed)
  contents = read_model(input)
  packed = archive.pack(take contents.model, packing.forced_size, contents.labels)
  refuse_overwrite(output, :packed)  // A file may have been saved there meanwhile.
  save_packed(output, packed.bytes)
  io.print_error(report.summary(packed.totals, packed.bytes.size))
}

fn unpack(
  input: cli.FileOrDash,
  output: cli.FileOrDash,
  reading: Reading,
  filter: Filter,
  axes: Symmetry,
) fails Failure {
  claim if succeeds { save_printout returned _ }
  claim before save_printout(to, _) { refuse_same_file(input, to) returned _ }
  claim before save_printout(_, file) {
    last archive.unpack returned unpacked
      and file.is_from(unpacked.model, unpacked.tagging, filter, axes)
  }

  refuse_same_file(input, output)
  refuse_overwrite(output, :model)
  unpacked = decode(read(input), input, reading)
  file_type: FileType = if output.text().ends_with_no_case_ascii(".stl") { :stl } else { :obj }
  file = Printout.of(file_type, take unpacked.model, unpacked.tagging, filter, axes)
  if filter != Filter {} and file.excerpt.model.faces.is_empty() {
    fail :bad_input("{name_of(input)}: it has no triangles with those tags")
  }

  refuse_overwrite(output, :model)  // A file may have been saved there meanwhile.
  save_printout(output, file)
  if file_type == :stl and file.excerpt.tagging.has_tags() {
    io.print_error("facetpack: STL has no tags, so the parts, groups and materials are left out")
  }
}

fn print_report(input: cli.FileOrDash, reading: Reading) fails Failure {
  claim before io.with_stdout(_) { refuse_same_file(input, _) returned _ }

  refuse_same_file(input, none)
  bytes = read(input)
  unpacked = decode(bytes, input, reading)
  io.with_stdout(add => report.write(unpacked, bytes.size, add)) catch e {
    fail :write_failed("{e}")
  }
}

fn print_parts(input: cli.FileOrDash, reading: Reading) fails Failure {
  claim before io.with_stdout(_) { refuse_same_file(input, _) returned _ }

  refuse_same_file(input, none)
  unpacked = decode(read(input), input, reading)
  io.with_stdout(add => report.write_parts(unpacked.tagging, add)) catch e {
    fail :write_failed("{e}")
  }
}

fn read_model(input: cli.FileOrDash) -> Contents fails Failure {
  claim if succeeds {
    result.model.is_valid_within_limits() and result.model.faces.size > 0
  }

  contents = read_unchanged(input)

  // This is what an export leaves if it fails before its first face.
  if contents.model.faces.is_empty() { fail :bad_input("{name_of(input)}: it has no triangles") }
  if contents.has_extras {
    io.print_error(
      "facetpack: only the triangles are kept, with their tags, and not colors, textures, smoothing or normals"
    )
  }

  if contents.has_merged_solids {
    io.print_error("facetpack: the file's solids are merged, and their names aren't kept")
  }

  contents
}

// A change is reported ahead of any other fault, since it may be the cause.
fn read_unchanged(input: cli.FileOrDash) -> Contents fails Failure {
  file = (if input.path() is some(path) { io.open(path) } else { io.open_stdin() }) catch e {
    fail :bad_request("{e}")
  }

  before = stamp_of(file)
  contents = read_contents(file, input) catch problem {
    refuse_change(before, file, input)
    fail problem
  }

  refuse_change(before, file, input)
  contents
}

fn refuse_change(before: Stamp?, file: io.File?, input: cli.FileOrDash) fails Failure {
  if stamp_of(file) != before {
    fail :bad_request("{name_of(input)}: it changed while it was being read")
  }
}

data Stamp { size: Int, modified: system.FileTime }

// Only a plain file has one. With no file, it's that of standard input, which is read as a stream.
fn stamp_of(file: io.File?) -> Stamp? fails Failure {
  stat = if file is some(opened) {
    opened.stat() catch e { fail :bad_request("{e}") }
  } else {
    try stats.of_stream("/dev/stdin")
  }

  if stat.kind == :file { Stamp { size: stat.size, modified: stat.modified } } else { none }
}

fn read_contents(file: io.File?, input: cli.FileOrDash) -> Contents fails Failure {
  opened = file else return parse(read(input), input)
  if take read_large_file(opened) is some(contents) { return contents }
  bytes = opened.reader().read_all() catch e { fail :bad_request("{e}") }
  parse(bytes, input)
}

// Returns none unless it's a plain file that's worth reading in pieces, and that succeeds. If
// anything goes wrong, reading the whole file will say what.
fn read_large_file(file: io.File) -> Contents? {
  stat = file.stat() catch _ { return none }
  if stat.kind != :file or stat.size <= pieces.piece_size { return none }

  cores.use_huge_pages()
  pieces.read(stat.size, fill: (at, edit buffer) => {
    count = file.read_at(at, edit buffer) catch _ { 0 }
    if count != buffer.size { fail NeedsWholeFile {} }
  }) catch _ {
    return none
  }
}

fn parse(file: [u8], input: cli.FileOrDash) -> Contents fails Failure {
  if file.size > pieces.piece_size {
    {
      return pieces.read(
        file.size,
        fill: (at, edit buffer) => buffer.copy_from(file[at..at + buffer.size]),
      )
    } catch NeedsWholeFile(_) {}
  }

  (if stl.is_stl(file) { stl.read(file) } else { obj.read(file) }) catch model_file.Malformed(e) {
    fail :bad_input("{name_of(input)}: {e.message}")
  }
}

fn decode(bytes: [u8], input: cli.FileOrDash, reading: Reading) -> Unpacked fails Failure {
  // With no option, the limit is the one that `archive.pack` claims to meet.
  claim before archive.unpack(given, allowed) {
    given == bytes and (reading.limit is not none or allowed == archive.usual_limit(bytes.size))
  }

  limit = reading.limit else archive.usual_limit(bytes.size)
  archive.unpack(bytes, limit) catch archive.Unreadable(e) {
    advice = if e == :too_large {
      " of {limit.with_commas()}, which --max-triangles can raise"
    } else {
      ""
    }

    fail :bad_input("{name_of(input)}: {e.message}{advice}")
  }
}

fn name_of(input: cli.FileOrDash) -> Str {
  if input.path() is none { "standard input" } else { input.text() }
}

fn read(input: cli.FileOrDash) -> List<u8> fails Failure {
  io.reader_or_stdin(input.path()).read_all() catch e { fail :bad_request("{e}") }
}
