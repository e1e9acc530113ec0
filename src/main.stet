// The four commands of facetpack. They reach files only by way of the modules in files/.
import cli
import io
import ./archive
import ./command_line { Command, Packing, Reading }
import ./failure { Failure, name_of }
import ./files/guards { OutputKind, refuse_overwrite, refuse_same_file }
import ./files/loading
import ./files/saving { save_packed, save_printout }
import ./geometry { Symmetry }
import ./model_file { Contents }
import ./printout { FileType, Printout }
import ./report
import ./selection { Filter }
import ./unpacking { Unpacked }

// Nothing else writes a file, and these only do once the output has been told apart from the input.
claim never uses files except [files.read, save_packed, save_printout]
claim before save_packed(output, _) { refuse_same_file(_, output) returned _ }
claim before save_printout(output, _) { refuse_same_file(_, output) returned _ }

// Nor do they unless the latest look at the output found nothing that has to be kept.
claim before save_packed(output, _) { last refuse_overwrite(output, OutputKind.packed) returned _ }
claim before save_printout(output, _) { last refuse_overwrite(output, OutputKind.model) returned _ }

// No file is ever replaced by a packed model that has nothing in it.
claim before save_packed(_, bytes) {
  if archive.unpack(bytes) returns unpacked { unpacked.model.faces.size > 0 }
}

fn main() -> u8 {
  run(command_line.read()) catch e {
    return match e {
      cli.Error(refusal) => cli.report(refusal)
      Failure(problem) => problem.report()
    }
  }

  0
}

fn run(command: Command) fails Failure | cli.Error {
  // A run that refuses its input or its command line has written no file.
  claim if fails :bad_input(_) or fails :bad_request(_) or fails cli.Error(_) {
    save_packed never called and save_printout never called
  }

  match command {
    :pack(model, packed, packing) => pack(model, packed, packing)
    :unpack(packed, model, reading, restoring) =>
      unpack(packed, model, reading, restoring.filter(), restoring.symmetry())
    :report(packed, reading) => list(:repeats, packed, reading)
    :parts(packed, reading) => list(:parts, packed, reading)
  }
}

fn pack(input: cli.FileOrDash, output: cli.FileOrDash, packing: Packing) fails Failure {
  claim if succeeds { save_packed returned _ }
  claim if fails :bad_input(_) or fails :bad_request(_) { save_packed never called }
  claim before save_packed(to, _) { refuse_same_file(input, to) returned _ }
  claim before save_packed(_, bytes) {
    last read_model returned file
      and last archive.pack(model, _, labels) returned made
      and identical(model, file.model)
      and identical(labels, file.labels)
      and bytes == made.bytes
  }

  refuse_same_file(input, output)
  refuse_overwrite(output, :packed)
  contents = read_model(input)
  packed = archive.pack(take contents.model, packing.forced_size, contents.labels)
  refuse_overwrite(output, :packed)  // A file may have been saved there meanwhile.
  save_packed(output, packed.bytes)
  io.print_error(report.summary(packed.totals, packed.bytes.size))
}

fn unpack(
  input: cli.FileOrDash,
  output: cli.FileOrDash,
  reading: Reading,
  filter: Filter,
  axes: Symmetry,
) fails Failure {
  claim if succeeds { save_printout returned _ }
  claim if fails :bad_input(_) or fails :bad_request(_) { save_printout never called }
  claim before save_printout(to, _) { refuse_same_file(input, to) returned _ }
  claim before save_printout(_, file) {
    last archive.unpack returned unpacked
      and file.is_from(unpacked.model, unpacked.tagging, filter, axes)
  }

  refuse_same_file(input, output)
  refuse_overwrite(output, :model)
  unpacked = decode(loading.read_bytes(input), input, reading)
  file_type: FileType = if output.text().ends_with_no_case_ascii(".stl") { :stl } else { :obj }
  file = Printout.of(file_type, take unpacked.model, unpacked.tagging, filter, axes)
  if filter != Filter {} and file.excerpt.model.faces.is_empty() {
    fail :bad_input("{name_of(input)}: it has no triangles with those tags")
  }

  refuse_overwrite(output, :model)  // A file may have been saved there meanwhile.
  save_printout(output, file)
  if file_type == :stl and file.excerpt.tagging.has_tags() {
    io.print_error("facetpack: STL has no tags, so the parts, groups and materials are left out")
  }
}

type Listing = repeats | parts

fn list(listing: Listing, input: cli.FileOrDash, reading: Reading) fails Failure {
  claim before io.with_stdout(_) { refuse_same_file(input, _) returned _ }

  refuse_same_file(input, none)
  bytes = loading.read_bytes(input)
  unpacked = decode(bytes, input, reading)
  io.with_stdout(add => match listing {
    :repeats => report.write(unpacked, bytes.size, add)
    :parts => report.write_parts(unpacked.tagging, add)
  }) catch e {
    fail :write_failed("{e}")
  }
}

fn read_model(input: cli.FileOrDash) -> Contents fails Failure {
  claim if succeeds {
    result.model.is_valid_within_limits() and result.model.faces.size > 0
  }

  contents = loading.read_unchanged_model(input)

  // This is what an export leaves if it fails before its first face.
  if contents.model.faces.is_empty() { fail :bad_input("{name_of(input)}: it has no triangles") }
  if contents.has_extras {
    io.print_error(
      "facetpack: only the triangles are kept, with their tags, and not colors, textures, smoothing or normals"
    )
  }

  if contents.has_merged_solids {
    io.print_error("facetpack: the file's solids are merged, and their names aren't kept")
  }

  contents
}

fn decode(bytes: [u8], input: cli.FileOrDash, reading: Reading) -> Unpacked fails Failure {
  // With no option, the limit is the one that `archive.pack` claims to meet.
  claim before archive.unpack(given, allowed) {
    given == bytes and (reading.limit is not none or allowed == archive.usual_limit(bytes.size))
  }

  limit = reading.limit else archive.usual_limit(bytes.size)
  archive.unpack(bytes, limit) catch archive.Unreadable(e) {
    advice = if e == :too_large {
      " of {limit.with_commas()}, which --max-triangles can raise"
    } else {
      ""
    }

    fail :bad_input("{name_of(input)}: {e.message}{advice}")
  }
}
