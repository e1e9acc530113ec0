// The packed file.
//
//   4 bytes   "FPAK"
//   1 byte    the version of the format, which is 2 if the model has tags or libraries, or else 1
//   the body  one range-coded stream, with the number of stored faces, those faces
//             (differences.stet), the repeats (repeats.stet), and in version 2 the tags
//             (tag_codes.stet).
//             Zeros follow if the file would be too small for its faces (`least_body_size`).
//   4 bytes   the CRC-32 of everything before it, little-endian
import crc
import parallel
import ./arrangement
import ./codes { NumberCode }
import ./comparison
import ./differences
import ./duplicates
import ./labels { Labels }
import ./mesh { FaceId, Mesh }
import ./range_coder { Encoder }
import ./repeats
import ./search { Copied, Findings, ForcedSize }
import ./surface { Surface, face_of }
import ./tagging { Tagging }
import ./unpacking { Unpacked, Unpacking }

pub const signature = "FPAK"
const checksum_size = 4
const frame_size = signature.size + 1 + checksum_size

pub table Version | number: u8 {
  untagged        | 1
  tagged          | 2
}

fn version_for(tagged: Tagging) -> Version {
  if tagged.has_tags() or not tagged.libraries.is_empty() { :tagged } else { :untagged }
}

pub table Unreadable | message: Str {
  not_packed         | "it isn't a packed model"
  other_version      | "it was packed in a format that this version doesn't know"
  damaged            | "it's damaged or incomplete"
  too_large          | "it holds more triangles than the limit"
}

pub data Totals { faces: Size, stored: Size, repeats: Size }

pub fn Totals.of(unpacked: Unpacked) -> Totals {
  Totals {
    faces: unpacked.model.faces.size,
    stored: unpacked.stored_count,
    repeats: unpacked.repeats.size,
  }
}

pub data Packed {
  bytes: List<u8>,
  totals: Totals,
  origins: List<FaceId>,  // For each face that unpacking gives, its position in the original.
}

// The search isn't given the tags, so they can't change what's stored and what's copied.
pub fn pack(
  take model: Mesh,
  forced_size: ForcedSize = search.max_forced_size,
  given: Labels = Labels {},
) -> Packed {
  proved require model.is_valid_within_limits()
  claim unpack(result.bytes) succeeds
  claim unpack(result.bytes, usual_limit(result.bytes.size)) succeeds
  claim comparison.is_same_model(unpack(result.bytes).model, model, result.origins)
  claim comparison.has_same_tags(
    unpack(result.bytes).tagging,
    Tagging.of(given, model.faces.size),
    result.origins,
  )

  tagged = Tagging.of(given, model.faces.size)
  linked = Surface.new(model)
  (packed, checking) = encode(linked, search.find_copies(linked, forced_size), tagged)
  original = linked.into_mesh()

  // The original may be deleted once it's packed, so a bug has to show now.
  limit = usual_limit(packed.bytes.size)
  unpacked = (checking.finish(body_of(packed.bytes), version_of(packed.bytes), limit) catch _ {
    none
  }) else panic("the packed model can't be read back")

  if not comparison.matches(unpacked.model, original, packed.origins)
      or not comparison.tags_match(unpacked.tagging, tagged, packed.origins) {
    panic("the packed model differs from the original")
  }

  packed
}

// Also begins to unpack the bytes, on another core, as they're written.
fn encode(linked: Surface, take found: Findings, tagged: Tagging) -> (Packed, Unpacking) {
  var packing = Packing.new(linked, found), checking = Unpacking.new()
  batch_size = packing.stored.face_count / 32 + 64
  loop {
    checking.add(packing.encoder.settled_after(checking.early.size))
    (finished, _) = parallel.both_complete(
      () => packing.advance(linked, tagged, batch_size),
      () => checking.read_early(),
    )

    if take finished is some(packed) { return (packed, checking) }
  }
}

type Packing { encoder: Encoder, stored: differences.Writer, copies: List<Copied> }

fn Packing.new(linked: Surface, take found: Findings) -> Packing {
  stored = differences.Writer.new(linked, take found.is_stored)
  var encoder = Encoder.new(), count_code = NumberCode.new()
  count_code.put(edit encoder, stored.face_count)
  Packing { encoder, stored, copies: take found.copies }
}

// Writes this many more of the stored faces. If that's all of them, it finishes the file.
fn Packing.advance(edit self, linked: Surface, tagged: Tagging, face_count: Size) -> Packed? {
  if not @stored.write(edit @encoder, linked, face_count) { return none }
  var order = @stored.take_order()
  for edit edge in order { edge = face_of(edge) }
  var arranged = arrangement.arrange(order, @copies.take())
  repeats.write(edit @encoder, arranged.repeats)
  version = version_for(tagged)
  if version == :tagged {
    duplicates.sort_by_tags(edit arranged.faces, linked, tagged)
    tagged.reordered(arranged.faces).write(edit @encoder)
  }

  Packed {
    bytes: file_of(replace(edit @encoder, Encoder.new()).finish(), linked.face_count(), version),
    totals: Totals {
      faces: linked.face_count(),
      stored: @stored.face_count,
      repeats: arranged.repeats.size,
    },
    origins: take arranged.faces,
  }
}

fn file_of(take stream: List<u8>, face_count: Size, version: Version) -> List<u8> {
  require face_count <= mesh.max_faces
  claim usual_limit(result.size) >= face_count

  // Only a file that would be refused grows, and only to a byte for each 1,024 faces.
  spec unpadded = (old stream).size + frame_size
  claim result.size
    == if face_count <= usual_limit(unpadded) { unpadded } else { face_count.ceil_div(1024) }

  stream.grow_to(least_body_size(face_count), 0)
  sealed(stream, version)
}

fn sealed(body: [u8], version: Version) -> List<u8> {
  var bytes = concat([signature, [version.number], body])
  bytes.put_le32(crc.crc32(0, bytes))
  bytes
}

// Copies can be copied, so a few bytes can ask for all of the memory. Real models have under a
// hundred faces for each byte, unless they're as regular as a flat sheet.
pub fn usual_limit(file_size: Size) -> Size {
  min(max(faces_in_any_file, faces_per_byte * min(file_size, mesh.max_faces)), mesh.max_faces)
}

const faces_in_any_file = 1 << 24
const faces_per_byte = 1024

// The size that a body is padded to, so that the usual limit allows its faces.
pub fn least_body_size(face_count: Size) -> Size {
  if face_count <= faces_in_any_file { 0 } else { face_count.ceil_div(faces_per_byte) - frame_size }
}

pub fn unpack(bytes: [u8], limit: Size = mesh.max_faces) -> Unpacked fails Unreadable {
  claim never panics
  claim if succeeds { result.is_valid() }
  claim if succeeds {
    body_of(bytes) returns body
      and version_of(bytes) returns version
      and unpacking.outcome(body, version) == result
  }

  claim if body_of(bytes) returns body
      and version_of(bytes) returns version
      and unpacking.outcome(body, version) is not none {
    succeeds or (fails :too_large and limit < mesh.max_faces and unpacking.exceeds(body, limit))
  }

  unpacked = Unpacking.new()
      .finish(body_of(bytes), version_of(bytes), limit) catch unpacking.TooLarge(_) {
    fail :too_large
  }

  unpacked else fail :damaged
}

// So the claims of `pack` hold under any limit that doesn't refuse the file.
pub proof fn a_limit_changes_no_model(bytes: [u8], limit: Size) {
  claim if unpack(bytes, limit) returns limited and unpack(bytes) returns whole { limited == whole }
}

fn version_of(bytes: [u8]) -> Version fails Unreadable {
  rest = bytes.strip_prefix(signature) else fail :not_packed
  if rest.size < 1 + checksum_size { fail :damaged }
  Version.all.first_where(version => version.number == rest[0]) else fail :other_version
}

fn body_of(bytes: [u8]) -> [u8] fails Unreadable {
  _ = version_of(bytes)
  end = bytes.size - checksum_size
  if crc.crc32(0, bytes[..end]) != bytes.load_le32(end) { fail :damaged }
  bytes[signature.size + 1..end]
}
