// This folder has the plain version: a slow, simple model of reading, packing and unpacking, which
// only the tests use. ../agreement.tests and others check that the program gives the same bytes.
// When a rule changes, change it here too, and don't call the code that this is meant to check.
import crc
import ./arrangement
import ./codes { NumberCode }
import ./differences
import ./mesh { FaceId, Mesh }
import ./range_coder { Damaged, Decoder, Encoder }
import ./repeats { Repeat }
import ./search { ForcedSize }
import ./surface { Surface, face_of }
import ./tag_codes
import ./tags { Tagging }

const signature = "FPAK"
const checksum_size = 4

pub table Unreadable | message: Str {
  not_packed         | "it isn't a packed model"
  other_version      | "it was packed in a format that this version doesn't know"
  damaged            | "it's damaged or incomplete"
}

// The model's first faces are the stored ones, and the repeats made the rest.
pub data Unpacked { model: Mesh, stored_count: Size, repeats: List<Repeat>, tagging: Tagging }

pub data Totals { faces: Size, stored: Size, repeats: Size }

pub fn Unpacked.totals(self) -> Totals {
  Totals { faces: @model.faces.size, stored: @stored_count, repeats: @repeats.size }
}

pub data Packed {
  bytes: List<u8>,
  totals: Totals,
  origins: List<FaceId>,  // For each face that unpacking gives, its position in the original.
}

pub fn pack(model: Mesh, forced_size: ForcedSize, tagging: Tagging) -> Packed {
  linked = Surface.new(model)
  found = search.find_copies(linked, forced_size)

  var encoder = Encoder.new(), count_code = NumberCode.new()
  count_code.put(edit encoder, found.is_stored.count(is_stored => is_stored))
  stored = differences.write(edit encoder, linked, take found.is_stored)
  arranged = arrangement.arrange(stored.map(edge => face_of(edge)), take found.copies)
  repeats.write(edit encoder, arranged.repeats)
  origins = arranged.faces.map(face => linked.origins[face])
  is_tagged = tagging != tags.untagged(model.faces.size)
  if is_tagged {
    tag_codes.write(edit encoder, tags.reordered(model, tagging, origins))
  }

  var body = encoder.finish()
  while is_too_small(body.size, model.faces.size) { body.push(0) }
  Packed {
    bytes: sealed(body, if is_tagged { 2 } else { 1 }),
    totals: Totals { faces: model.faces.size, stored: stored.size, repeats: arranged.repeats.size },
    origins,
  }
}

// A file has nine bytes besides its body.
fn is_too_small(body_size: Int, face_count: Size) -> Bool {
  face_count > 1 << 24 and face_count > 1024 * (body_size + 9)
}

fn sealed(body: [u8], version: u8) -> List<u8> {
  var bytes = concat([signature, [version], body])
  bytes.put_le32(crc.crc32(0, bytes))
  bytes
}

pub fn unpack(bytes: [u8]) -> Unpacked fails Unreadable {
  decode(body_of(bytes), is_tagged: bytes[signature.size] == 2) catch Damaged(_) { fail :damaged }
}

fn body_of(bytes: [u8]) -> [u8] fails Unreadable {
  rest = bytes.strip_prefix(signature) else fail :not_packed
  if rest.size < 1 + checksum_size { fail :damaged }
  if rest[0] is not 1 | 2 { fail :other_version }
  end = bytes.size - checksum_size
  if crc.crc32(0, bytes[..end]) != bytes.load_le32(end) { fail :damaged }
  rest[1..rest.size - checksum_size]
}

fn decode(body: [u8], is_tagged: Bool) -> Unpacked fails Damaged {
  var decoder = Decoder.new(body), count_code = NumberCode.new()
  stored_count = count_code.read(edit decoder)
  if stored_count > mesh.max_faces { fail Damaged {} }
  var built = differences.read(edit decoder, stored_count)
  listed = repeats.read(edit decoder, stored_count)
  face_count = stored_count + listed.sum(repeat => repeat.patch_size() * repeat.copies.size)
  tagging = if is_tagged {
    tag_codes.read(edit decoder, face_count)
  } else {
    tags.untagged(face_count)
  }

  padding = decoder.after_end() else fail Damaged {}
  is_just_enough =
    is_too_small(body.size - 1, face_count) and not is_too_small(body.size, face_count)
  if padding.any(byte => byte != 0 or not is_just_enough) { fail Damaged {} }
  repeats.expand(edit built, listed)
  Unpacked { model: built.finish(), stored_count, repeats: listed, tagging }
}
