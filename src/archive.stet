// The packed file.
//
//   4 bytes   "FPAK"
//   1 byte    the version of the format, which is 1
//   the body  one range-coded stream, with the number of stored faces, those faces
//             (differences.stet), and then the repeats (repeats.stet)
//   4 bytes   the CRC-32 of everything before it, little-endian
import crc
import ./arrangement
import ./codes { NumberCode }
import ./comparison
import ./differences
import ./expansion
import ./mesh { FaceId, Mesh }
import ./range_coder { Damaged, Decoder, Encoder }
import ./repeats { Repeat }
import ./search { ForcedSize }
import ./surface { Surface, face_of }

const signature = "FPAK"
const version: u8 = 1
const checksum_size = 4

pub table Unreadable | message: Str {
  not_packed         | "it isn't a packed model"
  other_version      | "it was packed in a format that this version doesn't know"
  damaged            | "it's damaged or incomplete"
}

// The model's first faces are the stored ones, and the repeats made the rest. The copies have
// points of their own, even where they touch.
pub data Unpacked { model: Mesh, stored_count: Size, repeats: List<Repeat> }

pub data Totals { faces: Size, stored: Size, repeats: Size }

pub fn Unpacked.totals(self) -> Totals {
  Totals { faces: @model.faces.size, stored: @stored_count, repeats: @repeats.size }
}

pub data Packed {
  bytes: List<u8>,
  totals: Totals,
  origins: List<FaceId>,  // For each face that unpacking gives, its position in the original.
}

pub fn pack(take model: Mesh, forced_size: ForcedSize = search.max_forced_size) -> Packed {
  tested claim unpack(result.bytes) succeeds
  tested claim comparison.is_same_model(unpack(result.bytes).model, model, result.origins)

  linked = Surface.new(model)
  packed = encode(linked, forced_size)

  // The original may be deleted once it's packed, so a bug has to show now.
  unpacked = unpack(packed.bytes) catch _ { panic("the packed model can't be read back") }
  if not comparison.matches(unpacked.model, linked.mesh, packed.origins) {
    panic("the packed model differs from the original")
  }

  packed
}

fn encode(linked: Surface, forced_size: ForcedSize) -> Packed {
  found = search.find_copies(linked, forced_size)

  var encoder = Encoder.new(), count_code = NumberCode.new()
  count_code.put(edit encoder, found.is_stored.count(is_stored => is_stored))
  stored = differences.write(edit encoder, linked, take found.is_stored)
  arranged = arrangement.arrange(stored.map(edge => face_of(edge)), take found.copies)
  repeats.write(edit encoder, arranged.repeats)
  Packed {
    bytes: sealed(encoder.finish()),
    totals: Totals {
      faces: linked.face_count(),
      stored: stored.size,
      repeats: arranged.repeats.size,
    },
    origins: take arranged.faces,
  }
}

fn sealed(body: [u8]) -> List<u8> {
  var bytes = concat([signature, [version], body])
  bytes.put_le32(crc.crc32(0, bytes))
  bytes
}

pub fn unpack(bytes: [u8]) -> Unpacked fails Unreadable {
  decode(body_of(bytes)) catch Damaged(_) { fail :damaged }
}

fn body_of(bytes: [u8]) -> [u8] fails Unreadable {
  rest = bytes.strip_prefix(signature) else fail :not_packed
  if rest.size < 1 + checksum_size { fail :damaged }
  if rest[0] != version { fail :other_version }
  end = bytes.size - checksum_size
  if crc.crc32(0, bytes[..end]) != bytes.load_le32(end) { fail :damaged }
  rest[1..rest.size - checksum_size]
}

fn decode(body: [u8]) -> Unpacked fails Damaged {
  var decoder = Decoder.new(body), count_code = NumberCode.new()
  stored_count = count_code.read(edit decoder)
  if stored_count > mesh.max_faces { fail Damaged {} }
  stored = differences.read(edit decoder, stored_count)
  listed = repeats.read(edit decoder, stored_count)
  if not decoder.is_at_end() { fail Damaged {} }
  Unpacked { model: expansion.expand(stored, listed), stored_count, repeats: listed }
}
