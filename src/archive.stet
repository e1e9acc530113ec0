// The packed file.
//
//   4 bytes   "FPAK"
//   1 byte    the version of the format, which is 1
//   the body  one range-coded stream, with the number of stored faces, those faces
//             (differences.stet), and then the repeats (repeats.stet)
//   4 bytes   the CRC-32 of everything before it, little-endian
import crc
import parallel
import ./arrangement
import ./codes { NumberCode }
import ./comparison
import ./differences
import ./expansion
import ./mesh { FaceId, Mesh }
import ./range_coder { Bookmark, Damaged, Decoder, Encoder }
import ./repeats { Repeat }
import ./search { Copied, Findings, ForcedSize }
import ./surface { Surface, face_of }

const signature = "FPAK"
const version: u8 = 1
const checksum_size = 4

pub table Unreadable | message: Str {
  not_packed         | "it isn't a packed model"
  other_version      | "it was packed in a format that this version doesn't know"
  damaged            | "it's damaged or incomplete"
}

// The model's first faces are the stored ones, and the repeats made the rest. The copies have
// points of their own, even where they touch.
pub data Unpacked { model: Mesh, stored_count: Size, repeats: List<Repeat> }

pub data Totals { faces: Size, stored: Size, repeats: Size }

pub fn Unpacked.totals(self) -> Totals {
  Totals { faces: @model.faces.size, stored: @stored_count, repeats: @repeats.size }
}

pub data Packed {
  bytes: List<u8>,
  totals: Totals,
  origins: List<FaceId>,  // For each face that unpacking gives, its position in the original.
}

pub fn pack(take model: Mesh, forced_size: ForcedSize = search.max_forced_size) -> Packed {
  tested claim unpack(result.bytes) succeeds
  tested claim comparison.is_same_model(unpack(result.bytes).model, model, result.origins)

  linked = Surface.new(model)
  (packed, unpacking) = encode(linked, search.find_copies(linked, forced_size))
  original = linked.into_mesh()

  // The original may be deleted once it's packed, so a bug has to show now.
  unpacked = unpacking.finish(packed.bytes) catch _ { panic("the packed model can't be read back") }
  if not comparison.matches(unpacked.model, original, packed.origins) {
    panic("the packed model differs from the original")
  }

  packed
}

// Also begins to unpack the bytes, on another core, as they're written.
fn encode(linked: Surface, take found: Findings) -> (Packed, Unpacking) {
  var packing = Packing.new(linked, found), unpacking = Unpacking {}
  batch_size = packing.stored.face_count / 32 + 64
  loop {
    unpacking.early.extend(packing.encoder.settled_after(unpacking.early.size))
    (finished, _) = parallel.both_complete(
      () => packing.advance(linked, batch_size),
      () => unpacking.read_early() catch _ { panic("the packed model can't be read back") },
    )

    if take finished is some(packed) { return (packed, unpacking) }
  }
}

type Packing { encoder: Encoder, stored: differences.Writer, copies: List<Copied> }

fn Packing.new(linked: Surface, take found: Findings) -> Packing {
  stored = differences.Writer.new(linked, take found.is_stored)
  var encoder = Encoder.new(), count_code = NumberCode.new()
  count_code.put(edit encoder, stored.face_count)
  Packing { encoder, stored, copies: take found.copies }
}

// Writes this many more of the stored faces. If that's all of them, it finishes the file.
fn Packing.advance(edit self, linked: Surface, face_count: Size) -> Packed? {
  if not @stored.write(edit @encoder, linked, face_count) { return none }
  var order = @stored.take_order()
  for edit edge in order { edge = face_of(edge) }
  arranged = arrangement.arrange(order, @copies.take())
  repeats.write(edit @encoder, arranged.repeats)
  Packed {
    bytes: sealed(replace(edit @encoder, Encoder.new()).finish()),
    totals: Totals {
      faces: linked.face_count(),
      stored: @stored.face_count,
      repeats: arranged.repeats.size,
    },
    origins: take arranged.faces,
  }
}

fn sealed(body: [u8]) -> List<u8> {
  var bytes = concat([signature, [version], body])
  bytes.put_le32(crc.crc32(0, bytes))
  bytes
}

pub fn unpack(bytes: [u8]) -> Unpacked fails Unreadable { (Unpacking {}).finish(bytes) }

fn body_of(bytes: [u8]) -> [u8] fails Unreadable {
  rest = bytes.strip_prefix(signature) else fail :not_packed
  if rest.size < 1 + checksum_size { fail :damaged }
  if rest[0] != version { fail :other_version }
  end = bytes.size - checksum_size
  if crc.crc32(0, bytes[..end]) != bytes.load_le32(end) { fail :damaged }
  rest[1..rest.size - checksum_size]
}

// A file that's being unpacked. `early` is the start of its body, if that came before the rest.
type Unpacking { early: List<u8> = [], begun: Begun? = none }

type Begun { stored: differences.Reader, bookmark: Bookmark }

fn Begun.new(body: [u8]) -> Begun fails Damaged {
  var decoder = Decoder.new(body), count_code = NumberCode.new()
  stored_count = count_code.read(edit decoder)
  if stored_count > mesh.max_faces { fail Damaged {} }
  Begun {
    stored: differences.Reader.new(stored_count, body.size),
    bookmark: decoder.bookmark(body),
  }
}

// Reads as many of the stored faces as the early bytes are sure to hold.
fn Unpacking.read_early(edit self) fails Damaged {
  if @early.size < differences.longest_step { return }
  if @begun is none { @begun = Begun.new(@early) }
  edit begun = @begun else return
  var decoder = Decoder.resume(@early, begun.bookmark)
  begun.stored.read(edit decoder, margin: differences.longest_step)
  begun.bookmark = decoder.bookmark(@early)
}

fn Unpacking.finish(take self, bytes: [u8]) -> Unpacked fails Unreadable {
  body = body_of(bytes)
  if not body.starts_with(@early) { fail :damaged }
  decode(body, (take @begun) else Begun.new(body)) catch Damaged(_) { fail :damaged }
}

fn decode(body: [u8], take begun: Begun) -> Unpacked fails Damaged {
  var decoder = Decoder.resume(body, begun.bookmark), reader = take begun.stored
  reader.read(edit decoder)
  stored = reader.finish()
  stored_count = stored.faces.size
  listed = repeats.read(edit decoder, stored_count)
  if not decoder.is_at_end() { fail Damaged {} }
  Unpacked { model: expansion.expand(stored, listed), stored_count, repeats: listed }
}
