import codec
import random
import ./geometry { Placement, Symmetry, Triangle, max_coordinate }
import ./samples { Near, ornament, place, placed }

// Packs the triangles, and checks in a plain way that they come back.
fn round_trip(triangles: [Triangle], forced_size: ForcedSize = search.max_forced_size) -> Unpacked {
  unpacked = unpack(pack(samples.mesh_of(triangles), forced_size).bytes)
  expect samples.standard(samples.triangles_of(unpacked.model)) == samples.standard(triangles)
  unpacked
}

test "faces that overlap, repeat and have no area come back" (corners: List<[Near; 3]>) {
  _ = round_trip(samples.crowded(corners), each(1, 3, search.max_forced_size))
}

test "faces anywhere on the grid come back" (triangles: List<Triangle>) {
  _ = round_trip(triangles)
}

test "an empty model" { expect round_trip([]).model == Mesh {} }

test "copies that touch, cross and coincide come back" (
  corners: List<[Near; 3]>,
  copies: [(Symmetry, Near, Bool); 3],
) {
  var triangles = samples.crowded(corners.first_items(20))
  for (symmetry, shift, is_inside_out) in copies {
    placement = Placement { symmetry, offset: [shift % 3, shift / 3, 0], is_inside_out }
    triangles.append(placed(triangles, placement))
  }

  _ = round_trip(triangles, each(1, 3, search.max_forced_size))
}

test "a sheet with chance repeats all over it comes back" (seed: u8) {
  triangles = samples.sheet(12, 12, (x, y) => samples.noise(seed, x, y, bits: 1))
  expect round_trip(triangles, forced_size: 2).stored_count < triangles.size
}

test "a patch in all 96 placements is one repeat" {
  patch = ornament(1, 3)
  triangles = List.filled_by(96, n => placed(patch, place(n, n % 48, n >= 48))).flatten()
  unpacked = round_trip(triangles)
  expect unpacked.stored_count == 18 and unpacked.repeats.map(repeat => repeat.copies.size) == [95]
}

test "a row of a thousand copies costs only a few bytes" {
  patch = ornament(1, 2)
  row = List.filled_by(1000, n => placed(patch, place(n))).flatten()
  expect pack(samples.mesh_of(row)).bytes.size <= pack(samples.mesh_of(patch)).bytes.size + 32
}

test "copies in the far corners of the grid" {
  far = max_coordinate - (1 << 20)
  patch = placed(ornament(1, 2), Placement { symmetry: 0, offset: [far, far, far] })
  triangles = List.filled_by(48, symmetry => placed(patch, place(0, symmetry))).flatten()
  expect round_trip(triangles, forced_size: 8).stored_count == 8
}

fn sample_model() -> List<Triangle> {
  patch = samples.sheet(3, 3, (x, y) => samples.noise(1, x, y, bits: 6))
  patch + placed(patch, place(0, 1)) + placed(patch[..9], place(1, 25))
}

fn sample_labels() -> Labels {
  Labels {
    changes: [
      samples.change(:part, "gem 1", 2),
      samples.change(:material, "ruby", 2),
      samples.change(:part, "gem 2", 18),
      samples.change(:group, "tip", 30),
      samples.change(:part, "gem 1", 36),
    ],
    libraries: ["shop.mtl", "gems.mtl"],
  }
}

fn sample_file(version: Version = :untagged) -> List<u8> {
  given = if version == :tagged { sample_labels() } else { Labels {} }
  pack(samples.mesh_of(sample_model()), 8, given).bytes
}

test "a file that's cut short, made longer or changed in any bit is refused" {
  file = sample_file(each(Version.all))
  for size in 0..file.size { expect unpack(file[..size]) fails _ }
  expect unpack(file + [0]) fails :damaged
  for bit in 0..8 * file.size {
    var changed = copy file
    changed[bit / 8] ^= u8(1) << (bit % 8)
    expect unpack(changed) fails _
  }
}

test "other files are told apart from damaged ones" {
  expect unpack("v 0 0 0\n") fails :not_packed
  expect unpack(concat(["FPAK", [each(0, 3), 0, 0, 0, 0]])) fails :other_version
}

test "a forged body with a correct checksum can't crash the reader" (changes: List<(u16, u8)>) {
  version = each(Version.all)
  file = sample_file(version)
  var body = copy body_of(file)
  for (position, byte) in changes { body[Int(position) % body.size] = byte }
  _ = unpack(sealed(body, version)) catch e { expect e == :damaged }
}

test "chance repeats in a nearly flat sheet don't make the file larger" {
  // There are 3,721 heights of one bit each. Copying each match of 8 faces would take 8 KB.
  model = samples.mesh_of(samples.sheet(60, 60, (x, y) => samples.noise(1, x, y, bits: 1)))
  expect pack(model).bytes.size < 1200 and pack(model, forced_size: 8).bytes.size > 5000
}

// Reading depends on every detail of the codes, so if this fails, the format needs a new version.
test "a file that was packed in version 1 still unpacks" {
  hex = "4650414b0114892c802e071000b31e4b485cbb65802c4c0087a313dd59ba2103d134d9003e3421"
    + "a4c39fbf14d7a6f171b4c97bc3436e6a197ff3574004bc6471b2fe9dcca44a6130009c981dfb"

  file = codec.from_hex(hex) else panic("it's valid hex")
  expect samples.standard(samples.triangles_of(unpack(file).model))
    == samples.standard(sample_model())
}

test "a model is refused just if it has more faces than the limit" {
  (file, count) = (sample_file(), sample_model().size)
  expect unpack(file, each(count, count + 1)) == unpack(file)
  for limit in 0..count { expect unpack(file, limit) fails :too_large }
}

// One triangle, which is then doubled until there are this many.
fn forged_file(face_count: Size) -> List<u8> {
  linked = Surface.new(samples.mesh_of(ornament(1, 1)[..1]))
  var stored = differences.Writer.new(linked, [true])
  var encoder = Encoder.new(), count_code = NumberCode.new()
  count_code.put(edit encoder, 1)
  _ = stored.write(edit encoder, linked, 2)
  repeats.write(edit encoder, List.filled_by(u64(face_count - 1).bit_width(), i => {
    end = min(1 << i, face_count - (1 << i))
    repeats.Repeat { patch: [repeats.Run { start: 0, end }], copies: [place(0)] }
  }))

  sealed(encoder.finish(), :untagged)
}

test "a tiny file that asks for a huge model is refused before it's made" {
  expect unpack(forged_file(32)).model.faces.size == 32
  file = forged_file(1 << each(25, 30))
  expect file.size < 400 and unpack(file, usual_limit(file.size)) fails :too_large
}

test "the usual limit grows with the file" {
  expect [0, 722_000, 1 << 56].map(size => usual_limit(size)) == [1 << 24, 739_328_000, 1 << 30]
}

test "a file is padded just if it would be refused" {
  sizes = [(100, 1 << 24), (100, (1 << 24) + 1), (19_991, 20_480_000), (19_991, 20_480_001)].map(
    ((size, face_count)) => file_of(List.filled(size, 1), face_count, :untagged).size
  )
  expect sizes == [109, 16_385, 20_000, 20_001]
}

test "a padded file opens, but not with any other padding" {
  count = (1 << 24) + 1
  file = file_of(body_of(forged_file(count)), count, :untagged)
  expect unpack(file, usual_limit(file.size)).model.faces.size == count
  expect unpack(file, count - 1) fails :too_large

  body = body_of(file)
  shorter = body[..body.size - 1]
  for other in [copy shorter, shorter + [1], body + [0], body_of(sample_file()) + [0]] {
    expect unpack(sealed(other, :untagged)) fails :damaged
  }
}

test "a file that an earlier version left unpadded still opens under a higher limit" {
  count = (1 << 24) + 1
  file = forged_file(count)
  expect unpack(file, usual_limit(file.size)) fails :too_large
  expect unpack(file, count).model.faces.size == count
}

// Faces that repeat and have no area, with a copy that may touch or coincide with them.
fn crowded_pair(corners: [[Near; 3]], edit rng: random.Rng) -> List<Triangle> {
  patch = samples.crowded(corners.first_items(30))
  patch + placed(patch, Placement {
    symmetry: rng.below(2) * rng.below(48),
    offset: [rng.below(4), 0, 0],
  })
}

test "each face comes back with its tags, and they don't change what's stored or copied" (
  corners: List<[Near; 3]>,
  seed: u32,
) {
  var rng = random.new(seed)
  triangles = crowded_pair(corners, edit rng)
  given = samples.any_labels(edit rng, triangles.size)
  forced_size = each(1, 3, search.max_forced_size)
  unpacked = unpack(pack(samples.mesh_of(triangles), forced_size, given).bytes)
  (before, after) =
    (samples.plain_tagging(given, triangles.size), samples.spelled_out(unpacked.tagging))
  expect after.libraries == before.libraries
  expect samples.standard_tagged(samples.triangles_of(unpacked.model), after.of_faces)
    == samples.standard_tagged(triangles, before.of_faces)
  expect Unpacked { ..unpacked, tagging: Tagging.untagged(triangles.size) }
    == round_trip(triangles, forced_size)
}

test "names that no face has leave a file as it was" {
  changes = [samples.change(:group, "", 0), samples.change(:part, "spare", sample_model().size)]
  expect pack(samples.mesh_of(sample_model()), 8, Labels { changes }).bytes == sample_file()
}

test "a file that was packed in version 2 still unpacks" {
  hex = "4650414b0214892c802e071000b31e4b485cbb65802c4c0087a313dd59ba2103d134d9003e3421a4c39fbf"
    + "14d7a6f171b4c97bc3436e6a197ff3574004bc6471b2fe9dd42357f30de395a841bf190b2d6a2f57afbd22"
    + "960f73f18f316e253ceb08143f76cd3a3d2f28b1e09d28c8da44d74748194893023c23630bee419b96afdf"

  unpacked = unpack(codec.from_hex(hex) else panic("it's valid hex"))
  before = samples.plain_tagging(sample_labels(), sample_model().size)
  after = samples.spelled_out(unpacked.tagging)
  expect after.libraries == before.libraries
  expect samples.standard_tagged(samples.triangles_of(unpacked.model), after.of_faces)
    == samples.standard_tagged(sample_model(), before.of_faces)
}
