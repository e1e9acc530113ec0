import ./geometry { Triangle }
import ./samples { Near }

// Packs the triangles, and checks in a plain way that they come back.
fn round_trip(triangles: [Triangle]) -> Unpacked {
  unpacked = unpack(pack(samples.mesh_of(triangles)).bytes)
  expect samples.standard(samples.triangles_of(unpacked.model)) == samples.standard(triangles)
  unpacked
}

test "faces that overlap, repeat and have no area come back" (corners: List<[Near; 3]>) {
  _ = round_trip(samples.crowded(corners))
}

test "faces anywhere on the grid come back" (triangles: List<Triangle>) {
  _ = round_trip(triangles)
}

test "an empty model" { expect round_trip([]).model == Mesh {} }

fn sample_file() -> List<u8> {
  pack(samples.mesh_of(samples.sheet(3, 3, (x, y) => samples.noise(1, x, y, bits: 6)))).bytes
}

test "a file that's cut short, made longer or changed in any bit is refused" {
  file = sample_file()
  for size in 0..file.size { expect unpack(file[..size]) fails _ }
  expect unpack(file + [0]) fails :damaged
  for bit in 0..8 * file.size {
    var changed = copy file
    changed[bit / 8] ^= u8(1) << (bit % 8)
    expect unpack(changed) fails _
  }
}

test "other files are told apart from damaged ones" {
  expect unpack("v 0 0 0\n") fails :not_packed
  expect unpack(concat(["FPAK", [2, 0, 0, 0, 0]])) fails :other_version
}

test "a forged body with a correct checksum can't crash the reader" (changes: List<(u16, u8)>) {
  file = sample_file()
  var body = copy body_of(file)
  for (position, byte) in changes { body[Int(position) % body.size] = byte }
  _ = unpack(sealed(body)) catch e { expect e == :damaged }
}
