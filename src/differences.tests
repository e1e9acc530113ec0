import ./geometry { Triangle }
import ./samples { Near }

// Writes a few faces at a time.
fn write(edit encoder: Encoder, model: Surface, is_stored: [Bool]) -> List<EdgeId> {
  var writer = Writer.new(model, is_stored)
  while not writer.write(edit encoder, model, 3) {}
  writer.take_order()
}

fn read(edit decoder: Decoder, face_count: Size) -> Mesh fails Damaged {
  var reader = Reader.new(face_count, decoder.bytes_left())
  reader.read(edit decoder)
  reader.finish()
}

// Checks that the triangles come back in the order that `write` reports, and returns their size.
fn coded_size(triangles: [Triangle]) -> Size {
  model = Surface.new(samples.mesh_of(triangles))
  var encoder = Encoder.new()
  order = write(edit encoder, model, List.filled(triangles.size, true))
  bytes = encoder.finish()

  var decoder = Decoder.new(bytes)
  restored = samples.triangles_of(read(edit decoder, triangles.size))
  expect decoder.is_at_end()
  expect restored == order.map(edge => model.triangle(edge))
  expect samples.standard(restored) == samples.standard(triangles)
  bytes.size
}

test "faces that overlap, repeat and have no area" (corners: List<[Near; 3]>) {
  _ = coded_size(samples.crowded(corners))
}

test "faces anywhere on the grid" (triangles: List<Triangle>) { _ = coded_size(triangles) }

test "the largest difference from a prediction" {
  (high, low): (Point, Point) = ([max_coordinate; 3], [-max_coordinate; 3])
  near_high: Point = [max_coordinate, max_coordinate, max_coordinate - 1]
  _ = coded_size([[high, near_high, low], [near_high, high, low]])
}

test "a flat sheet takes under a bit for each face" {
  expect coded_size(samples.sheet(40, 40, (_, _) => 0)) < 3200 / 8
}

test "a rough sheet takes little more than its heights" {
  // There are 1,681 heights of one byte each.
  expect coded_size(samples.sheet(40, 40, (x, y) => samples.noise(1, x, y, bits: 8))) < 2800
}

test "only the stored faces are written" {
  model = Surface.new(samples.mesh_of(samples.sheet(9, 9, (x, y) => x * y)))
  is_stored = List.filled_by(model.face_count(), face => face % 7 != 3)
  var encoder = Encoder.new()
  order = write(edit encoder, model, is_stored)
  expect order.map(edge => Int(face_of(edge))).sorted()
    == List.filled_by(162, face => face).filter(face => face % 7 != 3)
}

test "more faces than the count allows are damage" {
  model = Surface.new(samples.mesh_of(samples.sheet(2, 2, (_, _) => 0)))
  var encoder = Encoder.new()
  _ = write(edit encoder, model, List.filled(8, true))
  bytes = encoder.finish()
  var decoder = Decoder.new(bytes)
  expect read(edit decoder, 7) fails Damaged {}
}

test "the faces read the same, wherever the reader has to wait for more bytes" (
  triangles: List<Triangle>,
  cuts: [u16; 2],
) {
  model = Surface.new(samples.mesh_of(samples.ornament(1, 12) + triangles))
  var encoder = Encoder.new()
  order = write(edit encoder, model, List.filled(model.face_count(), true))
  bytes = encoder.finish()

  var reader = Reader.new(order.size, bytes.size), bookmark = Decoder.new(bytes).bookmark()
  for size in cuts.map(cut => 8 + Int(cut) % (bytes.size - 8)).sorted() {
    var early = Decoder.resume(bytes[..size], bookmark)
    reader.read(edit early, margin: longest_step)
    bookmark = early.bookmark()
  }

  var decoder = Decoder.resume(bytes, bookmark)
  reader.read(edit decoder)
  expect decoder.is_at_end()
  expect samples.triangles_of(reader.finish()) == order.map(edge => model.triangle(edge))
}
