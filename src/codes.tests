import ./geometry { Offset, max_coordinate }
import ./plain/codes as plain_codes
import ./plain/range_coder as plain_coder

test "numbers of every width read back" {
  numbers =
    List.filled_by(63, width => 1 << width).flat_map(n => [n - 1, n, n + n / 3]) + [Int.max_value()]
  var encoder = Encoder.new(), writing = NumberCode.new(), reading = NumberCode.new()
  for number in numbers { writing.put(edit encoder, number) }
  bytes = encoder.finish()

  var decoder = Decoder.new(bytes)
  for number in numbers { expect reading.read(edit decoder) == number }
  expect decoder.is_at_end()
}

fn encoded(vectors: [Vector]) -> List<u8> {
  var encoder = Encoder.new(), code = VectorCode.new()
  for vector in vectors { code.put(edit encoder, vector) }
  encoder.finish()
}

test "vectors read back" (offsets: List<Offset>) {
  bytes = encoded(offsets.map(offset => geometry.minus(offset, [1, 2, 3])))
  var decoder = Decoder.new(bytes), code = VectorCode.new()
  for offset in offsets {
    expect code.read_onto(edit decoder, [1, 2, 3], 2 * max_coordinate) == offset
  }

  expect decoder.is_at_end()
}

test "a sum that's out of range is damage" {
  bytes = encoded([[0, each(100, -102, Int.max_value()), 0]])
  var decoder = Decoder.new(bytes), code = VectorCode.new()
  expect code.read_onto(edit decoder, [1, 1, 1], 100) fails Damaged {}
}

test "a small vector that keeps coming is nearly free" {
  expect encoded(List.filled(1000, [3, 0, -7])).size < 40
}

test "long runs of zeros, and what ends them, are coded as the plain version does" (
  ends: [i16; 4],
) {
  vectors = ends.flat_map(n => List.filled(250, [0, Int(n), 0]) + [[Int(n), 0, 1]])
  var encoder = plain_coder.Encoder.new(), plain = plain_codes.VectorCode.new()
  for vector in vectors { plain.put(edit encoder, vector) }
  bytes = encoder.finish()
  expect encoded(vectors) == bytes

  var decoder = Decoder.new(bytes), code = VectorCode.new()
  for vector in vectors {
    expect code.read_onto(edit decoder, [0, 0, 0], 1 << 15) == vector
  }
}
