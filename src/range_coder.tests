import random

type Step = bit(Bool) | even_bit(Bool) | raw(u64, BitCount)

fn encoded(steps: [Step]) -> List<u8> { encoder_after(steps).finish() }

fn encoder_after(steps: [Step]) -> Encoder {
  var encoder = Encoder.new(), chance = Chance.new()
  for step in steps {
    match step {
      :bit(bit) => encoder.put_bit(edit chance, bit)
      :even_bit(bit) => encoder.put_even_bit(edit chance, bit)
      :raw(value, count) => encoder.put_raw(value, count)
    }
  }

  encoder
}

fn reads_back(input: [u8], steps: [Step]) -> Bool {
  var decoder = Decoder.new(input), chance = Chance.new()
  for step in steps {
    is_same = match step {
      :bit(bit) => decoder.bit(edit chance) == bit
      :even_bit(bit) => decoder.even_bit(edit chance) == bit
      :raw(value, count) => decoder.raw(count) == value % (1 << count)
    }

    if not is_same { return false }
  }

  decoder.is_at_end()
}

test "what's written reads back" (steps: List<Step>) { expect reads_back(encoded(steps), steps) }

test "an even bit is written like any other" (bits: List<Bool>) {
  expect encoded(bits.map(bit => Step.even_bit(bit))) == encoded(bits.map(bit => Step.bit(bit)))
}

test "a long stream, with many carries" {
  var rng = random.new(1)
  steps = List.filled_by(20_000, _ => match rng.below(4) {
    0 => Step.raw(u64.max_value(), rng.below(64))
    1 => Step.raw(u64(rng.below(1 << 60)), rng.below(64))
    else => Step.bit(rng.below(10) > 0)
  })

  expect reads_back(encoded(steps), steps)
}

test "a carry runs through full bytes" {
  var output: List<u8> = [7, 3, 255, 255]
  carry(edit output)
  expect output == [7, 4, 0, 0]
}

test "a bit that never changes is nearly free, and its opposite can still be written" {
  usual = each(false, true)
  steps = List.filled(10_000, Step.bit(usual)) + [Step.bit(not usual)]
  expect encoded(steps).size <= 12 and reads_back(encoded(steps), steps)
}

test "a stream that's cut short is refused" {
  steps = List.filled(5, Step.raw(12_345_678, 30))
  whole = encoded(steps)
  for size in 0..whole.size { expect reads_back(whole[..size], steps) fails Damaged {} }
}

test "what's settled stays as it is" (steps: List<Step>) {
  var settled = List<u8>()
  for count in 0..steps.size {
    settled.extend(encoder_after(steps[..count]).settled_after(settled.size))
  }

  expect encoded(steps).starts_with(settled)
}

test "a carry that makes the last byte full takes nothing back" {
  var encoder = Encoder { output: [7, 0xfe] }
  expect encoder.settled_after(0) == [7]
  carry(edit encoder.output)
  expect encoder.settled_after(1).is_empty()
}
