// Codes for symbols, numbers and vectors, which learn what's common as they go. A reader has to
// use a fresh code for the same values, in the same order, as the writer did.
import ../geometry { Vector }
import ./range_coder { Chance, Damaged, Decoder, Encoder }

// Writes a symbol from its highest bit down, with a chance for each prefix. `tree` needs a chance
// for each value that the symbol can have.
pub inline fn put_symbol(edit encoder: Encoder, edit tree: [Chance], bits: Int, symbol: Int) {
  var node = 1
  for i in reverse 0..bits {
    bit = (symbol >> i) & 1
    encoder.put_bit(edit tree[node], bit == 1)
    node = 2 * node + bit
  }
}

pub inline fn read_symbol(edit decoder: Decoder, edit tree: [Chance], bits: Int) -> Int
    fails Damaged {
  var node = 1
  for _ in 0..bits { node = 2 * node + Int(decoder.bit(edit tree[node])) }
  node - (1 << bits)
}

const width_bits = 6
const learned_bits = 2

// A code for numbers that aren't negative. It learns their widths in bits and the first few bits
// after the leading 1, and writes the others raw.
pub type NumberCode {
  widths: [Chance; 1 << width_bits] = [Chance.new(); 1 << width_bits],
  high_bits: [[Chance; 1 << learned_bits]; 1 << width_bits] =
    [[Chance.new(); 1 << learned_bits]; 1 << width_bits],
}

pub fn NumberCode.new() -> NumberCode { NumberCode {} }

pub fn NumberCode.put(edit self, edit encoder: Encoder, number: Int) {
  require number >= 0

  width = u64(number).bit_width()
  put_symbol(edit encoder, edit @widths, width_bits, width)
  if width <= 1 { return }

  raw_bits = max(width - 1 - learned_bits, 0)
  put_symbol(edit encoder, edit @high_bits[width], width - 1 - raw_bits, number >> raw_bits)
  encoder.put_raw(u64(number), raw_bits)
}

pub fn NumberCode.read(edit self, edit decoder: Decoder) -> Int fails Damaged {
  width = read_symbol(edit decoder, edit @widths, width_bits)
  if width <= 1 { return width }

  raw_bits = max(width - 1 - learned_bits, 0)
  high = read_symbol(edit decoder, edit @high_bits[width], width - 1 - raw_bits)
  (1 << (width - 1)) | (high << raw_bits) | Int(decoder.raw(raw_bits))
}

// A component is 0, or has one of 32 pairs of widths.
const scale_count = 33

// A code for differences between points. Large components tend to follow large ones, so each is
// coded by its axis and the scale of the one before it.
pub type VectorCode {
  components: List<ComponentCode> = List.filled(3 * scale_count, ComponentCode {}),
  last_scale: Size = 0,
}

type ComponentCode { magnitude: NumberCode = NumberCode {}, is_negative: Chance = Chance.new() }

pub fn VectorCode.new() -> VectorCode { VectorCode {} }

pub fn VectorCode.put(edit self, edit encoder: Encoder, vector: Vector) {
  for axis, component in vector {
    edit code = @components[3 * @last_scale + axis]
    code.magnitude.put(edit encoder, component.abs())
    if component != 0 { encoder.put_bit(edit code.is_negative, component < 0) }
    @last_scale = scale(component.abs())
  }
}

// Returns `base` plus the next vector, and fails if a component of that is beyond the limit.
pub fn VectorCode.read_onto(edit self, edit decoder: Decoder, base: Vector, limit: Int) -> Vector
    fails Damaged {
  require limit >= 0

  var sum = base
  for axis in 0..3 {
    edit code = @components[3 * @last_scale + axis]
    magnitude = code.magnitude.read(edit decoder)
    is_negative = magnitude != 0 and decoder.bit(edit code.is_negative)
    @last_scale = scale(magnitude)
    sum[axis] = base[axis].checked_add(if is_negative { -magnitude } else { magnitude })
      else fail Damaged {}
  }

  if not geometry.is_within(sum, limit) { fail Damaged {} }
  sum
}

fn scale(magnitude: Int) -> Size { (u64(magnitude).bit_width() + 1) / 2 }
