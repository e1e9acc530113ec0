// Codes for symbols, numbers and vectors, which learn what's common as they go. A reader has to
// use a fresh code for the same values, in the same order, as the writer did.
import ./geometry { Axis, Vector }
import ./range_coder { Chance, Damaged, Decoder, Encoder }

// Writes a symbol from its highest bit down, with a chance for each prefix. `tree` needs a chance
// for each value that the symbol can have.
pub inline fn put_symbol(edit encoder: Encoder, edit tree: [Chance], bits: Int, symbol: Int) {
  var node = 1
  for i in reverse 0..bits {
    bit = (symbol >> i) & 1
    encoder.put_bit(edit tree[node], bit == 1)
    node = 2 * node + bit
  }
}

pub inline fn read_symbol(edit decoder: Decoder, edit tree: [Chance], bits: Int) -> Int
    fails Damaged {
  require 0 <= bits <= 8 and tree.size == 1 << bits
  claim never panics
  claim if succeeds { 0 <= result < 1 << bits }

  var node = 1
  for depth in 0..bits {
    invariant 1 << depth <= node < 2 << depth

    node = 2 * node + Int(decoder.bit(edit tree[node]))
  }

  node - (1 << bits)
}

const width_bits = 6
const learned_bits = 2

// A code for numbers that aren't negative. It learns their widths in bits and the first few bits
// after the leading 1, and writes the others raw.
pub type NumberCode {
  widths: [Chance; 1 << width_bits] = [Chance.new(); 1 << width_bits],
  high_bits: [[Chance; 1 << learned_bits]; 1 << width_bits] =
    [[Chance.new(); 1 << learned_bits]; 1 << width_bits],
}

pub fn NumberCode.new() -> NumberCode { NumberCode {} }

// On a grid, some components are 0 for so long that there's nothing more to learn from them.
inline fn NumberCode.is_sure_of_zero(self) -> Bool {
  var is_sure = true
  for depth in reverse 0..width_bits { is_sure = is_sure and @widths[1 << depth].is_sure_of_zero() }
  is_sure
}

pub fn NumberCode.put(edit self, edit encoder: Encoder, number: Int) {
  require number >= 0

  @put_inline(edit encoder, u64(number))
}

inline fn NumberCode.put_inline(edit self, edit encoder: Encoder, number: u64) {
  width = number.bit_width()
  if width == 0 {
    if @is_sure_of_zero() and encoder.skip_sure_zeros(width_bits) { return }
    put_symbol(edit encoder, edit @widths, width_bits, 0)
    return
  }

  // The low bits of the width and the rest of the number are hard to predict.
  var node = 1
  for i in reverse 0..width_bits {
    bit = (width >> i) & 1
    if i >= 4 {
      encoder.put_bit(edit @widths[node], bit == 1)
    } else {
      encoder.put_even_bit(edit @widths[node], bit == 1)
    }

    node = 2 * node + bit
  }

  if width == 1 { return }
  edit tree = @high_bits[width]
  encoder.put_even_bit(edit tree[1], (number >> (width - 2)) & 1 == 1)
  if width == 2 { return }
  encoder.put_even_bit(
    edit tree[2 + Int((number >> (width - 2)) & 1)],
    (number >> (width - 3)) & 1 == 1,
  )
  encoder.put_raw(number, width - 3)
}

pub fn NumberCode.read(edit self, edit decoder: Decoder) -> Int fails Damaged {
  claim never panics
  claim if succeeds { result >= 0 }

  @read_after_width(edit decoder, read_symbol(edit decoder, edit @widths, width_bits))
}

inline fn NumberCode.read_after_width(edit self, edit decoder: Decoder, width: Int) -> Int
    fails Damaged {
  require 0 <= width < 64
  claim never panics
  claim if succeeds { result >= 0 }

  if width <= 1 { return width }
  edit tree = @high_bits[width]
  top_two = 2 + Int(decoder.even_bit(edit tree[1]))
  if width == 2 { return top_two }
  top_three = 2 * top_two + Int(decoder.even_bit(edit tree[top_two]))
  (top_three << (width - 3)) | Int(decoder.raw(width - 3))
}

// A component is 0, or has one of 32 pairs of widths.
const scale_count = 33

// A code for differences between points. Large components tend to follow large ones, so each is
// coded by its axis and the scale of the one before it.
pub type VectorCode {
  components: List<ComponentCode> = List.filled(3 * scale_count, ComponentCode {}),
  last_scale: Size = 0,
}
  claim @components.size == 3 * scale_count and @last_scale < scale_count

type ComponentCode { magnitude: NumberCode = NumberCode {}, is_negative: Chance = Chance.new() }

pub fn VectorCode.new() -> VectorCode { VectorCode {} }

pub simd fn VectorCode.put(edit self, edit encoder: Encoder, vector: Vector) {
  for axis, component in vector {
    edit code = @components[3 * @last_scale + axis]
    magnitude = u64(component.abs())
    code.magnitude.put_inline(edit encoder, magnitude)
    if magnitude != 0 { encoder.put_even_bit(edit code.is_negative, component < 0) }
    @last_scale = scale(magnitude.bit_width())
  }
}

// Returns `base` plus the next vector, and fails if a component of that is beyond the limit.
pub inline fn VectorCode.read_onto(
  edit self,
  edit decoder: Decoder,
  base: Vector,
  limit: Int,
) -> Vector fails Damaged {
  require limit >= 0
  claim never panics
  claim if succeeds { geometry.is_within(result, limit) }

  x = base[0].checked_add(@read_component(edit decoder, 0)) else fail Damaged {}
  y = base[1].checked_add(@read_component(edit decoder, 1)) else fail Damaged {}
  z = base[2].checked_add(@read_component(edit decoder, 2)) else fail Damaged {}
  if not geometry.is_within([x, y, z], limit) { fail Damaged {} }
  [x, y, z]
}

inline fn VectorCode.read_component(edit self, edit decoder: Decoder, axis: Axis) -> Int
    fails Damaged {
  edit code = @components[3 * @last_scale + axis]
  component = if code.magnitude.is_sure_of_zero() and decoder.skip_sure_zeros(width_bits) {
    0
  } else {
    code.read(edit decoder)
  }

  @last_scale = scale(u64(component.abs()).bit_width())
  component
}

simd fn ComponentCode.read(edit self, edit decoder: Decoder) -> Int fails Damaged {
  claim never panics
  claim if succeeds { result > Int.min_value() }

  width = read_symbol(edit decoder, edit @magnitude.widths, width_bits)
  if width == 0 { return 0 }
  magnitude = @magnitude.read_after_width(edit decoder, width)
  (1 - 2 * Int(decoder.even_bit(edit @is_negative))) * magnitude
}

inline fn scale(width: Int) -> Size { (width + 1) / 2 }
