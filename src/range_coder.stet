// An adaptive binary range coder, which spends less than a bit on a choice that's easy to guess.
//
// The output is one long fraction, in big-endian 32-bit words. Each choice narrows the range that
// the fraction lies in, and a word is written whenever the range is down to 32 bits.

// The input isn't anything that an encoder wrote.
pub data Damaged {}

// How likely a bit is to be 0, in 65,536ths. It learns quickly at first, and then settles down.
pub type Chance { of_zero: u16 = 1 << 15, updates: Updates = 0 }

type Updates = u8 where it < 16

const learning_shifts: [u8; 16] = [1, 2, 2, 3, 3, 3, 3, 4, 4, 4, 4, 4, 4, 4, 4, 5]

pub fn Chance.new() -> Chance { Chance {} }

// Each step is at most half of what's left, so neither bit ever becomes impossible.
inline fn Chance.learn(edit self, bit: Bool) {
  if @updates == 15 {
    @move(bit, learning_shifts[15])
  } else {
    @move(bit, learning_shifts[@updates])
    @updates += 1
  }
}

// The goal for a 1 makes the step round toward zero, as it does for a 0.
inline fn Chance.move(edit self, bit: Bool, shift: u8) {
  goal = if bit { (1 << shift) - 1 } else { 0xffff }
  @of_zero = u16.wrap(Int(@of_zero) + ((goal - Int(@of_zero)) >> shift))
}

// This is where a run of zeros ends up, since the next step would be less than 1.
const surest: u16 = 0xffff - 31

pub inline fn Chance.is_sure_of_zero(self) -> Bool { @of_zero == surest }

// What's left of a range after this many zeros, if each one's chance is sure of it.
inline fn after_sure_zeros(range: u64, count: Int) -> u64 {
  var left = range
  for _ in 0..count { left = (left >> 16) * u64(surest) }
  left
}

const min_range: u64 = 1 << 32

// A range has room for this many raw bits in one step.
const raw_step = 16

pub type BitCount = Int where 0 <= it < 64

pub type Encoder { output: List<u8> = [], low: u64 = 0, range: u64 = u64.max_value() }

pub fn Encoder.new() -> Encoder { Encoder {} }

pub inline fn Encoder.put_bit(edit self, edit chance: Chance, bit: Bool) {
  split = (@range >> 16) * u64(chance.of_zero)
  if bit {
    @narrow(split, @range - split)
    chance.learn(true)
  } else {
    @shrink(split)
    chance.learn(false)
  }
}

// The same as `put_bit`, and quicker for a bit that the processor can't predict.
pub inline fn Encoder.put_even_bit(edit self, edit chance: Chance, bit: Bool) {
  split = (@range >> 16) * u64(chance.of_zero)
  above = @range - split
  @narrow(if bit { split } else { 0 }, if bit { above } else { split })
  chance.learn(bit)
}

// Writes zeros whose chances are sure of them, unless a word would be due. Returns whether it did.
pub inline fn Encoder.skip_sure_zeros(edit self, count: Int) -> Bool {
  left = after_sure_zeros(@range, count)
  if left >= min_range { @range = left }
  left >= min_range
}

// Writes the low bits of a value as they are, for when they can't be guessed.
pub inline fn Encoder.put_raw(edit self, value: u64, count: BitCount) {
  for shift in 0..count by raw_step {
    bits = min(count - shift, raw_step)
    unit = @range >> bits
    @narrow(((value >> shift) & ((1 << bits) - 1)) * unit, unit)
  }
}

// Returns the bytes from `start` on that no later carry can change.
pub fn Encoder.settled_after(self, start: Size) -> [u8] {
  rest = @output[start..]
  rest[..rest.find_last_where(byte => byte != 0xff) else 0]
}

pub fn Encoder.finish(take self) -> List<u8> {
  var output = take @output
  output.put_be64(@low)
  output
}

inline fn Encoder.narrow(edit self, start: u64, size: u64) {
  @low = @low +% start
  if @low < start { carry(edit @output) }
  @shrink(size)
}

inline fn Encoder.shrink(edit self, size: u64) {
  @range = size
  if size < min_range {
    @output.put_be32(u32(@low >> 32))
    @low = @low <<% 32
    @range = size << 32
  }
}

fn carry(edit output: [u8]) {
  for i in reverse 0..output.size {
    output[i] = output[i] +% 1
    if output[i] != 0 { return }
  }
}

// `position` is how far into the range the fraction lies.
pub type Decoder { rest: [u8], pub readonly input_size: Size, position: u64, range: u64 }
  claim @position < @range and @range >= min_range and @rest.size <= @input_size

pub fn Decoder.new(input: [u8]) -> Decoder fails Damaged {
  claim if succeeds { result.input_size == input.size }

  position = input.be64(0) else fail Damaged {}
  if position == u64.max_value() { fail Damaged {} }
  Decoder { rest: input[8..], input_size: input.size, position, range: u64.max_value() }
}

pub inline fn Decoder.bit(edit self, edit chance: Chance) -> Bool fails Damaged {
  claim never panics

  split = (@range >> 16) * u64(chance.of_zero)
  if @position >= split {
    @narrow(split, @range - split)
    chance.learn(true)
    true
  } else {
    @narrow(0, split)
    chance.learn(false)
    false
  }
}

// The same as `bit`, and quicker for one that the processor can't predict.
pub inline fn Decoder.even_bit(edit self, edit chance: Chance) -> Bool fails Damaged {
  claim never panics

  split = (@range >> 16) * u64(chance.of_zero)
  bit = @position >= split
  above = @range - split
  @narrow(if bit { split } else { 0 }, if bit { above } else { split })
  chance.learn(bit)
  bit
}

// Reads bits whose chances are sure of zero, if they're all 0 and no word is due. Returns whether
// it did.
pub inline fn Decoder.skip_sure_zeros(edit self, count: Int) -> Bool {
  left = after_sure_zeros(@range, count)
  if left < min_range or @position >= left { return false }
  @range = left
  true
}

pub inline fn Decoder.raw(edit self, count: BitCount) -> u64 fails Damaged {
  claim never panics
  claim if succeeds { result < 1 << count }

  if count <= raw_step { return @raw_part(count) }
  var value = u64(0)
  for shift in 0..count by raw_step { value |= @raw_part(min(count - shift, raw_step)) << shift }
  value
}

inline fn Decoder.raw_part(edit self, bits: BitCount) -> u64 fails Damaged {
  proved require bits <= raw_step
  claim never panics
  claim if succeeds { result < 1 << bits }

  unit = @range >> bits
  part = @position / unit
  if part >> bits != 0 { fail Damaged {} }
  @narrow(part * unit, unit)
  part
}

// Where a decoder had got to, so that it can go on once there's more input.
pub type Bookmark { pub readonly at: Size, position: u64, range: u64 }
  claim @position < @range and @range >= min_range

pub fn Decoder.bookmark(self) -> Bookmark {
  Bookmark { at: @input_size - @rest.size, position: @position, range: @range }
}

pub fn Decoder.resume(input: [u8], from: Bookmark) -> Decoder {
  require from.at <= input.size

  Decoder {
    rest: input[from.at..],
    input_size: input.size,
    position: from.position,
    range: from.range,
  }
}

pub inline fn Decoder.bytes_left(self) -> Size { @rest.size }

// Whether this is just where the encoder finished, with nothing after it but any zeros allowed.
pub fn Decoder.is_at_end(self, allow_zeros: Bool = false) -> Bool {
  @position == 0 and (@rest.is_empty() or (allow_zeros and @rest.all(byte => byte == 0)))
}

inline fn Decoder.narrow(edit self, start: u64, size: u64) fails Damaged {
  proved require start <= @position < start + size

  if size < min_range and @rest.size < 4 { fail Damaged {} }
  @position -= start
  @range = size
  if size < min_range {
    @position = (@position << 32) | u64(@rest.load_be32(0))
    @range <<= 32
    @rest = @rest[4..]
  }
}
