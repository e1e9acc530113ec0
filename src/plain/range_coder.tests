// An adaptive binary range coder, which spends less than a bit on a choice that's easy to guess.
//
// The output is one long fraction, in big-endian 32-bit words. Each choice narrows the range that
// the fraction lies in, and a word is written whenever the range is down to 32 bits.

// The input isn't anything that an encoder wrote.
pub data Damaged {}

// How likely a bit is to be 0, in 65,536ths. It learns quickly at first, and then settles down.
pub type Chance { of_zero: u16 = 1 << 15, updates: Updates = 0 }

type Updates = u8 where it < 16

const learning_shifts: [u8; 16] = [1, 2, 2, 3, 3, 3, 3, 4, 4, 4, 4, 4, 4, 4, 4, 5]

pub fn Chance.new() -> Chance { Chance {} }

// Each step is at most half of what's left, so neither bit ever becomes impossible.
inline fn Chance.learn(edit self, bit: Bool) {
  shift = learning_shifts[@updates]
  if @updates < 15 { @updates += 1 }
  @of_zero = if bit { @of_zero - (@of_zero >> shift) } else { @of_zero + (~@of_zero >> shift) }
}

const min_range: u64 = 1 << 32

// A range has room for this many raw bits in one step.
const raw_step = 16

pub type BitCount = Int where 0 <= it < 64

pub type Encoder { output: List<u8> = [], low: u64 = 0, range: u64 = u64.max_value() }

pub fn Encoder.new() -> Encoder { Encoder {} }

pub inline fn Encoder.put_bit(edit self, edit chance: Chance, bit: Bool) {
  split = (@range >> 16) * u64(chance.of_zero)
  @narrow(if bit { split } else { 0 }, if bit { @range - split } else { split })
  chance.learn(bit)
}

// Writes the low bits of a value as they are, for when they can't be guessed.
pub fn Encoder.put_raw(edit self, value: u64, count: BitCount) {
  for shift in 0..count by raw_step {
    bits = min(count - shift, raw_step)
    unit = @range >> bits
    @narrow(((value >> shift) & ((1 << bits) - 1)) * unit, unit)
  }
}

pub fn Encoder.finish(take self) -> List<u8> {
  var output = take @output
  output.put_be64(@low)
  output
}

inline fn Encoder.narrow(edit self, start: u64, size: u64) {
  @low = @low +% start
  if @low < start { carry(edit @output) }
  @range = size
  if @range < min_range {
    @output.put_be32(u32(@low >> 32))
    @low = @low <<% 32
    @range <<= 32
  }
}

fn carry(edit output: [u8]) {
  for i in reverse 0..output.size {
    output[i] = output[i] +% 1
    if output[i] != 0 { return }
  }
}

// `position` is how far into the range the fraction lies.
pub type Decoder { rest: [u8], position: u64, range: u64 }

pub fn Decoder.new(input: [u8]) -> Decoder fails Damaged {
  position = input.be64(0) else fail Damaged {}
  if position == u64.max_value() { fail Damaged {} }
  Decoder { rest: input[8..], position, range: u64.max_value() }
}

pub inline fn Decoder.bit(edit self, edit chance: Chance) -> Bool fails Damaged {
  split = (@range >> 16) * u64(chance.of_zero)
  bit = @position >= split
  @narrow(if bit { split } else { 0 }, if bit { @range - split } else { split })
  chance.learn(bit)
  bit
}

pub fn Decoder.raw(edit self, count: BitCount) -> u64 fails Damaged {
  var value = u64(0)
  for shift in 0..count by raw_step {
    bits = min(count - shift, raw_step)
    unit = @range >> bits
    part = @position / unit
    if part >> bits != 0 { fail Damaged {} }
    @narrow(part * unit, unit)
    value |= part << shift
  }

  value
}

// Returns the bytes that are left, if this is just where the encoder finished.
pub fn Decoder.after_end(self) -> [u8]? {
  if @position == 0 { @rest } else { none }
}

inline fn Decoder.narrow(edit self, start: u64, size: u64) fails Damaged {
  @position -= start
  @range = size
  if @range < min_range {
    word = @rest.be32(0) else fail Damaged {}
    @rest = @rest[4..]
    @position = (@position << 32) | u64(word)
    @range <<= 32
  }
}
