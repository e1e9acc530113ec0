// Reads coordinates from text exactly, with no floats that could round them.
import ./geometry { max_coordinate }

pub table BadCoordinate | message: Str {
  not_a_number          | "a coordinate isn't a number"
  not_whole             | "a coordinate isn't a whole number"
  too_large             | "a coordinate has more than 18 digits"
}

// The character '0' in each byte of a word, for working on eight digits at once.
pub const each_zero: u64 = 0x3030_3030_3030_3030

const max_digits = 18
const digits = ascii_set("0123456789")

// Accepts any way that an exporter might write a whole number, such as 120, 120.000 or 1.2e+02.
pub fn coordinate(word: [u8]) -> Int fails BadCoordinate {
  claim if succeeds { -max_coordinate <= result <= max_coordinate }
  claim never panics
  claim terminates

  value = word.to_int() else decimal(word)
  if not -max_coordinate <= value <= max_coordinate { fail :too_large }
  value
}

// Whether it's a number at all, even if it wouldn't do as a coordinate.
pub fn is_number(word: [u8]) -> Bool {
  claim never panics
  claim terminates

  _ = coordinate(word) catch e { return e != :not_a_number }
  true
}

fn decimal(word: [u8]) -> Int fails BadCoordinate {
  (mantissa, exponent) = word.cut_in(ascii_set("eE"))
  (whole, after_point) = without_sign(mantissa).cut('.')
  fraction = after_point else ""
  if not is_digits(whole) or not is_digits(fraction) or whole.size + fraction.size == 0 {
    fail :not_a_number
  }

  // The number is `read.significant` times ten to the power `scale`.
  var scale = (if exponent is some(text) { power(text) } else { 0 }) - fraction.size
  var read = Digits {}
  read.add(whole)
  read.add(fraction)
  if read.significant == 0 { return 0 }
  scale += read.trailing_zeros
  if scale < 0 { fail :not_whole }
  if read.count + scale > max_digits { fail :too_large }
  magnitude = shifted(read.significant, read.count, scale)
  if mantissa.starts_with("-") { -magnitude } else { magnitude }
}

// `count` digits lie between the leading and the trailing zeros. Only the first 18 are kept.
type Digits { significant: Int = 0, count: Size = 0, trailing_zeros: Size = 0 }
  claim 0 <= @significant < powers_of_ten[min(@count, max_digits)]

const powers_of_ten = List.filled_by(max_digits + 1, n => Int(10).pow(n))

fn Digits.add(edit self, text: [u8]) {
  proved require every digit in text { '0' <= digit <= '9' }
  proved require @count + @trailing_zeros <= Size.max_items()
  claim never panics
  claim terminates
  claim @count + @trailing_zeros <= old @count + old @trailing_zeros + text.size

  for digit in text {
    if digit == '0' {
      if @significant > 0 { @trailing_zeros += 1 }
      continue
    }

    places = @trailing_zeros + 1
    if @count + places <= max_digits {
      @significant = shifted(@significant, @count, places) + Int(digit - '0')
    }

    @count += places
    @trailing_zeros = 0
  }
}

// Puts zeros after a number of `count` digits.
fn shifted(number: Int, count: Size, zeros: Size) -> Int {
  proved require count + zeros <= max_digits and 0 <= number < powers_of_ten[count]
  claim never panics
  claim 0 <= result <= powers_of_ten[count + zeros] - powers_of_ten[zeros]

  number * powers_of_ten[zeros]
}

// An exponent that's too long for a Size is read as the largest one, which gives the same verdict.
fn power(text: [u8]) -> Int fails BadCoordinate {
  magnitude = without_sign(text).parse_size_clamped() else fail :not_a_number
  if text.starts_with("-") { -magnitude } else { magnitude }
}

fn without_sign(text: [u8]) -> [u8] { text.strip_prefix("-") else text.strip_prefix("+") else text }

fn is_digits(text: [u8]) -> Bool { text.skip(0, digits) == text.size }
