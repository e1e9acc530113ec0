// Reads coordinates from text exactly, with no floats that could round them.
import ./geometry { max_coordinate }

pub table BadCoordinate | message: Str {
  not_a_number          | "a coordinate isn't a number"
  not_whole             | "a coordinate isn't a whole number"
  too_large             | "a coordinate has more than 18 digits"
}

const max_digits = 18
const digits = ascii_set("0123456789")

// Accepts any way that an exporter might write a whole number, such as 120, 120.000 or 1.2e+02.
pub fn coordinate(word: [u8]) -> Int fails BadCoordinate {
  claim if succeeds { -max_coordinate <= result <= max_coordinate }

  value = word.to_int() else decimal(word)
  if not -max_coordinate <= value <= max_coordinate { fail :too_large }
  value
}

fn decimal(word: [u8]) -> Int fails BadCoordinate {
  (mantissa, exponent) = word.cut_in(ascii_set("eE"))
  (whole, after_point) = without_sign(mantissa).cut('.')
  fraction = after_point else ""
  if not is_digits(whole) or not is_digits(fraction) or whole.size + fraction.size == 0 {
    fail :not_a_number
  }

  // The number is `significant` times ten to the power `scale`.
  var significant = 0, significant_digits = 0, trailing_zeros = 0
  var scale = (if exponent is some(text) { power(text) } else { 0 }) - fraction.size
  for part in [whole, fraction] {
    for digit in part {
      if digit == '0' {
        if significant > 0 { trailing_zeros += 1 }
        continue
      }

      significant_digits += trailing_zeros + 1
      if significant_digits <= max_digits {
        significant = significant * Int(10).pow(trailing_zeros + 1) + Int(digit - '0')
      }

      trailing_zeros = 0
    }
  }

  if significant == 0 { return 0 }
  scale += trailing_zeros
  if scale < 0 { fail :not_whole }
  if significant_digits + scale > max_digits { fail :too_large }
  magnitude = significant * Int(10).pow(scale)
  if mantissa.starts_with("-") { -magnitude } else { magnitude }
}

// An exponent that's too long for a Size is read as the largest one, which gives the same verdict.
fn power(text: [u8]) -> Int fails BadCoordinate {
  magnitude = without_sign(text).parse_size_clamped() else fail :not_a_number
  if text.starts_with("-") { -magnitude } else { magnitude }
}

fn without_sign(text: [u8]) -> [u8] { text.strip_prefix("-") else text.strip_prefix("+") else text }

fn is_digits(text: [u8]) -> Bool { text.skip(0, digits) == text.size }
