test "whole numbers, however they're written" {
  expect coordinate(
    each("120", "+120", "0120", "120.", "120.000", "1.2e2", "1.20E+02", "1200e-1", ".12e3")
  ) == 120
  expect coordinate(each("-7", "-7.0", "-0.07e2")) == -7
}

test "zero" {
  expect coordinate(each("0", "-0", "-0.0", "0e99999999999999999999999", ".0e-5")) == 0
}

test "every digit is kept, even where a float would lose it" (n: Int) {
  value = n % (max_coordinate + 1)
  expect coordinate("{value}.000") == value and coordinate("{value}00e-2") == value
  expect coordinate("999999999999999999.0") == max_coordinate
}

test "a fraction is refused, and never rounded" {
  expect coordinate(
    each("0.5", "1e-1", "1.00000000000000000000000001", "1e-99999999999999999999")
  ) fails :not_whole
}

test "too many digits" {
  expect coordinate(
    each("1000000000000000000", "-1e18", "99999999999999999999999", "1e99999999999999999999")
  ) fails :too_large
}

test "other words" {
  expect coordinate(
    each("", "-", ".", "e5", "1e", "1e+", "--1", "1.2.3", "nan", "inf", "0x10", "1,0")
  ) fails :not_a_number
}
