// Each term, with its value at the point (1, 2, 3).
const terms: List<(Text, Int)> = [("x", 1), ("y", 2), ("z", 3), ("-x", -1), ("-y", -2), ("-z", -3)]

test "any three terms mean what they say, unless a letter comes twice" {
  (a, b, c) = (each(terms), each(terms), each(terms))
  image = parse("{a.0},{b.0},{c.0}").map(symmetry => geometry.turn(symmetry, [1, 2, 3]))
  if Set.of([a.1.abs(), b.1.abs(), c.1.abs()]).size == 3 {
    expect image == [a.1, b.1, c.1]
  } else {
    expect image is none
  }
}

test "there's no other way to write them" {
  expect parse(each("", "x,y", "xyz", "x,y,z,", ",x,y,z", "x,y,z,x", "x,,z", "x;y;z")) is none
  expect parse("{each("X", "+x", "--x", "x-", "-", "w", " x", "x ", "x\n", "−x")},y,z") is none
}
