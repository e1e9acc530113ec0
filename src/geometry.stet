// Points on the integer grid, and the ways to move, mirror and quarter-turn them.

// With 18 digits, a sum or difference of several coordinates still fits in an Int.
pub const max_coordinate = 999_999_999_999_999_999

pub type Vector = [Int; 3]
pub type Point = Vector where is_within(it, max_coordinate)

// Far enough to take any point, however it was turned, to any other.
pub type Offset = Vector where is_within(it, 2 * max_coordinate)

// Seen from its front, a triangle's corners go counterclockwise.
pub type Triangle = [Point; 3]

pub fn is_within(v: Vector, limit: Int) -> Bool {
  require limit >= 0

  -limit <= v[0] <= limit and -limit <= v[1] <= limit and -limit <= v[2] <= limit
}

pub inline fn plus(a: Vector, b: Vector) -> Vector { [a[0] + b[0], a[1] + b[1], a[2] + b[2]] }
pub inline fn minus(a: Vector, b: Vector) -> Vector { [a[0] - b[0], a[1] - b[1], a[2] - b[2]] }

// Orders vectors by x, then y, then z. Moving both by the same amount doesn't change their order.
pub inline fn is_before(a: Vector, b: Vector) -> Bool {
  if a[0] != b[0] { a[0] < b[0] } else if a[1] != b[1] { a[1] < b[1] } else { a[2] < b[2] }
}

pub const symmetry_count = 48

// One of the symmetries of a cube, which are all that quarter turns and mirrors can add up to.
// The low three bits say which axes of the result are negated, and the rest picks an axis order.
pub type Symmetry = Int where 0 <= it < symmetry_count

pub const unturned: Symmetry = 0

pub type Axis = Int where 0 <= it < 3

// The last three swap two axes, which is a mirroring.
const axis_orders: [[Axis; 3]; 6] = [
  [0, 1, 2],
  [1, 2, 0],
  [2, 0, 1],
  [1, 0, 2],
  [0, 2, 1],
  [2, 1, 0],
]

// Returns the axis that the symmetry takes to this one.
pub inline fn source_axis(symmetry: Symmetry, axis: Axis) -> Axis {
  axis_orders[symmetry / 8][axis]
}

pub inline fn is_negated(symmetry: Symmetry, axis: Axis) -> Bool { (symmetry >> axis) & 1 == 1 }

pub fn is_mirror(symmetry: Symmetry) -> Bool {
  (symmetry >= 24) != (u8(symmetry % 8).count_ones() % 2 == 1)
}

inline fn turned_axis(symmetry: Symmetry, v: Vector, axis: Axis) -> Int {
  value = v[source_axis(symmetry, axis)]
  if is_negated(symmetry, axis) { -value } else { value }
}

pub inline fn turn(symmetry: Symmetry, v: Vector) -> Vector {
  [turned_axis(symmetry, v, 0), turned_axis(symmetry, v, 1), turned_axis(symmetry, v, 2)]
}

// Whether the symmetry takes one vector to the other.
pub spec fn takes(symmetry: Symmetry, from: Vector, to: Vector) -> Bool {
  every axis in 0..3 {
    value = from[source_axis(symmetry, axis)]
    to[axis] == if is_negated(symmetry, axis) { -value } else { value }
  }
}

// Visits each symmetry that takes both of the `from` vectors to the `to` vectors.
pub inline fn for_each_symmetry_between(from: [Vector; 2], to: [Vector; 2], visit: fn(Symmetry)) {
  for order in 0..6 {
    // Bit n stays set if negating the axes that n has a bit for would do.
    var signs = u8(0xff)
    for axis in 0..3 {
      source = axis_orders[order][axis]
      (first, second) = (from[0][source], from[1][source])
      is_same = (first == to[0][axis]) & (second == to[1][axis])
      is_opposite = (-first == to[0][axis]) & (-second == to[1][axis])
      signs &= (u8(is_same) * ~negating[axis]) | (u8(is_opposite) * negating[axis])
    }

    while signs != 0 {
      visit(8 * order + signs.trailing_zeros())
      signs &= signs - 1
    }
  }
}

// For each axis, the numbers from 0 to 7 that have its bit, as a mask.
const negating: [u8; 3] = [0b1010_1010, 0b1100_1100, 0b1111_0000]

// Where a copy goes: its patch is turned or mirrored about the origin, and then moved.
pub data Placement { symmetry: Symmetry, offset: Offset, is_inside_out: Bool = false }

// The result may be out of a Point's range.
pub inline fn Placement.apply(self, point: Point) -> Vector {
  plus(turn(@symmetry, point), @offset)
}

// A mirror makes counterclockwise corners clockwise, so a copy that's to face outward like its
// patch has to list them in reverse.
pub fn Placement.reverses_corners(self) -> Bool { is_mirror(@symmetry) != @is_inside_out }

// From the plainest to the least plain.
pub type Kind = moved | turned | mirrored

pub fn Placement.kind(self) -> Kind {
  if @symmetry == unturned { :moved } else if is_mirror(@symmetry) { :mirrored } else { :turned }
}

// Returns the placement that has this symmetry, and takes one point to the other.
pub fn placement_between(
  from: Point,
  to: Point,
  symmetry: Symmetry,
  is_inside_out: Bool,
) -> Placement {
  claim result.apply(from) == to
  claim result.symmetry == symmetry and result.is_inside_out == is_inside_out

  Placement { symmetry, offset: minus(to, turn(symmetry, from)), is_inside_out }
}

// A copy has its patch's shape and size.
pub proof fn distances_are_kept(placement: Placement, a: Point, b: Point) {
  claim squared_distance(placement.apply(a), placement.apply(b)) == squared_distance(a, b) by {
    cases placement.symmetry
  }
}

// The front of a copy is where the symmetry takes the front of its patch, unless it's inside out.
pub proof fn fronts_are_kept(placement: Placement, a: Point, b: Point, c: Point, axis: Axis) {
  require not placement.is_inside_out

  claim {
    first = placement.apply(a)
    second = placement.apply(if placement.reverses_corners() { c } else { b })
    third = placement.apply(if placement.reverses_corners() { b } else { c })
    front = normal(a, b, c, source_axis(placement.symmetry, axis))
    normal(first, second, third, axis)
      == if is_negated(placement.symmetry, axis) { -front } else { front }
  }
}

spec fn squared_distance(a: Vector, b: Vector) -> Int {
  (a[0] - b[0]) * (a[0] - b[0]) + (a[1] - b[1]) * (a[1] - b[1]) + (a[2] - b[2]) * (a[2] - b[2])
}

// One component of the cross product that points out of a triangle's front.
pub spec fn normal(a: Vector, b: Vector, c: Vector, axis: Axis) -> Int {
  u = (axis + 1) % 3
  v = (axis + 2) % 3
  (b[u] - a[u]) * (c[v] - a[v]) - (b[v] - a[v]) * (c[u] - a[u])
}
