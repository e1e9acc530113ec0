// Hashes a whole piece in a way that's the same for all of its copies, and tells how one piece
// would have to be placed to land on another.
//
// A piece can be viewed in 96 ways: under each symmetry, with its corners in order or reversed. Its
// hash is the lowest of its views'. Unlike a sum of fingerprints, that depends on where each face
// is, so pieces that are made of the same parts still differ.
import splitmix
import ./bins
import ./face_order { Keyed, face_in }
import ./geometry { Placement, Point, Symmetry, Vector, minus, plus, symmetry_count, turn }
import ./mesh { Mesh }

// What a point's coordinates are multiplied by. Other weights give unrelated hashes.
pub type Weights = Vector where 0 <= it[0] and 0 <= it[1] and 0 <= it[2]

pub fn nth_weights(n: Size) -> Weights { [weight(3 * n + 1), weight(3 * n + 2), weight(3 * n + 3)] }

fn weight(n: Size) -> Int { Int(splitmix.mix(u64(n)) >> 1) | 1 }

pub type Shape {
  pub readonly hash: u64,
  low: Point,  // These are opposite corners of the box around the piece.
  high: Point,
  views: [u64; 2],  // A bit for each symmetry that gives the hash, in order and then reversed.
}

pub fn Shape.of(model: Mesh, piece: [Keyed], weights: Weights) -> Shape {
  (low, high, total) = measure(model, piece)
  (extent, twice_center) = (minus(high, low), plus(low, high))

  // The box and the sum of the corners make a quick hash, which rules out most of the symmetries.
  var quick = [u64(0); symmetry_count]
  for symmetry in 0..symmetry_count {
    turned = turn(symmetry, weights)
    quick[symmetry] = 2 *% dot(turned, total)
      -% u64(3 * piece.size) *% dot(turned, twice_center)
      +% dot([turned[0].abs(), turned[1].abs(), turned[2].abs()], extent)
  }

  lowest = quick.min()
  var shape = Shape { hash: u64.max_value(), low, high, views: [0, 0] }
  for symmetry in 0..symmetry_count {
    if quick[symmetry] != lowest { continue }
    (in_order, reversed) = hashes(model, piece, turn(symmetry, weights), twice_center)
    shape.add_view(symmetry, is_reversed: false, hash: in_order)
    shape.add_view(symmetry, is_reversed: true, hash: reversed)
  }

  shape
}

fn Shape.add_view(edit self, symmetry: Symmetry, is_reversed: Bool, hash: u64) {
  if hash < @hash { (@hash, @views) = (hash, [0, 0]) }
  if hash == @hash { @views[Int(is_reversed)] |= u64(1) << symmetry }
}

// Returns the one placement of this kind that could make the other piece a copy of this one, or
// none if their views rule it out. Both shapes need the same weights.
pub inline fn Shape.placement_onto(
  self,
  other: Shape,
  symmetry: Symmetry,
  is_inside_out: Bool,
) -> Placement? {
  side = Int(@views[0] == 0)
  other_side = side ^ Int(is_inside_out != geometry.is_mirror(symmetry))
  view = composed[symmetry][@views[side].trailing_zeros()]
  if (other.views[other_side] >> view) & 1 == 0 { return none }

  var corner = @low
  for axis in 0..3 {
    source = geometry.source_axis(symmetry, axis)
    if geometry.is_negated(symmetry, axis) { corner[source] = @high[source] }
  }

  geometry.placement_between(corner, other.low, symmetry, is_inside_out)
}

// `composed[a][b]` is the symmetry that does b and then a.
const composed: List<List<Symmetry>> =
  List.filled_by(symmetry_count, a => List.filled_by(symmetry_count, b => compose(a, b)))

fn compose(second: Symmetry, first: Symmetry) -> Symmetry {
  goal = turn(second, turn(first, [1, 2, 3]))
  for symmetry in 0..symmetry_count {
    if turn(symmetry, [1, 2, 3]) == goal { return symmetry }
  }

  panic("two symmetries make a third")
}

// Returns opposite corners of the piece's box, and the sum of its faces' corners, which may wrap.
fn measure(model: Mesh, piece: [Keyed]) -> (Point, Point, Vector) {
  first: Vector = model.triangle(face_in(piece[0]))[0]
  var low = first, high = first, total = [0; 3]
  for keyed in piece {
    for point in model.triangle(face_in(keyed)) {
      for axis in 0..3 {
        low[axis] = min(low[axis], point[axis])
        high[axis] = max(high[axis], point[axis])
        total[axis] = total[axis] +% point[axis]
      }
    }
  }

  (low, high, total)
}

// Returns the sum of the faces' hashes, and what it would be if each had its corners reversed.
fn hashes(model: Mesh, piece: [Keyed], weights: Vector, twice_center: Vector) -> (u64, u64) {
  if piece.size < 1 << 16 { return sum_hashes(model, piece, weights, twice_center) }
  batches = bins.map_batches(piece.size, (start, end) => {
    sum_hashes(model, piece[start..end], weights, twice_center)
  })

  var total = (u64(0), u64(0))
  for sums in batches { total = (total.0 +% sums.0, total.1 +% sums.1) }
  total
}

fn sum_hashes(model: Mesh, piece: [Keyed], weights: Vector, twice_center: Vector) -> (u64, u64) {
  center = dot(weights, twice_center)
  var in_order = u64(0), reversed = u64(0)
  for keyed in piece {
    [p, q, r] = model.triangle(face_in(keyed))
    a = splitmix.mix(2 *% dot(weights, p) -% center)
    b = splitmix.mix(2 *% dot(weights, q) -% center)
    c = splitmix.mix(2 *% dot(weights, r) -% center)

    // This is the same from any first corner, and is negated if the corners are reversed.
    winding = (a -% b) *% (b -% c) *% (c -% a)
    in_order = in_order +% splitmix.mix(a +% b +% c +% winding)
    reversed = reversed +% splitmix.mix(a +% b +% c -% winding)
  }

  (in_order, reversed)
}

inline fn dot(a: Vector, b: Vector) -> u64 {
  u64.wrap(a[0] *% b[0] +% a[1] *% b[1] +% a[2] *% b[2])
}
