// Hashes a whole piece in a way that's the same for all of its copies, and tells how one piece
// would have to be placed to land on another.
//
// A piece can be viewed in 96 ways: under each symmetry, with its corners in order or reversed. Its
// hash is the lowest of its views'. Unlike a sum of fingerprints, that depends on where each face
// is, so pieces that are made of the same parts still differ.
import splitmix
import ./face_order { Keyed, face_in }
import ./geometry { Placement, Point, Symmetry, Vector, minus, plus, symmetry_count, turn }
import ./mesh { Mesh }

// What a point's coordinates are multiplied by. Other weights give unrelated hashes.
pub type Weights = Vector where 0 <= it[0] and 0 <= it[1] and 0 <= it[2]

pub fn nth_weights(n: Size) -> Weights { [weight(3 * n + 1), weight(3 * n + 2), weight(3 * n + 3)] }

fn weight(n: Size) -> Int { Int(splitmix.mix(u64(n)) >> 1) | 1 }

data View { symmetry: Symmetry, is_reversed: Bool }

// `low` and `high` are corners of the box around the piece, and `views` are those that give `hash`.
pub type Shape { pub readonly hash: u64, low: Point, high: Point, views: List<View> }

pub fn Shape.of(model: Mesh, piece: [Keyed], weights: Weights) -> Shape {
  (low, high, total) = measure(model, piece)
  (extent, twice_center) = (minus(high, low), plus(low, high))

  // The box and the sum of the corners make a quick hash, which rules out most of the symmetries.
  var quick = [u64(0); symmetry_count]
  for symmetry in 0..symmetry_count {
    turned = turn(symmetry, weights)
    quick[symmetry] = 2 *% dot(turned, total)
      -% u64(3 * piece.size) *% dot(turned, twice_center)
      +% dot([turned[0].abs(), turned[1].abs(), turned[2].abs()], extent)
  }

  lowest = quick.min()
  var shape = Shape { hash: u64.max_value(), low, high, views: [] }
  for symmetry in 0..symmetry_count {
    if quick[symmetry] != lowest { continue }
    (in_order, reversed) = hashes(model, piece, turn(symmetry, weights), twice_center)
    shape.add_view(View { symmetry, is_reversed: false }, in_order)
    shape.add_view(View { symmetry, is_reversed: true }, reversed)
  }

  shape
}

fn Shape.add_view(edit self, view: View, hash: u64) {
  if hash > @hash { return }
  if hash < @hash { @views.clear() }
  @hash = hash
  @views.push(view)
}

// If the other piece is a copy of this one, every placement that makes it is among these. Both
// shapes need the same weights.
pub fn Shape.placements_onto(self, other: Shape) -> List<Placement> {
  goal = other.views[0]
  @views.map(view => {
    symmetry = symmetry_between(view.symmetry, goal.symmetry)
    var corner = @low
    for axis in 0..3 {
      source = geometry.source_axis(symmetry, axis)
      if geometry.is_negated(symmetry, axis) { corner[source] = @high[source] }
    }

    is_inside_out = (view.is_reversed != goal.is_reversed) != geometry.is_mirror(symmetry)
    geometry.placement_between(corner, other.low, symmetry, is_inside_out)
  })
}

// Returns the symmetry that has to follow the first to make the second.
fn symmetry_between(first: Symmetry, second: Symmetry) -> Symmetry {
  (from, to) = (turn(first, [1, 2, 3]), turn(second, [1, 2, 3]))
  var found = geometry.unturned
  geometry.for_each_symmetry_between([from, from], [to, to], symmetry => { found = symmetry })
  found
}

// Returns opposite corners of the piece's box, and the sum of its faces' corners, which may wrap.
fn measure(model: Mesh, piece: [Keyed]) -> (Point, Point, Vector) {
  first: Vector = model.triangle(face_in(piece[0]))[0]
  var low = first, high = first, total = [0; 3]
  for keyed in piece {
    for point in model.triangle(face_in(keyed)) {
      for axis in 0..3 {
        low[axis] = min(low[axis], point[axis])
        high[axis] = max(high[axis], point[axis])
        total[axis] = total[axis] +% point[axis]
      }
    }
  }

  (low, high, total)
}

// Returns the sum of the faces' hashes, and what it would be if each had its corners reversed.
fn hashes(model: Mesh, piece: [Keyed], weights: Vector, twice_center: Vector) -> (u64, u64) {
  center = dot(weights, twice_center)
  var in_order = u64(0), reversed = u64(0)
  for keyed in piece {
    [p, q, r] = model.triangle(face_in(keyed))
    a = splitmix.mix(2 *% dot(weights, p) -% center)
    b = splitmix.mix(2 *% dot(weights, q) -% center)
    c = splitmix.mix(2 *% dot(weights, r) -% center)

    // This is the same from any first corner, and is negated if the corners are reversed.
    winding = (a -% b) *% (b -% c) *% (c -% a)
    in_order = in_order +% splitmix.mix(a +% b +% c +% winding)
    reversed = reversed +% splitmix.mix(a +% b +% c -% winding)
  }

  (in_order, reversed)
}

inline fn dot(a: Vector, b: Vector) -> u64 {
  u64.wrap(a[0] *% b[0] +% a[1] *% b[1] +% a[2] *% b[2])
}
