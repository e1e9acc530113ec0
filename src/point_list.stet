// A list of points that takes half the room while their coordinates fit in 32 bits.
import parallel
import splitmix
import ./bins
import ./geometry { Axis, Offset, Placement, Point, Symmetry, Vector }

pub type NarrowPoint = [i32; 3]

// The points from the first that doesn't fit are in `wide`. So the test of an index against the
// end of `narrow`, which any read would need, is all that the wide ones cost a model without them.
pub data Points { narrow: List<NarrowPoint> = [], wide: List<Point> = [] }

pub fn Points.of(list: [Point]) -> Points {
  var points = Points {}
  for point in list { points.push(point) }
  points
}

pub inline fn Points.count(self) -> Int { @narrow.size + @wide.size }

pub inline fn Points.are_narrow(self) -> Bool { @wide.is_empty() }

pub inline fn Points.at(self, id: Size) -> Point {
  require id < @count()

  if id < @narrow.size { widened(@narrow[id]) } else { @wide[id - @narrow.size] }
}

pub spec fn Points.has_at(self, id: Size, point: Point) -> Bool {
  id < @count() and @at(id) == point
}

pub spec fn Points.starts_with(self, first: Points) -> Bool {
  first.count() <= @count() and (every id in 0..first.count() { @at(id) == first.at(id) })
}

pub inline fn Points.prefetch(self, id: Size) { @narrow.prefetch(id) }

pub inline fn Points.push(edit self, point: Point) {
  claim @starts_with(old self) and @count() == (old self).count() + 1
  claim @at(@count() - 1) == point

  narrow = narrowed(point)
  if @are_narrow() and widened(narrow) == point { @narrow.push(narrow) } else { @wide.push(point) }
}

pub fn Points.extend(edit self, more: Points) {
  claim @starts_with(old self) and @count() == (old self).count() + more.count()
  claim every id in 0..more.count() { @at((old self).count() + id) == more.at(id) }

  if @are_narrow() {
    @narrow.extend(more.narrow)
  } else {
    for point in more.narrow { @wide.push(widened(point)) }
  }

  @wide.extend(more.wide)
}

// Returns the points that have these ids.
pub fn Points.select(self, ids: [u32]) -> Points {
  proved require every id in ids { id < @count() }
  claim never panics
  claim result.count() == ids.size
  claim every i, id in ids { result.at(i) == @at(id) }

  if @are_narrow() {
    return Points { narrow: parallel.map(ids, id => @narrow[id]) }
  }

  Points { wide: parallel.map(ids, id => @at(id)) }
}

// Turns or mirrors each point about the origin.
pub fn Points.turn(edit self, symmetry: Symmetry) {
  claim @count() == (old self).count()
  claim every id in 0..@count() { geometry.takes(symmetry, (old self).at(id), @at(id)) }

  // The opposite of the lowest i32 doesn't fit in one.
  if @narrow.any(point => point.has(i32.min_value())) {
    self = Points { wide: parallel.filled_by(@count(), id => @at(id)) }
  }

  @narrow.parallel_each((_, edit point) => {
    point = narrowed(geometry.turn(symmetry, widened(point)))
  })

  @wide.parallel_each((_, edit point) => { point = geometry.turn(symmetry, point) })
}

// Returns opposite corners of a box that holds all of the points.
pub fn Points.bounds(self) -> (Point, Point) {
  first: Point = if @count() == 0 { [0, 0, 0] } else { @at(0) }
  boxes = bins.map_batches(@count(), (start, end) => {
    var box = (first, first)
    for id in start..end { box = stretched(box, @at(id)) }
    box
  })

  var box = (first, first)
  for (low, high) in boxes { box = stretched(stretched(box, low), high) }
  box
}

inline fn stretched(box: (Point, Point), point: Point) -> (Point, Point) {
  (low, high) = box
  [x, y, z] = point
  (
    [min(low[0], x), min(low[1], y), min(low[2], z)],
    [max(high[0], x), max(high[1], y), max(high[2], z)],
  )
}

// Every bit of the hash depends on all three coordinates.
pub inline fn hash(point: Vector) -> u64 {
  [x, y, z] = point
  splitmix.mix(
    u64.wrap(x) *% 0x9e37_79b9_7f4a_7c15 +% u64.wrap(y) *% 0xc2b2_ae3d_27d4_eb4f +% u64.wrap(z)
  )
}

pub inline fn widened(point: NarrowPoint) -> Point { [Int(point[0]), Int(point[1]), Int(point[2])] }

// Keeps the low 32 bits of each coordinate, so compare the result with the point before using it.
inline fn narrowed(point: Point) -> NarrowPoint {
  [i32.wrap(point[0]), i32.wrap(point[1]), i32.wrap(point[2])]
}

// A placement, in a form that's quick to apply to many points.
pub type Mover { axes: [Axis; 3], signs: [Sign; 3], offset: Offset, pub readonly is_reversed: Bool }

type Sign = Int where -1 <= it <= 1

pub inline fn Mover.new(placement: Placement) -> Mover {
  var mover = Mover {
    axes: [0; 3],
    signs: [1; 3],
    offset: placement.offset,
    is_reversed: placement.reverses_corners(),
  }

  for axis in 0..3 {
    mover.axes[axis] = geometry.source_axis(placement.symmetry, axis)
    if geometry.is_negated(placement.symmetry, axis) { mover.signs[axis] = -1 }
  }

  mover
}

pub inline fn Mover.apply(self, points: [NarrowPoint], id: Size) -> Vector {
  require id < points.size

  var moved: Vector = @offset
  for axis in 0..3 { moved[axis] += @signs[axis] * Int(points[id][@axes[axis]]) }
  moved
}

// Whether the placement takes one of the points to the other.
pub inline fn Mover.takes(self, points: [NarrowPoint], from: Size, to: Size) -> Bool {
  require from < points.size, to < points.size
  claim result == (@apply(points, from) == widened(points[to]))

  moved = @apply(points, from)
  target = widened(points[to])
  (moved[0] == target[0]) & (moved[1] == target[1]) & (moved[2] == target[2])
}

// So what's proved of a placement, in geometry.stet, is true of its mover.
pub proof fn movers_follow_placements(
  placement: Placement,
  points: [NarrowPoint],
  from: Size,
  to: Size,
) {
  require from < points.size, to < points.size

  spec mover = Mover.new(placement)
  spec placed = placement.apply(widened(points[from]))
  claim mover.apply(points, from) == placed
  claim mover.takes(points, from, to) == (placed == widened(points[to]))
  claim mover.is_reversed == placement.reverses_corners()
}
