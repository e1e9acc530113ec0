fn Points.all(self) -> List<Point> { List.filled_by(@count(), id => @at(id)) }

test "points of any width read back" (before: List<NarrowPoint>, rest: List<Point>) {
  list = before.map(point => widened(point)) + rest
  points = Points.of(list)
  expect points.all() == list and points.narrow.size >= before.size

  backward = List.filled_by(list.size, i => u32(list.size - 1 - i))
  expect points.select(backward).all() == list.reversed()
}

test "a point that's just too wide is kept whole" {
  point: Point = [0, each(1 << 31, -(1 << 31) - 1), 0]
  expect Points.of([point, [1, 2, 3]]).all() == [point, [1, 2, 3]]
}

test "a point that's too wide once it's turned is kept whole" {
  symmetry: Symmetry = each(0..geometry.symmetry_count)
  list: List<Point> = [[1, 2, 3], [0, -(1 << 31), (1 << 31) - 1], [4, 5, each(6, 1 << 40)]]
  var points = Points.of(list)
  points.turn(symmetry)
  expect points.all() == list.map(point => Point(geometry.turn(symmetry, point)))
}

test "a mover takes a point just where its placement does" (
  points: [NarrowPoint; 2],
  symmetry: geometry.Symmetry,
) {
  placement = geometry.placement_between(widened(points[0]), widened(points[1]), symmetry, false)
  expect Mover.new(placement).takes(points, 0, 1)
  expect Mover.new(placement).takes(points, 1, 1)
    == (placement.apply(widened(points[1])) == widened(points[1]))
}
