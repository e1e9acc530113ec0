import ./samples

test "a builder gives back its triangles, and has each point once" (
  corners: List<[samples.Near; 3]>,
) {
  triangles = samples.crowded(corners)
  model = samples.mesh_of(triangles)
  expect samples.triangles_of(model) == triangles
  expect Set.of(triangles.flat_map(triangle => triangle.list())).size == model.points.count()
}

test "a point keeps its id as the table grows" {
  var builder = Builder.new()
  for _ in 0..2 {
    for i in 0..20_000 { expect builder.add_point([i % 7, i / 7, -i]) == u32(i) }
  }
}

// Walking through all of the full buckets for each point would go over a test's limits.
test "points that were picked to crowd one part of the table take few steps" {
  // The first points are far apart, so that the cells are large and the rest are all in one.
  var points: List<Point> = List.filled_by(sample_size, i => [0, (i + 1) << 40, 0])
  eighth = each(u64(0), 7)
  for x in 0..1_600_000 {
    if hash([x, 0, 0]) >> 61 == eighth { points.push([x, 0, 0]) }
  }

  var builder = Builder.new()
  for _ in 0..2 {
    for i, point in points { expect builder.add_point(point) == u32(i) }
  }
}
