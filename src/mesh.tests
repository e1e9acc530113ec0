import ./samples

test "a builder gives back its triangles, and has each point once" (
  corners: List<[samples.Near; 3]>,
) {
  triangles = samples.crowded(corners)
  model = samples.mesh_of(triangles)
  expect samples.triangles_of(model) == triangles
  expect Set.of(triangles.flat_map(triangle => triangle.list())).size == model.points.count()
}

test "a point keeps its id as the table grows" {
  var builder = Builder.new()
  for _ in 0..2 {
    for i in 0..20_000 { expect builder.add_point([i % 7, i / 7, -i]) == u32(i) }
  }
}
