import ./geometry { Triangle }
import ./samples { Near }

test "welding gives the mesh that adding each triangle to a builder does" (
  near: List<[Near; 3]>,
  far: List<Triangle>,
) {
  triangles = samples.crowded(near) + far + far
  var model = Mesh {
    points: Points.of(triangles.flat_map(triangle => triangle.list())),
    faces: List.filled_by(triangles.size, i => [u32(3 * i), u32(3 * i + 1), u32(3 * i + 2)]),
  }

  weld(edit model)
  expect samples.triangles_of(model) == triangles
  expect model.faces == samples.mesh_of(triangles).faces
}

// Comparing every pair would go over a test's limits.
test "whatever their hashes, repeated points are found in few steps" {
  (kind, count) = (each(samples.Crowding.all), 100_000)
  points = Points.of(List.filled_by(2 * count, i => [i % count, 0, 0]))
  items = List.filled_by(2 * count, i => Hashed {
    hash: samples.crowded_hash(kind, i % count),
    id: PointId(i),
  })

  expect repeated_among(points, items)
    == List.filled_by(count, i => (PointId(count + i), PointId(i)))
}
