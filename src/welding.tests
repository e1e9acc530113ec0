import ./geometry { Triangle }
import ./samples { Near }

test "welding gives the mesh that adding each triangle to a builder does" (
  near: List<[Near; 3]>,
  far: List<Triangle>,
) {
  triangles = samples.crowded(near) + far + far
  var model = Mesh {
    points: Points.of(triangles.flat_map(triangle => triangle.list())),
    faces: List.filled_by(triangles.size, i => [u32(3 * i), u32(3 * i + 1), u32(3 * i + 2)]),
  }

  weld(edit model)
  expect samples.triangles_of(model) == triangles
  expect model.faces == samples.mesh_of(triangles).faces
}
