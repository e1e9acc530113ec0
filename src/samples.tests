// Models for the tests, and plain ways to compare them.
import ./geometry { Point, Triangle }
import ./mesh { Mesh }

// One of only 12 points, so that generated triangles often share edges, repeat or have no area.
pub type Near = Int where 0 <= it < 12

pub fn triangle_of(corners: [Near; 3]) -> Triangle {
  [near_point(corners[0]), near_point(corners[1]), near_point(corners[2])]
}

fn near_point(n: Near) -> Point { [n % 3 - 1, n / 3 % 2, n / 6] }

pub fn mesh_of(triangles: [Triangle]) -> Mesh {
  var builder = mesh.Builder.new()
  for triangle in triangles { builder.add_triangle(triangle) }
  builder.finish()
}

pub fn triangles_of(model: Mesh) -> List<Triangle> {
  List.filled_by(model.faces.size, id => model.triangle(id))
}
