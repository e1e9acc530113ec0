// Models for the tests, and plain ways to compare them.
import ./geometry { Point, Triangle }
import ./mesh { Mesh }

// One of only 12 points, so that generated triangles often share edges, repeat or have no area.
pub type Near = Int where 0 <= it < 12

fn triangle_of(corners: [Near; 3]) -> Triangle {
  [near_point(corners[0]), near_point(corners[1]), near_point(corners[2])]
}

fn near_point(n: Near) -> Point { [n % 3 - 1, n / 3 % 2, n / 6] }

pub fn mesh_of(triangles: [Triangle]) -> Mesh {
  var builder = mesh.Builder.new()
  for triangle in triangles { builder.add_triangle(triangle) }
  builder.finish()
}

pub fn triangles_of(model: Mesh) -> List<Triangle> {
  List.filled_by(model.faces.size, id => model.triangle(id))
}

pub fn crowded(corners: [[Near; 3]]) -> List<Triangle> { corners.map(three => triangle_of(three)) }

pub fn rotated(triangle: Triangle) -> Triangle { [triangle[1], triangle[2], triangle[0]] }

// Two models give the same list exactly if they have the same triangles, facing the same ways.
pub fn standard(triangles: [Triangle]) -> List<List<Int>> {
  triangles
    .map(t => {
      spellings = [t, rotated(t), rotated(rotated(t))].map(u => u.flat_map(point => point.list()))
      spellings.sorted()[0]
    })
    .sorted()
}
