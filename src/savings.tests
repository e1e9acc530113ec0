import ./geometry { Triangle }
import ./growth { Pair }
import ./samples

// Whether it would pay to copy all of a sheet, if it had to be cut out along this many edges.
fn pays(triangles: [Triangle], cut_edges: Int) -> Bool {
  edges = List.filled_by(triangles.size, face => edge_of(FaceId(face), 0))
  found = Match { pairs: edges.map(edge => Pair { source: edge, target: edge }), cut_edges }
  saves_room(Surface.new(samples.mesh_of(triangles)), found)
}

test "a small detailed patch pays for its copy, unless its cut is long" {
  expect pays(samples.ornament(1, 3), 12) and not pays(samples.ornament(1, 3), 40)
}

test "a larger one that's flat or barely rough doesn't" {
  expect not pays(samples.sheet(6, 6, (x, y) => 5 * x - y), 24)
  expect not pays(samples.sheet(6, 6, (x, y) => samples.noise(1, x, y, bits: 1)), 24)
}
