import ./point_list { Points }
import ./samples { Near }

fn Surface.triangles(self) -> List<Triangle> {
  List.filled_by(@face_count(), id => @triangle(edge_of(FaceId(id), 0)))
}

test "each face is the one that it was" (corners: List<[Near; 3]>) {
  triangles = samples.crowded(corners)
  expect Surface.new(samples.mesh_of(triangles)).triangles() == triangles
}

// Each face in the standard order, followed by its first edge's neighbors.
fn Surface.spelled(self) -> List<Triangle> {
  var faces = List.filled_by(@face_count(), face => @keyed(FaceId(face)))
  @sort(edit faces)
  faces.flat_map(keyed => {
    edge = @first_edge(face_order.face_in(keyed))
    [@triangle(edge)] + @neighbors(edge).map(other => @triangle(other))
  })
}

test "the order of the input makes no difference" (corners: List<[Near; 3]>) {
  triangles = samples.crowded(corners)
  reordered = triangles.reversed().map(triangle => samples.rotated(triangle))
  expect Surface.new(samples.mesh_of(triangles)).spelled()
    == Surface.new(samples.mesh_of(reordered)).spelled()
}

test "neighbors are those found by comparing every pair of edges" (corners: List<[Near; 3]>) {
  surface = Surface.new(samples.mesh_of(samples.crowded(corners)))
  edges = List.filled_by(3 * corners.size, i => edge_of(FaceId(i / 3), i % 3))
  for edge in edges {
    ends = [surface.start(edge), surface.end(edge)].sorted()
    expected = edges.filter(
      other => other != edge and [surface.start(other), surface.end(other)].sorted() == ends
    )
    found = Set.of(surface.neighbors(edge).list())
    expect found.size == min(expected.size, 7) and Set.of(expected).has_all(found)
  }
}

test "faces meet at a position that the file lists twice" {
  points = Points.of([[0, 0, 0], [1, 0, 0], [0, 1, 0], [0, 1, 0], [1, 0, 0], [1, 1, 0]])
  surface = Surface.new(Mesh { points, faces: [[0, 1, 2], [3, 4, 5]] })
  expect surface.mesh.points.count() == 4
  expect surface.neighbors(edge_of(0, 1)).list() == [edge_of(1, 0)]
}
