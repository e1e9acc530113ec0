import ./samples { Near }

test "faces sort by their corners, with or without far ones that blur their keys" (
  near: List<[Near; 3]>,
  far: List<Triangle>,
) {
  triangles = samples.crowded(near) + far.first_items(each(0, 20)).list()
  model = samples.mesh_of(triangles)
  keys = Keys.new(model.points)
  var faces = List.filled_by(triangles.size, face => keys.keyed(model, FaceId(face)))
  keys.sort(model, edit faces)
  spelled = faces.map(keyed => Rank.of(model, face_in(keyed)).corners.flat_map(p => p.list()))
  expect spelled == samples.standard(triangles)
  for i in 1..faces.size {
    expect earlier(model, faces[i], faces[i - 1]) == faces[i - 1]
  }
}
