import ./samples { Near }

test "each start is the earliest face that's still waiting" (faces: List<([Near; 3], Bool)>) {
  model = Surface.new(samples.mesh_of(samples.crowded(faces.map(((corners, _)) => corners))))
  var in_order = List.filled_by(faces.size, face => model.keyed(FaceId(face)))
  model.sort(edit in_order)

  var is_waiting = faces.map(((_, is_stored)) => is_stored), starts = Starts.new()
  for keyed in in_order {
    if not is_waiting[face_in(keyed)] { continue }
    expect starts.next(model, is_waiting) == face_in(keyed)

    // Its piece takes another face with it.
    is_waiting[face_in(keyed)] = false
    is_waiting[Int(face_in(keyed)) / 2] = false
  }

  expect starts.next(model, is_waiting) is none
}
