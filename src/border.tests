fn Border.open_ends(edit self) -> (PointId, PointId)? {
  @open_gate().map(gate => (gate.from, gate.to))
}

fn Border.attach_next(edit self, apex: PointId) {
  gate = @open_gate() else panic("the test leaves a gate open")
  @attach(gate, apex)
}

test "a tetrahedron closes up" {
  var border = Border.new(8)
  border.start([0, 1, 2])
  for (from, to) in [(0, 1), (0, 3), (2, 3)] {
    expect border.open_ends() == (PointId(from), PointId(to))
    gate = border.open_gate() else panic("just tested")
    border.attach(gate, if to == 1 { 3 } else { border.left_of(gate).from })
  }

  expect border.open_gate() is none and border.faces_at(3) == 3
}

test "each edge of a lone face is asked about once" {
  var border = Border.new(8)
  border.start([5, 6, 7])
  for (from, to) in [(5, 6), (6, 7), (7, 5)] {
    expect border.open_ends() == (PointId(from), PointId(to))
    border.mark_rim()
  }

  expect border.open_gate() is none
}

test "a border that runs into itself splits in two" {
  var border = Border.new(8)
  border.start([0, 1, 2])
  for apex in [3, 4, 5, 6] { border.attach_next(PointId(apex)) }

  // The loop is 0 6 5 4 3 1 2, and the face beyond 0 6 reaches across to 3.
  border.attach_next(3)
  gate = border.open_gate() else panic("the loop is still open")
  expect (border.left_of(gate).from, gate.from, gate.to, border.right_of(gate).to) == (2, 0, 3, 1)
}
