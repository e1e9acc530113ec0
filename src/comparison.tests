const points = Points.of([[0, 0, 0], [4, 0, 0], [0, 4, 0], [0, 0, 4], [0, 0, 5]])

fn is_match(faces: [Face], origins: [FaceId]) -> Bool {
  matches(Mesh { points, faces }, Mesh { points, faces: [[0, 1, 2], [0, 1, 3]] }, origins)
}

test "the order of the faces and their first corners may change" {
  expect is_match([[1, 3, 0], [2, 0, 1]], [1, 0])
}

test "a face that's flipped, off by one, lost, added or doubled is noticed" {
  expect not is_match([[0, 2, 1], [0, 1, 3]], [0, 1])
  expect not is_match([[0, 1, 2], [0, 1, 4]], [0, 1])
  expect not is_match([[0, 1, 2]], [0])
  expect not is_match([[0, 1, 2], [0, 1, 3], [0, 1, 3]], [0, 1, 1])
  expect not is_match([[0, 1, 2], [0, 1, 2]], [0, 0])
}
