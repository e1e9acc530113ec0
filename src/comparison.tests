import ./labels { Labels }
import ./samples { change }

const points = Points.of([[0, 0, 0], [4, 0, 0], [0, 4, 0], [0, 0, 4], [0, 0, 5]])

fn is_match(faces: [Face], origins: [FaceId]) -> Bool {
  matches(Mesh { points, faces }, Mesh { points, faces: [[0, 1, 2], [0, 1, 3]] }, origins)
}

test "the order of the faces and their first corners may change" {
  expect is_match([[1, 3, 0], [2, 0, 1]], [1, 0])
}

test "a face that's flipped, off by one, lost, added or doubled is noticed" {
  expect not is_match([[0, 2, 1], [0, 1, 3]], [0, 1])
  expect not is_match([[0, 1, 2], [0, 1, 4]], [0, 1])
  expect not is_match([[0, 1, 2]], [0])
  expect not is_match([[0, 1, 2], [0, 1, 3], [0, 1, 3]], [0, 1, 1])
  expect not is_match([[0, 1, 2], [0, 1, 2]], [0, 0])
}

fn two_parts(
  first: Str,
  second: Str,
  first_size: Size,
  libraries: List<labels.Name> = [],
) -> Tagging {
  Tagging.of(
    Labels { changes: [change(:part, first, 0), change(:part, second, first_size)], libraries },
    3,
  )
}

test "tags that are swapped, shifted, renamed or lost are noticed" {
  original = two_parts("cap", "glass", 1)
  expect tags_match(two_parts("glass", "cap", 2), original, [2, 1, 0])
  restored = each(
    two_parts("cap", "glass", 2),
    two_parts("glass", "cap", 1),
    two_parts("glass", "Cap", 2),
    two_parts("glass", "cap", 2, ["shop.mtl"]),
    Tagging.untagged(3),
  )

  expect not tags_match(restored, original, [2, 1, 0])
}
