// Decides whether a model came back unchanged. It shares no logic with the packer, so a mistake in
// that can't hide here.
import ./geometry { Point }
import ./mesh { Face, FaceId, Mesh }
import ./point_list { Points }

// `origins` pairs off the faces of the two meshes one to one, and each pair is the same triangle.
pub spec fn is_same_model(restored: Mesh, original: Mesh, origins: [FaceId]) -> Bool {
  restored.faces.size == original.faces.size
    and origins.size == restored.faces.size
    and (every i in 0..origins.size {
      every j in 0..i { origins[i] != origins[j] }
    })
    and (every i in 0..origins.size {
      origins[i] < original.faces.size
        and is_same_triangle(
          restored.points,
          restored.faces[i],
          original.points,
          original.faces[origins[i]],
        )
    })
}

// The same corners in the same cyclic order, which is what decides the way a triangle faces.
spec fn is_same_triangle(points: Points, face: Face, other_points: Points, other: Face) -> Bool {
  (every k in 0..3 { face[k] < points.count() and other[k] < other_points.count() })
    and (any shift in 0..3 {
      points.at(face[0]) == other_points.at(other[shift])
        and points.at(face[1]) == other_points.at(other[(shift + 1) % 3])
        and points.at(face[2]) == other_points.at(other[(shift + 2) % 3])
    })
}

pub fn matches(restored: Mesh, original: Mesh, origins: [FaceId]) -> Bool {
  tested claim result == is_same_model(restored, original, origins)
  tested claim never panics

  if restored.faces.size != original.faces.size or origins.size != restored.faces.size {
    return false
  }

  var is_paired = List.filled(original.faces.size, false)
  for i, origin in origins {
    invariant every id in 0..is_paired.size {
      is_paired[id] == any j in 0..i { origins[j] == id }
    }

    if origin >= is_paired.size or is_paired[origin] { return false }
    is_paired[origin] = true
    if not faces_match(
      restored.points,
      restored.faces[i],
      original.points,
      original.faces[origin],
    ) {
      return false
    }
  }

  true
}

fn faces_match(points: Points, face: Face, other_points: Points, other: Face) -> Bool {
  tested claim result == is_same_triangle(points, face, other_points, other)

  (a, b, c) = corners(points, face) else return false
  theirs = corners(other_points, other) else return false
  theirs == (a, b, c) or theirs == (b, c, a) or theirs == (c, a, b)
}

inline fn corners(points: Points, face: Face) -> (Point, Point, Point)? {
  if max(face[0], max(face[1], face[2])) >= points.count() { return none }
  (points.at(face[0]), points.at(face[1]), points.at(face[2]))
}
