// Decides whether a model came back unchanged. It shares no logic with the packer, so a mistake in
// that can't hide here.
import parallel
import ./geometry { Point }
import ./mesh { Face, FaceId, Mesh }
import ./point_list { Points }
import ./tagging { Tagging }

// `origins` pairs off the faces of the two meshes one to one, and each pair is the same triangle.
pub spec fn is_same_model(restored: Mesh, original: Mesh, origins: [FaceId]) -> Bool {
  restored.faces.size == original.faces.size
    and origins.size == restored.faces.size
    and (every i in 0..origins.size {
      every j in 0..i { origins[i] != origins[j] }
    })
    and (every i in 0..origins.size {
      origins[i] < original.faces.size
        and is_same_triangle(
          restored.points,
          restored.faces[i],
          original.points,
          original.faces[origins[i]],
        )
    })
}

// The same corners in the same cyclic order, which is what decides the way a triangle faces.
spec fn is_same_triangle(points: Points, face: Face, other_points: Points, other: Face) -> Bool {
  (every k in 0..3 { face[k] < points.count() and other[k] < other_points.count() })
    and (any shift in 0..3 {
      points.at(face[0]) == other_points.at(other[shift])
        and points.at(face[1]) == other_points.at(other[(shift + 1) % 3])
        and points.at(face[2]) == other_points.at(other[(shift + 2) % 3])
    })
}

pub fn matches(restored: Mesh, original: Mesh, origins: [FaceId]) -> Bool {
  claim result == is_same_model(restored, original, origins)
  claim never panics

  if restored.faces.size != original.faces.size or origins.size != restored.faces.size {
    return false
  }

  block_count = origins.size.ceil_div(block_size)
  (is_one_to_one, verdicts) = parallel.both_complete(
    () => has_no_repeats(origins),
    () => parallel.filled_by(block_count, block => {
      start = block * block_size
      all_match(restored, original, origins, start, min(start + block_size, origins.size))
    }),
  )

  prove every i in 0..origins.size {
    if verdicts[i / block_size] {
      origins[i] < original.faces.size
        and is_same_triangle(
          restored.points,
          restored.faces[i],
          original.points,
          original.faces[origins[i]],
        )
    }
  }

  is_one_to_one and not verdicts.has(false)
}

const block_size = 1 << 14

// Also returns false if an origin is out of range.
fn has_no_repeats(origins: [FaceId]) -> Bool {
  claim result == (every i in 0..origins.size {
    origins[i] < origins.size and (every j in 0..i { origins[i] != origins[j] })
  })

  var is_paired = List.filled(origins.size, false)
  for origin in origins {
    if origin >= is_paired.size or is_paired[origin] { return false }
    is_paired[origin] = true
  }

  true
}

simd fn all_match(
  restored: Mesh,
  original: Mesh,
  origins: [FaceId],
  start: Size,
  end: Size,
) -> Bool {
  require end <= origins.size, origins.size == restored.faces.size
  claim result == (every i in start..end {
    origins[i] < original.faces.size
      and is_same_triangle(
        restored.points,
        restored.faces[i],
        original.points,
        original.faces[origins[i]],
      )
  })

  for i in start..end {
    if origins.get(i + 16) is some(later) { original.faces.prefetch(later) }
    if origins.get(i + 8) is some(soon) and original.faces.get(soon) is some(face) {
      for corner in 0..3 { original.points.prefetch(face[corner]) }
    }

    other = original.faces.get(origins[i]) else return false
    if not faces_match(restored.points, restored.faces[i], original.points, other) { return false }
  }

  true
}

inline fn faces_match(points: Points, face: Face, other_points: Points, other: Face) -> Bool {
  claim result == is_same_triangle(points, face, other_points, other)

  (a, b, c) = corners(points, face) else return false
  (p, q, r) = corners(other_points, other) else return false
  (is_same(a, p) and is_same(b, q) and is_same(c, r))
    or (is_same(a, q) and is_same(b, r) and is_same(c, p))
    or (is_same(a, r) and is_same(b, p) and is_same(c, q))
}

inline fn is_same(a: Point, b: Point) -> Bool { (a[0] == b[0]) & (a[1] == b[1]) & (a[2] == b[2]) }

inline fn corners(points: Points, face: Face) -> (Point, Point, Point)? {
  if max(face[0], max(face[1], face[2])) >= points.count() { return none }
  (points.at(face[0]), points.at(face[1]), points.at(face[2]))
}

// Each face has the tags of its origin, and the libraries are the same.
pub spec fn has_same_tags(restored: Tagging, original: Tagging, origins: [FaceId]) -> Bool {
  restored.libraries == original.libraries
    and restored.names == original.names
    and restored.face_count() == origins.size
    and (every i, origin in origins {
      origin < original.face_count() and restored.tags_of(i) == original.tags_of(origin)
    })
}

pub fn tags_match(restored: Tagging, original: Tagging, origins: [FaceId]) -> Bool {
  claim if result { has_same_tags(restored, original, origins) }

  if restored.face_count() != origins.size
      or restored.libraries != original.libraries
      or restored.names != original.names {
    return false
  }

  verdicts = parallel.map(restored.spans, span => {
    all_have(original, origins[span.start..span.end], span.tags)
  })

  not verdicts.has(false)
}

fn all_have(tagged: Tagging, faces: [FaceId], tags: tagging.Tags) -> Bool {
  claim if result {
    every face in faces { face < tagged.face_count() and tagged.tags_of(face) == tags }
  }

  var start = 0, end = 0  // These faces are known to have them.
  for face in faces {
    invariant 0 <= start
      and end <= tagged.face_count()
      and (every known in start..end { tagged.tags_of(known) == tags })

    if start <= face < end { continue }
    if face >= tagged.face_count() { return false }
    span = tagged.span_of(face)
    if span.tags != tags { return false }
    (start, end) = (span.start, span.end)
  }

  true
}
