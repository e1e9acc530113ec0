// Hashes of the neighborhood around each face, which ignore position, mirroring and quarter turns.
// They only suggest where to look. A match is always confirmed by comparing coordinates.
import parallel
import splitmix
import ./geometry { Point, minus }
import ./mesh { FaceId }
import ./surface { Surface, edge_of, face_of }

pub type Fingerprint = u32

// Returns a fingerprint of each face by itself.
pub fn of_faces(model: Surface) -> List<Fingerprint> {
  parallel.filled_by(model.face_count(), face => {
    [a, b, c] = model.triangle(edge_of(FaceId(face), 0))
    finish(of_segment(a, b) +% of_segment(b, c) +% of_segment(c, a))
  })
}

// Returns fingerprints that reach one face further than these do. The neighbors' hashes are added
// up, so that their order doesn't count.
pub fn widened(model: Surface, narrower: [Fingerprint]) -> List<Fingerprint> {
  parallel.filled_by(model.face_count(), face => {
    var sum = u64(narrower[face])
    for corner in 0..3 {
      edge = edge_of(FaceId(face), corner)
      apex = model.points.at(model.apex(edge))
      for other in model.neighbors(edge) {
        // The span between the two apexes shows how the faces fold.
        span = of_segment(apex, model.points.at(model.apex(other)))
        sum = sum +% splitmix.mix(span +% u64(narrower[face_of(other)]))
      }
    }

    finish(sum)
  })
}

// A symmetry only reorders and negates a segment's components, so this hashes their magnitudes in
// a way that treats them all alike.
inline fn of_segment(from: Point, to: Point) -> u64 {
  [dx, dy, dz] = minus(to, from)
  (x, y, z) = (magnitude(dx), magnitude(dy), magnitude(dz))
  splitmix.mix(x *% y *% z +% (x +% y +% z).rotate_left(32))
}

// The constant keeps a component of zero from wiping out the product.
inline fn magnitude(component: Int) -> u64 { u64(component.abs()) +% splitmix.increment }

inline fn finish(sum: u64) -> Fingerprint { u32(splitmix.mix(sum) >> 32) }

// Faces that have the same fingerprint. Sorting brings them together with no comparing of pairs.
pub type Groups { members: List<FaceId>, spans: List<Span> }

data Span { start: u32, size: u32 }

// Groups these faces, which have to be in rising order. A face that's like no other is left out.
pub fn group(faces: [FaceId], fingerprints: [Fingerprint]) -> Groups {
  var keyed = faces.map(face => (fingerprints[face], face))
  parallel.sort_by_int(edit keyed, ((fingerprint, _)) => Int(fingerprint))

  var spans = List<Span>(), start = 0
  for end in 1..=keyed.size {
    if end < keyed.size and keyed[end].0 == keyed[start].0 { continue }
    if end - start > 1 {
      spans.push(Span { start: u32(start), size: u32(end - start) })
    }

    start = end
  }

  members = keyed.map(((_, face)) => face)
  parallel.sort_by_int(
    edit spans,
    span => Int(span.size) * mesh.max_faces + Int(members[span.start]),
  )
  Groups { members, spans }
}

// Visits the smallest groups first, each with its faces in rising order.
pub fn Groups.for_each(self, visit: fn([FaceId])) {
  for span in @spans { visit(@members[span.start..span.start + span.size]) }
}
