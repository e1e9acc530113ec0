// Hashes of the neighborhood around each face, which ignore position, mirroring and quarter turns.
// They only suggest where to look. A match is always confirmed by comparing coordinates.
import parallel
import splitmix
import ./bins
import ./geometry { Point, minus }
import ./mesh { FaceId }
import ./surface { Surface, edge_of, face_of }

pub type Fingerprint = u32

// Returns a fingerprint of each face by itself.
pub fn of_faces(model: Surface) -> List<Fingerprint> {
  parallel.filled_by(model.face_count(), face => {
    [a, b, c] = model.triangle(edge_of(FaceId(face), 0))
    finish(of_segment(a, b) +% of_segment(b, c) +% of_segment(c, a))
  })
}

// Returns fingerprints that reach one face further than these do. The neighbors' hashes are added
// up, so that their order doesn't count.
pub fn widened(model: Surface, narrower: [Fingerprint]) -> List<Fingerprint> {
  parallel.filled_by(model.face_count(), face => {
    var sum = u64(narrower[face])
    for corner in 0..3 {
      edge = edge_of(FaceId(face), corner)
      apex = model.points.at(model.apex(edge))
      for other in model.neighbors(edge) {
        // The span between the two apexes shows how the faces fold.
        span = of_segment(apex, model.points.at(model.apex(other)))
        sum = sum +% splitmix.mix(span +% u64(narrower[face_of(other)]))
      }
    }

    finish(sum)
  })
}

// A symmetry only reorders and negates a segment's components, so this hashes their magnitudes in
// a way that treats them all alike.
inline fn of_segment(from: Point, to: Point) -> u64 {
  [dx, dy, dz] = minus(to, from)
  (x, y, z) = (magnitude(dx), magnitude(dy), magnitude(dz))
  splitmix.mix(x *% y *% z +% (x +% y +% z).rotate_left(32))
}

// The constant keeps a component of zero from wiping out the product.
inline fn magnitude(component: Int) -> u64 { u64(component.abs()) +% splitmix.increment }

inline fn finish(sum: u64) -> Fingerprint { u32(splitmix.mix(sum) >> 32) }

// Faces that have the same fingerprint. Sorting brings them together with no comparing of pairs.
// The smallest groups come first, and each has its faces in rising order.
pub type Groups { members: List<FaceId>, spans: List<Span> }

data Span { start: u32, size: u32, first: FaceId }

pub fn Groups.count(self) -> Size { @spans.size }

pub inline fn Groups.get(self, index: Size) -> [FaceId] {
  span = @spans[index]
  @members[span.start..span.start + span.size]
}

data Keyed { fingerprint: Fingerprint, face: FaceId }

// Groups the faces that are wanted. A face that's like no other is left out.
pub fn group(fingerprints: [Fingerprint], is_wanted: pure fn(FaceId) -> Bool) -> Groups {
  // Each bin is for the fingerprints that begin with the same bits.
  bin_bits = u64(bins.part_count(fingerprints.size)).bit_width()
  batches = bins.map_batches(fingerprints.size, (start, end) => {
    var keyed = List.filled(end - start, Keyed { fingerprint: 0, face: 0 }), count = 0
    for face in start..end {
      keyed[count] = Keyed { fingerprint: fingerprints[face], face: FaceId(face) }
      count += Int(is_wanted(FaceId(face)))
    }

    bins.sort(keyed[..count], 1 << bin_bits, item => Int(item.fingerprint) >> (32 - bin_bits))
  })

  var members = List<List<FaceId>>(), spans = List<Span>(), offset = u32(0)
  for found in take parallel.filled_by(
    1 << bin_bits,
    bin => group_bin(bins.collect(batches, bin)),
  ) {
    for span in found.spans { spans.push(Span { ..span, start: span.start + offset }) }
    offset += u32(found.members.size)
    members.push(take found.members)
  }

  parallel.sort_by_int(edit spans, span => Int(span.size) * mesh.max_faces + Int(span.first))
  Groups { members: bins.joined(members), spans }
}

fn group_bin(take items: List<Keyed>) -> Groups {
  var keyed = items
  keyed.sort_by_int(item => Int(item.fingerprint))

  var members = List<FaceId>(), spans = List<Span>(), start = 0
  for end in 1..=keyed.size {
    if end < keyed.size and keyed[end].fingerprint == keyed[start].fingerprint { continue }
    if end - start > 1 {
      spans.push(Span {
        start: u32(members.size),
        size: u32(end - start),
        first: keyed[start].face,
      })

      for item in keyed[start..end] { members.push(item.face) }
    }

    start = end
  }

  Groups { members, spans }
}
