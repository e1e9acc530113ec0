// Hashes of the neighborhood around each face, which ignore position, mirroring and quarter turns.
// They only suggest where to look. A match is always confirmed by comparing coordinates.
import parallel
import splitmix
import ./bins { Bins }
import ./face_order { Keyed, earlier, is_earlier, is_tied }
import ./geometry { Point, minus }
import ./mesh { FaceId }
import ./surface { Surface, edge_of, face_of }

pub type Fingerprint = u32

// Returns a fingerprint of each face by itself.
pub fn of_faces(model: Surface) -> List<Fingerprint> {
  parallel.filled_by(model.face_count(), face => {
    [a, b, c] = model.triangle(edge_of(FaceId(face), 0))
    finish(of_segment(a, b) +% of_segment(b, c) +% of_segment(c, a))
  })
}

// Returns fingerprints that reach one face further than these do. The neighbors' hashes are added
// up, so that their order doesn't count.
pub fn widened(model: Surface, narrower: [Fingerprint]) -> List<Fingerprint> {
  parallel.filled_by(model.face_count(), face => {
    var sum = u64(narrower[face])
    for corner in 0..3 {
      edge = edge_of(FaceId(face), corner)
      apex = model.point(model.apex(edge))
      for other in model.neighbors(edge) {
        // The span between the two apexes shows how the faces fold.
        span = of_segment(apex, model.point(model.apex(other)))
        sum = sum +% splitmix.mix(span +% u64(narrower[face_of(other)]))
      }
    }

    finish(sum)
  })
}

// A symmetry only reorders and negates a segment's components, so this hashes their magnitudes in
// a way that treats them all alike.
inline fn of_segment(from: Point, to: Point) -> u64 {
  [dx, dy, dz] = minus(to, from)
  (x, y, z) = (magnitude(dx), magnitude(dy), magnitude(dz))
  splitmix.mix(x *% y *% z +% (x +% y +% z).rotate_left(32))
}

// The constant keeps a component of zero from wiping out the product.
inline fn magnitude(component: Int) -> u64 { u64(component.abs()) +% splitmix.increment }

inline fn finish(sum: u64) -> Fingerprint { u32(splitmix.mix(sum) >> 32) }

// Faces that have the same fingerprint. Sorting brings them together with no comparing of pairs.
// The smallest groups come first, and then those with the earliest face.
pub type Groups { members: List<List<Keyed>>, spans: List<Span> }

data Span { first: Keyed, start: u32, size: u32, bin: u32 }

pub fn Groups.count(self) -> Size { @spans.size }

// The faces of a group are in no useful order.
pub inline fn Groups.get(self, index: Size) -> [Keyed] {
  span = @spans[index]
  @members[span.bin][span.start..span.start + span.size]
}

data Printed { fingerprint: Fingerprint, key: u32, face: FaceId }

inline fn Printed.keyed(self) -> Keyed { (u64(@key) << 32) | u64(@face) }

// Groups the faces that are wanted. A face that's like no other is left out.
pub fn group(
  model: Surface,
  fingerprints: [Fingerprint],
  is_wanted: pure fn(FaceId) -> Bool,
) -> Groups {
  // Each bin is for the fingerprints that begin with the same bits.
  bin_bits = u64(bins.part_count(fingerprints.size)).bit_width()
  batches = bins.map_batches(fingerprints.size, (start, end) => {
    var printed = List<Printed>()
    printed.reserve_exact(end - start)
    for id in start..end {
      face = FaceId(id)
      if not is_wanted(face) { continue }
      printed.push(Printed {
        fingerprint: fingerprints[id],
        key: u32(model.keyed(face) >> 32),
        face,
      })
    }

    bins.sort(printed, 1 << bin_bits, item => Int(item.fingerprint) >> (32 - bin_bits))
  })

  var members = List<List<Keyed>>(), spans = List<Span>()
  for (bin_members, bin_spans) in take parallel.filled_by(1 << bin_bits, bin => {
    group_bin(model, batches, bin)
  }) {
    members.push(bin_members)
    spans.extend(bin_spans)
  }

  parallel.sort_with(edit spans, (a, b) => {
    if a.size != b.size { a.size < b.size } else { is_earlier(model.mesh, a.first, b.first) }
  })

  Groups { members, spans }
}

fn group_bin(model: Surface, batches: [Bins<Printed>], bin: Size) -> (List<Keyed>, List<Span>) {
  var printed = bins.collect(batches, bin)
  printed.sort_by_int(item => Int(item.fingerprint))

  var members = List<Keyed>(), spans = List<Span>(), start = 0
  for end in 1..=printed.size {
    if end < printed.size and printed[end].fingerprint == printed[start].fingerprint { continue }
    if end - start > 1 {
      var first = printed[start].keyed()
      offset = u32(members.size)
      for item in printed[start..end] { members.push(item.keyed()) }
      for keyed in members[Int(offset) + 1..] { first = min(first, keyed) }
      for keyed in members[offset..] {
        if keyed != first and is_tied(keyed, first) { first = earlier(model.mesh, first, keyed) }
      }

      spans.push(Span { first, start: offset, size: u32(end - start), bin: u32(bin) })
    }

    start = end
  }

  (members, spans)
}
