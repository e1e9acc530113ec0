// Brings together the faces that have the same fingerprint, by sorting, with no comparing of pairs.
import parallel
import ./bins { Bins }
import ./face_order { Keyed, earlier, is_earlier, is_tied }
import ./fingerprints { Fingerprint }
import ./mesh { FaceId }
import ./surface { Surface }

// The smallest groups come first, and then those with the earliest face.
pub type Groups { members: List<List<Keyed>>, spans: List<Span> }

data Span { first: Keyed, start: u32, size: u32, bin: u32 }

pub fn Groups.count(self) -> Size { @spans.size }

pub inline fn Groups.size(self, index: Size) -> Size { @spans[index].size }

pub inline fn Groups.prefetch(self, index: Int) {
  if @spans.get(index) is some(span) { @members[span.bin].prefetch(span.start) }
}

// The faces of a group are in no useful order.
pub inline fn Groups.get(self, index: Size) -> [Keyed] {
  span = @spans[index]
  @members[span.bin][span.start..span.start + span.size]
}

data Printed { fingerprint: Fingerprint, key: u32, face: FaceId }

inline fn Printed.keyed(self) -> Keyed { (u64(@key) << 32) | u64(@face) }

// Groups the faces that are wanted. A face that's like no other is left out.
pub fn group(
  model: Surface,
  fingerprints: [Fingerprint],
  is_wanted: pure fn(FaceId) -> Bool,
) -> Groups {
  // Each bin is for the fingerprints that begin with the same bits.
  bin_bits = u64(bins.part_count(fingerprints.size)).bit_width()
  batches = bins.map_batches(fingerprints.size, (start, end) => {
    var printed = List<Printed>()
    printed.reserve_exact(end - start)
    for id in start..end {
      face = FaceId(id)
      if not is_wanted(face) { continue }
      printed.push(Printed {
        fingerprint: fingerprints[id],
        key: u32(model.keyed(face) >> 32),
        face,
      })
    }

    bins.sort(printed, 1 << bin_bits, item => Int(item.fingerprint) >> (32 - bin_bits))
  })

  var members = List<List<Keyed>>(), spans = List<Span>()
  for (bin_members, bin_spans) in take parallel.filled_by(1 << bin_bits, bin => {
    group_bin(model, batches, bin)
  }) {
    members.push(bin_members)
    spans.extend(bin_spans)
  }

  parallel.sort_with(edit spans, (a, b) => {
    if a.size != b.size { a.size < b.size } else { is_earlier(model.mesh, a.first, b.first) }
  })

  Groups { members, spans }
}

fn group_bin(model: Surface, batches: [Bins<Printed>], bin: Size) -> (List<Keyed>, List<Span>) {
  var printed = bins.collect(batches, bin)
  printed.sort_by_int(item => Int(item.fingerprint))

  var members = List<Keyed>(), spans = List<Span>(), start = 0
  for end in 1..=printed.size {
    if end < printed.size and printed[end].fingerprint == printed[start].fingerprint { continue }
    if end - start > 1 {
      var first = printed[start].keyed()
      offset = u32(members.size)
      for item in printed[start..end] { members.push(item.keyed()) }
      for keyed in members[Int(offset) + 1..] { first = min(first, keyed) }
      for keyed in members[offset..] {
        if keyed != first and is_tied(keyed, first) { first = earlier(model.mesh, first, keyed) }
      }

      spans.push(Span { first, start: offset, size: u32(end - start), bin: u32(bin) })
    }

    start = end
  }

  (members, spans)
}
