// Brings together the faces that have the same fingerprint, by hashing, with no comparing of pairs.
import parallel
import ./bins { Bins }
import ./face_order { Keyed, earlier, face_in, is_earlier_face, is_tied }
import ./fingerprints { Fingerprint }
import ./mesh { FaceId }
import ./surface { Surface }

// The smallest groups come first, and then those with the earliest face.
pub type Groups { members: List<List<Keyed>>, spans: List<Span> }

// `key` is the fine key of the earliest face, which is `first`.
data Span { key: u64, first: FaceId, start: u32, size: u32, bin: u32 }

pub fn Groups.count(self) -> Size { @spans.size }

pub fn Groups.face_count(self) -> Int { @members.sum(list => list.size) }

pub inline fn Groups.size(self, index: Size) -> Size { @spans[index].size }

pub inline fn Groups.prefetch(self, index: Int) {
  if @spans.get(index) is some(span) { @members[span.bin].prefetch(span.start) }
}

// The faces of a group are in no useful order.
pub inline fn Groups.get(self, index: Size) -> [Keyed] {
  span = @spans[index]
  @members[span.bin][span.start..span.start + span.size]
}

data Printed { fingerprint: Fingerprint, key: u32, face: FaceId }

inline fn Printed.keyed(self) -> Keyed { (u64(@key) << 32) | u64(@face) }

// Groups the faces that are wanted. A face that's like no other is left out.
// `prints_of(start, end)` gives the fingerprints of a range of faces.
pub fn group(
  model: Surface,
  prints_of: pure fn(Size, Size) -> List<Fingerprint>,
  is_wanted: pure fn(FaceId) -> Bool,
) -> Groups {
  // Each bin is for the fingerprints that begin with the same bits.
  bin_bits = u64(bins.part_count(model.face_count())).bit_width()
  batches = bins.map_batches(model.face_count(), (start, end) => {
    prints = prints_of(start, end)
    var printed = List<Printed>()
    printed.reserve_exact(end - start)
    for id in start..end {
      face = FaceId(id)
      if not is_wanted(face) { continue }
      printed.push(Printed {
        fingerprint: prints[id - start],
        key: u32(model.keyed(face) >> 32),
        face,
      })
    }

    bins.sort(printed, 1 << bin_bits, item => Int(item.fingerprint) >> (32 - bin_bits))
  })

  var members = List<List<Keyed>>(), spans = List<Span>()
  for (bin_members, bin_spans) in take parallel.filled_by(1 << bin_bits, bin => {
    group_bin(model, batches, bin)
  }) {
    members.push(bin_members)
    spans.extend(bin_spans)
  }

  parallel.sort_with(edit spans, (a, b) => {
    if a.size != b.size { return a.size < b.size }
    if a.key != b.key { a.key < b.key } else { is_earlier_face(model.mesh, a.first, b.first) }
  })

  Groups { members, spans }
}

fn group_bin(model: Surface, batches: [Bins<Printed>], bin: Size) -> (List<Keyed>, List<Span>) {
  var (sizes, group_of) = number_groups(batches, bin)

  // Each size becomes the place for its group's next face.
  var spans = List<Span>(), total = u32(0)
  for edit size in sizes {
    if size == 1 {
      size = alone
      continue
    }

    spans.push(Span { key: 0, first: 0, start: total, size, bin: u32(bin) })
    total += replace(edit size, total)
  }

  var members = List.filled(total, Keyed(0)), at = 0
  for batch in batches {
    for item in batch.get(bin) {
      edit next = sizes[group_of[at]]
      at += 1
      if next == alone { continue }
      members[next] = item.keyed()
      next += 1
    }
  }

  for edit span in spans {
    span.first = earliest(model, members[span.start..span.start + span.size])
    model.mesh.faces.prefetch(span.first)
  }

  for edit span in spans { span.key = model.fine_key(span.first) }
  (members, spans)
}

const alone = u32.max_value()

// A file can pick its fingerprints. So one that finds this many slots taken goes in a Map, which is
// slower but can't be crowded.
const max_probes = 32

// Numbers a bin's distinct fingerprints. Returns how many faces each has, and each face's number.
fn number_groups(batches: [Bins<Printed>], bin: Size) -> (List<u32>, List<u32>) {
  count = batches.sum(batch => batch.get(bin).size)

  // A hash table with linear probing. A slot has a fingerprint in its low half, and 1 more than its
  // number in its high half.
  var slots = List.filled(2 << u64(count).bit_width(), u64(0)), spilled = Map<Fingerprint, u64>()
  var sizes = List<u32>(), group_of = List.filled(count, u32(0)), at = 0
  mask = slots.size - 1
  for batch in batches {
    for item in batch.get(bin) {
      var slot = Int(item.fingerprint) & mask, probes = 0
      while (slots[slot] != 0) & (u32.wrap(slots[slot]) != item.fingerprint)
          and probes < max_probes {
        slot = (slot + 1) & mask
        probes += 1
      }

      edit entry = if probes < max_probes {
        slots[slot]
      } else {
        spilled.get_or_insert(item.fingerprint, 0)
      }

      if entry == 0 {
        sizes.push(0)
        entry = (u64(sizes.size) << 32) | u64(item.fingerprint)
      }

      number = u32(entry >> 32) - 1
      sizes[number] += 1
      group_of[at] = number
      at += 1
    }
  }

  (sizes, group_of)
}

inline fn earliest(model: Surface, faces: [Keyed]) -> FaceId {
  var first = faces.min() else panic("a group has faces")
  lowest = first
  for keyed in faces {
    if keyed != lowest and is_tied(keyed, lowest) { first = earlier(model.mesh, first, keyed) }
  }

  face_in(first)
}
