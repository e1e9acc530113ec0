// Builds a surface. The points are cut into parts, and a core takes one part at a time, with the
// faces and the edges whose lowest point is in it.
part of surface

import hint

pub fn Surface.new(model: Mesh) -> Surface {
  (points, point_ids) = point_order.distinct(model.points)
  parts = Parts { shift: bins.part_shift(points.count()), count: bins.part_count(points.count()) }
  batches = bins.map_batches(model.faces.size, (start, end) => {
    bins.sort(renumbered(model.faces, start, end, point_ids), parts.count, face => {
      parts.of(face.corners[0])
    })
  })

  starts = bins.bounds(parts.count, part => batches.sum(batch => batch.get(part).size))
  var faces = List.filled(model.faces.size, LinkedFace { corners: [0; 3], next_in_ring: [0; 3] })
  var origins = List<List<FaceId>>(), guests = List<Bins<Guest>>()
  for (part_origins, part_guests) in take parallel.map_parts(
    edit faces,
    starts,
    (part, edit own) => {
      (place_faces(edit own, batches, parts, part), guests_from(own, starts[part], parts, part))
    },
  ) {
    origins.push(part_origins)
    guests.push(part_guests)
  }

  replies = parallel.map_parts(edit faces, starts, (part, edit own) => {
    link_part(edit own, starts[part], bins.collect(guests, part), parts, part)
  })

  parallel.parts(edit faces, starts, (part, edit own) => {
    for host in replies {
      for reply in host.get(part) {
        own[Int(reply.face) - starts[part]].next_in_ring[1] = reply.next
      }
    }
  })

  Surface { points, faces, origins: bins.joined(origins) }
}

type Parts { shift: Int, count: Size } where 0 <= shift < 32

inline fn Parts.of(self, point: PointId) -> Int { Int(point) >> @shift }
inline fn Parts.size(self) -> Int { 1 << @shift }
inline fn Parts.index(self, point: PointId) -> Int { Int(point) & (@size() - 1) }

type Numbered { corners: Face, origin: FaceId }

fn renumbered(faces: [Face], start: Size, end: Size, ids: [PointId]) -> List<Numbered> {
  List.filled_by(end - start, i => {
    [a, b, c] = faces[start + i]
    Numbered { corners: lowest_rotation(ids[a], ids[b], ids[c]), origin: FaceId(start + i) }
  })
}

// Two corners are enough to tell the rotations apart, unless they're all the same.
inline fn lowest_rotation(a: PointId, b: PointId, c: PointId) -> Face {
  lowest = min(paired(a, b), min(paired(b, c), paired(c, a)))
  (first, second) = (u32(lowest >> 32), u32.wrap(lowest))
  [first, second, a ^ b ^ c ^ first ^ second]
}

inline fn paired(high: u32, low: u32) -> u64 { (u64(high) << 32) | u64(low) }

// Up to this many faces or edges at a point are handled in a quick way, and more are sorted.
const few = 16

// Fills in a part's faces in order, and returns their origins.
fn place_faces(
  edit own: [LinkedFace],
  batches: [Bins<Numbered>],
  parts: Parts,
  part: Size,
) -> List<FaceId> {
  var sorted =
    bins.sort(bins.collect(batches, part), parts.size(), face => { parts.index(face.corners[0]) })

  for point in 0..parts.size() {
    edit row = sorted.get(point)
    if row.size > few {
      row.sort_by(face => later_corners(face))
      continue
    }

    for i in 1..row.size {
      face = copy row[i]
      var at = i
      while at > 0 and later_corners(face) < later_corners(row[at - 1]) {
        row[at] = row[at - 1]
        at -= 1
      }

      row[at] = face
    }
  }

  for i, face in sorted.items { own[i].corners = face.corners }
  sorted.items.map(face => face.origin)
}

inline fn later_corners(face: Numbered) -> u64 { paired(face.corners[1], face.corners[2]) }

// A face's first and last edges have its lowest point. Its middle edge is a guest of a later part,
// if both of its points are beyond this one.
type Guest { lower: PointId, higher: PointId, face: FaceId, home: u32 }

// Tells a guest's face which edge follows it.
type Reply { face: FaceId, next: EdgeId, home: u32 }

fn guests_from(own: [LinkedFace], first: Size, parts: Parts, part: Size) -> Bins<Guest> {
  var guests = List.filled(own.size, Guest { lower: 0, higher: 0, face: 0, home: 0 }), count = 0
  for i, face in own {
    [_, b, c] = face.corners
    guests[count] = Guest {
      lower: min(b, c),
      higher: max(b, c),
      face: FaceId(first + i),
      home: u32(part),
    }

    count += Int(parts.of(min(b, c)) != part)
  }

  bins.sort(guests[..count], parts.count, guest => parts.of(guest.lower))
}

// Links the edges whose lower point is in this part.
simd fn link_part(
  edit own: [LinkedFace],
  first: Size,
  guests: [Guest],
  parts: Parts,
  part: Size,
) -> Bins<Reply> {
  fans = Fans.new(own, first, guests, parts, part)
  for i in 0..own.size {
    edit face = own[i]
    [a, b, c] = face.corners
    edge = edge_of(FaceId(first + i), 0)
    face.next_in_ring[0] = fans.following(parts.index(a), b, edge)
    face.next_in_ring[2] = fans.following(parts.index(a), c, edge + 2)
    if parts.of(min(b, c)) == part {
      face.next_in_ring[1] = fans.following(parts.index(min(b, c)), max(b, c), edge + 1)
    }
  }

  replies = guests.map(guest => Reply {
    face: guest.face,
    next: fans.following(parts.index(guest.lower), guest.higher, edge_of(guest.face, 1)),
    home: guest.home,
  })

  bins.sort(replies, parts.count, reply => Int(reply.home))
}

// For each point of a part, a row with the edges that it's the lower point of, and their higher
// points. A row is in order of its edges, or if it has more than a few, first by higher point.
type Fans { starts: List<u32>, highers: List<PointId>, edges: List<EdgeId> }

fn Fans.new(own: [LinkedFace], first: Size, guests: [Guest], parts: Parts, part: Size) -> Fans {
  var starts = List.filled(parts.size() + 2, u32(0))
  for_each_edge(own, first, guests, parts, part, (point, _, _) => { starts[point + 2] += 1 })
  bins.accumulate(edit starts)

  // The spare items let any row be read as a whole vector.
  size = Int(starts[parts.size() + 1]) + few
  var highers = List.filled(size, PointId(0)), edges = List.filled(size, EdgeId(0))
  for_each_edge(own, first, guests, parts, part, (point, higher, edge) => {
    at = starts[point + 1]
    (highers[at], edges[at]) = (higher, edge)
    starts[point + 1] = at + 1
  })

  for point in 0..parts.size() {
    (start, end) = (Int(starts[point]), Int(starts[point + 1]))
    if end - start <= few { continue }
    row = List.filled_by(end - start, i => paired(highers[start + i], edges[start + i])).sorted()
    for i, entry in row {
      (highers[start + i], edges[start + i]) = (u32(entry >> 32), u32.wrap(entry))
    }
  }

  Fans { starts, highers, edges }
}

// Visits a part's edges in rising order, each with its lower point's index and its higher point.
inline fn for_each_edge(
  own: [LinkedFace],
  first: Size,
  guests: [Guest],
  parts: Parts,
  part: Size,
  visit: fn(Int, PointId, EdgeId),
) {
  for guest in guests {
    visit(parts.index(guest.lower), guest.higher, edge_of(guest.face, 1))
  }

  for i, face in own {
    [a, b, c] = face.corners
    edge = edge_of(FaceId(first + i), 0)
    visit(parts.index(a), b, edge)
    if parts.of(min(b, c)) == part { visit(parts.index(min(b, c)), max(b, c), edge + 1) }
    visit(parts.index(a), c, edge + 2)
  }
}

// Returns the next higher edge between the same two points, or else the lowest.
inline fn Fans.following(self, point: Int, higher: PointId, edge: EdgeId) -> EdgeId {
  (start, end) = (Int(@starts[point]), Int(@starts[point + 1]))
  size = end - start
  if not 0 <= size <= few {
    return following_in_sorted(@highers[start..end], @edges[start..end], higher, edge)
  }

  (highers, edges) = (@highers[start..start + few], @edges[start..start + few])
  ring = u64(masks.bitmask_x16(k => highers[k] == higher)) & ((u64(1) << size) - 1)
  later = ring & u64(masks.bitmask_x16(k => edges[k] > edge))
  edges[(later | (ring << few)).trailing_zeros() % few]
}

fn following_in_sorted(
  highers: [PointId],
  edges: [EdgeId],
  higher: PointId,
  edge: EdgeId,
) -> EdgeId {
  hint.no_inline()
  ring = edges[highers.partition_point(h => h < higher)..highers.partition_point(h => h <= higher)]
  ring.get(ring.partition_point(other => other <= edge)) else ring[0]
}
