// Links the edges of a surface into rings, on all cores.
//
// The faces are cut into parts, and so are the points. An edge is linked by the part that has its
// lower point. Most files list faces and points in much the same order, so that's usually its own
// face's part. If it isn't, the edge is sent there as a guest, and its link comes back in a reply.
part of surface

// `key` is twice the higher point, plus 1 if the edge runs toward it.
type Side { lower: PointId, key: u32, edge: EdgeId }
type Reply { edge: EdgeId, next: EdgeId, is_unusual: Bool = false }

// `ranges` has the first point of each range of points, in order, and the part that it belongs to.
type Parts { shift: Int, ranges: List<(PointId, Size)> } where 0 <= shift < 32

// A part's range begins near the points that its first faces use.
fn Parts.new(model: Mesh) -> Parts {
  shift = bins.part_shift(model.faces.size) + 1
  var ranges = List<(PointId, Size)>()
  for faces in model.faces.chunks(1 << shift) {
    sample = faces.first_items(9).map(([a, b, c]) => min(a, min(b, c))).sorted()
    ranges.push((sample[sample.size / 2], ranges.size))
  }

  ranges.sort()
  if edit ranges.first() is some(lowest) { lowest.0 = 0 }
  Parts { shift, ranges }
}

fn Parts.count(self) -> Size { @ranges.size }

inline fn Parts.host_of(self, point: PointId) -> Size {
  @ranges[@ranges.partition_point(((first, _)) => first <= point) - 1].1
}

// One part's faces, and the range of its points.
type Part { faces: [Face], first_face: Size, first_point: PointId, point_count: u32 }

fn Parts.get(self, model: Mesh, part: Size) -> Part {
  index = @ranges.find_where(((_, owner)) => owner == part) else panic("each part has a range")
  end = @ranges.get(index + 1)?.0 else PointId(model.points.count())
  Part {
    faces: model.faces.chunk_up_to(part, 1 << @shift),
    first_face: part << @shift,
    first_point: @ranges[index].0,
    point_count: end - @ranges[index].0,
  }
}

// The index of another part's point is at least `point_count`.
inline fn Part.index(self, point: PointId) -> u32 { point -% @first_point }
inline fn Part.has(self, side: Side) -> Bool { @index(side.lower) < @point_count }

inline fn Part.sides(self, index: Size) -> [Side; 3] {
  [a, b, c] = @faces[index]
  edge = edge_of(FaceId(@first_face + index), 0)
  [side(a, b, edge), side(b, c, edge + 1), side(c, a, edge + 2)]
}

inline fn side(from: PointId, to: PointId, edge: EdgeId) -> Side {
  Side { lower: min(from, to), key: (max(from, to) <<% 1) | u32(from < to), edge }
}

inline fn Part.for_each_side(self, visit: fn(Side)) {
  for index in 0..@faces.size {
    [first, second, third] = @sides(index)
    visit(first)
    visit(second)
    visit(third)
  }
}

// Returns a surface's `twins` and `unusual_links`.
fn link_rings(model: Mesh) -> (List<Links>, List<Links>) {
  parts = Parts.new(model)
  guests = parallel.filled_by(parts.count(), part => guests_from(parts.get(model, part), parts))

  var links = List.filled(model.faces.size, [EdgeId(0); 3])
  starts = List.filled_by(parts.count() + 1, part => min(part << parts.shift, links.size))
  replies = parallel.map_parts(edit links, starts, (part, edit own) => {
    found = link_part(edit own, model, parts.get(model, part), bins.collect(guests, part))
    bins.sort(found, parts.count(), reply => Int(face_of(reply.edge)) >> parts.shift)
  })

  parallel.parts(edit links, starts, (part, edit own) => {
    for host in replies {
      for reply in host.get(part) {
        own[Int(face_of(reply.edge)) - starts[part]][corner_of(reply.edge)] = if reply.is_unusual {
          unusual
        } else {
          reply.next
        }
      }
    }
  })

  var unusual_links = List<Links>()
  for host in replies {
    for reply in host.items {
      if not reply.is_unusual { continue }
      if unusual_links.is_empty() { unusual_links = List.filled(links.size, [EdgeId(0); 3]) }
      unusual_links[face_of(reply.edge)][corner_of(reply.edge)] = reply.next
    }
  }

  (links, unusual_links)
}

fn guests_from(part: Part, parts: Parts) -> Bins<Side> {
  var guests = List<Side>()
  part.for_each_side(one => if not part.has(one) { guests.push(one) })
  bins.sort(guests, parts.count(), guest => parts.host_of(guest.lower))
}

// Links the edges whose lower point is in this part, either in `own` or by a reply.
simd fn link_part(edit own: [Links], model: Mesh, part: Part, guests: [Side]) -> List<Reply> {
  rows = Rows.new(model, part, guests)
  var replies = List<Reply>(), crowded = List<EdgeId>()
  if link_own(edit own, part, rows.starts, rows.keys, rows.edges, rows.longest) {
    part.for_each_side(one => {
      if own[Int(face_of(one.edge)) - part.first_face][corner_of(one.edge)] == unusual {
        crowded.push(one.edge)
      }
    })
  }

  replies.reserve_exact(guests.size + crowded.size)
  for guest in guests {
    twin = twin_in(rows.starts, rows.keys, rows.edges, rows.longest, part.index(guest.lower), guest)
    if twin == unusual {
      crowded.push(guest.edge)
    } else {
      replies.push(Reply { edge: guest.edge, next: twin })
    }
  }

  link_crowded(model, crowded, edit replies)
  replies
}

// For each point of a part, a row with the edges that it's the lower point of, and their keys.
type Rows { starts: List<u32>, keys: List<PointId>, edges: List<EdgeId>, longest: RowSize }

type RowSize = Int where 0 <= it <= lanes

const lanes = 16

fn Rows.new(model: Mesh, part: Part, guests: [Side]) -> Rows {
  var starts = List.filled(Int(part.point_count) + 2, u32(0))
  for_each_hosted(part, guests, one => { starts[Int(part.index(one.lower)) + 2] += 1 })
  bins.accumulate(edit starts)

  // The spare items let any row be read as a whole vector.
  size = Int(starts[starts.size - 1]) + lanes
  var keys = List.filled(size, PointId(0)), edges = List.filled(size, EdgeId(0))
  for_each_hosted(part, guests, one => {
    edit next = starts[Int(part.index(one.lower)) + 1]
    (keys[next], edges[next]) = (one.key, one.edge)
    next += 1
  })

  // The keys can only tell 2^31 points apart.
  Rows { starts, keys, edges, longest: if model.points.count() <= 1 << 31 { lanes } else { 0 } }
}

inline fn for_each_hosted(part: Part, guests: [Side], visit: fn(Side)) {
  for guest in guests { visit(guest) }
  part.for_each_side(one => if part.has(one) { visit(one) })
}

// Links the edges that the part hosts for its own faces. Returns whether any was left as `unusual`.
simd fn link_own(
  edit own: [Links],
  part: Part,
  starts: [u32],
  keys: [u32],
  edges: [EdgeId],
  longest: RowSize,
) -> Bool {
  require own.size == part.faces.size,
    starts.size == Int(part.point_count) + 2,
    keys.size == edges.size

  var highest = EdgeId(0)
  for index in 0..own.size {
    face = part.faces[index]
    for corner in 0..3 {
      one = side(
        face[corner],
        face[(corner + 1) % 3],
        edge_of(FaceId(part.first_face + index), corner),
      )
      if not part.has(one) { continue }
      twin = twin_in(starts, keys, edges, longest, part.index(one.lower), one)
      own[index][corner] = twin
      highest = max(highest, twin)
    }
  }

  highest == unusual
}

// Returns the other edge between the same two points, or this one if it's alone. Returns `unusual`
// if its ring is, or if the row is too long for a vector.
inline fn twin_in(
  starts: [u32],
  keys: [u32],
  edges: [EdgeId],
  longest: RowSize,
  row: u32,
  of: Side,
) -> EdgeId {
  start = Int(starts[row])
  size = Int(starts[Int(row) + 1]) - start
  if not 0 <= size <= longest { return unusual }

  row_keys = keys[start..start + lanes]
  in_row = (u64(1) << size) - 1
  along = u64(masks.bitmask_x16(k => row_keys[k] == of.key)) & in_row
  against = u64(masks.bitmask_x16(k => row_keys[k] == (of.key ^ 1))) & in_row
  if (masks.clear_first_set_bit(along) | masks.clear_first_set_bit(against)) != 0 { return unusual }
  if against == 0 { of.edge } else { edges[start + against.trailing_zeros()] }
}

// Links whole rings of any size, each in the standard order of its faces and their corners.
fn link_crowded(model: Mesh, crowded: [EdgeId], edit replies: List<Reply>) {
  var sides = crowded.map(edge => {
    face = model.faces[face_of(edge)]
    (from, to) = (face[corner_of(edge)], face[next_corner(edge)])
    ((min(from, to), max(from, to)), from, edge)
  })

  sides.sort_by(((ends, _, _)) => ends)
  for ring in sides.chunks_by(((ends, _, _)) => ends) {
    var ranked = ring.map(((_, _, edge)) => {
      turn = (corner_of(edge) + 3 - face_order.first_corner(model, face_of(edge))) % 3
      (Rank.of(model, face_of(edge)), turn, edge)
    })

    ranked.sort_with((a, b) => if a.0.face == b.0.face { a.1 < b.1 } else { a.0.is_before(b.0) })
    is_unusual = ring.size > 2 or ring.size == 2 and ring[0].1 == ring[1].1
    for i, (_, _, edge) in ranked {
      replies.push(Reply { edge, next: ranked[(i + 1) % ranked.size].2, is_unusual })
    }
  }
}
