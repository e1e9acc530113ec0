// Reads one piece of a binary STL file.
part of stl

// A corner is matched by its bits with the last point that had its slot in `recent`. That finds
// most of the points that nearby triangles share, and welding will find the rest.
pub type Piece {
  faces: List<Face>,
  points: List<Bits>,  // The first `point_count` are in use.
  point_count: Size = 0,
  face_count: Size = 0,
  recent: List<PointId> = List.filled(1 << slot_bits, 0),
  colors: u16 = 0,  // All of the records' last two bytes, or'ed together.
}
  claim every id in @recent { id < max(@point_count, 1) }
  claim @face_count <= @faces.size and mesh.uses_only(@faces[..@face_count], @point_count)

type Bits = [u32; 3]

const slot_bits = 15

pub fn Piece.new(face_count: Size) -> Piece {
  Piece { faces: List.filled(face_count, [0; 3]), points: [] }
}

pub simd fn Piece.add_records(edit self, bytes: [u8]) {
  added = bytes.size / record_size
  @points.grow_to(@point_count + 3 * added, [0; 3])
  edit faces = @faces[@face_count..@face_count + added]
  edit points = @points[..]
  edit recent = @recent[..1 << slot_bits]
  var count = @point_count, colors = @colors
  for i in 0..added {
    record = bytes[i * record_size..(i + 1) * record_size]
    colors |= record.load_le16(record_size - 2)
    for corner in 0..3 {
      at = 12 + 12 * corner
      (x, y, z) = (record.load_le32(at), record.load_le32(at + 4), record.load_le32(at + 8))
      mixed = record.load_le64(at) *% 0x9e37_79b9_7f4a_7c15 +% u64(z) *% 0xc2b2_ae3d_27d4_eb4f
      edit slot = recent[Int(mixed >> (64 - slot_bits))]
      points[count] = [x, y, z]
      known = points[slot]
      id = if ((known[0] ^ x) | (known[1] ^ y) | (known[2] ^ z)) == 0 {
        slot
      } else {
        PointId(count)
      }

      (slot, faces[i][corner]) = (id, id)
      count += Int(id == count)
    }
  }

  (@point_count, @colors) = (count, colors)
  @face_count += added
}

pub simd fn Piece.finish(take self) -> Finished fails NeedsWholeFile {
  var points = Points {}
  points.narrow.reserve_exact(@point_count)
  for i, bits in @points[..@point_count] {
    invariant points.count() == i

    points.push(point_from(bits) catch BadCoordinate(_) { fail NeedsWholeFile {} })
  }

  var faces = take @faces
  faces.truncate(@face_count)
  Finished { contents: Contents { model: Mesh { points, faces }, has_extras: @colors != 0 } }
}

pub type Finished { contents: Contents }
  claim mesh.uses_only(@contents.model.faces, @contents.model.points.count())

// Returns the piece's contents, given how many points come before it.
pub fn Finished.placed_after(take self, earlier: Size) -> Contents fails NeedsWholeFile {
  claim if succeeds {
    mesh.uses_only(result.model.faces, earlier + result.model.points.count())
  }

  if earlier + @contents.model.points.count() > mesh.max_points { fail NeedsWholeFile {} }
  var contents = take @contents
  shift = PointId(earlier)
  for edit face in contents.model.faces {
    face = [face[0] + shift, face[1] + shift, face[2] + shift]
  }

  contents
}
