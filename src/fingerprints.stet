// Hashes of the neighborhood around each face, which ignore position, mirroring and quarter turns.
// They only suggest where to look. A match is always confirmed by comparing coordinates.
import parallel
import splitmix
import ./geometry { Point, minus }
import ./mesh { Face, FaceId }
import ./point_list { NarrowPoint }
import ./surface { Links, Surface, apex_corner, edge_of, face_of }

pub type Fingerprint = u32

// Returns a fingerprint of each face by itself.
pub fn of_faces(model: Surface) -> List<Fingerprint> {
  var prints = List.filled(model.face_count(), Fingerprint(0))
  prints.parallel_chunks(chunk_size, (start, edit chunk) => fill_single(model, start, edit chunk))
  prints
}

// Returns fingerprints for a range of faces, which reach one face further than these do.
pub fn widened(
  model: Surface,
  narrower: [Fingerprint],
  start: Size,
  end: Size,
) -> List<Fingerprint> {
  var prints = List.filled(end - start, Fingerprint(0)), unwanted = List<EdgeHashes>()
  fill_wider(model, narrower, start, edit prints, edit unwanted)
  prints
}

// The same, for every face.
pub fn all_widened(model: Surface, narrower: [Fingerprint]) -> List<Fingerprint> {
  var prints = List.filled(narrower.size, Fingerprint(0))
  prints.parallel_chunks(chunk_size, (start, edit chunk) => {
    chunk.copy_from(widened(model, narrower, start, start + chunk.size))
  })

  prints
}

// Widens the fingerprints of single faces, and also returns the hashes of each face's edges.
pub fn widened_with_edge_hashes(
  model: Surface,
  single: [Fingerprint],
) -> (List<Fingerprint>, List<EdgeHashes>) {
  var prints = List.filled(single.size, Fingerprint(0))
  var edge_hashes = List.filled(single.size, EdgeHashes(0))
  parallel.each_index(single.size.ceil_div(chunk_size), k => {
    edit chunk = prints.chunk_up_to(k, chunk_size)
    edit chunk_hashes = edge_hashes.chunk_up_to(k, chunk_size)
    fill_wider(model, single, k * chunk_size, edit chunk, edit chunk_hashes)
  })

  (prints, edge_hashes)
}

const chunk_size = 1 << 14

// For each of a face's edges, 10 bits of a hash of what's beyond it. Two faces can only match
// together with a neighbor if they have one of these hashes in common.
pub type EdgeHashes = u32

// These flags stand in for hashes that can't be given.
const any_edge_hash: EdgeHashes = 1 << 30
const repeated_corner: EdgeHashes = 1 << 31

pub inline fn has_repeated_corner(edge_hashes: EdgeHashes) -> Bool {
  edge_hashes >= repeated_corner
}

pub inline fn may_share_edge_hash(a: EdgeHashes, b: EdgeHashes) -> Bool {
  lowest_bits: EdgeHashes = 1 + (1 << 10) + (1 << 20)
  var zeros = EdgeHashes(0), turned = a & (any_edge_hash - 1)
  for _ in 0..3 {
    difference = turned ^ b
    zeros |= (difference -% lowest_bits) & ~difference
    turned = ((turned >> 10) | (turned <<% 20)) & (any_edge_hash - 1)
  }

  ((zeros & (lowest_bits << 9)) | ((a | b) >> 30)) != 0
}

inline fn edge_hash_of(term: u64) -> EdgeHashes { u32(term >> 54) }

// Faces are hashed in blocks. The segments for a block's first edges are gathered in one row, and
// so on, and then vector code works along the rows.
const block_size = 32

type Segments {
  x: [[Int; block_size]; 3] = [[0; block_size]; 3],
  y: [[Int; block_size]; 3] = [[0; block_size]; 3],
  z: [[Int; block_size]; 3] = [[0; block_size]; 3],
}

inline fn Segments.set(edit self, corner: Int, i: Int, from: NarrowPoint, to: NarrowPoint) {
  @x[corner][i] = Int(to[0]) - Int(from[0])
  @y[corner][i] = Int(to[1]) - Int(from[1])
  @z[corner][i] = Int(to[2]) - Int(from[2])
}

// Returns the hashes of eight segments, as `of_segment` would.
inline fn Segments.hashes(self, corner: Int, start: Int) -> [u64; 8] {
  require 0 <= corner < 3, 0 <= start <= block_size - 8

  var hashes = [u64(0); 8]
  for k in 0..8 {
    hashes[k] = of_vector(@x[corner][start + k], @y[corner][start + k], @z[corner][start + k])
  }

  hashes
}

simd fn fill_single(model: Surface, first: Size, edit prints: [Fingerprint]) {
  points = model.mesh.points.narrow[..]
  var segments = Segments {}, done = 0
  while done + block_size <= prints.size and model.mesh.points.are_narrow() {
    faces = model.mesh.faces[first + done..first + done + block_size]
    for i in 0..block_size {
      [a, b, c] = faces[i]
      segments.set(0, i, points[a], points[b])
      segments.set(1, i, points[b], points[c])
      segments.set(2, i, points[c], points[a])
    }

    edit block = prints[done..done + block_size]
    for start in 0..block_size by 8 {
      (one, two, three) =
        (segments.hashes(0, start), segments.hashes(1, start), segments.hashes(2, start))
      for k in 0..8 { block[start + k] = finish(one[k] +% two[k] +% three[k]) }
    }

    done += block_size
  }

  for i in done..prints.size {
    [a, b, c] = model.mesh.triangle(first + i)
    prints[i] = finish(of_segment(a, b) +% of_segment(b, c) +% of_segment(c, a))
  }
}

// Fills in `edge_hashes` too, unless it's empty.
simd fn fill_wider(
  model: Surface,
  narrower: [Fingerprint],
  first: Size,
  edit prints: [Fingerprint],
  edit edge_hashes: [EdgeHashes],
) {
  var segments = Segments {}, beyond = [[u64(0); block_size]; 3], done = 0
  var block_hashes = [EdgeHashes(0); block_size]
  while done + block_size <= prints.size and model.mesh.points.are_narrow() {
    var odd = gather(
      model.mesh.faces,
      model.twins,
      model.mesh.points.narrow,
      narrower,
      first + done,
      edit segments,
      edit beyond,
    )
    own = narrower[first + done..first + done + block_size]
    edit block = prints[done..done + block_size]
    for start in 0..block_size by 8 {
      var sums = [u64(0); 8], row_hashes = [u64(0); 8]
      for k in 0..8 { sums[k] = u64(own[start + k]) }
      for corner in 0..3 {
        spans = segments.hashes(corner, start)
        for k in 0..8 {
          term = splitmix.mix(spans[k] +% beyond[corner][start + k])
          sums[k] = sums[k] +% term
          row_hashes[k] = (row_hashes[k] <<% 10) | u64(edge_hash_of(term))
        }
      }

      for k in 0..8 { block[start + k] = finish(sums[k]) }
      for k in 0..8 { block_hashes[start + k] = u32.wrap(row_hashes[k]) }
    }

    while odd != 0 {
      i = odd.trailing_zeros()
      (block[i], block_hashes[i]) = wider(model, narrower, FaceId(first + done + i))
      odd &= odd - 1
    }

    if not edge_hashes.is_empty() { edge_hashes[done..done + block_size].copy_from(block_hashes) }
    done += block_size
  }

  for i in done..prints.size {
    (print, face_hashes) = wider(model, narrower, FaceId(first + i))
    prints[i] = print
    if not edge_hashes.is_empty() { edge_hashes[i] = face_hashes }
  }
}

// Gathers the span from each apex to the one across its edge, and that face's fingerprint. Returns
// a bit for each face that has an edge with no plain twin, and so has to be hashed by itself.
simd fn gather(
  faces: [Face],
  twins: [Links],
  points: [NarrowPoint],
  narrower: [Fingerprint],
  first: Size,
  edit segments: Segments,
  edit beyond: [[u64; block_size]; 3],
) -> u32 {
  require twins.size == faces.size, narrower.size == faces.size, first + block_size <= faces.size

  var odd = u32(0)
  for i in 0..block_size {
    for corner in 0..3 {
      twin = twins[first + i][corner]
      other = Int(face_of(twin))
      if twin == surface.unusual or other == first + i {
        odd |= u32(1) << i
        continue
      }

      apex = faces[first + i][(corner + 2) % 3]
      segments.set(corner, i, points[apex], points[faces[other][apex_corner(twin)]])
      beyond[corner][i] = u64(narrower[other])
    }
  }

  odd
}

// The neighbors' hashes are added up, so that their order doesn't count.
fn wider(model: Surface, narrower: [Fingerprint], face: FaceId) -> (Fingerprint, EdgeHashes) {
  var sum = u64(narrower[face]), edge_hashes = EdgeHashes(0), flags = EdgeHashes(0)
  for corner in 0..3 {
    edge = edge_of(face, corner)
    apex = model.point(model.apex(edge))
    var term = u64(0)
    for other in model.neighbors(edge) {
      // The span between the two apexes shows how the faces fold.
      span = of_segment(apex, model.point(model.apex(other)))
      term = splitmix.mix(span +% u64(narrower[face_of(other)]))
      sum = sum +% term
    }

    edge_hashes = (edge_hashes << 10) | edge_hash_of(term)
    if model.twin(edge) == surface.unusual { flags = any_edge_hash }
  }

  if model.has_repeated_corner(face) { flags = repeated_corner }
  (finish(sum), edge_hashes | flags)
}

// A symmetry only reorders and negates a segment's components, so this hashes their magnitudes in
// a way that treats them all alike.
inline fn of_segment(from: Point, to: Point) -> u64 {
  [dx, dy, dz] = minus(to, from)
  of_vector(dx, dy, dz)
}

inline fn of_vector(dx: Int, dy: Int, dz: Int) -> u64 {
  (x, y, z) = (magnitude(dx), magnitude(dy), magnitude(dz))
  splitmix.mix(x *% y *% z +% (x +% y +% z).rotate_left(32))
}

// The constant keeps a component of zero from wiping out the product.
inline fn magnitude(component: Int) -> u64 {
  u64.wrap(max(component, 0 -% component)) +% splitmix.increment
}

inline fn finish(sum: u64) -> Fingerprint { u32(splitmix.mix(sum) >> 32) }
