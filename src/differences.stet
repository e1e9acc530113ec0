// Codes the faces that aren't copies, by coordinate differences.
//
// Each connected piece begins with one face, whose corners are each coded from the one before.
// Then, for each gate in the piece's border, a step says what lies beyond it. That's the first
// of these whose bit is set:
//
//   left    a face that closes the gap to the gate on the left
//   right   the same on the right
//   rim     no face
//
// If none is, it's a face whose apex follows, as its difference from a guess.
import ./border { Border, FaceCount, Gate }
import ./codes { VectorCode }
import ./geometry { Point, Triangle, Vector, max_coordinate, minus, plus }
import ./mesh { Builder, Mesh, PointId }
import ./point_list { Points }
import ./range_coder { Chance, Damaged, Decoder, Encoder }
import ./starts { Starts }
import ./surface { EdgeId, Surface, face_of, next_edge, previous_edge }

const nearness_levels = 4
const side_contexts = nearness_levels * (border.max_face_count + 1)

// What the writer and the reader have both learned so far.
type Codes {
  is_left: [Chance; side_contexts] = [Chance.new(); side_contexts],
  is_right: [Chance; side_contexts] = [Chance.new(); side_contexts],
  is_rim: [Chance; 4 * side_contexts] = [Chance.new(); 4 * side_contexts],
  starts: VectorCode = VectorCode.new(),
  first_edges: VectorCode = VectorCode.new(),
  apexes: VectorCode = VectorCode.new(),
}

// Writes the faces that are marked as stored.
pub type Writer {
  // The faces so far, in the order that a reader adds them, each as the edge that it begins with.
  order: List<EdgeId> = [],
  pub readonly face_count: Size,
  is_waiting: List<Bool>,
  starts: Starts = Starts.new(),
  codes: Codes = Codes {},
  piece: Border,
  last_start: Vector = [0, 0, 0],
}

pub fn Writer.new(model: Surface, take is_stored: List<Bool>) -> Writer {
  face_count = is_stored.count(is_kept => is_kept)
  var writer = Writer {
    face_count,
    is_waiting: is_stored,
    piece: Border.new(model.mesh.points.count(), face_count),
  }

  writer.order.reserve(face_count)
  writer
}

// Writes up to this many more faces, and returns whether it has finished.
pub fn Writer.write(edit self, edit encoder: Encoder, model: Surface, more: Size) -> Bool {
  limit = @order.size + more
  loop {
    write_piece(edit encoder, edit @codes, edit @piece, model, edit @is_waiting, edit @order, limit)
    if @order.size >= limit { return false }
    if @order.size == @face_count { return true }

    face = @starts.next(model, @is_waiting) else panic("a face is still waiting")
    @is_waiting[face] = false
    first = model.first_edge(face)
    [a, b, c] = model.triangle(first)
    @codes.starts.put(edit encoder, minus(a, @last_start))
    @codes.first_edges.put(edit encoder, minus(b, a))
    @codes.first_edges.put(edit encoder, minus(c, b))
    @last_start = a
    @order.push(first)
    @piece.start(
      [model.start(first), model.end(first), model.apex(first)],
      [first, next_edge(first), previous_edge(first)],
    )
  }
}

pub fn Writer.take_order(edit self) -> List<EdgeId> { @order.take() }

simd fn write_piece(
  edit encoder: Encoder,
  edit codes: Codes,
  edit piece: Border,
  model: Surface,
  edit is_waiting: [Bool],
  edit order: List<EdgeId>,
  limit: Size,
) {
  points = model.mesh.points
  while order.size < limit and piece.open_gate() is some(gate) {
    beyond = edge_beyond(model, gate.edge, is_waiting)
    is_rim = beyond == gate.edge
    apex = model.apex(beyond)
    guess = Guess.at(gate, points)

    left = piece.left_of(gate).from
    left_context = guess.context(points.at(left), piece.faces_at(gate.from))
    encoder.put_bit(edit codes.is_left[left_context], not is_rim and apex == left)
    if is_rim or apex != left {
      right = piece.right_of(gate).to
      right_context = guess.context(points.at(right), piece.faces_at(gate.to))
      encoder.put_bit(edit codes.is_right[right_context], not is_rim and apex == right)
      if is_rim or apex != right {
        encoder.put_bit(edit codes.is_rim[rim_context(left_context, gate, piece)], is_rim)
        if is_rim {
          piece.mark_rim()
          continue
        }

        prefetch_around(model, piece, beyond, apex)
        codes.apexes.put(edit encoder, minus(points.at(apex), guess.apex))
      }
    }

    is_waiting[face_of(beyond)] = false
    order.push(beyond)
    piece.attach(gate, apex, next_edge(beyond), previous_edge(beyond))
  }
}

// The spiral will come by again a little further out, and most files list faces and points in rows.
inline fn prefetch_around(model: Surface, piece: Border, edge: EdgeId, point: PointId) {
  for step in [-6, 6] {
    model.mesh.faces.prefetch(Int(face_of(edge)) + step)
    model.twins.prefetch(Int(face_of(edge)) + step)
    model.mesh.points.narrow.prefetch(Int(point) + step)
    piece.prefetch(Int(point) + step)
  }
}

// Finds an edge that runs the other way, on a face that has yet to be written. Returns the edge
// itself if there's none.
inline fn edge_beyond(model: Surface, edge: EdgeId, is_waiting: [Bool]) -> EdgeId {
  twin = model.twin(edge)
  if twin == surface.unusual { return unusual_edge_beyond(model, edge, is_waiting) }
  if is_waiting[face_of(twin)] { twin } else { edge }
}

fn unusual_edge_beyond(model: Surface, edge: EdgeId, is_waiting: [Bool]) -> EdgeId {
  for other in model.neighbors(edge) {
    if is_waiting[face_of(other)] and model.start(other) == model.end(edge) { return other }
  }

  edge
}

// Reads a known number of faces into a new mesh.
pub type Reader {
  pub readonly face_count: Size,
  built: Builder,
  codes: Codes = Codes {},
  piece: Border,
  last_start: Vector = [0, 0, 0],
}
  claim @face_count <= mesh.max_faces and are_in_step(@piece, @built.mesh, @face_count)

spec fn are_in_step(piece: Border, model: Mesh, face_count: Size) -> Bool {
  model.is_valid_with_few_points()
    and model.faces.size <= face_count
    and piece.point_count() == model.points.count()
    and piece.gate_count() <= model.faces.size + 2
}

// Room is made for the faces that this many bytes could well hold, so that a forged count can't
// take much memory. Few real faces take under a sixteenth of a bit.
pub fn Reader.new(face_count: Size, byte_count: Size) -> Reader {
  require face_count <= mesh.max_faces

  expected = min(face_count, 128 * byte_count)
  Reader { face_count, built: Builder.new(expected), piece: Border.new(0, expected) }
}

// No step takes this many bytes. The longest has nine components, each with 9 coded bits of at most
// two bytes and 60 raw ones.
pub const longest_step = 256

// Reads all of the faces, or stops before any step for which fewer than `margin` bytes are left.
pub fn Reader.read(edit self, edit decoder: Decoder, margin: Size = 0) fails Damaged {
  claim never panics

  loop {
    read_piece(edit decoder, edit @codes, edit @piece, edit @built, @face_count, margin)
    if decoder.bytes_left() < margin or @built.mesh.faces.size == @face_count { return }

    a = @codes.starts.read_onto(edit decoder, @last_start, max_coordinate)
    b = @codes.first_edges.read_onto(edit decoder, a, max_coordinate)
    c = @codes.first_edges.read_onto(edit decoder, b, max_coordinate)
    @last_start = a
    start_piece(edit @piece, edit @built, [a, b, c])
  }
}

fn start_piece(edit piece: Border, edit built: Builder, triangle: Triangle) {
  proved require are_in_step(piece, built.mesh, mesh.max_faces - 1)
  claim never panics
  claim are_in_step(piece, built.mesh, old built.mesh.faces.size + 1)

  var face = [PointId(0); 3]
  for corner in 0..3 {
    face[corner] = built.add_point(triangle[corner])
    piece.add_point(face[corner])
  }

  built.add_face(face)
  piece.start(face)
}

pub fn Reader.finish(take self) -> Mesh {
  claim result.is_valid_with_few_points() and result.faces.size <= mesh.max_faces

  (take @built).finish()
}

simd fn read_piece(
  edit decoder: Decoder,
  edit codes: Codes,
  edit piece: Border,
  edit built: Builder,
  face_count: Size,
  margin: Size,
) fails Damaged {
  proved require face_count <= mesh.max_faces and are_in_step(piece, built.mesh, face_count)
  claim never panics
  claim are_in_step(piece, built.mesh, face_count)

  while decoder.bytes_left() >= margin and piece.open_gate() is some(gate) {
    invariant are_in_step(piece, built.mesh, face_count)

    guess = Guess.at(gate, built.mesh.points)
    var apex = piece.left_of(gate).from
    left_context = guess.context(built.mesh.points.at(apex), piece.faces_at(gate.from))
    if not decoder.bit(edit codes.is_left[left_context]) {
      apex = piece.right_of(gate).to
      right_context = guess.context(built.mesh.points.at(apex), piece.faces_at(gate.to))
      if not decoder.bit(edit codes.is_right[right_context]) {
        built.prefetch(guess.apex)
        if decoder.bit(edit codes.is_rim[rim_context(left_context, gate, piece)]) {
          piece.mark_rim()
          continue
        }

        if built.mesh.faces.size == face_count { fail Damaged {} }
        apex = built.add_point(codes.apexes.read_onto(edit decoder, guess.apex, max_coordinate))
        piece.add_point(apex)
      }
    }

    if built.mesh.faces.size == face_count { fail Damaged {} }
    built.add_face([gate.to, gate.from, apex])
    piece.attach(gate, apex)
  }
}

// `apex` makes a parallelogram with the face behind the gate.
type Guess { apex: Vector, gate_length: u64 }
  claim geometry.is_within(@apex, 3 * max_coordinate) and @gate_length <= 2 * max_coordinate

inline fn Guess.at(gate: Gate, points: Points) -> Guess {
  (from, to) = (points.at(gate.from), points.at(gate.to))
  Guess { apex: minus(plus(from, to), points.at(gate.behind)), gate_length: distance(from, to) }
}

// Returns which chance to use for a gap on one side. It's likely to close if its corner already has
// many faces, or if the point across it is near the predicted one.
inline fn Guess.context(self, across: Point, faces_at_corner: FaceCount) -> Int {
  claim never panics
  claim 0 <= result < side_contexts

  miss = distance(across, @apex)
  (quarter, half) = (@gate_length / 4, @gate_length / 2)
  nearness = Int(miss > quarter) + Int(miss > 3 * quarter) + Int(miss > 3 * half)
  nearness_levels * Int(faces_at_corner) + nearness
}

// A rim is likely to go on.
inline fn rim_context(left_context: Int, gate: Gate, piece: Border) -> Int {
  4 * left_context
    + 2 * Int(piece.left_of(gate).state == :rim)
    + Int(piece.right_of(gate).state == :rim)
}

inline fn distance(a: Vector, b: Vector) -> u64 {
  [x, y, z] = minus(a, b)
  u64(max(x.abs(), max(y.abs(), z.abs())))
}
