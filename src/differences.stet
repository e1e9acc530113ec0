// Codes the faces that aren't copies, by coordinate differences.
//
// Each connected piece begins with one face, whose corners are each coded from the one before.
// Then, for each gate in the piece's border, a step says what lies beyond it.
import ./border { Border, Gate }
import ./codes { VectorCode }
import ./geometry { Point, Vector, max_coordinate, minus, plus }
import ./mesh { Builder, FaceId, PointId }
import ./point_list { Points }
import ./range_coder { Chance, Damaged, Decoder, Encoder }
import ./starts { Starts }
import ./surface { EdgeId, Surface, corner_of, face_of, next_edge }

type Step =
  | left   // A face that closes the gap to the gate on the left.
  | right  // The same on the right.
  | rim    // No face.
  | point  // A face whose apex follows, as its difference from `predicted_apex`.

const nearness_levels = 4
const side_contexts = nearness_levels * (border.max_face_count + 1)

// What the writer and the reader have both learned so far.
type Codes {
  is_left: [Chance; side_contexts] = [Chance.new(); side_contexts],
  is_right: [Chance; side_contexts] = [Chance.new(); side_contexts],
  is_rim: [Chance; 4 * side_contexts] = [Chance.new(); 4 * side_contexts],
  starts: VectorCode = VectorCode.new(),
  first_edges: VectorCode = VectorCode.new(),
  apexes: VectorCode = VectorCode.new(),
}

// Which chances to use at a gate.
type Context { left: Size, right: Size, rim: Size }

// Writes the faces that are marked as stored. Returns them in the order that `read` will add them,
// each as the edge that it will begin with.
pub fn write(edit encoder: Encoder, model: Surface, take is_stored: List<Bool>) -> List<EdgeId> {
  var is_waiting = is_stored, order = List<EdgeId>()
  var codes = Codes {}, piece = Border.new(), last_start: Vector = [0, 0, 0]
  var starts = Starts.new()
  while starts.next(model, is_waiting) is some(face) {
    is_waiting[face] = false
    first = model.first_edge(face)
    [a, b, c] = model.triangle(first)
    codes.starts.put(edit encoder, minus(a, last_start))
    codes.first_edges.put(edit encoder, minus(b, a))
    codes.first_edges.put(edit encoder, minus(c, b))
    last_start = a
    order.push(first)
    piece.start([model.start(first), model.end(first), model.apex(first)])

    while piece.open_gate() is some(gate) {
      context = context_at(gate, piece, model.mesh.points)
      beyond = edge_beyond(model, original_edge(gate.edge, order), is_waiting) else {
        codes.put_step(edit encoder, context, :rim)
        piece.mark_rim()
        continue
      }

      apex = model.apex(beyond)
      step = step_to(apex, gate, piece)
      codes.put_step(edit encoder, context, step)
      if step == :point {
        codes.apexes.put(
          edit encoder,
          minus(model.point(apex), predicted_apex(gate, model.mesh.points)),
        )
      }

      is_waiting[face_of(beyond)] = false
      order.push(beyond)
      piece.attach(apex)
    }
  }

  order
}

// Reads this many faces into a new mesh.
pub fn read(edit decoder: Decoder, face_count: Size) -> Builder fails Damaged {
  var built = Builder.new()
  var codes = Codes {}, piece = Border.new(), last_start: Vector = [0, 0, 0]
  while built.mesh.faces.size < face_count {
    a = codes.starts.read_onto(edit decoder, last_start, max_coordinate)
    b = codes.first_edges.read_onto(edit decoder, a, max_coordinate)
    c = codes.first_edges.read_onto(edit decoder, b, max_coordinate)
    last_start = a
    first = [built.add_point(a), built.add_point(b), built.add_point(c)]
    built.add_face(first)
    piece.start(first)

    while piece.open_gate() is some(gate) {
      apex = match codes.read_step(edit decoder, context_at(gate, piece, built.mesh.points)) {
        :left => piece.left_of(gate).from
        :right => piece.right_of(gate).to
        :point => {
          predicted = predicted_apex(gate, built.mesh.points)
          built.add_point(codes.apexes.read_onto(edit decoder, predicted, max_coordinate))
        }
        :rim => {
          piece.mark_rim()
          continue
        }
      }

      if built.mesh.faces.size == face_count { fail Damaged {} }
      built.add_face([gate.to, gate.from, apex])
      piece.attach(apex)
    }
  }

  built
}

// Translates an edge from the order of writing to the surface's own.
fn original_edge(edge: EdgeId, order: [EdgeId]) -> EdgeId {
  var original = order[face_of(edge)]
  for _ in 0..corner_of(edge) { original = next_edge(original) }
  original
}

// Finds an edge that runs the other way, on a face that has yet to be written.
fn edge_beyond(model: Surface, edge: EdgeId, is_waiting: [Bool]) -> EdgeId? {
  for other in model.neighbors(edge) {
    if is_waiting[face_of(other)] and model.start(other) == model.end(edge) { return other }
  }

  none
}

fn step_to(apex: PointId, gate: Gate, piece: Border) -> Step {
  if apex == piece.left_of(gate).from {
    :left
  } else if apex == piece.right_of(gate).to {
    :right
  } else {
    :point
  }
}

// The point that makes a parallelogram with the face behind the gate.
inline fn predicted_apex(gate: Gate, points: Points) -> Vector {
  minus(plus(points.at(gate.from), points.at(gate.to)), points.at(gate.behind))
}

// A gap is likely to close if its corner already has many faces, or if the point across it is near
// the predicted one. A rim is likely to go on.
inline fn context_at(gate: Gate, piece: Border, points: Points) -> Context {
  (left, right) = (piece.left_of(gate), piece.right_of(gate))
  predicted = predicted_apex(gate, points)
  gate_length = distance(points.at(gate.from), points.at(gate.to))
  left_nearness = nearness(distance(points.at(left.from), predicted), gate_length)
  right_nearness = nearness(distance(points.at(right.to), predicted), gate_length)
  left_context = nearness_levels * Int(piece.faces_at(gate.from)) + left_nearness
  Context {
    left: left_context,
    right: nearness_levels * Int(piece.faces_at(gate.to)) + right_nearness,
    rim: 4 * left_context + 2 * Int(left.state == :rim) + Int(right.state == :rim),
  }
}

inline fn nearness(miss: Int, gate_length: Int) -> Int {
  Int(miss > gate_length / 4) + Int(miss > gate_length / 4 * 3) + Int(miss > gate_length / 2 * 3)
}

inline fn distance(a: Vector, b: Vector) -> Int {
  [x, y, z] = minus(a, b)
  max(x.abs(), max(y.abs(), z.abs()))
}

fn Codes.put_step(edit self, edit encoder: Encoder, context: Context, step: Step) {
  encoder.put_bit(edit @is_left[context.left], step == :left)
  if step == :left { return }
  encoder.put_bit(edit @is_right[context.right], step == :right)
  if step == :right { return }
  encoder.put_bit(edit @is_rim[context.rim], step == :rim)
}

fn Codes.read_step(edit self, edit decoder: Decoder, context: Context) -> Step fails Damaged {
  if decoder.bit(edit @is_left[context.left]) { return :left }
  if decoder.bit(edit @is_right[context.right]) { return :right }
  if decoder.bit(edit @is_rim[context.rim]) { :rim } else { :point }
}
