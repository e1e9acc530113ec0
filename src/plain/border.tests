// The border of a piece of surface that grows a face at a time.
//
// The writer and the reader of the stored faces each keep one, and change it in the same way. So
// they agree on which gate comes next, and on which points the face beyond it is likely to use.
// Where faces don't form a proper surface those guesses get worse, but the two still agree.
import ./mesh { Face, FaceId, PointId }
import ./surface { EdgeId, edge_of }

// An edge of the piece that had no face beyond it when it was added. Gates are linked into loops.
pub data Gate {
  from: PointId,
  to: PointId,
  behind: PointId,  // The third corner of the edge's own face.
  edge: EdgeId,     // Faces are numbered in the order that they were added.
  previous: GateId,
  next: GateId,
  state: GateState = :open,
}

// At a rim, it's known that no face will be added.
pub type GateState = open | rim | joined

type GateId = u32

// `last_gate` is the latest to leave the point. It may have been joined or reused since.
type Corner { last_gate: GateId = 0, face_count: FaceCount = 0 }

pub const max_face_count = 7
pub type FaceCount = u8 where it <= max_face_count

pub type Border {
  gates: List<Gate> = [],
  current: GateId = 0,
  corners: List<Corner> = [],
  next_face: FaceId = 0,
}

pub fn Border.new() -> Border { Border {} }

// Begins a new piece with this face.
pub fn Border.start(edit self, face: Face) {
  @gates.clear()
  @current = 0
  @count(face)
  for k in 0..3 {
    (next, previous) = ((k + 1) % 3, (k + 2) % 3)
    @gates.push(Gate {
      from: face[k],
      to: face[next],
      behind: face[previous],
      edge: edge_of(@next_face, k),
      previous: GateId(previous),
      next: GateId(next),
    })

    @corners[face[k]].last_gate = GateId(k)
  }

  @next_face += 1
}

// Returns the gate that `attach` or `mark_rim` will act on, or none if the piece is complete.
pub inline fn Border.open_gate(edit self) -> Gate? {
  while (try @gates.get(@current)).state != :open { @current += 1 }
  @gates[@current]
}

// The gates that arrive at this one's start, and leave its end.
pub inline fn Border.left_of(self, gate: Gate) -> Gate { @gates[gate.previous] }
pub inline fn Border.right_of(self, gate: Gate) -> Gate { @gates[gate.next] }

// How many faces use the point so far, counting no higher than `max_face_count`.
pub inline fn Border.faces_at(self, point: PointId) -> FaceCount { @corners[point].face_count }

pub fn Border.mark_rim(edit self) { @gates[@current].state = :rim }

// Adds the face (to, from, apex) beyond the open gate. One of its edges takes that gate's place and
// comes next, so the piece grows in a spiral, which seldom runs into itself.
pub fn Border.attach(edit self, apex: PointId) {
  id = @current
  gate = @gates[id]
  (left, right) = (@left_of(gate), @right_of(gate))
  @count([gate.to, gate.from, apex])
  outward = Gate { ..gate, to: apex, behind: gate.to, edge: edge_of(@next_face, 1) }
  inward = Gate { ..gate, from: apex, behind: gate.from, edge: edge_of(@next_face, 2) }
  @next_face += 1

  if left.from == apex and right.to == apex {
    for joined in [gate.previous, id, gate.next] { @gates[joined].state = :joined }
    @link(left.previous, right.next)
  } else if left.from == apex {
    @gates[id] = inward
    @gates[gate.previous].state = :joined
    @link(left.previous, id)
  } else if right.to == apex {
    @gates[id] = outward
    @gates[gate.next].state = :joined
    @link(id, right.next)
  } else {
    touched = @gate_leaving(apex)
    added = GateId(@gates.size)
    @gates[id] = outward
    @gates.push(inward)
    @link(added, gate.next)
    if touched is some(other) {
      // The border has run into itself at the apex, which splits a loop or merges two.
      @link(@gates[other].previous, added)
      @link(id, other)
    } else {
      @link(id, added)
    }
  }
}

fn Border.gate_leaving(self, point: PointId) -> GateId? {
  id = @corners[point].last_gate
  gate = try @gates.get(id)
  if gate.from == point and gate.state != :joined { id } else { none }
}

inline fn Border.link(edit self, first: GateId, second: GateId) {
  @gates[first].next = second
  @gates[second].previous = first
  @corners[@gates[second].from].last_gate = second
}

inline fn Border.count(edit self, face: Face) {
  for point in face {
    if point >= @corners.size { @corners.grow_to(Int(point) + 1, Corner {}) }
    if @corners[point].face_count < max_face_count { @corners[point].face_count += 1 }
  }
}
