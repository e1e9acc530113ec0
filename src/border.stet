// The border of a piece of surface that grows a face at a time.
//
// The writer and the reader of the stored faces each keep one, and change it in the same way. So
// they agree on which gate comes next, and on which points the face beyond it is likely to use.
// Where faces don't form a proper surface those guesses get worse, but the two still agree.
import ./mesh { Face, PointId }
import ./surface { EdgeId }

// An edge of the piece that had no face beyond it when it was added. Gates are linked into loops.
pub data Gate {
  from: PointId,
  to: PointId,
  behind: PointId,  // The third corner of the edge's own face.
  edge: EdgeId,     // Which edge of its surface this is. Only the writer knows.
  previous: GateId,
  next: GateId,
  state: GateState = :open,
}

// At a rim, it's known that no face will be added.
pub type GateState = open | rim | joined

type GateId = u32

// `last_gate` is the latest to leave the point. It may have been joined or reused since.
type Corner { last_gate: GateId = 0, face_count: FaceCount = 0 }

pub const max_face_count = 7
pub type FaceCount = u8 where it <= max_face_count

pub type Border { gates: List<Gate> = [], current: GateId = 0, corners: List<Corner> = [] }
  claim every gate in @gates { is_among(gate, @gates.size, @corners.size) }

// The gate only refers to gates and points that there are.
spec fn is_among(gate: Gate, gate_count: Int, point_count: Int) -> Bool {
  gate.previous < gate_count
    and gate.next < gate_count
    and gate.from < point_count
    and gate.to < point_count
    and gate.behind < point_count
}

pub spec fn Border.gate_count(self) -> Int { @gates.size }
pub spec fn Border.point_count(self) -> Int { @corners.size }

// Points beyond this count have to be added.
pub fn Border.new(point_count: Size, expected_gates: Size = 0) -> Border {
  var border = Border { corners: List.filled(point_count, Corner {}) }
  border.gates.reserve(expected_gates)
  border
}

// Adds the point if it's the next one.
pub inline fn Border.add_point(edit self, point: PointId) {
  if point == @corners.size { @corners.push(Corner {}) }
}

pub inline fn Border.prefetch(self, point: Int) { @corners.prefetch(point) }

// Begins a new piece with this face.
pub fn Border.start(edit self, face: Face, edges: [EdgeId; 3] = [0; 3]) {
  @gates.clear()
  @current = 0
  for point in face { @count(point) }
  for k in 0..3 {
    (next, previous) = ((k + 1) % 3, (k + 2) % 3)
    @gates.push(Gate {
      from: face[k],
      to: face[next],
      behind: face[previous],
      edge: edges[k],
      previous: GateId(previous),
      next: GateId(next),
    })

    @corners[face[k]].last_gate = GateId(k)
  }
}

// Returns the gate that `attach` or `mark_rim` will act on, or none if the piece is complete.
pub inline fn Border.open_gate(edit self) -> Gate? {
  claim if result is some(gate) { @gates.get(@current) == gate }

  while (try @gates.get(@current)).state != :open { @current += 1 }
  @gates[@current]
}

// The gates that arrive at this one's start, and leave its end.
pub inline fn Border.left_of(self, gate: Gate) -> read Gate { @gates[gate.previous] }
pub inline fn Border.right_of(self, gate: Gate) -> read Gate { @gates[gate.next] }

// How many faces use the point so far, counting no higher than `max_face_count`.
pub inline fn Border.faces_at(self, point: PointId) -> FaceCount { @corners[point].face_count }

pub inline fn Border.mark_rim(edit self) { @gates[@current].state = :rim }

// Adds the face (to, from, apex) beyond the open gate. One of its edges takes that gate's place and
// comes next, so the piece grows in a spiral, which seldom runs into itself.
pub inline fn Border.attach(
  edit self,
  gate: Gate,
  apex: PointId,
  outward_edge: EdgeId = 0,
  inward_edge: EdgeId = 0,
) {
  proved require @gates.get(@current) == gate
  claim @gate_count() <= (old self).gate_count() + 1 and @point_count() == (old self).point_count()

  id = @current
  closes_left = @left_of(gate).from == apex
  closes_right = @right_of(gate).to == apex
  is_known = @faces_at(apex) > 0
  @count(gate.to)
  @count(gate.from)
  @count(apex)

  if closes_left and closes_right {
    for joined in [gate.previous, id, gate.next] { @gates[joined].state = :joined }
    @link(@left_of(gate).previous, @right_of(gate).next)
  } else if closes_left {
    before = @left_of(gate).previous
    edit inward = @gates[id]
    (inward.from, inward.behind, inward.edge) = (apex, gate.from, inward_edge)
    @gates[gate.previous].state = :joined
    @link(before, id)
  } else if closes_right {
    after = @right_of(gate).next
    edit outward = @gates[id]
    (outward.to, outward.behind, outward.edge) = (apex, gate.to, outward_edge)
    @gates[gate.next].state = :joined
    @link(id, after)
  } else {
    touched = if is_known { @gate_leaving(apex) } else { none }
    added = GateId(@gates.size)
    edit outward = @gates[id]
    (outward.to, outward.behind, outward.edge) = (apex, gate.to, outward_edge)
    @gates.push(Gate {
      from: apex,
      to: gate.to,
      behind: gate.from,
      edge: inward_edge,
      previous: gate.previous,
      next: gate.next,
    })

    @link(added, gate.next)
    if touched is some(other) {
      // The border has run into itself at the apex, which splits a loop or merges two.
      @link(@gates[other].previous, added)
      @link(id, other)
    } else {
      @link(id, added)
    }
  }
}

fn Border.gate_leaving(self, point: PointId) -> GateId? {
  id = @corners[point].last_gate
  gate = try @gates.get(id)
  if gate.from == point and gate.state != :joined { id } else { none }
}

inline fn Border.link(edit self, first: GateId, second: GateId) {
  claim @gates.size == old @gates.size and @corners.size == old @corners.size

  @gates[first].next = second
  @gates[second].previous = first
  @corners[@gates[second].from].last_gate = second
}

inline fn Border.count(edit self, point: PointId) {
  edit count = @corners[point].face_count
  count = min(count + 1, max_face_count)
}
