import ./geometry { Triangle }
import ./samples

const facet: Triangle = [[1, 0, 0], [3, 0, 0], [1, 5, 2]]

fn expanded(repeats: [Repeat]) -> List<Triangle> {
  var built = Builder.new()
  built.add_triangle(facet)
  expand(edit built, repeats)
  samples.triangles_of(built.mesh)
}

fn repeat_of(start: Size, end: Size, copies: List<Placement>) -> Repeat {
  Repeat { patch: [Run { start, end }], copies }
}

const moved = Placement { symmetry: 0, offset: [10, 0, 0] }
const mirrored = Placement { symmetry: 1, offset: [0, 0, 0] }

test "a mirrored copy has its corners reversed, unless it's inside out" {
  expect expanded([repeat_of(0, 1, [mirrored, Placement { ..mirrored, is_inside_out: true }])])
    == [facet, [[-1, 0, 0], [-1, 5, 2], [-3, 0, 0]], [[-1, 0, 0], [-3, 0, 0], [-1, 5, 2]]]
}

test "a patch can hold earlier copies" {
  triangles = expanded([repeat_of(0, 1, [moved]), repeat_of(1, 2, [mirrored])])
  expect triangles[1..]
    == [[[11, 0, 0], [13, 0, 0], [11, 5, 2]], [[-11, 0, 0], [-11, 5, 2], [-13, 0, 0]]]
}

test "a copy that's off the grid is damage" {
  far = Placement { symmetry: 0, offset: [max_coordinate - 2, 0, 0] }
  expect expanded([repeat_of(0, 1, [far])]) fails Damaged {}
}

fn read_back(repeats: [Repeat], stored_count: Size) -> List<Repeat> {
  var encoder = Encoder.new()
  write(edit encoder, repeats)
  bytes = encoder.finish()
  var decoder = Decoder.new(bytes)
  read(edit decoder, stored_count)
}

test "repeats read back" (placements: List<Placement>, gap: u8, length: u8) {
  start = 3 + Int(gap)
  patch: List<Run> = [Run { start: 1, end: 2 }, Run { start, end: start + 1 + Int(length) }]
  repeats = [Repeat { patch, copies: placements + [moved] }, repeat_of(600, 602, [mirrored])]
  expect read_back(repeats, 600) == repeats
}

test "a patch can't have faces that haven't been made yet" {
  expect read_back([repeat_of(4, 5, [moved])], 5).size == 1
  expect read_back([repeat_of(each(4, 5), 6, [moved])], 5) fails Damaged {}
}

test "copies can't take the model past its limit" {
  doublings = List.filled_by(31, i => repeat_of(0, 1 << i, [moved]))
  expect read_back(doublings[..30], 1).size == 30
  expect read_back(doublings, 1) fails Damaged {}
}

test "any placements either make exact copies or are refused" (placements: List<Placement>) {
  triangles = expanded([repeat_of(0, 1, placements)]) catch Damaged(_) {
    expect placements.any(placement => facet.any(point => Point.of(placement.apply(point)) is none))
    return
  }

  expect triangles[1..] == placements.flat_map(placement => samples.placed([facet], placement))
}
