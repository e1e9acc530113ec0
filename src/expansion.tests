import ./geometry { Triangle, max_coordinate }
import ./samples

const facet: Triangle = [[1, 0, 0], [3, 0, 0], [1, 5, 2]]

fn expanded(repeats: [Repeat]) -> List<Triangle> {
  samples.triangles_of(expand(samples.mesh_of([facet]), repeats))
}

fn repeat_of(start: Size, end: Size, copies: List<Placement>) -> Repeat {
  Repeat { patch: [Run { start, end }], copies }
}

const moved = Placement { symmetry: 0, offset: [10, 0, 0] }
const mirrored = Placement { symmetry: 1, offset: [0, 0, 0] }

test "a mirrored copy has its corners reversed, unless it's inside out" {
  expect expanded([repeat_of(0, 1, [mirrored, Placement { ..mirrored, is_inside_out: true }])])
    == [facet, [[-1, 0, 0], [-1, 5, 2], [-3, 0, 0]], [[-1, 0, 0], [-3, 0, 0], [-1, 5, 2]]]
}

test "a patch can hold earlier copies" {
  triangles = expanded([repeat_of(0, 1, [moved]), repeat_of(1, 2, [mirrored])])
  expect triangles[1..]
    == [[[11, 0, 0], [13, 0, 0], [11, 5, 2]], [[-11, 0, 0], [-11, 5, 2], [-13, 0, 0]]]
}

test "a copy that's off the grid is damage" {
  far = Placement { symmetry: 0, offset: [max_coordinate - 2, 0, 0] }
  expect expanded([repeat_of(0, 1, [far])]) fails Damaged {}
}

test "any placements either make exact copies or are refused" (placements: List<Placement>) {
  triangles = expanded([repeat_of(0, 1, placements)]) catch Damaged(_) {
    expect placements.any(placement => facet.any(point => Point.of(placement.apply(point)) is none))
    return
  }

  expect triangles[1..] == placements.flat_map(placement => samples.placed([facet], placement))
}

test "a patch of several runs gives the same triangles in any number of pieces" (
  symmetry: geometry.Symmetry,
  is_inside_out: Bool,
) {
  sheet = samples.ornament(1, 4)
  copies: List<Placement> = [moved, samples.place(300, symmetry, is_inside_out)]
  repeat = Repeat { patch: [Run { start: 1, end: 4 }, Run { start: 6, end: 30 }], copies }
  patch = sheet[1..4].list() + sheet[6..30].list()
  expect samples.triangles_of(expand(samples.mesh_of(sheet), [repeat], each(4, 100)))
    == sheet + copies.flat_map(placement => samples.placed(patch, placement))
}
