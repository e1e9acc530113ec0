import ./geometry { Symmetry, Triangle }
import ./samples { Near }

// Grows every seed between two of the triangles, which are given by their positions in the list.
fn matches_between(model: Surface, first: Int, second: Int) -> List<Match> {
  var seeds = List<Seed>(), remaining = Remaining.new(model)
  add_seeds(model, FaceId(first), FaceId(second), edit seeds)
  seeds.map(seed => {
    var grown = Match {}
    remaining.grow(model, seed, edit grown)
    grown
  })
}

fn surface_of(triangles: [Triangle]) -> Surface { Surface.new(samples.mesh_of(triangles)) }

test "a copy is grown to its whole size, however it's placed" {
  patch = samples.ornament(1, 4)
  placement = samples.place(2, Symmetry(each(0..48)), each(false, true))
  found = matches_between(surface_of(patch + samples.placed(patch, placement)), 5, 37)
  expect found.map(grown => (grown.placement, grown.pairs.size, grown.cut_edges))
    == [(placement, 32, 0)]
}

test "a coordinate that's off by one keeps its faces out" {
  patch = samples.ornament(1, 4)
  nicked = samples.sheet(4, 4, (x, y) => samples.noise(1, x, y) + Int(x == 2 and y == 2))
  found = matches_between(surface_of(patch + samples.placed(nicked, samples.place(1))), 0, 32)
  expect found.map(grown => (grown.pairs.size, grown.cut_edges)) == [(26, 6)]
}

test "a face that's flipped is kept out" {
  patch = samples.ornament(1, 4)
  var other = samples.placed(patch, samples.place(1))
  other[12].reverse()
  expect matches_between(surface_of(patch + other), 0, 32).map(grown => grown.pairs.size) == [31]
}

test "mirrored halves that touch are split where they meet" {
  half = samples.ornament(1, 4)
  whole = half + samples.placed(half, samples.place(0, symmetry: 1))
  expect matches_between(surface_of(whole), 20, 52).map(grown => grown.pairs.size) == [32]
}

test "every match is exact and has no face twice, on faces that overlap, repeat and have no area" (
  corners: List<[Near; 3]>,
) {
  triangles = samples.crowded(corners.first_items(30))
  model = surface_of(triangles + samples.placed(triangles, samples.place(0, symmetry: 25)))
  for other in 1..model.face_count() {
    for grown in matches_between(model, 0, other) {
      faces = grown.pairs.flat_map(pair => [face_of(pair.source), face_of(pair.target)])
      expect Set.of(faces).size == faces.size
      for pair in grown.pairs {
        copied = samples.placed([model.triangle(pair.source)], grown.placement)
        expect samples.standard(copied) == samples.standard([model.triangle(pair.target)])
      }
    }
  }
}
