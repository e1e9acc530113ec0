import random
import ./archive
import ./geometry { Point, Triangle }
import ./plain/loose_pieces as plain
import ./samples { Near, place, placed }
import ./search { ForcedSize }
import ./unpacking { Unpacked }

// Checks rule 4 of NOTES.md against what's in the packed file.
fn expect_stored_once(triangles: [Triangle], forced_size: ForcedSize = 256) -> Unpacked {
  unpacked = archive.unpack(archive.pack(samples.mesh_of(triangles), forced_size).bytes)
  restored = samples.triangles_of(unpacked.model)
  expect samples.standard(restored) == samples.standard(triangles)

  listed = faces_of_repeats(unpacked)
  for set in plain.sets_of_copies(restored) {
    expect set.count(piece => piece.any(face => face < unpacked.stored_count)) <= 1
    expect listed.any(repeat => set.has(repeat[0]) and set.all(piece => repeat.has(piece)))
  }

  unpacked
}

// For each repeat, returns the faces of its patch and then those of each copy.
fn faces_of_repeats(unpacked: Unpacked) -> List<List<plain.Piece>> {
  var listed = List<List<plain.Piece>>(), made = unpacked.stored_count
  for repeat in unpacked.repeats {
    patch = repeat.patch.flat_map(run => List.filled_by(run.end - run.start, i => run.start + i))
    var faces: List<plain.Piece> = [patch]
    for _ in repeat.copies {
      faces.push(List.filled_by(patch.size, i => made + i))
      made += patch.size
    }

    listed.push(faces)
  }

  listed
}

// A small sheet that steps between two heights, so that it resembles many others.
fn any_piece(edit rng: random.Rng) -> List<Triangle> {
  (seed, block) = (rng.below(4), 1 + rng.below(3))
  sheet = samples.sheet(1 + rng.below(7), 1 + rng.below(2), (x, y) => {
    100 * samples.noise(seed, x / block, y / block, bits: 1)
  })

  [a, b, c] = sheet[0]
  match rng.below(8) {
    0 => sheet + placed(sheet, place(0, rng.below(48), rng.below(2) == 0))
    1 => sheet + placed(sheet, place(0, is_inside_out: rng.below(2) == 0))
    2 => sheet[1..] + [[a, c, b]]
    3 => sheet + List.filled_by(5 + rng.below(4), _ => Triangle([a, b, [0, -1, rng.below(3)]]))
    4 => sheet + [[a, b, Point(geometry.plus(b, geometry.minus(b, a)))]]
    else => sheet
  }
}

// Several copies of several pieces, which are either far apart or close enough to touch and cross.
fn any_model(edit rng: random.Rng) -> List<Triangle> {
  reach = [3, 1000, 1 << 50][rng.below(3)]
  var triangles = List<Triangle>()
  for _ in 0..=rng.below(8) {
    piece = any_piece(edit rng)
    for _ in 0..=rng.below(4) {
      triangles.append(placed(piece, Placement {
        symmetry: rng.below(2) * rng.below(48),
        offset: [100 * rng.below(reach), 100 * rng.below(reach), -100 * rng.below(reach)],
        is_inside_out: rng.below(4) == 0,
      }))
    }
  }

  rng.shuffle(edit triangles)
  triangles
}

test "of loose pieces that are copies, one at most is stored, and one repeat has the rest" (
  seed: u32,
) {
  var rng = random.new(seed)
  _ = expect_stored_once(any_model(edit rng), [1, 2, 5, 256][rng.below(4)])
}

test "so it is with tangled pieces" (corners: List<[Near; 3]>, copies: [(Symmetry, Bool); 3]) {
  tangle = samples.crowded(corners.first_items(30))
  triangles = List.filled_by(3, n => placed(tangle, place(n, copies[n].0, copies[n].1))).flatten()
  _ = expect_stored_once(triangles, each(1, 256))
}

test "the piece that's kept is searched within itself, and against a wall" {
  half = samples.ornament(1, 4)
  piece = half + placed(half, place(0, symmetry: 1))
  wall = samples.sheet(6, 6, (x, y) => samples.noise(if x <= 4 and y <= 4 { 1 } else { 2 }, x, y))
  pieces = List.filled_by(3, n => placed(piece, place(n + 1, 9 * n))).flatten()
  expect expect_stored_once(pieces).stored_count == half.size
  expect expect_stored_once(pieces + wall).stored_count == wall.size
}

// Returns each match's sources, targets and placement.
fn matches_in(
  model: Surface,
  weights_for: fn(Size) -> Weights,
) -> List<(plain.Piece, plain.Piece, Placement)> {
  var matches = List<(plain.Piece, plain.Piece, Placement)>()
  _ = find(model, weights_for, (take found) => {
    sources = found.pairs.map(pair => Int(surface.face_of(pair.source))).sorted()
    targets = found.pairs.map(pair => Int(surface.face_of(pair.target))).sorted()
    matches.push((sources, targets, found.placement))
  })

  matches.sorted_by(((_, targets, _)) => targets[0])
}

test "the same copies are found if every piece and every view has one hash" (seed: u32) {
  var rng = random.new(seed)
  model = Surface.new(samples.mesh_of(any_model(edit rng)))
  expect matches_in(model, _ => [0, 0, 0]) == matches_in(model, shapes.nth_weights)
}

test "pieces that have one hash at first aren't compared in pairs" {
  strips = List.filled_by(1000, n => {
    placed(samples.sheet(3, 1, (x, _) => if x == 3 { 1 + n / 2 } else { 0 }), place(n))
  })

  model = Surface.new(samples.mesh_of(strips.flatten()))
  var count = 0
  work = find(
    model,
    round => if round == 0 { [0, 0, 0] } else { shapes.nth_weights(round) },
    (take _) => { count += 1 },
  )

  expect count == 500 and work <= 4 * model.face_count()
}
