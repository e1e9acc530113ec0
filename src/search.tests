import ./geometry { Symmetry, Triangle }
import ./samples { ornament, place, placed }

fn findings_of(triangles: [Triangle], forced_size: ForcedSize = max_forced_size) -> Findings {
  find_copies(Surface.new(samples.mesh_of(triangles)), forced_size)
}

fn Findings.stored(self) -> Int { @is_stored.count(is_stored => is_stored) }
fn Findings.sizes(self) -> List<Int> { @copies.map(copied => copied.pairs.size) }

test "each ornament is stored once, however its copies are placed" (
  copies: List<(Bool, Symmetry, Bool)>,
) {
  kinds = [ornament(1, 1), ornament(2, 3)]
  var triangles = kinds[0] + placed(kinds[1], place(-1))
  for n, (is_large, symmetry, is_inside_out) in copies {
    triangles.append(placed(kinds[Int(is_large)], place(n + 1, symmetry, is_inside_out)))
  }

  found = findings_of(triangles)
  expect found.stored() == 2 + 18 and found.copies.size == copies.size
}

test "a model with no repeats has no copies" {
  expect findings_of(ornament(1, 12)).copies.is_empty()
}

test "the largest patches come first, and the repeats inside them are still found" {
  // One quarter has the same 4 by 4 ornament twice.
  quarter = samples.sheet(12, 6, (x, y) => {
    if 1 <= y <= 5 and x % 6 >= 1 { samples.noise(1, x % 6, y) } else { samples.noise(2, x, y) }
  })

  half = quarter + placed(quarter, place(0, symmetry: 1))
  found = findings_of(half + placed(half, place(0, symmetry: 2)))
  expect found.sizes() == [288, 144, 32] and found.stored() == 144 - 32
}

test "a pattern that overlaps itself is folded up" {
  found = findings_of(samples.sheet(64, 2, (x, y) => samples.noise(1, x % 2, y)), forced_size: 8)

  // The faces at the ends aren't in the first group, so its middle is one repeat off center.
  expect found.sizes() == [120, 64, 32, 16, 8, 8] and found.stored() == 8
}

test "copies that are each nicked somewhere lose only the nick" {
  var triangles = List<Triangle>()
  for n in 0..25 {
    nicked =
      samples.sheet(6, 6, (x, y) => samples.noise(1, x, y) + Int(x == 1 + n % 5 and y == 1 + n / 5))
    triangles.append(placed(nicked, place(n)))
  }

  // A nick moves six faces, and the patch that's stored has one of its own.
  expect findings_of(triangles).stored() <= 72 + 24 * 12
}

test "a symmetric ornament that's only been moved is said to be moved" {
  quarter = ornament(1, 2)
  half = quarter + placed(quarter, place(0, symmetry: 1))
  stud = half + placed(half, place(0, symmetry: 2))
  studs =
    List.filled_by(10, n => placed(stud, Placement { symmetry: 0, offset: [0, 0, n * 10_000_000] }))
  whole = findings_of(studs.flatten()).copies.filter(copied => copied.pairs.size == stud.size)
  expect whole.size == 9 and whole.all(copied => copied.placement.kind() == :moved)
}

test "a patch that's too small to save room is only cut out if the user asks" {
  // The same 2 by 1 patch is in two places.
  triangles = samples.sheet(8, 3, (x, y) => {
    if 1 <= y <= 2 and x % 4 >= 1 { samples.noise(1, x % 4, y) } else { samples.noise(2, x, y) }
  })

  expect findings_of(triangles, forced_size: 5).sizes() == []
  expect findings_of(triangles, forced_size: 4).sizes() == [4]
}

type Crowd = flat | bumpy | studs | stacked | book

fn page(y: Int, z: Int) -> Triangle { [[0, 0, 0], [1, 0, 0], [0, y, z]] }

// Models in which a great many faces look alike.
fn crowd(kind: Crowd, side: Size) -> List<Triangle> {
  match kind {
    :flat => samples.sheet(side, side, (_, _) => 0)
    :bumpy => samples.sheet(side, side, (x, y) => samples.noise(1, x, y, bits: 1))
    :studs => List.filled_by(side * side, n => placed(ornament(1, 1), place(n))).flatten()
    :stacked => ornament(1, 1).repeat(side * side)
    :book => List.filled_by(side * side, n => page(n % 7, n % 11 + 1))
  }
}

// Comparing every pair would take thousands of steps for each face of the larger models.
test "the work for each face is small, however many look alike" {
  (kind, side) = (each(Crowd.all), each(16, 64))
  triangles = crowd(kind, side)

  // A small book has many overlapping matches that are just too small to be kept.
  limit = if kind == :book and side == 16 { 60 } else { 30 }
  expect findings_of(triangles).work <= limit * triangles.size
}

// Returns a triangle's lowest corner, and its shape as seen from there.
fn split_position(triangle: Triangle) -> (List<Int>, List<Int>) {
  numbers = samples.standard([triangle])[0]
  (numbers[..3].list(), List.filled_by(9, i => numbers[i] - numbers[i % 3]))
}

// A plain version, which compares every pair of triangles under every symmetry. It returns the
// most that one placement takes onto later ones, which is the largest patch if they are connected.
fn most_with_one_placement(triangles: [Triangle]) -> Int {
  var counts = Map<(Int, List<Int>), Int>()
  targets = triangles.map(triangle => split_position(triangle))
  for symmetry in 0..geometry.symmetry_count {
    for i, turned in placed(triangles, place(0, symmetry)) {
      (from, shape) = split_position(turned)
      for j, (to, other_shape) in targets {
        if i < j and shape == other_shape {
          counts.increment((symmetry, List.filled_by(3, axis => to[axis] - from[axis])))
        }
      }
    }
  }

  counts.values().max() else 0
}

test "a patch that's set into two different walls is as large as comparing every pair finds" (
  seed: u8,
  symmetry: Symmetry,
  extent: (samples.Near, samples.Near),
) {
  (width, height) = (2 + extent.0 % 3, 1 + extent.1 % 3)
  walls = [1, 2].map(wall => samples.sheet(5, 4, (x, y) => {
    is_in_patch = 1 <= x <= 1 + width and y <= height
    samples.noise(3 * Int(seed) + (if is_in_patch { 0 } else { wall }), x, y)
  }))

  triangles = walls[0] + placed(walls[1], place(1, symmetry))
  expect findings_of(triangles, forced_size: 4).sizes() == [most_with_one_placement(triangles)]
}

// With two heights, a face and its nine nearest can only lie in about a thousand ways.
test "each of many tiles with a relief of two heights is stored once" {
  tiles =
    List.filled_by(300, n => samples.sheet(8, 8, (x, y) => 50 * samples.noise(n, x, y, bits: 1)))
  var triangles = List<Triangle>()
  for n, tile in tiles {
    triangles.append(placed(tile, place(n)) + placed(tile, place(-1 - n * 127 % 300)))
  }

  expect findings_of(triangles).stored() == 300 * 128
}
