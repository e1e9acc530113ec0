// Returns every vector that these steps can make of (1, 2, 3).
fn reachable(steps: [Symmetry]) -> Set<Vector> {
  var found: List<Vector> = [[1, 2, 3]], done = 0
  while done < found.size {
    for step in steps { found.push_unique(turn(step, found[done])) }
    done += 1
  }

  Set.of(found)
}

const quarter_about_z: Symmetry = 25
const quarter_about_x: Symmetry = 34
const mirror_in_x: Symmetry = 1

test "the symmetries are exactly what quarter turns and mirrors add up to" {
  expect turn(quarter_about_z, [1, 2, 3]) == [-2, 1, 3]
  expect turn(quarter_about_x, [1, 2, 3]) == [1, -3, 2]
  expect turn(mirror_in_x, [1, 2, 3]) == [-1, 2, 3]

  turns = reachable([quarter_about_z, quarter_about_x])
  all = reachable([quarter_about_z, quarter_about_x, mirror_in_x])
  expect turns.size == 24 and all.size == symmetry_count
  for symmetry in 0..symmetry_count {
    expect is_mirror(symmetry) == not turns.has(turn(symmetry, [1, 2, 3]))
  }
}

test "a placement can join opposite corners of the grid" {
  far: Point = [max_coordinate, -max_coordinate, max_coordinate]
  expect placement_between(far, far, each(0..symmetry_count), false).apply(far) == far
}

fn small_vector(n: [i8; 3]) -> Vector { [Int(n[0]) % 3, Int(n[1]) % 3, Int(n[2]) % 3] }

test "the symmetries between vectors are those found by trying them all" (
  components: [[i8; 3]; 2],
  chosen: Symmetry,
) {
  from = [small_vector(components[0]), small_vector(components[1])]
  to = [turn(chosen, from[0]), turn(chosen, from[1])]
  var found = List<Int>()
  for_each_symmetry_between(from, to, symmetry => found.push(symmetry))
  expect found == List
    .filled_by(symmetry_count, n => n)
    .filter(n => [turn(n, from[0]), turn(n, from[1])] == to)
}
