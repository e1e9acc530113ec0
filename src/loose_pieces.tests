import random
import ./geometry { Triangle }
import ./plain/loose_pieces as plain
import ./samples { Near, place, placed }

fn expect_same_pieces(triangles: [Triangle]) {
  model = Surface.new(samples.mesh_of(triangles))
  groups = of_shared_size(model)
  found = List
    .filled_by(groups.count(), i => groups.get(i).list())
    .filter(piece => not is_exempt(model, piece))
    .map(piece => piece.map(keyed => Int(face_in(keyed))).sorted())

  all = plain.pieces_of(triangles)
  expect found.sorted() == all.filter(piece => all.count(other => other.size == piece.size) > 1)
}

test "tangled faces fall into the same pieces as a plain walk finds" (corners: List<[Near; 3]>) {
  tangle = samples.crowded(corners)
  expect_same_pieces(tangle + placed(tangle, place(1)))
}

test "so do those of a sheet that's full of holes, in any order" (seed: u32) {
  var rng = random.new(seed)
  var triangles = samples.ornament(1, 12).filter(_ => rng.below(3) > 0)
  triangles.append(placed(triangles, place(1)))
  if each(false, true) { rng.shuffle(edit triangles) }
  expect_same_pieces(triangles)
}

fn page(y: Int) -> Triangle { [[0, 0, 0], [1, 0, 0], [0, y, 1]] }

test "a piece is exempt once nine faces share an edge" {
  pages = each(2, 8, 9, 40)
  book = List.filled_by(pages, n => page(n))
  model = Surface.new(samples.mesh_of(book + placed(book, place(1))))
  groups = of_shared_size(model)
  expect groups.count() == 2 and is_exempt(model, groups.get(0)) == (pages > 8)
}
