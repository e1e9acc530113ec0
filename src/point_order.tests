import ./samples { Near }

fn expect_sorted(list: [Point]) {
  (sorted, ranks) = distinct(Points.of(list))
  expect List.filled_by(sorted.count(), id => sorted.at(id).list())
    == Set.of(list.map(point => point.list())).keys().sorted()
  expect ranks.map(rank => sorted.at(rank)) == list
}

test "points anywhere on the grid" (list: List<Point>) { expect_sorted(list + list) }

test "points that crowd together, with or without far ones that blur their keys" (
  near: List<[Near; 3]>,
  far: Point?,
) {
  var list = near.map(([x, y, z]) => Point([x % 2, y % 3, z]))
  if far is some(point) { list.push(point) }
  expect_sorted(list)
}

test "keys of 64 bits, which have to make room for an index" {
  var list = List.filled_by(1000, i => Point([0, i % 2 * (1 << 31), i / 2]))
  list.push([0, 0, 1 << 31])
  expect_sorted(list)
}
