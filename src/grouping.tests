import ./samples

test "groups come rarest first, without faces that are alone or weren't asked for" {
  model = Surface.new(samples.mesh_of(List.filled_by(9, x => [[x, 0, 0], [x, 1, 0], [x, 0, 1]])))
  prints: List<Fingerprint> = [5, 9, 5, 7, 9, 5, 7, 2, 2]
  groups = group(model, (start, end) => prints[start..end].list(), face => face != 6)
  found = List.filled_by(groups.count(), index => {
    groups.get(index).map(keyed => face_order.face_in(keyed)).sorted()
  })

  expect found == [[1, 4], [7, 8], [0, 2, 5]]
}

// Comparing every pair would go over a test's limits.
test "whatever the fingerprints are, they're numbered in few steps" {
  (kind, count) = (each(samples.Crowding.all), 100_000)
  printed = List.filled_by(2 * count, i => Printed {
    fingerprint: samples.crowded_hash(kind, i % count),
    key: 0,
    face: FaceId(i),
  })

  (sizes, group_of) = number_groups([bins.sort(printed, 1, _ => 0)], 0)
  distinct = if kind == :equal { 1 } else { count }
  expect sizes == List.filled(distinct, u32(2 * count / distinct))
  expect group_of == List.filled_by(2 * count, i => u32(i % distinct))
}
