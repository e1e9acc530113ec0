import ./samples

test "groups come rarest first, without faces that are alone or weren't asked for" {
  model = Surface.new(samples.mesh_of(List.filled_by(9, x => [[x, 0, 0], [x, 1, 0], [x, 0, 1]])))
  prints: List<Fingerprint> = [5, 9, 5, 7, 9, 5, 7, 2, 2]
  groups = group(model, (start, end) => prints[start..end].list(), face => face != 6)
  found = List.filled_by(groups.count(), index => {
    groups.get(index).map(keyed => face_order.face_in(keyed)).sorted()
  })

  expect found == [[1, 4], [7, 8], [0, 2, 5]]
}
