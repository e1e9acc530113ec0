import ./geometry { Symmetry, Triangle }
import ./samples

// Returns the fingerprints in the order of the triangles.
fn fingerprints_of(triangles: [Triangle], widenings: Int) -> List<Fingerprint> {
  model = Surface.new(samples.mesh_of(triangles))
  var prints = of_faces(model)
  for _ in 0..widenings { prints = widened(model, prints) }
  prints
}

test "position, mirroring and quarter turns make no difference" {
  patch = samples.ornament(1, 3)
  elsewhere = samples.placed(patch, samples.place(-3, Symmetry(each(0..48)), each(false, true)))
  for widenings in 0..3 {
    expect fingerprints_of(elsewhere, widenings) == fingerprints_of(patch, widenings)
  }
}

test "different faces get different fingerprints" {
  expect Set.of(fingerprints_of(samples.ornament(1, 20), 0)).size == 800
}

test "each widening sees one face further" {
  flat = samples.sheet(8, 8, (_, _) => 0)
  dented = samples.sheet(8, 8, (x, y) => Int(x == 4 and y == 4))
  changed = [0, 1, 2].map(widenings => {
    before = fingerprints_of(flat, widenings)
    after = fingerprints_of(dented, widenings)
    List.filled_by(flat.size, i => before[i] != after[i]).count(is_changed => is_changed)
  })

  expect changed == [6, 12, 24]
}

test "groups come rarest first, without faces that are alone or weren't asked for" {
  model = Surface.new(samples.mesh_of(List.filled_by(9, x => [[x, 0, 0], [x, 1, 0], [x, 0, 1]])))
  groups = group(model, [5, 9, 5, 7, 9, 5, 7, 2, 2], face => face != 6)
  found = List.filled_by(groups.count(), index => {
    groups.get(index).map(keyed => face_order.face_in(keyed)).sorted()
  })

  expect found == [[1, 4], [7, 8], [0, 2, 5]]
}
