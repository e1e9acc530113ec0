import ./geometry { Symmetry, Triangle }
import ./samples

// Returns the fingerprints in the order of the triangles.
fn fingerprints_of(triangles: [Triangle], widenings: Int) -> List<Fingerprint> {
  model = Surface.new(samples.mesh_of(triangles))
  var prints = of_faces(model)
  for _ in 0..widenings { prints = widened(model, prints, 0, prints.size) }
  prints
}

test "position, mirroring and quarter turns make no difference" {
  patch = samples.ornament(1, 3)
  elsewhere = samples.placed(patch, samples.place(-3, Symmetry(each(0..48)), each(false, true)))
  for widenings in 0..3 {
    expect fingerprints_of(elsewhere, widenings) == fingerprints_of(patch, widenings)
  }
}

test "different faces get different fingerprints" {
  expect Set.of(fingerprints_of(samples.ornament(1, 20), 0)).size == 800
}

test "each widening sees one face further" {
  flat = samples.sheet(8, 8, (_, _) => 0)
  dented = samples.sheet(8, 8, (x, y) => Int(x == 4 and y == 4))
  changed = [0, 1, 2].map(widenings => {
    before = fingerprints_of(flat, widenings)
    after = fingerprints_of(dented, widenings)
    List.filled_by(flat.size, i => before[i] != after[i]).count(is_changed => is_changed)
  })

  expect changed == [6, 12, 24]
}

test "blocks get the fingerprints and edge hashes that their faces would one at a time" (
  corners: List<[samples.Near; 3]>,
) {
  model = Surface.new(samples.mesh_of(samples.ornament(1, 6) + samples.crowded(corners)))
  single = of_faces(model)
  (prints, edge_hashes) = widened_with_edge_hashes(model, single)
  for face in 0..single.size {
    expect (prints[face], edge_hashes[face]) == wider(model, single, FaceId(face))
  }
}

test "edge hashes are shared in any position" (a: [u8; 3], b: [u8; 3], scale: Bool) {
  (first, second) = (a.map(n => hash_from(n, scale)), b.map(n => hash_from(n, scale)))
  expect may_share_edge_hash(joined(first), joined(second)) == first.any(hash => second.has(hash))
  expect may_share_edge_hash(joined(first), any_edge_hash)
    and may_share_edge_hash(any_edge_hash, joined(second))
}

fn hash_from(n: u8, is_high: Bool) -> EdgeHashes {
  EdgeHashes(n % 8) << (if is_high { 7 } else { 0 })
}

fn joined(three: [EdgeHashes]) -> EdgeHashes { (three[0] << 20) | (three[1] << 10) | three[2] }
