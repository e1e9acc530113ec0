// Shares out the tags of a triangle that a model has more than once.
//
// The search tells such faces apart only by their order in the file. So if each kept its own tags,
// that order would show in the packed bytes.
import ./bins
import ./mesh { Face, FaceId, PointId }
import ./surface { Surface, edge_of }
import ./tagging { Tagging }

// `origins` has each of the model's faces once. This swaps those that are the same triangle, until
// they're in order of their tags.
pub fn sort_by_tags(edit origins: [FaceId], model: Surface, tagged: Tagging) {
  if tagged.spans.size < 2 { return }

  var found =
    bins.map_batches(origins.size, (start, end) => candidates(model, origins, start, end)).flatten()
  found.sort_by(one => one.corners)
  for same in found.chunks_by(one => one.corners) {
    if same.size == 1 { continue }
    var faces = same.map(one => origins[one.position])
    faces.sort_by(face => tagging.sort_key(tagged.span_of(face).tags))
    for i, one in same { origins[one.position] = faces[i] }
  }
}

type Candidate { corners: (PointId, PointId, PointId), position: u32 }

// A triangle that's there twice has two edges that run the same way on each of its sides.
fn candidates(model: Surface, origins: [FaceId], start: Size, end: Size) -> List<Candidate> {
  var found = List<Candidate>()
  for position in start..end {
    face = origins[position]
    if model.twin(edge_of(face, 0)) != surface.unusual { continue }
    found.push(Candidate {
      corners: lowest_rotation(model.mesh.faces[face]),
      position: u32(position),
    })
  }

  found
}

fn lowest_rotation(face: Face) -> (PointId, PointId, PointId) {
  [a, b, c] = face
  min((a, b, c), min((b, c, a), (c, a, b)))
}
