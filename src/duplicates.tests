import random
import ./archive
import ./geometry { Triangle }
import ./labels { Change, Labels }
import ./plain/tags { Tags }
import ./samples { Near }
import ./search { ForcedSize }

fn packed(faces: [(Triangle, Tags)], forced_size: ForcedSize) -> List<u8> {
  var changes = List<Change>()
  for faces_above, (_, own) in faces {
    changes.push(Change { kind: :part, name: own.part, faces_above })
    changes.push(Change { kind: :group, name: own.group, faces_above })
    changes.push(Change { kind: :material, name: own.material, faces_above })
  }

  archive.pack(samples.mesh_of(faces.map(face => face.0)), forced_size, Labels { changes }).bytes
}

test "the same tagged triangles pack to the same bytes in any order" (
  corners: List<[Near; 3]>,
  seed: u32,
) {
  var rng = random.new(seed)
  patch = samples.crowded(corners.first_items(20)) + samples.ornament(1, 1)
  triangles = [patch, patch, samples.placed(patch, samples.place(rng.below(2)))].flatten()
  tagged = samples.plain_tagging(samples.any_labels(edit rng, triangles.size), triangles.size)
  faces = List.filled_by(triangles.size, face => (triangles[face], copy tagged.of_faces[face]))

  var shuffled = copy faces
  rng.shuffle(edit shuffled)
  for edit face in shuffled {
    for _ in 0..rng.below(3) { face.0 = samples.rotated(face.0) }
  }

  forced_size = each(1, search.max_forced_size)
  expect packed(shuffled, forced_size) == packed(faces, forced_size)
}
