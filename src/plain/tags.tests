// A model's parts, groups and materials.
import ./mesh { FaceId, Mesh, PointId }
import ../samples
import ../selection { Filter }

// Each face has its own copy of its names.
pub data Tags { part: List<u8> = [], group: List<u8> = [], material: List<u8> = [] }

pub Tags is Ordered

pub data Tagging { of_faces: List<Tags> = [], libraries: List<List<u8>> = [] }

pub fn untagged(face_count: Size) -> Tagging {
  Tagging { of_faces: List.filled(face_count, Tags {}) }
}

// Each of the origins in turn gets the lowest tags that its triangle has left.
pub fn reordered(model: Mesh, tagging: Tagging, origins: [FaceId]) -> Tagging {
  keys = List.filled_by(model.faces.size, face => samples.standard([model.triangle(face)]))
  var left = Map<List<List<Int>>, List<Tags>>(), of_faces = List<Tags>()
  for face, own in tagging.of_faces { left.get_or_insert(keys[face], []).push(own) }
  for face in origins {
    left[keys[face]].sort()
    of_faces.push(left[keys[face]].remove(0))
  }

  Tagging { of_faces, libraries: tagging.libraries }
}

// Keeps the faces that have all of the filter's names, and the points that they use.
pub fn select(model: Mesh, tagging: Tagging, filter: Filter) -> (Mesh, Tagging) {
  var kept = Mesh {}, of_faces = List<Tags>()
  for id, own in tagging.of_faces {
    if (filter.part else own.part) == own.part
        and (filter.group else own.group) == own.group
        and (filter.material else own.material) == own.material {
      kept.faces.push(model.faces[id])
      of_faces.push(own)
    }
  }

  used = Set.of(kept.faces.flat_map(face => face.list())).keys().sorted()
  kept.points = used.map(id => model.points[id])
  for edit face in kept.faces {
    for edit corner in face { corner = PointId(used.count(id => id < corner)) }
  }

  (kept, Tagging { of_faces, libraries: tagging.libraries })
}
