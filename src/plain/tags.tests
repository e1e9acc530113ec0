// Each face has its own copy of its names.
pub data Tags { part: List<u8> = [], group: List<u8> = [], material: List<u8> = [] }

pub Tags is Ordered

pub data Tagging { of_faces: List<Tags> = [], libraries: List<List<u8>> = [] }

pub fn untagged(face_count: Size) -> Tagging {
  Tagging { of_faces: List.filled(face_count, Tags {}) }
}
