// A set of a model's faces, with a bit for each, which is small enough to stay in a core's cache.
import ./mesh { FaceId }

pub type FaceSet { words: List<u64> }

pub fn FaceSet.new(face_count: Size) -> FaceSet {
  FaceSet { words: List.filled(face_count.ceil_div(64), 0) }
}

pub inline fn FaceSet.has(self, face: FaceId) -> Bool {
  (@words[face / 64] >> (face % 64)) & 1 == 1
}

pub inline fn FaceSet.add(edit self, face: FaceId) { @words[face / 64] |= u64(1) << (face % 64) }
