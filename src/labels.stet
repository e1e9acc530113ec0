// The names that a model's file gives to its faces, as they stand in the file.

// A face has a tag of each kind. Faces are sorted by them in this order.
pub table Kind | keyword: Str {
  part         | "o"
  group        | "g"
  material     | "usemtl"
}

pub const library_keyword = "mtllib"

// It needn't be UTF-8.
pub type Name = List<u8>

pub const max_name_size = 1024

// A line that sets one tag for the faces below it.
pub data Change { kind: Kind, name: Name, faces_above: Size }

// Both are in the file's order, and may have a name many times.
pub data Labels { changes: List<Change> = [], libraries: List<Name> = [] }

// The name on the latest line of this kind that's above the face.
pub spec fn latest_name(changes: [Change], kind: Kind, face: Int) -> [u8] {
  last = changes.last() else return []
  if last.kind == kind and last.faces_above <= face { return last.name }
  latest_name(changes[..changes.size - 1], kind, face)
}

// Adds those of a later piece of the file, which has this many faces above it.
pub fn Labels.append(edit self, take later: Labels, faces_above: Size) {
  for change in take later.changes {
    @changes.push(Change { ..change, faces_above: faces_above + change.faces_above })
  }

  @libraries.append(take later.libraries)
}
