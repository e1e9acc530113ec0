// Picks out the faces that unpacking writes, and puts them in order.
import ./mesh { Face, Mesh }
import ./tagging { Span }

// Leaves the model with just the faces of these spans, in their order.
pub fn keep_faces(edit model: Mesh, spans: [Span]) {
  if spans is [only] and only.size() == model.faces.size { return }

  var faces = List<Face>()
  faces.reserve(model.faces.size)
  for span in spans { faces.extend(model.faces[span.start..span.end]) }
  model.faces = faces
}
