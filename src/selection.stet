// Picks out the faces that unpacking writes, and puts them in order.
import ./labels { Name }
import ./mesh { Face, Mesh, PointId }
import ./tagging { Span, Tagging, Tags }
import ./welding

// A face has to have each of the names that's given.
pub data Filter { part: Name? = none, group: Name? = none, material: Name? = none }

fn Filter.allows(self, tagged: Tagging, tags: Tags) -> Bool {
  (@part is not some(part) or part == tagged.name(tags, :part))
    and (@group is not some(group) or group == tagged.name(tags, :group))
    and (@material is not some(material) or material == tagged.name(tags, :material))
}

pub type Order = as_packed | by_tags

pub data Excerpt { model: Mesh, tagging: Tagging }

pub fn excerpt(take whole: Mesh, tagged: Tagging, filter: Filter, order: Order) -> Excerpt {
  matching = tagged.spans.filter(span => filter.allows(tagged, span.tags))
  spans = if order == :by_tags { tagging.sorted_by_tags(matching) } else { matching }
  var model = whole
  keep_faces(edit model, spans)
  if spans.size < tagged.spans.size { drop_unused_points(edit model) }
  Excerpt { model, tagging: tagged.select(spans) }
}

// Leaves the model with just the faces of these spans, in their order.
fn keep_faces(edit model: Mesh, spans: [Span]) {
  if spans is [only] and only.size() == model.faces.size { return }

  var faces = List<Face>()
  faces.reserve(model.faces.size)
  for span in spans { faces.extend(model.faces[span.start..span.end]) }
  model.faces = faces
}

// The points that are left stay in their order.
fn drop_unused_points(edit model: Mesh) {
  proved require model.is_valid()

  var is_used = List.filled(model.points.count(), false)
  for [a, b, c] in model.faces { (is_used[a], is_used[b], is_used[c]) = (true, true, true) }

  var kept = List<PointId>(), ids = List.filled(is_used.size, PointId(0))
  for id in 0..is_used.size {
    if not is_used[id] { continue }
    ids[id] = PointId(kept.size)
    kept.push(PointId(id))
  }

  model.points = model.points.select(kept)
  welding.renumber(edit model.faces, ids)
}
