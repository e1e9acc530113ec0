// Picks out the faces that unpacking writes, and puts them in order.
import ./geometry { Symmetry, unturned }
import ./labels { Name }
import ./mesh { Face, Mesh, PointId }
import ./tagging { Span, Tagging, Tags }
import ./welding

// A face has to have each of the names that's given.
pub data Filter { part: Name? = none, group: Name? = none, material: Name? = none }

fn Filter.allows(self, tagged: Tagging, tags: Tags) -> Bool {
  claim result == matches(self, tagged.names, tags)

  (@part is not some(part) or part == tagged.name(tags, :part))
    and (@group is not some(group) or group == tagged.name(tags, :group))
    and (@material is not some(material) or material == tagged.name(tags, :material))
}

pub type Order = as_packed | by_tags

// `sources` has each face's position in the whole model.
pub data Excerpt { model: Mesh, tagging: Tagging, sources: ProofOnly<List<Int>> }

// It has each face that matches just once, with its tags and with its corners where the axes put
// them, and has no other. If nothing asks for the faces to be picked or sorted, they also keep the
// order that they have in the whole model.
pub spec fn Excerpt.is_from(
  self,
  whole: Mesh,
  tagged: Tagging,
  filter: Filter,
  order: Order,
  axes: Symmetry,
) -> Bool {
  mesh.has_corners_of(@model, whole, @sources, axes)
    and @tagging.is_taken_from(tagged, @sources)
    and (every face in 0..whole.faces.size {
      face < tagged.face_count()
        and @sources.count_of(face) == Int(matches(filter, tagged.names, tagged.tags_of(face)))
    })
    and (if filter == Filter {} and (order == :as_packed or tagged.spans.size <= 1) {
      @sources == tagging.faces_between(0, whole.faces.size)
    })
}

spec fn matches(filter: Filter, names: [Name], tags: Tags) -> Bool {
  (filter.part is none or filter.part == names.get(tags[0]))
    and (filter.group is none or filter.group == names.get(tags[1]))
    and (filter.material is none or filter.material == names.get(tags[2]))
}

// So the parts in turn, the unnamed one included, have each face exactly once.
pub proof fn each_face_is_in_one_part(tagged: Tagging, face: Size, part: Name) {
  spec tags = tagged.tags_of(face)
  claim matches(Filter { part }, tagged.names, tags) == (part == tagged.names[tags[0]])
}

pub fn excerpt(take whole: Mesh, tagged: Tagging, filter: Filter, order: Order) -> Excerpt {
  proved require whole.is_valid_within_limits() and tagged.face_count() == whole.faces.size
  claim result.is_from(whole, tagged, filter, order, unturned)

  if filter == Filter {} and (order == :as_packed or tagged.spans.size <= 1) {
    spec all = tagging.faces_between(0, whole.faces.size)
    return Excerpt { model: whole, tagging: tagged, sources: proof_only(all) }
  }

  var spans = matching_spans(tagged, filter)
  if order == :by_tags { spans = tagging.sorted_by_tags(spans) }
  prove every face in 0..whole.faces.size {
    tagging.faces_in(spans).count_of(face)
      == Int(matches(filter, tagged.names, tagged.tags_of(face)))
  }

  var model = whole
  keep_faces(edit model, spans)
  if spans.size < tagged.spans.size { drop_unused_points(edit model) }
  Excerpt { model, tagging: tagged.select(spans), sources: proof_only(tagging.faces_in(spans)) }
}

fn matching_spans(tagged: Tagging, filter: Filter) -> List<Span> {
  claim every span in result { span.is_true_of(tagged) }
  claim every face in 0..tagged.face_count() {
    result.count(span => span.has(face)) == Int(matches(filter, tagged.names, tagged.tags_of(face)))
  } by {
    prove every span in tagged.spans {
      if span.has(face) { span.tags == tagged.tags_of(face) }
    }

    prove tagged.spans.count(span => span.has(face)) == 1
  }

  tagged.spans.filter(span => filter.allows(tagged, span.tags))
}

// Leaves the model with just the faces of these spans, in their order.
fn keep_faces(edit model: Mesh, spans: [Span]) {
  proved require model.is_valid_within_limits()
  claim mesh.has_corners_of(model, old model, tagging.faces_in(spans), unturned)
  claim mesh.uses_only(model.faces, model.points.count())

  var faces = List<Face>()
  faces.reserve(model.faces.size)
  for span in spans { faces.extend(model.faces[span.start..span.end]) }

  model.faces = faces
}

// The points that are left stay in their order.
fn drop_unused_points(edit model: Mesh) {
  proved require mesh.uses_only(model.faces, model.points.count())
  claim mesh.has_same_corners(model, old model)

  var is_used = List.filled(model.points.count(), false)
  for i, [a, b, c] in model.faces {
    invariant every done in 0..i {
      every k in 0..3 { is_used[model.faces[done][k]] }
    }

    (is_used[a], is_used[b], is_used[c]) = (true, true, true)
  }

  var kept = List<PointId>(), ids = List.filled(is_used.size, PointId(0))
  for id in 0..is_used.size {
    invariant every done in 0..id {
      if is_used[done] { ids[done] < kept.size and kept[ids[done]] == done }
    }

    if not is_used[id] { continue }
    ids[id] = PointId(kept.size)
    kept.push(PointId(id))
  }

  model.points = model.points.select(kept)
  welding.renumber(edit model.faces, ids)
}
