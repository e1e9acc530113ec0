// The part, group and material of each of a model's faces.
part tag_codes

import ./bins
import ./codes { NumberCode }
import ./labels { Change, Kind, Labels, Name }
import ./mesh { FaceId }
import ./range_coder { Chance, Damaged, Decoder, Encoder }

// For each kind of tag, its name's place among a tagging's names.
pub type Tags = [NameId; 3]
pub type NameId = u32

pub const no_tags: Tags = [0; 3]

// Orders tags by part, then group, then material.
pub fn sort_key(tags: Tags) -> (NameId, NameId, NameId) { (tags[0], tags[1], tags[2]) }

// The faces from `start` up to, but not including, `end`.
pub data Span { start: Size, end: Size, tags: Tags } where start < end

pub fn Span.size(self) -> Size { @end - @start }
pub inline fn Span.has(self, face: Int) -> Bool { @start <= face < @end }

// Ties keep their order.
pub fn sorted_by_tags(spans: [Span]) -> List<Span> { spans.sorted_by(span => sort_key(span.tags)) }

pub type Tagging {
  pub readonly libraries: List<Name> = [],
  // In rising order, so the empty name is first, and names can be compared by their ids.
  pub readonly names: List<Name> = [[]],
  // From the first face to the last, with no gaps. Neighbors have different tags.
  pub readonly spans: List<Span> = [],
}
  claim every k, span in @spans {
    span.start == if k == 0 { 0 } else { @spans[k - 1].end }
  }
  claim every k, span in @spans {
    every j in 0..k { @spans[j].end <= span.start }
  }
  claim @names.size > 0
    and (every span in @spans {
      every id in span.tags { id < @names.size }
    })
  claim every face: Int {
    @spans.count(span => span.has(face)) == Int(0 <= face < @face_count())
  }

pub spec fn Tagging.tags_of(self, face: Int) -> Tags {
  k = @spans.find_where(span => span.start <= face < span.end) else return no_tags
  @spans[k].tags
}

pub spec fn Span.is_true_of(self, tagged: Tagging) -> Bool {
  @end <= tagged.face_count() and (every face in @start..@end { tagged.tags_of(face) == @tags })
}

pub spec fn faces_in(spans: [Span]) -> List<Int> {
  claim every face: Size { result.count_of(face) == spans.count(span => span.has(face)) }

  last = spans.last() else return []
  faces_in(spans[..spans.size - 1]) + faces_between(last.start, last.end)
}

pub spec fn faces_between(start: Int, end: Int) -> List<Int> {
  decreases end - start
  claim result.size == max(end - start, 0) and (every i, face in result { face == start + i })
  claim every face: Size { result.count_of(face) == Int(start <= face < end) }

  if end <= start { [] } else { faces_between(start, end - 1) + [end - 1] }
}

// The names that no face has are dropped.
pub fn Tagging.of(given: Labels, face_count: Size) -> Tagging {
  claim result.face_count() == face_count and result.libraries == Set.of(given.libraries).keys()
  claim every face in 0..face_count {
    every kind: Kind {
      result.names[result.tags_of(face)[Int(kind)]] == labels.latest_name(given.changes, kind, face)
    }
  }

  named = named_spans(given.changes, face_count)
  var used = Set<Name>(), ids = Map<Name, NameId>()
  used.add([])
  for span in named {
    for name in span.names { used.add(name) }
  }

  names = used.keys().sorted()
  for id, name in names {
    invariant every known, place in ids { place < names.size and names[place] == known }

    ids[name] = NameId(id)
  }

  var made = Tagging { libraries: Set.of(given.libraries).keys(), names }
  for k, span in named {
    invariant made.face_count() == if k == 0 { 0 } else { named[k - 1].end }
    invariant every face in 0..made.face_count() {
      every kind: Kind {
        made.names[made.tags_of(face)[Int(kind)]] == labels.latest_name(given.changes, kind, face)
      }
    }

    made.extend_to(span.end, [ids[span.names[0]], ids[span.names[1]], ids[span.names[2]]])
  }

  made
}

pub fn Tagging.untagged(face_count: Size) -> Tagging {
  claim never panics
  claim result.face_count() == face_count

  var made = Tagging {}
  if face_count > 0 { made.extend_to(face_count, no_tags) }
  made
}

// It starts where the one before it ends.
type NamedSpan { end: Size, names: [[u8]; 3] }

spec fn are_named_by(spans: [NamedSpan], changes: [Change]) -> Bool {
  every k, span in spans {
    every face in (if k == 0 { 0 } else { spans[k - 1].end })..span.end {
      are_latest(span.names, changes, face)
    }
  }
}

spec fn are_latest(names: [[u8]; 3], changes: [Change], face: Int) -> Bool {
  every kind: Kind { names[Int(kind)] == labels.latest_name(changes, kind, face) }
}

fn named_spans(changes: [Change], face_count: Size) -> List<NamedSpan> {
  require every change in changes { change.faces_above <= face_count }
  require every k in 1..changes.size { changes[k - 1].faces_above <= changes[k].faces_above }
  claim (result.last()?.end else 0) == face_count and are_named_by(result, changes)

  var spans = List<NamedSpan>(), names: [[u8]; 3] = [[], [], []], done = 0
  for k, change in changes {
    invariant done == if k == 0 { 0 } else { changes[k - 1].faces_above }
    invariant (spans.last()?.end else 0) == done and are_named_by(spans, changes[..k])
    invariant every span in spans { span.end <= done }
    invariant every face in done..face_count { are_latest(names, changes[..k], face) }

    if change.faces_above > done {
      spans.push(NamedSpan { end: change.faces_above, names })
      done = change.faces_above
    }

    names[Int(change.kind)] = change.name
  }

  if face_count > done { spans.push(NamedSpan { end: face_count, names }) }
  spans
}

// Adds faces that have these tags.
fn Tagging.extend_to(edit self, end: Size, tags: Tags) {
  require end > @face_count()
  proved require every id in tags { id < @names.size }
  claim @face_count() == end
  claim every face in 0..end {
    @tags_of(face) == if face < (old self).face_count() { (old self).tags_of(face) } else { tags }
  }

  if edit @spans.last() is some(last) and last.tags == tags {
    last.end = end
  } else {
    @spans.push(Span { start: @face_count(), end, tags })
  }
}

pub fn Tagging.face_count(self) -> Size { @spans.last()?.end else 0 }

pub fn Tagging.has_tags(self) -> Bool { @spans.any(span => span.tags != no_tags) }

pub fn Tagging.span_of(self, face: Size) -> Span {
  require face < @face_count()
  claim never panics
  claim result.has(face) and result.is_true_of(self)

  @spans[@spans.partition_point(span => span.end <= face)]
}

pub fn Tagging.name(self, tags: Tags, kind: Kind) -> [u8] { @names[tags[Int(kind)]] }

// Each face has the tags that its source has in the other, and the two have the same libraries.
pub spec fn Tagging.is_taken_from(self, other: Tagging, sources: [Int]) -> Bool {
  @libraries == other.libraries
    and @names == other.names
    and @face_count() == sources.size
    and (every face, source in sources {
      0 <= source < other.face_count() and @tags_of(face) == other.tags_of(source)
    })
}

// Returns the tagging of a model that has just the faces of these spans, in their order.
pub fn Tagging.select(self, spans: [Span]) -> Tagging {
  proved require every span in spans { span.is_true_of(self) }
  claim result.is_taken_from(self, faces_in(spans))

  var made = Tagging { libraries: @libraries, names: @names }
  for span in spans { made.extend_to(made.face_count() + span.size(), span.tags) }
  made
}

// The same, for faces that are listed one by one.
pub fn Tagging.reordered(self, origins: [FaceId]) -> Tagging {
  batches = bins.map_batches(origins.size, (start, end) => @spans_among(origins, start, end))
  var made = Tagging { libraries: @libraries, names: @names }
  for batch in batches {
    for span in batch { made.extend_to(span.end, span.tags) }
  }

  made
}

fn Tagging.spans_among(self, origins: [FaceId], start: Size, end: Size) -> List<Span> {
  var spans = List<Span>(), at = start
  while at < end {
    (first, source) = (at, @span_of(origins[at]))
    while at < end and source.has(origins[at]) { at += 1 }
    spans.push(Span { start: first, end: at, tags: source.tags })
  }

  spans
}
