// Describes a packed model, its repeats and its parts to the designer.
import ./archive { Totals }
import ./formulas
import ./geometry { Axis, Placement, Vector }
import ./labels { Kind }
import ./mesh { Mesh }
import ./repeats { Repeat }
import ./tagging { Tagging, Tags }
import ./unpacking { Unpacked }

pub fn summary(totals: Totals, packed_size: Size) -> Text {
  copied = totals.faces - totals.stored
  "{counted(totals.faces, "triangle", "triangles")} in {counted(packed_size, "byte", "bytes")}: "
    + "{totals.stored.with_commas()} stored, and {copied.with_commas()} copied by {counted(totals.repeats, "repeat", "repeats")}"
}

// Passes the report to `add` a piece at a time. The repeats that make the most faces come first.
pub fn write<E>(unpacked: Unpacked, packed_size: Size, add: fn([u8]) fails E) {
  add("{summary(Totals.of(unpacked), packed_size)}\n")
  for i, repeat in unpacked.repeats.sorted_by(each => -each.patch_size() * each.copies.size) {
    (low, high) = bounds(unpacked.model, repeat)
    add(
      "\nRepeat {i + 1}: {counted(repeat.copies.size, "copy", "copies")} of the {counted(repeat.patch_size(), "triangle", "triangles")}"
    )
    add(" between {point_text(low)} and {point_text(high)}\n")
    for placement in repeat.copies { add("  {placement_text(placement)}\n") }
  }
}

// Returns opposite corners of the smallest box around a repeat's patch.
fn bounds(model: Mesh, repeat: Repeat) -> (Vector, Vector) {
  var low = [Int.max_value(); 3], high = [Int.min_value(); 3]
  for run in repeat.patch {
    for face in run.start..run.end {
      for point in model.triangle(face) {
        for axis in 0..3 {
          low[axis] = min(low[axis], point[axis])
          high[axis] = max(high[axis], point[axis])
        }
      }
    }
  }

  (low, high)
}

fn point_text(point: Vector) -> Text { "({point[0]}, {point[1]}, {point[2]})" }

// Says where the copy has the patch's point (x, y, z), as in "turned to (-y + 40, x, z)".
fn placement_text(placement: Placement) -> Text {
  formulas = "({formula(placement, 0)}, {formula(placement, 1)}, {formula(placement, 2)})"
  "{placement.kind().name} to {formulas}{if placement.is_inside_out { ", inside out" } else { "" }}"
}

fn formula(placement: Placement, axis: Axis) -> Text {
  term = formulas.term(placement.symmetry, axis)
  offset = placement.offset[axis]
  if offset == 0 { term } else if offset > 0 { "{term} + {offset}" } else { "{term} - {-offset}" }
}

// Passes `add` a line for each combination of tags.
pub fn write_parts<E>(tagged: Tagging, add: fn([u8]) fails E) {
  sorted = tagging.sorted_by_tags(tagged.spans)
  for spans in sorted.chunks_by(span => span.tags) {
    count = counted(spans.sum(span => span.size()), "triangle", "triangles")
    add(concat([count, ": ", tags_text(tagged, spans[0].tags), "\n"]))
  }
}

fn tags_text(tagged: Tagging, tags: Tags) -> List<u8> {
  kinds = Kind.all.filter(kind => not tagged.name(tags, kind).is_empty())
  if kinds.is_empty() { return "no tags".bytes }
  kinds.map(kind => concat([kind.name, " ", tagged.name(tags, kind)])).join(", ")
}

fn counted(count: Int, one: Str, many: Str) -> Text {
  "{count.with_commas()} {if count == 1 { one } else { many }}"
}
