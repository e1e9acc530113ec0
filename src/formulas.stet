// Spells a symmetry by where it puts the point (x, y, z), as the report and `--axes` do.
import ./geometry { Axis, Symmetry }

// One coordinate of that place, such as "-z".
pub fn term(symmetry: Symmetry, axis: Axis) -> Text {
  sign = if geometry.is_negated(symmetry, axis) { "-" } else { "" }
  "{sign}{["x", "y", "z"][geometry.source_axis(symmetry, axis)]}"
}

// Reads three terms, such as "x,-z,y".
pub fn parse(text: Str) -> Symmetry? {
  for symmetry in 0..geometry.symmetry_count {
    if text == "{term(symmetry, 0)},{term(symmetry, 1)},{term(symmetry, 2)}" { return symmetry }
  }

  none
}
