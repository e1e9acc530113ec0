// A model as the file that unpacking writes, in numbered pieces that any core can make.
import parallel
import ./geometry { Symmetry, unturned }
import ./mesh { Mesh }
import ./obj_writer
import ./selection { Excerpt, Filter, Order }
import ./stl
import ./tagging { Tagging }
import ./welding

// `piece_size` counts lines or triangles.
pub type Printout { pub readonly excerpt: Excerpt, format: Format, piece_size: Size }
  where piece_size > 0
  claim if @format == :binary_stl { stl.are_all_floats(@excerpt.model.points) }

pub type FileType = obj | stl
type Format = obj | binary_stl | text_stl

// Enough to fill a few hundred kilobytes, which stay in a core's cache.
const usual_piece_size = 8192

// An OBJ file has each point that it uses once, in the whole model's order, and the faces in order
// of their tags. An STL file is binary, unless a float would round one of its coordinates.
pub fn Printout.of(
  file_type: FileType,
  take model: Mesh,
  tagged: Tagging,
  filter: Filter = Filter {},
  axes: Symmetry = unturned,
  piece_size: Size = usual_piece_size,
) -> Printout {
  proved require model.is_valid_within_limits() and tagged.face_count() == model.faces.size
  claim result.is_from(model, tagged, filter, axes)
  claim (result.format == :obj) == (file_type == :obj)

  var whole = model
  if file_type == :obj { welding.weld(edit whole) }
  order: Order = if file_type == :obj { :by_tags } else { :as_packed }
  var excerpt = selection.excerpt(whole, tagged, filter, order)
  excerpt.model.turn(axes)
  format: Format = match file_type {
    :obj => :obj
    :stl => if stl.fits_floats(excerpt.model.points) { :binary_stl } else { :text_stl }
  }

  Printout { excerpt, format, piece_size }
}

// Only an OBJ file's faces may be sorted by their tags.
pub spec fn Printout.is_from(
  self,
  whole: Mesh,
  tagged: Tagging,
  filter: Filter,
  axes: Symmetry,
) -> Bool {
  @excerpt.is_from(whole, tagged, filter, if @format == :obj { :by_tags } else { :as_packed }, axes)
}

fn Printout.item_count(self) -> Int {
  @excerpt.model.faces.size + (if @format == :obj { @excerpt.model.points.count() } else { 0 })
}

// Even an empty model has a piece, for any header.
pub fn Printout.piece_numbers(self) -> List<Size> {
  List.filled_by(max(@item_count().ceil_div(@piece_size), 1), number => number)
}

pub fn Printout.piece(self, number: Size) -> List<u8> {
  start = number * @piece_size
  end = min(start + @piece_size, @item_count())
  match @format {
    :obj => obj_writer.lines(@excerpt.model, @excerpt.tagging, start, end)
    :binary_stl => stl.records(@excerpt.model, start, end)
    :text_stl => stl.facets(@excerpt.model, start, end)
  }
}

// Makes a batch of pieces at a time, and passes them to `add` in order.
pub fn Printout.write<E>(self, add: fn([u8]) fails E) {
  for batch in @piece_numbers().chunks(16) {
    for piece in parallel.map(batch, number => @piece(number)) { add(piece) }
  }
}
