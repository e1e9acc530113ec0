// Reads a model's file a piece at a time on all cores, without ever holding all of it.
import cores
import ./mesh
import ./model_file { Contents, NeedsWholeFile }
import ./obj
import ./stl

// Small enough to stay in a core's cache.
pub const piece_size = 1 << 18

// `fill(at, buffer)` has to fill the buffer with the file's bytes from `at`. This fails for a text
// STL file, a very long line or anything that's to be refused. Those are left to the readers of
// whole files, which can say what's wrong and where.
pub fn read(
  file_size: Size,
  size: Size = piece_size,
  fill: concurrent fn(Size, edit [u8]) fails NeedsWholeFile,
) -> Contents fails NeedsWholeFile {
  claim if succeeds { result.model.is_valid_within_limits() }

  var header = List.filled(min(file_size, stl.header_size), u8(0))
  fill(0, edit header)
  if not stl.has_binary_size(header, file_size) { return read_obj(file_size, size, fill).contents }

  joined = read_stl((file_size - stl.header_size) / stl.record_size, size, fill)
  var contents = take joined.contents
  if stl.has_color(header) { contents.has_extras = true }
  contents
}

fn read_obj(
  file_size: Size,
  size: Size,
  fill: concurrent fn(Size, edit [u8]) fails NeedsWholeFile,
) -> Joined fails NeedsWholeFile {
  cores.fold(
    List.filled_by(file_size.ceil_div(size), k => k * size),
    :in_order,
    Joined.with_room(faces: file_size / 24),
    start => {
      var bytes = List.filled(min(size + size / 16, file_size - start), u8(0))
      fill(start, edit bytes)
      obj.read_piece(own_lines(bytes, size, start == 0, start + bytes.size == file_size))
    },
    (edit all, take piece) => all.add_obj(piece),
  )
}

// A piece has the lines that begin after a line ending in its first `size` bytes, each with
// the first byte of its own ending.
fn own_lines(bytes: [u8], size: Size, is_first: Bool, reaches_end: Bool) -> [u8]
    fails NeedsWholeFile {
  cut = min(size, bytes.size)
  ending = cut + bytes[cut..].find_in_or_end(model_file.line_ends)
  if ending == bytes.size and not reaches_end { fail NeedsWholeFile {} }
  end = min(ending + 1, bytes.size)
  if is_first { return model_file.without_byte_order_mark(bytes[..end]) }
  bytes[bytes.find_in_or_end(model_file.line_ends)..end]
}

fn read_stl(
  count: Size,
  size: Size,
  fill: concurrent fn(Size, edit [u8]) fails NeedsWholeFile,
) -> Joined fails NeedsWholeFile {
  // Triangles only share points within a piece, so each piece is several buffers long.
  per_buffer = size.ceil_div(stl.record_size)
  per_piece = 12 * per_buffer
  cores.fold(
    List.filled_by(count.ceil_div(per_piece), k => k * per_piece),
    :in_order,
    Joined.with_room(faces: count),
    first => {
      end = min(first + per_piece, count)
      var piece = stl.Piece.new(end - first)
      var buffer = List.filled(per_buffer * stl.record_size, u8(0))
      for start in first..end by per_buffer {
        edit records = buffer[..min(per_buffer, end - start) * stl.record_size]
        fill(stl.header_size + start * stl.record_size, edit records)
        piece.add_records(records)
      }

      piece.finish()
    },
    (edit all, take piece) => all.add_stl(piece),
  )
}

// The pieces so far.
type Joined { contents: Contents }
  claim @contents.model.is_valid_within_limits()

// Room that's never used takes no memory.
fn Joined.with_room(faces: Size) -> Joined {
  var contents = Contents {}
  contents.model.faces.reserve(faces)
  contents.model.points.narrow.reserve(faces)
  Joined { contents }
}

fn Joined.add_obj(edit self, take piece: obj.Piece) fails NeedsWholeFile {
  @append(piece.placed_after(@contents.model.points.count()))
}

fn Joined.add_stl(edit self, take piece: stl.Finished) fails NeedsWholeFile {
  @append(piece.placed_after(@contents.model.points.count()))
}

fn Joined.append(edit self, take piece: Contents) fails NeedsWholeFile {
  proved require mesh.uses_only(
    piece.model.faces,
    @contents.model.points.count() + piece.model.points.count(),
  )

  edit model = @contents.model
  if model.faces.size + piece.model.faces.size > mesh.max_faces
      or model.points.count() + piece.model.points.count() > mesh.max_points {
    fail NeedsWholeFile {}
  }

  @contents.labels.append(take piece.labels, model.faces.size)
  model.faces.extend(piece.model.faces)
  model.points.extend(piece.model.points)
  if piece.has_extras { @contents.has_extras = true }
}
