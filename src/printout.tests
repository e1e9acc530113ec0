import ./geometry { Triangle }
import ./plain/mesh as plain_mesh
import ./plain/obj as plain_obj
import ./plain/stl as plain_stl
import ./point_list { NarrowPoint, widened }
import ./samples

fn expect_plain_files(triangles: [Triangle], piece_size: Size) {
  var built = plain_mesh.Builder.new(), plain = List<u8>()
  for triangle in triangles { built.add_triangle(triangle) }
  plain_obj.write(built.mesh, piece => plain.extend(piece))
  expect samples.bytes_of(as_obj(samples.mesh_of(triangles), piece_size)) == plain

  plain.clear()
  plain_stl.write(built.mesh, piece => plain.extend(piece))
  expect samples.bytes_of(as_stl(samples.mesh_of(triangles), piece_size)) == plain

  // A slip that both versions share would show here.
  model = samples.mesh_of(triangles)
  expect samples.triangles_of(obj.read(samples.bytes_of(as_obj(model, piece_size))).model)
    == triangles
  expect samples.triangles_of(stl.read(samples.bytes_of(as_stl(model, piece_size))).model)
    == triangles
}

test "the pieces make the files that the plain version wrote" (
  triangles: List<Triangle>,
  size: u8,
) {
  expect_plain_files(triangles, 1 + size % 5)
}

test "floats of any size, and numbers of any length" (numbers: List<(i8, u8)>) {
  (base, powers) = each((Int(2), 52), (10, 16))
  values = numbers.map(((n, power)) => Int(n) * base.pow(Int(power) % powers))
  var points = List<geometry.Point>(), triangles = List<Triangle>()
  for i in 2..values.size { points.push([values[i - 2], values[i - 1], values[i]]) }
  for i in 2..points.size { triangles.push([points[i - 2], points[i - 1], points[i]]) }
  expect_plain_files(triangles, 3)
}

test "the longest lines fit" {
  narrow: NarrowPoint = [i32.min_value(); 3]
  for point in [widened(narrow), [-geometry.max_coordinate; 3]] {
    expect_plain_files([[point; 3]], 1)
  }
}
