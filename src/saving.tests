import ./examples
import ./shapes { Face }

test "the only joins that keep a hall from being saved are of two floors or two ceilings" {
  (face, to_face) = (Face.all[each(0..6)], Face.all[each(0..6)])
  (hall, catalog) = (examples.twin_cubes(face, to_face), examples.catalog())
  var refusal = ""
  check_fit_to_save(hall, catalog, replaces: none) catch e { refusal = e.public_message() }
  expect refusal == match (face, to_face) {
    (:floor, :floor) => "parts[1].joins[1].to_face: a floor can't be joined to another floor"
    (:ceiling, :ceiling) =>
      "parts[1].joins[1].to_face: a ceiling can't be joined to another ceiling"
    else => ""
  }
}
