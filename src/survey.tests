import ./examples
import ./hall { Join, Surface }
import ./shapes { Cuboid, Cylinder, Dome, Length, Shape }

// Returns the refusal of the example hall after an edit, or "" if there's none.
fn flaw_after(change: fn(edit Hall)) -> Text {
  var hall = examples.hall()
  change(edit hall)
  _ = survey(hall) catch e { return e.public_message() }
  ""
}

test "a dome on a drum on a box loses the faces where they meet" {
  measured = survey(examples.hall())
  expect measured.volume == 3474.787  // 2592 + 307.876 + 574.911
  expect measured.areas == [324, 144, 144, 24, 120, 24, 120, 170.062, 87.9645, 30, 237.0353]
}

test "a doorway takes just its own area from both sides" {
  var hall = examples.hall()
  doorway = Join { face: :front, to: "hall", to_face: :back, area: 6 }
  porch = Cuboid { length: 2, width: 4, height: 3 }
  hall.parts.push(Part { name: "porch", shape: :box(porch), joins: [doorway] })
  for face in Face.all[..6] {
    hall.surfaces.push(Surface {
      name: "porch {face}",
      part: "porch",
      face,
      material: "stone",
      area: none,
    })
  }

  areas = survey(hall).areas
  expect areas[2] == 138 and areas[11..] == [8, 8, 6, 12, 6, 6]
}

test "parts have to make one room" {
  expect flaw_after(hall => hall.parts[1].joins = [])
    == "parts[1].joins: each part after the first has to join an earlier one"
  expect flaw_after(hall => hall.parts[1].joins[0].to = "dome")
    == "parts[1].joins[0].to: no earlier part has that name"
  expect flaw_after(hall => hall.parts[1].joins[0].to_face = :shell)
    == "parts[1].joins[0].to_face: that part's shape has no face shell"
  expect flaw_after(hall => hall.parts[1].joins[0].area = 160)
    == "parts[1].joins[0]: needs 160.0000 m2, but the face floor has 153.9380 m2 left"
  expect flaw_after(hall => hall.parts[2].name = "hall")
    == "parts[2]: has the same name as an earlier one"
}

test "surfaces have to cover each face exactly once" {
  expect flaw_after(hall => hall.surfaces[0].area = 324) == ""
  expect flaw_after(hall => hall.surfaces[0].area = 323)
    == "parts[0]: 1.0000 m2 of its face floor has no surface"
  expect flaw_after(hall => hall.surfaces[0].area = 324.0001)
    == "surfaces[0]: needs 324.0001 m2, but the face floor has 324.0000 m2 left"
  expect flaw_after(hall => hall.surfaces[3].area = none)
    == "surfaces[4].area: another surface already takes the rest of that face"
  expect flaw_after(hall => hall.surfaces[0].part = "minaret")
    == "surfaces[0].part: no part has that name"
  expect flaw_after(hall => hall.surfaces[0].face = :cut)
    == "surfaces[0].face: that part's shape has no face cut"
  expect flaw_after(hall => hall.surfaces[1].name = "floor")
    == "surfaces[1]: has the same name as an earlier one"
}

test "joins can't take away all of a hall's walls" {
  message = flaw_after(hall => {
    joins = Face.all[..6].map(face => Join { face, to: "hall", to_face: face, area: none })
    hall.parts = [hall.parts[0], Part { ..hall.parts[0], name: "twin", joins }]
    hall.surfaces = [hall.surfaces[0]]
  })

  expect message == "parts: the joins leave too little surface to enclose the hall"
}

// Two half domes on a drum, with no surface on the drum's ceiling.
fn twin_domed(radius: Length, height: Length, rise: Length) -> Hall {
  var hall = examples.plastered("twin", :cylinder(Cylinder { radius, height }))
  hall.surfaces.retain(surface => surface.face is not :ceiling)
  for name in ["east", "west"] {
    on_drum = Join { face: :floor, to: hall.parts[0].name, to_face: :ceiling, area: none }
    hall.parts.push(Part {
      name,
      shape: :dome(Dome { radius, rise, half: true }),
      joins: [on_drum],
    })

    hall.surfaces.push(Surface { name, part: name, face: :shell, material: "plaster", area: none })
  }

  hall.parts[2].joins.push(Join { face: :cut, to: "east", to_face: :cut, area: none })
  hall
}

test "the speck that two half domes leave of a ceiling needs no surface, but may have one" {
  var hall = twin_domed(6, 6, 4)
  expect survey(hall).volume == 938.288
  expect survey(hall).areas == [113.0973, 226.1946, 81.6814, 81.6814]

  hall.surfaces.push(Surface { ..hall.surfaces[0], name: "speck", face: :ceiling })
  expect survey(hall).areas == [113.0973, 226.1946, 81.6814, 81.6814, 0.0001]
}

test "a speck is refused if a surface leaves it, or it's any larger" {
  expect flaw_after(hall => {
    hall = twin_domed(6, 6, 4)
    hall.surfaces[0].area = 113.0972
  }) == "parts[0]: 0.0001 m2 of its face floor has no surface"

  expect flaw_after(hall => hall.parts[1].joins[0].area = 153.9379) == ""
  expect flaw_after(hall => hall.parts[1].joins[0].area = 153.9378)
    == "parts[1]: 0.0002 m2 of its face floor has no surface"
}

test "two halves of any size close a round face" (sizes: [Length; 3], are_domes: Bool) {
  [radius, height, rise] = sizes
  var hall = twin_domed(radius, height, rise)
  if not are_domes {
    for at in 1..3 {
      hall.parts[at].shape = :cylinder(Cylinder { radius, height: rise, half: true })
      hall.surfaces[at + 1].face = :wall
      hall.surfaces.push(Surface { ..hall.surfaces[at + 1], name: "top {at}", face: :ceiling })
    }
  }

  for at, area in survey(hall).areas {
    surface = hall.surfaces[at]
    expect hall.parts.first_where(part => part.name == surface.part)?.shape.area(surface.face)
      == area
  }
}

fn flat_face(shape: Shape, pick: u8) -> Face {
  flat = Face.all.filter(face => shape.area(face) is not none and face is not :wall | :shell)
  flat[Int(pick) % flat.size]
}

// The claims only cover the halls that are accepted.
test "any two shapes that meet at flat faces are measured" (shapes: [Shape; 2], picks: [u8; 2]) {
  (far, near) = (flat_face(shapes[0], picks[0]), flat_face(shapes[1], picks[1]))
  var hall = examples.plastered("pair", shapes[0])
  join = Join { face: near, to: hall.parts[0].name, to_face: far, area: none }
  hall.parts.push(Part { name: "annex", shape: shapes[1], joins: [join] })
  for surface in examples.plastered("annex", shapes[1]).surfaces {
    hall.surfaces.push(Surface { ..surface, name: "annex {surface.name}", part: "annex" })
  }

  opening = min(shapes[0].area(far) else 0, shapes[1].area(near) else 0)
  apart = shapes.sum(shape => Face.all.filter_map(face => shape.area(face)).sum())
  expect survey(hall).areas.sum() == apart - opening * 2
}
