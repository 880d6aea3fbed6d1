import ./examples
import ./hall { Permit }

// Returns the refusal of the example hall after an edit, or "" if there's none.
fn refusal_after(change: fn(edit Hall)) -> Text {
  var hall = examples.hall()
  change(edit hall)
  catalog = examples.catalog()
  _ = room_for(hall, catalog) catch e { return "{e.status} {e.public_message()}" }
  ""
}

test "a case's absorption is that of the surfaces and the people" {
  room = examples.room()

  // At 125 Hz: carpet 25.92, tile 1.44, plaster 31.643892, glass 16.8, stone 1.75929, calligraphy
  // 0.9.
  expect room.cases[0].absorption[0] == 78.463182
  expect room.cases[2].absorption[0] == 113.463182
  expect room.cases[2].absorption[5] - room.cases[0].absorption[5] == 77
}

test "a surface is protected by its material or by its architect" {
  room = examples.room()
  protected = room.finishes.filter(finish => finish.is_protected).map(finish => finish.name)
  expect protected == ["qibla wall", "medallion", "painted dome"]
}

test "each name has to be in the catalog, as the right kind" {
  expect refusal_after(hall => hall.formula = "plaster")
    == "409 formula: the catalog has no formula of that name"
  expect refusal_after(hall => hall.surfaces[1].material = "gold")
    == "409 surfaces[1].material: the catalog has no material of that name"
  expect refusal_after(hall => hall.surfaces[2].panels[1].panel = "carpet")
    == "409 surfaces[2].panels[1].panel: the catalog has no panel of that name"
  expect refusal_after(hall => hall.attendances[1].occupant = "standing")
    == "409 attendances[1].occupant: the catalog has no occupant of that name"
  expect refusal_after(hall => hall.attendances[2].target = "seated")
    == "409 attendances[2].target: the catalog has no target of that name"
}

test "an attendance, or a surface's panel, can't come twice" {
  expect refusal_after(hall => hall.attendances[2].name = "empty")
    == "400 attendances[2]: has the same name as an earlier one"
  expect refusal_after(hall => hall.surfaces[2].panels[0].panel = "wool-panel")
    == "400 surfaces[2].panels[1]: has the same name as an earlier one"
}

test "a hall may have 100 permits" {
  for (extra, refusal) in [
    (93, ""),
    (94, "400 surfaces: may permit at most 100 panels between them"),
  ] {
    expect refusal == refusal_after(
      hall => for i in 0..extra {
        panels: List<Permit> = [Permit { panel: "wool-panel", max_count: none }]
        hall.surfaces.push(Surface { ..hall.surfaces[0], name: "mat {i}", area: 1, panels })
      }
    )
  }
}
