import error
import ./catalog { Panel }
import ./design { design_for, Lines }
import ./examples { bass, even, slotted, wool }
import ./hall { Hall, Join, Part, Permit, Surface }
import ./proposal { build_on }
import ./room { room_for }
import ./shapes { Cylinder, Shape }

// Judges, in `room`, a design that was saved in the example.
fn verdict_on(lines: Lines, room: Room) -> Verdict {
  judge(room, "mine", design_for(examples.room(), lines))
}

test "a sound design has its lines' areas and costs, and their estimate" {
  verdict = verdict_on(even(68, 68), examples.room())
  expect verdict.status is :passes and verdict.problems.is_empty()
  expect json.encode(verdict.cost) == "552650.00"
  expect verdict.panels[3].area == 10.08 and verdict.panels[3].cost == 29_400
  expect verdict.after is some(after)
    and after.cases[2].seconds == [2.399, 2.000, 1.598, 1.382, 1.294, 1.136]
  expect verdict_on(even(68, 67), examples.room()).status is :misses
}

test "a broken design has just its lines, its problems and how it was when saved" {
  var hall = examples.hall()
  hall.surfaces[3].area = 77  // The windows leave 67 m2 of the left wall.
  expect json.encode(verdict_on([bass(68, "left wall")], room_for(hall, examples.catalog())))
    == `{"name":"mine","panels":[{"surface":"left wall","panel":"bass-panel","count":68}],`
      + `"status":"broken","problems":[{"field":"panels[0]","problem":"no_room"}],`
      + `"when_saved":{"cost":176800.00,"status":"misses"}}`
}

test "a design may worsen the hall" {
  var catalog = examples.catalog()
  catalog.put("wool-panel", :panel(Panel { absorption: [0.001; 6], area: 1, price: 0.01 }))
  room = room_for(examples.hall(), catalog)
  verdict = judge(room, "worse", design_for(room, [wool(5, "back wall")]))
  expect verdict.status is :misses and json.encode(verdict.cost) == "0.05"
  expect verdict.after is some(after)
    and after.absorption_gap > estimate(room, [0; 6]).absorption_gap
}

test "a design's cost is exact, even if it's more than a Money holds" {
  var catalog = examples.catalog()
  catalog.put("bass-panel", :panel(Panel { absorption: [1; 6], area: 0.01, price: 999_999_999.99 }))

  // Four of the largest drums, whose walls are nearly covered, stand on a fifth.
  drum: Shape = :cylinder(Cylinder { radius: 200, height: 200 })
  var hall = examples.plastered("tower", drum), lines = List<Line>()
  faces = copy hall.surfaces
  for name in ["a", "b", "c", "d"] {
    join = Join { face: :floor, to: "only", to_face: :ceiling, area: 1 }
    hall.parts.push(Part { name, shape: drum, joins: [join] })
    for face in faces {
      panels: List<Permit> = [Permit { panel: "bass-panel", max_count: none }]
      hall.surfaces.push(Surface { ..face, name: "{name} {face.name}", part: name, panels })
    }

    lines.push(bass(25_000_001, "{name} wall"))
  }

  room = room_for(hall, catalog)
  verdict = judge(room, "dear", design_for(room, lines))
  expect json.encode(verdict.cost) == "100000003998999999.96"
  expect build_on(room, 1_000_000_000_000, lines) fails error.Error { status: 409, .. }

  taxed = room_for(Hall { ..hall, tax_percent: 99.99 }, catalog)
  with_tax = judge(taxed, "dear", design_for(taxed, lines))
  expect json.encode(with_tax.tax) == "99990003998600099.96"
  expect json.encode(with_tax.cost) == "199990007997600099.92"
  expect build_on(taxed, 1_000_000_000_000, lines) fails error.Error { status: 409, .. }
}
