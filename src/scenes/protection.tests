// What protects a surface, and what it takes to lift that.
import json
import tasks
import server/scenarios { TestClient }
import ../examples { even, wool }
import ../hall { Permit }
import ../main { with_server }
import ./helpers { design_of, refusal_in, sign_up, stock_catalog, submit, tile }

with scenarios

test "protecting a material takes its panels out of the next proposal" {
  with_server(() => {
    (ayse, ann) = (stock_catalog(), sign_up("ann"))
    path = "{submit(ann)}/proposal?budget=600000"
    expect ann.get(path).int_at("skipped_as_protected.size") == 0

    _ = ayse.put("/catalog/plaster", ayse.get("/catalog/plaster").body.replace("false", "true"))
    expect ann.get(path).json_at("panels") == "[]"
    expect ann.get(path).json_at("skipped_as_protected")
      == `["back wall","left wall","right wall","ceiling"]`
  })
}

test "false doesn't lift a material's protection, but another material does" {
  with_server(() => {
    (_, sinan) = (stock_catalog(), sign_up("sinan"))
    hall = submit(sinan)
    (path, design) = ("{hall}/designs/qibla", design_of([wool(1, "qibla wall")]))
    var revised = examples.hall()
    revised.surfaces[1].panels = [Permit { panel: "wool-panel", max_count: none }]
    revised.surfaces[1].protected = false
    expect sinan.put(hall, json.encode(revised)).status() == 200
    expect refusal_in(sinan.put(path, design)) == "400 invalid_design panels[0]"

    proposal = sinan.get("{hall}/proposal?budget=900000")
    expect proposal.json_at("cost") == "552650.00" and proposal.json_at("after.passes") == "true"
    expect proposal.json_at("skipped_as_protected") == `["qibla wall"]`

    revised.surfaces[1].material = "plaster"
    expect sinan.put(hall, json.encode(revised)).status() == 200
    expect sinan.get("{hall}/estimate").json_at("surfaces.1.protected") == "false"
    saved = sinan.put(path, design)
    expect saved.status() == 201 and saved.json_at("cost") == "1450.00"
  })
}

test "a revision lifts a surface's protection only by saying false" {
  var example = examples.hall()
  example.surfaces[2].panels = []
  example.surfaces[10].panels = [Permit { panel: "wool-panel", max_count: none }]
  body = json.encode(example)

  with_server(() => {
    (_, sinan) = (stock_catalog(), sign_up("sinan"))
    hall = submit(sinan, body)
    path = "{hall}/proposal?budget=600000"
    before = sinan.get(path)
    expect before.json_at("cost") == "575800.00" and before.json_at("after.passes") == "true"
    expect before.json_at("skipped_as_protected") == `["painted dome"]`

    for (unsaid, code) in [("", "invalid_hall"), (`"protected":null,`, "bad_request")] {
      refusal = sinan.put(hall, body.replace(`"protected":true,`, unsaid))
      expect refusal_in(refusal) == "400 {code} surfaces[10].protected"
      expect sinan.get(path).body == before.body
    }

    expect sinan.put(hall, body.replace(`"protected":true`, `"protected":false`)).status() == 200
    after = sinan.get(path)
    expect after.json_at("cost") == "552650.00" and after.json_at("after.passes") == "true"
    expect after.json_at("panels").contains("painted dome")
  })
}

test "`protected` is only needed for a surface that its architect has protected" {
  with_server(() => {
    (_, ann) = (stock_catalog(), sign_up("ann"))
    hall = submit(ann)
    expect not ann.get(hall).json_at("surfaces.8").contains("protected")

    var revised = examples.hall()
    revised.surfaces[8].protected = true
    expect ann.put(hall, json.encode(revised)).status() == 200

    for edit surface in revised.surfaces { surface.protected = none }
    revised.surfaces.reverse()
    for at in [0, 2] {
      expect refusal_in(ann.put(hall, json.encode(revised)))
        == "400 invalid_hall surfaces[{at}].protected"
      revised.surfaces[at].name = "renamed {at}"
    }

    expect ann.put(hall, json.encode(revised)).status() == 200
  })
}

// Revises the example hall at this path, to say this of its back wall.
fn set_back_wall(architect: TestClient, hall: Str, protected: Bool) {
  var revised = examples.hall()
  revised.surfaces[2].protected = protected
  expect architect.put(hall, json.encode(revised)).status() == 200
}

test "a copy of a hall that was read before a protection doesn't lift it" {
  with_server(() => {
    (_, sinan) = (stock_catalog(), sign_up("sinan"))
    hall = submit(sinan)
    first_copy = sinan.get(hall).body
    set_back_wall(sinan, hall, protected: true)

    refusal = sinan.put(hall, first_copy.replace(`"formula"`, `"tax_percent":20,"formula"`))
    expect refusal_in(refusal) == "400 invalid_hall surfaces[2].protected"
    expect first_copy.count(`"protected"`) == 1

    proposal = sinan.get("{hall}/proposal?budget=900000")
    expect proposal.json_at("cost") == "575800.00" and proposal.json_at("after.passes") == "true"
    expect not proposal.body.contains("tax")
      and not proposal.json_at("panels").contains("back wall")
    expect proposal.json_at("skipped_as_protected") == `["back wall"]`
  })
}

test "a lifted protection reads as false, and an estimate shows every surface's" {
  with_server(() => {
    (_, sinan) = (stock_catalog(), sign_up("sinan"))
    hall = submit(sinan)
    for protected in [true, false] { set_back_wall(sinan, hall, protected) }

    saved = sinan.get(hall)
    expect saved.json_at("surfaces.2.protected") == "false"
    expect saved.json_at("surfaces.10.protected") == "true" and saved.body.count(`"protected"`) == 2
    expect sinan.put(hall, saved.body).status() == 200

    proposal = sinan.get("{hall}/proposal?budget=900000")
    expect proposal.json_at("cost") == "552650.00" and proposal.json_at("after.passes") == "true"
    estimate = sinan.get("{hall}/estimate")
    for at in 0..11 {
      expect estimate.json_at("surfaces.{at}.protected") == "{at is 1 | 9 | 10}"
    }
  })
}

test "a revision that races with a protection doesn't lift it" {
  with_server(() => {
    (_, ann) = (stock_catalog(), sign_up("ann"))
    hall = submit(ann)
    bodies = [`"stone"`, `"stone", "protected": true`].map(
      drum => examples.hall_json.replace(`"stone"`, drum)
    )
    _ = simulate(only: [], () => tasks.map_index(2, i => ann.put(hall, bodies[i])))
    expect ann.get(hall).json_at("surfaces.8.protected") == "true"
  })
}

test "a design that races with a protection is refused or broken" {
  with_server(() => {
    (ayse, ann) = (stock_catalog(), sign_up("ann"))
    path = "{submit(ann)}/designs/even"
    replies = simulate(only: [], () => tasks.map_index(2, i => {
      if i == 0 {
        ayse.put("/catalog/plaster", tile)
      } else {
        ann.put(path, design_of(even(68, 68)))
      }
    }))

    expect replies[0].status() == 200
    design = ann.get(path)
    expect (replies[1].status(), design.status()) is (201, 200) | (400, 404)
    expect design.status() == 404 or design.text_at("status") == "broken"
  })
}
