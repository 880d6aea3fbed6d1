// Saving a design, and how it reads as its hall and the catalog change.
import json
import tasks
import server/scenarios { anonymous, power_loss, start, stored_rows, wait }
import ../design { Line }
import ../examples { bass, even, slotted, wool }
import ../main { with_server }
import ./helpers {
  add_design, design_of, even_when_saved, niche, refusal_in, sign_up, standing, stock_catalog,
  submit, submit_with_even,
}

with scenarios

test "an architect saves a design, reads it and replaces it" {
  with_server(() => {
    (_, sinan) = (stock_catalog(), sign_up("sinan"))
    path = "{submit(sinan)}/designs/even"
    expect sinan.get(path).status() == 404

    saved = sinan.put(path, design_of(even(68, 68)))
    expect saved.status() == 201 and standing(saved) == "passes 552650.00 0"
    expect saved.text_at("name") == "even" and saved.json_at("problems") == "[]"
    expect saved.json_at("after.cases.2.seconds") == "[2.399,2.000,1.598,1.382,1.294,1.136]"
    expect saved.json_at("panels.3")
      == `{"surface":"back wall","panel":"slotted-wood","count":7,"area":10.0800,"cost":29400.00}`
    expect sinan.get(path).body == saved.body

    replaced = sinan.put(path, design_of(even(68, 67)))
    expect replaced.status() == 200 and standing(replaced) == "misses 550050.00 2"
    expect replaced.json_at("when_saved") == `{"cost":550050.00,"status":"misses"}`
    for at, miss in [`"hz":125,"seconds":2.406`, `"hz":250,"seconds":2.003`] {
      expect replaced.json_at("after.misses.{at}").starts_with(`{"attendance":"Friday",` + miss)
    }

    expect sinan.get(path).body == replaced.body
    expect sinan.put(path, design_of(even(68, 68))).body == saved.body
  })
}

test "a design may have a proposal's lines as they are, or no lines" {
  with_server(() => {
    (_, sinan) = (stock_catalog(), sign_up("sinan"))
    hall = submit(sinan)
    lines = sinan.get("{hall}/proposal?budget=600000").json_at("panels")
    body = `{"panels":` + lines + "}"
    offered = sinan.put("{hall}/designs/offered", body)
    expect offered.status() == 201 and standing(offered) == "passes 552650.00 0"
    expect offered.json_at("panels") == lines

    untrue =
      body.replace(`"area":10.0800,"cost":29400.00`, `"area":null,"cost":-0.001,"kept":"all"`)
    expect untrue != body and sinan.put("{hall}/designs/offered", untrue).body == offered.body

    bare = sinan.put("{hall}/designs/bare", design_of([]))
    expect bare.status() == 201 and standing(bare) == "misses 0.00 12"
  })
}

test "a hall's designs are listed by name, in pages" {
  with_server(() => {
    (_, sinan) = (stock_catalog(), sign_up("sinan"))
    designs = "{submit_with_even(sinan)}/designs"
    for name in ["offered", "bare"] { _ = sinan.put("{designs}/{name}", design_of([])) }

    first = sinan.get("{designs}?limit=2")
    expect first.int_at("items.size") == 2 and first.text_at("items.0.name") == "bare"
    expect first.json_at("items.1")
      == `{"name":"even","status":"passes","cost":552650.00,"when_saved":` + even_when_saved + "}"

    second = sinan.get("{designs}?limit=2&from={first.text_at("next")}")
    expect second.int_at("items.size") == 1 and second.text_at("items.0.name") == "offered"
    expect second.json_at("next") == "null"

    // A cursor doesn't lead out of the hall in the path.
    other = sinan.get("{submit(sinan)}/designs?from={first.text_at("next")}")
    expect other.int_at("items.size") == 0
  })
}

test "a design that just fills its wall is saved, and deleted once" {
  with_server(() => {
    (_, sinan) = (stock_catalog(), sign_up("sinan"))
    path = "{submit(sinan)}/designs/full"
    full = design_of([wool(116, "back wall"), slotted(42, "back wall")])
    expect sinan.put(path, full).status() == 201
    expect sinan.delete(path).status() == 204
    expect sinan.delete(path).status() == 404 and sinan.get(path).status() == 404
  })
}

test "each hall has its own designs, up to 20, which go when it does" {
  with_server(() => {
    (_, sinan) = (stock_catalog(), sign_up("sinan"))
    first = submit_with_even(sinan)
    for name in 2..=20 {
      expect sinan.put("{first}/designs/{name}", design_of([])).status() == 201
    }

    expect refusal_in(sinan.put("{first}/designs/21", design_of([]))) == "409 conflict"
    expect refusal_in(sinan.put("{first}/designs/21", design_of([wool(1, "minaret")])))
      == "400 invalid_design panels[0]"
    expect sinan.put("{first}/designs/even", design_of(even(68, 68))).status() == 200
    expect sinan.get("{first}/designs").int_at("items.size") == 20

    second = submit(sinan)
    expect sinan.get("{second}/designs").int_at("items.size") == 0
    expect sinan.put("{second}/designs/even", design_of([])).status() == 201
    expect standing(sinan.get("{first}/designs/even")) == "passes 552650.00 0"

    expect sinan.delete(first).status() == 204
    for path in ["designs", "designs/even"] { expect sinan.get("{first}/{path}").status() == 404 }
    expect stored_rows("designs").size == 1 and sinan.get("{second}/designs/even").status() == 200
  })
}

test "a design that's refused leaves the saved one as it was" {
  with_server(() => {
    (_, sinan) = (stock_catalog(), sign_up("sinan"))
    hall = submit_with_even(sinan)
    path = "{hall}/designs/even"
    saved = sinan.get(path).body
    unsound: List<(List<Line>, Int, Text)> = [
      ([wool(1, "minaret")], 0, "no_surface"),
      ([wool(1, "qibla wall")], 0, "protected"),
      ([wool(1, "painted dome")], 0, "protected"),
      ([wool(1, "floor")], 0, "not_permitted"),
      ([slotted(61, "back wall")], 0, "over_max_count"),
      ([bass(121, "left wall")], 0, "no_room"),
      ([bass(Int.max_value(), "left wall"), wool(1, "minaret")], 0, "no_room"),
      ([wool(117, "back wall"), slotted(42, "back wall")], 1, "no_room"),
      (List.filled_by(100, at => wool(1, "{at}")), 0, "no_surface"),
    ]

    for (lines, at, problem) in unsound {
      reply = sinan.put(path, design_of(lines))
      expect refusal_in(reply) == "400 invalid_design panels[{at}]"
      expect reply.text_at("message").contains(problem)
    }

    one = design_of([bass(1, "left wall")])
    for (body, field) in [
      (one.replace("1", "0"), "panels[0].count"),
      (one.replace("1", "1.5"), "panels[0].count"),
      (design_of([bass(1, "left wall"), bass(2, "left wall")]), "panels[1]"),
      (design_of(List.filled_by(101, at => wool(1, "{at}"))), "panels"),
    ] {
      reply = sinan.put(path, body)
      expect refusal_in(reply) == "400 bad_request {field}"
    }

    expect refusal_in(sinan.put(path, `{}`)) == "400 bad_request panels"
    expect refusal_in(sinan.put("{hall}/designs/Even", one)) == "400 bad_request name"
    expect sinan.get(path).body == saved and stored_rows("designs").size == 1
  })
}

test "a design follows the catalog, and remembers how it was when saved" {
  with_server(() => {
    (ayse, sinan) = (stock_catalog(), sign_up("sinan"))
    hall = submit_with_even(sinan)
    entry = ayse.get("/catalog/bass-panel").body
    _ = ayse.put("/catalog/bass-panel", entry.replace("2600", "3000").replace("0.750", "0.7"))
    design = sinan.get("{hall}/designs/even")
    expect standing(design) == "misses 607050.00 1"
    expect design.json_at("after.misses.0")
      .starts_with(`{"attendance":"Friday","hz":125,"seconds":2.471`)
    expect design.json_at("when_saved") == even_when_saved
    expect sinan.get("{hall}/designs").json_at("items.0")
      == `{"name":"even","status":"misses","cost":607050.00,"when_saved":` + even_when_saved + "}"

    _ = ayse.put("/catalog/bass-panel", entry)
    expect standing(sinan.get("{hall}/designs/even")) == "passes 552650.00 0"
  })
}

test "a design is broken for as long as a revision or the catalog gives it a problem" {
  var stricter = examples.hall(), lifted = examples.hall()
  stricter.surfaces[6].protected = true
  stricter.surfaces[2].panels[0].max_count = 6
  lifted.surfaces[6].protected = false

  with_server(() => {
    (ayse, sinan) = (stock_catalog(), sign_up("sinan"))
    hall = submit_with_even(sinan)
    path = "{hall}/designs/even"
    _ = sinan.put("{hall}/designs/bare", design_of([]))
    sound = sinan.get(path).body

    expect sinan.put(hall, json.encode(stricter)).status() == 200
    broken = sinan.get(path)
    expect broken.text_at("status") == "broken"
    expect broken.json_at("problems")
      == `[{"field":"panels[1]","problem":"protected"},`
        + `{"field":"panels[3]","problem":"over_max_count"}]`
    expect `{"panels":` + broken.json_at("panels") + "}" == design_of(even(68, 68))
    expect broken.json_at("when_saved") == even_when_saved
    expect broken.body.count(`"after"`) == 0 and broken.body.count(`"cost"`) == 1
    expect sinan.get("{hall}/designs").json_at("items.1")
      == `{"name":"even","status":"broken","when_saved":` + even_when_saved + "}"
    for budget in [0, 600_000] {
      expect refusal_in(sinan.get("{hall}/proposal?keep=even&budget={budget}"))
        == "409 broken_design"
    }

    expect standing(sinan.get("{hall}/designs/bare")) == "misses 0.00 12"
    expect sinan.put(hall, json.encode(lifted)).status() == 200 and sinan.get(path).body == sound

    plaster = ayse.get("/catalog/plaster").body
    expect ayse.put("/catalog/plaster", plaster.replace("false", "true")).status() == 200
    expect sinan.get(path).json_at("problems").count(`"protected"`) == 4
    _ = ayse.put("/catalog/plaster", plaster)
    expect sinan.get(path).body == sound
  })
}

test "a design keeps a surface's old name, and is broken until that's back" {
  with_server(() => {
    (_, sinan) = (stock_catalog(), sign_up("sinan"))
    hall = submit(sinan)
    (path, keeping) = ("{hall}/designs/stage-1", "{hall}/proposal?budget=900000&keep=stage-1")
    _ = add_design(sinan, path, [slotted(60, "back wall")])

    expect sinan.put(hall, examples.hall_json.replace("back wall", "rear wall")).status() == 200
    design = sinan.get(path)
    expect design.text_at("status") == "broken"
      and design.text_at("panels.0.surface") == "back wall"
    expect design.json_at("problems") == `[{"field":"panels[0]","problem":"no_surface"}]`
    expect refusal_in(sinan.get(keeping)) == "409 broken_design"

    expect sinan.put(hall, examples.hall_json).status() == 200
    proposal = sinan.get(keeping)
    expect proposal.json_at("cost") == "567250.00" and proposal.json_at("after.passes") == "true"
  })
}

test "while the catalog lacks a hall's entry, its designs can only be deleted" {
  with_server(() => {
    (ayse, sinan) = (stock_catalog(), sign_up("sinan"))
    designs = "{submit_with_even(sinan)}/designs"
    _ = sinan.put("{designs}/offered", design_of([]))
    entry = ayse.get("/catalog/wool-panel").body
    expect ayse.delete("/catalog/wool-panel").status() == 204
    for reply in [
      sinan.get(designs),
      sinan.get(designs.replace("designs", "proposal?keep=even&budget=600000")),
      sinan.get("{designs}/even"),
      sinan.put("{designs}/even", design_of([])),
    ] {
      expect refusal_in(reply) == "409 not_in_catalog surfaces[2].panels[1].panel"
    }

    expect sinan.delete("{designs}/offered").status() == 204
    expect sinan.get("{designs}/offered").status() == 404
    _ = ayse.put("/catalog/wool-panel", entry)
    expect standing(sinan.get("{designs}/even")) == "passes 552650.00 0"
  })
}

test "a design is only its architect's, and outlasts a crash but not the account" {
  with_server(() => {
    (ayse, sinan, mihri) = (stock_catalog(), sign_up("sinan"), sign_up("mihri"))
    (hall, hers) = (submit_with_even(sinan), submit_with_even(mihri))
    path = "{hall}/designs/even"
    _ = ayse.put(
      "/catalog/bass-panel",
      ayse.get("/catalog/bass-panel").body.replace("2600", "2700"),
    )
    reads = [path, "{hall}/designs", "{hall}/proposal?keep=even&budget=600000"]
    before = reads.map(url => sinan.get(url).body)

    for (outsider, status) in [(mihri, 404), (ayse, 404), (anonymous(), 401)] {
      for url in reads { expect outsider.get(url).status() == status }
      expect outsider.put(path, design_of([])).status() == status
      expect outsider.delete(path).status() == status
    }

    power_loss()
    start([])
    expect reads.map(url => sinan.get(url).body) == before
    expect sinan.get(path).json_at("when_saved") == even_when_saved

    expect ayse.delete("/members/sinan").status() == 204
    wait(1m)
    expect stored_rows("designs").size == 1 and mihri.get("{hers}/designs/even").status() == 200
  })
}

test "whatever fails, an acknowledged change to a design is kept whole" {
  set_time_limit(5m)
  with_server(() => {
    (_, ann) = (stock_catalog(), sign_up("ann"))
    (hall, doomed) = (submit_with_even(ann), submit_with_even(ann))
    _ = add_design(ann, "{hall}/designs/gone", [])
    replies = simulate(() => tasks.map_index(3, i => match i {
      0 => ann.put("{hall}/designs/even", design_of(even(68, 67)))
      1 => ann.delete("{hall}/designs/gone")
      else => ann.delete(doomed)
    }))

    power_loss()
    start([])
    now = standing(ann.get("{hall}/designs/even"))
    expect now == "misses 550050.00 2"
      or (now == "passes 552650.00 0" and replies[0].end is not :status(200))

    statuses = [ann.get("{hall}/designs/gone").status(), ann.get(doomed).status()]
    for at, status in statuses {
      expect status == 404 or (status == 200 and replies[at + 1].end is not :status(204))
    }

    expect stored_rows("designs").size == 1 + statuses.count(status => status == 200)
  })
}

test "of the designs that race to be a hall's 20th, one is saved" {
  with_server(() => {
    (_, ann) = (stock_catalog(), sign_up("ann"))
    designs = "{submit(ann, niche("full"))}/designs"
    for name in 0..19 { _ = add_design(ann, "{designs}/{name}", []) }
    statuses = simulate(only: [], () => tasks.map_index(2, i => {
      ann.put("{designs}/last-{i}", design_of([])).status()
    }))

    expect statuses.sorted() == [201, 409] and stored_rows("designs").size == 20
  })
}

test "a design that races with its hall's deletion isn't left behind" {
  with_server(() => {
    (_, ann) = (stock_catalog(), sign_up("ann"))
    hall = submit_with_even(ann)
    replies = simulate(only: [], () => tasks.map_index(2, i => {
      if i == 0 { ann.delete(hall) } else { ann.put("{hall}/designs/late", design_of([])) }
    }))

    expect replies[0].status() == 204 and replies[1].status() is 201 | 404
    expect stored_rows("designs").is_empty()
  })
}
