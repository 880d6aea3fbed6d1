// These tests run the real server on a simulated network, disk and clock.
import json
import tasks
import server/access_test { Customer }
import server/request_search
import server/scenarios { Reply, TestClient, anonymous, power_loss, start, stored_rows, wait }
import server/two_worlds
import ./design { Line }
import ./examples { bass, even, slotted, wool }
import ./layout { Placement }
import ./scenes/helpers {
  add_design, design_of, even_when_saved, join, log_in, niche, refusal_in, sign_up, standing,
  stock_catalog, submit, submit_with_even, taxed_at, tile, totals_in, try_to_save,
}
import ./shapes { Cuboid, Cylinder, Dome, Shape }
import ./units { Money }

pub fn with_server(scenario: fn()) {
  scenarios.run(main, settings: ["ADMIN_NAME=ayse", "ADMIN_PASSWORD=ayse password"], scenario)
}

// The access test below notes that it couldn't try some `shape`. When it changes a hall's shape it
// keeps just one surface, which can't cover any hall. So this test tries each shape in its place.
test "a hall of any shape is only its architect's" with scenarios {
  shapes: List<Shape> = [
    :box(Cuboid { length: 4, width: 3, height: 2 }),
    :cylinder(Cylinder { radius: 2, height: 3 }),
    :cylinder(Cylinder { radius: 2, height: 3, half: true }),
    :dome(Dome { radius: 2, rise: 1 }),
    :dome(Dome { radius: 2, rise: 1, half: true }),
  ]

  with_server(() => {
    (ayse, ann, bo) = (stock_catalog(), sign_up("ann"), sign_up("bo"))
    for shape in shapes {
      body = json.encode(examples.plastered("first", shape))
      revised = json.encode(examples.plastered("second", shape))
      hall = submit(ann, body)
      expect anonymous().post("/halls", body).status() == 401
      for (outsider, status) in [(bo, 404), (ayse, 404), (anonymous(), 401)] {
        expect outsider.put(hall, revised).status() == status
        expect outsider.delete(hall).status() == status
        for path in [hall, "{hall}/estimate", "{hall}/proposal?budget=0"] {
          expect outsider.get(path).status() == status
        }
      }

      expect ann.get(hall).body == body
      expect ann.put(hall, revised).status() == 200 and ann.get(hall).body == revised
    }

    expect ann.get("/halls").int_at("items.size") == shapes.size
    expect bo.get("/halls").int_at("items.size") == 0
    expect ayse.get("/halls").int_at("items.size") == 0
  })
}

test "nobody else can tell that Ann has a hall or a design" with scenarios {
  set_time_limit(5m)
  two_worlds.run(with_server, worlds => {
    (_, ann, bo) = (stock_catalog(), sign_up("ann"), sign_up("bo"))
    _ = worlds.secretly(owner: ann, outsiders: [bo, anonymous()], () => {
      submitted = ann.post("/halls", niche("ann"))
      _ = add_design(ann, "/halls/{submitted.text_at("id")}/designs/ann", [])
      submitted
    })

    hall = submit(bo, niche("bo"))
    _ = bo.put(hall, niche("bo"))
    _ = bo.put("{hall}/designs/ann", design_of([]))
  })
}

// The next two tests find each route by themselves. If one can't make a request work, send that
// route one here.
fn set_up_customer(name: Str) -> Customer {
  (owner, spare, ayse) = (sign_up(name), log_in(name), stock_catalog())
  _ = join("{name}-waiting")  // so that there's someone left to admit
  _ = ayse.delete("/acousticians/{name}-waiting")
  for body in [taxed_at("20").replace("Yeni Mahalle", name).replace("Friday", name), niche(name)] {
    hall = submit(owner, body)
    _ = owner.put(hall, body)
    _ = owner.get("{hall}/proposal?budget=5000")
    lines: List<Line> = if body == niche(name) { [] } else { [wool(1, "back wall")] }
    _ = owner.put("{hall}/designs/{name}", design_of(lines))
    _ = owner.get("{hall}/proposal?budget=5000&keep={name}")
  }

  Customer {
    people: [owner],
    staff: [ayse],
    staff_only: ["/acousticians/*", "/architects/*", "/members/*"],
    refused: [(owner, "PUT DELETE /catalog/*")],
    leavers: [(spare, spare.new_request("POST", "/logout", ""))],
  }
}

test "each route keeps customers apart" with scenarios {
  set_time_limit(5m)
  access_test.run(with_server, set_up_customer, [:shared("/catalog/*")])
}

test "no sequence of requests breaks a rule" (seed: request_search.Seed) with scenarios {
  set_time_limit(5m)
  request_search.run(with_server, seed, set_up_customer)
}

type Member = ann | bo
type DesignName = first | second
type Pick = Int where 0 <= it <= 3

// A Pick chooses among all the halls that were ever submitted, including others' and deleted ones.
type Action =
  | submit(Member)
  | revise(Member, Pick)
  | delete(Member, Pick)
  | save_design(Member, Pick, DesignName)
  | delete_design(Member, Pick, DesignName)
  | leave_and_rejoin(Member)
  | remove_and_rejoin(Member)
  | admit(Member)
  | set_acoustician(Member, Bool)
  | set_protected(Member, Bool)
  | lose_power

type Actions = List<Action> where it.size <= 12

// A deleted hall has no owner.
data ModelHall { path: Text, owner: Member?, name: Text, has_design: [Bool; 2] = [false, false] }

type Model {
  clients: List<TestClient>,
  halls: List<ModelHall> = [],
  is_admitted: [Bool; 2] = [false, false],
  is_acoustician: [Bool; 2] = [false, false],
  is_plaster_protected: Bool = false,
}

// Takes the action on both the server and the model. `name` is new each time.
fn Model.act(edit self, ayse: TestClient, action: Action, name: Str) {
  match action {
    :submit(member) => {
      reply = @clients[Int(member)].post("/halls", niche(name))
      expect reply.status() == if @is_admitted[Int(member)] { 201 } else { 403 }
      if reply.status() == 201 {
        @halls.push(ModelHall { path: "/halls/{reply.text_at("id")}", owner: member, name })
      }
    }
    :revise(member, pick) => {
      at = pick % @halls.size
      status = @clients[Int(member)].put(@halls[at].path, niche(name)).status()
      expect status == if @halls[at].owner == member { 200 } else { 404 }
      if status == 200 { @halls[at].name = name }
    }
    :delete(member, pick) => {
      at = pick % @halls.size
      status = @clients[Int(member)].delete(@halls[at].path).status()
      expect status == if @halls[at].owner == member { 204 } else { 404 }
      if status == 204 { @halls[at].owner = none }
    }
    :save_design(member, pick, design) => {
      edit hall = @halls[pick % @halls.size]
      reply = @clients[Int(member)].put("{hall.path}/designs/{design}", design_of([]))
      expect reply.status() == match (hall.owner == member, hall.has_design[Int(design)]) {
        (false, _) => 404
        (true, false) => 201
        (true, true) => 200
      }

      if hall.owner == member { hall.has_design[Int(design)] = true }
    }
    :delete_design(member, pick, design) => {
      edit hall = @halls[pick % @halls.size]
      status = @clients[Int(member)].delete("{hall.path}/designs/{design}").status()
      expect status == if hall.owner == member and hall.has_design[Int(design)] { 204 } else { 404 }
      if status == 204 { hall.has_design[Int(design)] = false }
    }
    :leave_and_rejoin(member) | :remove_and_rejoin(member) => {
      if action is :leave_and_rejoin(_) {
        expect @clients[Int(member)].delete("/me").status() == 204
      } else {
        expect ayse.delete("/members/{member.name}").status() == 204
      }

      @clients[Int(member)] = join(member.name)
      @is_admitted[Int(member)] = false
      @is_acoustician[Int(member)] = false
      for edit hall in @halls {
        if hall.owner == member { hall.owner = none }
      }
    }
    :admit(member) => {
      expect ayse.put("/architects/{member.name}", "").status() == 204
      @is_admitted[Int(member)] = true
    }
    :set_acoustician(member, is_appointed) => {
      method = if is_appointed { "PUT" } else { "DELETE" }
      expect ayse.call(method, "/acousticians/{member.name}", "").status() == 204
      @is_acoustician[Int(member)] = is_appointed
      if is_appointed { @is_admitted[Int(member)] = true }
    }
    :set_protected(member, is_protected) => {
      entry = tile.replace("true", "{is_protected}")
      status = @clients[Int(member)].put("/catalog/plaster", entry).status()
      expect status == if @is_acoustician[Int(member)] { 200 } else { 403 }
      if status == 200 { @is_plaster_protected = is_protected }
    }
    :lose_power => {
      power_loss()
      start([])
    }
  }
}

fn Model.expect_to_match(self, ayse: TestClient, member: Member) {
  status = match (@is_acoustician[Int(member)], @is_admitted[Int(member)]) {
    (true, _) => "acoustician"
    (false, true) => "architect"
    (false, false) => "waiting"
  }

  item = json.object().put("name", member.name).put("status", status).finish()
  expect ayse.get("/members").body.contains(item)

  client = @clients[Int(member)]
  own = @halls.filter(hall => hall.owner == member)
  listed = client.get("/halls")
  expect listed.int_at("items.size") == own.size
  for at, hall in own { expect listed.text_at("items.{at}.name") == hall.name }

  for hall in @halls {
    (estimate, designs) = (client.get("{hall.path}/estimate"), client.get("{hall.path}/designs"))
    if hall.owner == member {
      expect estimate.text_at("surfaces.2.name") == hall.name
      expect estimate.json_at("surfaces.2.protected") == "{@is_plaster_protected}"

      names = DesignName.all.filter(design => hall.has_design[Int(design)])
      expect designs.int_at("items.size") == names.size
      for at, design in names { expect designs.text_at("items.{at}.name") == design.name }
    } else {
      expect estimate.status() == 404 and designs.status() == 404
    }
  }
}

test "the server agrees with a plain list of halls and roles" (actions: Actions) with scenarios {
  set_time_limit(5m)
  with_server(() => {
    ayse = stock_catalog()
    var model = Model { clients: Member.all.map(member => join(member.name)) }
    for step, action in [Action.admit(:ann), :admit(:bo), :submit(:ann)] + actions + [:lose_power] {
      model.act(ayse, action, "hall {step}")
      for member in Member.all { model.expect_to_match(ayse, member) }
    }
  })
}

test "an architect saves a design, reads it and replaces it" with scenarios {
  with_server(() => {
    (_, sinan) = (stock_catalog(), sign_up("sinan"))
    path = "{submit(sinan)}/designs/even"
    expect sinan.get(path).status() == 404

    saved = sinan.put(path, design_of(even(68, 68)))
    expect saved.status() == 201 and standing(saved) == "passes 552650.00 0"
    expect saved.text_at("name") == "even" and saved.json_at("problems") == "[]"
    expect saved.json_at("after.cases.2.seconds") == "[2.399,2.000,1.598,1.382,1.294,1.136]"
    expect saved.json_at("panels.3")
      == `{"surface":"back wall","panel":"slotted-wood","count":7,"area":10.0800,"cost":29400.00}`
    expect sinan.get(path).body == saved.body

    replaced = sinan.put(path, design_of(even(68, 67)))
    expect replaced.status() == 200 and standing(replaced) == "misses 550050.00 2"
    expect replaced.json_at("when_saved") == `{"cost":550050.00,"status":"misses"}`
    for at, miss in [`"hz":125,"seconds":2.406`, `"hz":250,"seconds":2.003`] {
      expect replaced.json_at("after.misses.{at}").starts_with(`{"attendance":"Friday",` + miss)
    }

    expect sinan.get(path).body == replaced.body
    expect sinan.put(path, design_of(even(68, 68))).body == saved.body
  })
}

test "a design may have a proposal's lines as they are, or no lines" with scenarios {
  with_server(() => {
    (_, sinan) = (stock_catalog(), sign_up("sinan"))
    hall = submit(sinan)
    lines = sinan.get("{hall}/proposal?budget=600000").json_at("panels")
    body = `{"panels":` + lines + "}"
    offered = sinan.put("{hall}/designs/offered", body)
    expect offered.status() == 201 and standing(offered) == "passes 552650.00 0"
    expect offered.json_at("panels") == lines

    untrue =
      body.replace(`"area":10.0800,"cost":29400.00`, `"area":null,"cost":-0.001,"kept":"all"`)
    expect untrue != body and sinan.put("{hall}/designs/offered", untrue).body == offered.body

    bare = sinan.put("{hall}/designs/bare", design_of([]))
    expect bare.status() == 201 and standing(bare) == "misses 0.00 12"
  })
}

test "a hall's designs are listed by name, in pages" with scenarios {
  with_server(() => {
    (_, sinan) = (stock_catalog(), sign_up("sinan"))
    designs = "{submit_with_even(sinan)}/designs"
    for name in ["offered", "bare"] { _ = sinan.put("{designs}/{name}", design_of([])) }

    first = sinan.get("{designs}?limit=2")
    expect first.int_at("items.size") == 2 and first.text_at("items.0.name") == "bare"
    expect first.json_at("items.1")
      == `{"name":"even","status":"passes","cost":552650.00,"when_saved":` + even_when_saved + "}"

    second = sinan.get("{designs}?limit=2&from={first.text_at("next")}")
    expect second.int_at("items.size") == 1 and second.text_at("items.0.name") == "offered"
    expect second.json_at("next") == "null"

    // A cursor doesn't lead out of the hall in the path.
    other = sinan.get("{submit(sinan)}/designs?from={first.text_at("next")}")
    expect other.int_at("items.size") == 0
  })
}

test "a design that just fills its wall is saved, and deleted once" with scenarios {
  with_server(() => {
    (_, sinan) = (stock_catalog(), sign_up("sinan"))
    path = "{submit(sinan)}/designs/full"
    full = design_of([wool(116, "back wall"), slotted(42, "back wall")])
    expect sinan.put(path, full).status() == 201
    expect sinan.delete(path).status() == 204
    expect sinan.delete(path).status() == 404 and sinan.get(path).status() == 404
  })
}

test "each hall has its own designs, up to 20, which go when it does" with scenarios {
  with_server(() => {
    (_, sinan) = (stock_catalog(), sign_up("sinan"))
    first = submit_with_even(sinan)
    for name in 2..=20 {
      expect sinan.put("{first}/designs/{name}", design_of([])).status() == 201
    }

    expect refusal_in(sinan.put("{first}/designs/21", design_of([]))) == "409 conflict"
    expect refusal_in(sinan.put("{first}/designs/21", design_of([wool(1, "minaret")])))
      == "400 invalid_design panels[0]"
    expect sinan.put("{first}/designs/even", design_of(even(68, 68))).status() == 200
    expect sinan.get("{first}/designs").int_at("items.size") == 20

    second = submit(sinan)
    expect sinan.get("{second}/designs").int_at("items.size") == 0
    expect sinan.put("{second}/designs/even", design_of([])).status() == 201
    expect standing(sinan.get("{first}/designs/even")) == "passes 552650.00 0"

    expect sinan.delete(first).status() == 204
    for path in ["designs", "designs/even"] { expect sinan.get("{first}/{path}").status() == 404 }
    expect stored_rows("designs").size == 1 and sinan.get("{second}/designs/even").status() == 200
  })
}

test "while the catalog lacks a hall's entry, its designs can only be deleted" with scenarios {
  with_server(() => {
    (ayse, sinan) = (stock_catalog(), sign_up("sinan"))
    designs = "{submit_with_even(sinan)}/designs"
    _ = sinan.put("{designs}/offered", design_of([]))
    entry = ayse.get("/catalog/wool-panel").body
    expect ayse.delete("/catalog/wool-panel").status() == 204
    for reply in [
      sinan.get(designs),
      sinan.get(designs.replace("designs", "proposal?keep=even&budget=600000")),
      sinan.get("{designs}/even"),
      sinan.put("{designs}/even", design_of([])),
    ] {
      expect refusal_in(reply) == "409 not_in_catalog surfaces[2].panels[1].panel"
    }

    expect sinan.delete("{designs}/offered").status() == 204
    expect sinan.get("{designs}/offered").status() == 404
    _ = ayse.put("/catalog/wool-panel", entry)
    expect standing(sinan.get("{designs}/even")) == "passes 552650.00 0"
  })
}

test "a design that's refused leaves the saved one as it was" with scenarios {
  with_server(() => {
    (_, sinan) = (stock_catalog(), sign_up("sinan"))
    hall = submit_with_even(sinan)
    path = "{hall}/designs/even"
    saved = sinan.get(path).body
    unsound: List<(List<Line>, Int, Text)> = [
      ([wool(1, "minaret")], 0, "no_surface"),
      ([wool(1, "qibla wall")], 0, "protected"),
      ([wool(1, "painted dome")], 0, "protected"),
      ([wool(1, "floor")], 0, "not_permitted"),
      ([slotted(61, "back wall")], 0, "over_max_count"),
      ([bass(121, "left wall")], 0, "no_room"),
      ([bass(Int.max_value(), "left wall"), wool(1, "minaret")], 0, "no_room"),
      ([wool(117, "back wall"), slotted(42, "back wall")], 1, "no_room"),
      (List.filled_by(100, at => wool(1, "{at}")), 0, "no_surface"),
    ]

    for (lines, at, problem) in unsound {
      reply = sinan.put(path, design_of(lines))
      expect refusal_in(reply) == "400 invalid_design panels[{at}]"
      expect reply.text_at("message").contains(problem)
    }

    one = design_of([bass(1, "left wall")])
    for (body, field) in [
      (one.replace("1", "0"), "panels[0].count"),
      (one.replace("1", "1.5"), "panels[0].count"),
      (design_of([bass(1, "left wall"), bass(2, "left wall")]), "panels[1]"),
      (design_of(List.filled_by(101, at => wool(1, "{at}"))), "panels"),
    ] {
      reply = sinan.put(path, body)
      expect refusal_in(reply) == "400 bad_request {field}"
    }

    expect refusal_in(sinan.put(path, `{}`)) == "400 bad_request panels"
    expect refusal_in(sinan.put("{hall}/designs/Even", one)) == "400 bad_request name"
    expect sinan.get(path).body == saved and stored_rows("designs").size == 1
  })
}

test "a design follows the catalog, and remembers how it was when saved" with scenarios {
  with_server(() => {
    (ayse, sinan) = (stock_catalog(), sign_up("sinan"))
    hall = submit_with_even(sinan)
    entry = ayse.get("/catalog/bass-panel").body
    _ = ayse.put("/catalog/bass-panel", entry.replace("2600", "3000").replace("0.750", "0.7"))
    design = sinan.get("{hall}/designs/even")
    expect standing(design) == "misses 607050.00 1"
    expect design.json_at("after.misses.0")
      .starts_with(`{"attendance":"Friday","hz":125,"seconds":2.471`)
    expect design.json_at("when_saved") == even_when_saved
    expect sinan.get("{hall}/designs").json_at("items.0")
      == `{"name":"even","status":"misses","cost":607050.00,"when_saved":` + even_when_saved + "}"

    _ = ayse.put("/catalog/bass-panel", entry)
    expect standing(sinan.get("{hall}/designs/even")) == "passes 552650.00 0"
  })
}

test "a design is broken for as long as a revision or the catalog gives it a problem"
    with scenarios {
  var stricter = examples.hall(), lifted = examples.hall()
  stricter.surfaces[6].protected = true
  stricter.surfaces[2].panels[0].max_count = 6
  lifted.surfaces[6].protected = false

  with_server(() => {
    (ayse, sinan) = (stock_catalog(), sign_up("sinan"))
    hall = submit_with_even(sinan)
    path = "{hall}/designs/even"
    _ = sinan.put("{hall}/designs/bare", design_of([]))
    sound = sinan.get(path).body

    expect sinan.put(hall, json.encode(stricter)).status() == 200
    broken = sinan.get(path)
    expect broken.text_at("status") == "broken"
    expect broken.json_at("problems")
      == `[{"field":"panels[1]","problem":"protected"},`
        + `{"field":"panels[3]","problem":"over_max_count"}]`
    expect `{"panels":` + broken.json_at("panels") + "}" == design_of(even(68, 68))
    expect broken.json_at("when_saved") == even_when_saved
    expect broken.body.count(`"after"`) == 0 and broken.body.count(`"cost"`) == 1
    expect sinan.get("{hall}/designs").json_at("items.1")
      == `{"name":"even","status":"broken","when_saved":` + even_when_saved + "}"
    for budget in [0, 600_000] {
      expect refusal_in(sinan.get("{hall}/proposal?keep=even&budget={budget}"))
        == "409 broken_design"
    }

    expect standing(sinan.get("{hall}/designs/bare")) == "misses 0.00 12"
    expect sinan.put(hall, json.encode(lifted)).status() == 200 and sinan.get(path).body == sound

    plaster = ayse.get("/catalog/plaster").body
    expect ayse.put("/catalog/plaster", plaster.replace("false", "true")).status() == 200
    expect sinan.get(path).json_at("problems").count(`"protected"`) == 4
    _ = ayse.put("/catalog/plaster", plaster)
    expect sinan.get(path).body == sound
  })
}

test "a design is only its architect's, and outlasts a crash but not the account" with scenarios {
  with_server(() => {
    (ayse, sinan, mihri) = (stock_catalog(), sign_up("sinan"), sign_up("mihri"))
    (hall, hers) = (submit_with_even(sinan), submit_with_even(mihri))
    path = "{hall}/designs/even"
    _ = ayse.put(
      "/catalog/bass-panel",
      ayse.get("/catalog/bass-panel").body.replace("2600", "2700"),
    )
    reads = [path, "{hall}/designs", "{hall}/proposal?keep=even&budget=600000"]
    before = reads.map(url => sinan.get(url).body)

    for (outsider, status) in [(mihri, 404), (ayse, 404), (anonymous(), 401)] {
      for url in reads { expect outsider.get(url).status() == status }
      expect outsider.put(path, design_of([])).status() == status
      expect outsider.delete(path).status() == status
    }

    power_loss()
    start([])
    expect reads.map(url => sinan.get(url).body) == before
    expect sinan.get(path).json_at("when_saved") == even_when_saved

    expect ayse.delete("/members/sinan").status() == 204
    wait(1m)
    expect stored_rows("designs").size == 1 and mihri.get("{hers}/designs/even").status() == 200
  })
}

test "whatever fails, an acknowledged change to a design is kept whole" with scenarios {
  set_time_limit(5m)
  with_server(() => {
    (_, ann) = (stock_catalog(), sign_up("ann"))
    (hall, doomed) = (submit_with_even(ann), submit_with_even(ann))
    _ = add_design(ann, "{hall}/designs/gone", [])
    replies = simulate(() => tasks.map_index(3, i => match i {
      0 => ann.put("{hall}/designs/even", design_of(even(68, 67)))
      1 => ann.delete("{hall}/designs/gone")
      else => ann.delete(doomed)
    }))

    power_loss()
    start([])
    now = standing(ann.get("{hall}/designs/even"))
    expect now == "misses 550050.00 2"
      or (now == "passes 552650.00 0" and replies[0].end is not :status(200))

    statuses = [ann.get("{hall}/designs/gone").status(), ann.get(doomed).status()]
    for at, status in statuses {
      expect status == 404 or (status == 200 and replies[at + 1].end is not :status(204))
    }

    expect stored_rows("designs").size == 1 + statuses.count(status => status == 200)
  })
}

test "of the designs that race to be a hall's 20th, one is saved" with scenarios {
  with_server(() => {
    (_, ann) = (stock_catalog(), sign_up("ann"))
    designs = "{submit(ann, niche("full"))}/designs"
    for name in 0..19 { _ = add_design(ann, "{designs}/{name}", []) }
    statuses = simulate(only: [], () => tasks.map_index(2, i => {
      ann.put("{designs}/last-{i}", design_of([])).status()
    }))

    expect statuses.sorted() == [201, 409] and stored_rows("designs").size == 20
  })
}

test "a design that races with its hall's deletion isn't left behind" with scenarios {
  with_server(() => {
    (_, ann) = (stock_catalog(), sign_up("ann"))
    hall = submit_with_even(ann)
    replies = simulate(only: [], () => tasks.map_index(2, i => {
      if i == 0 { ann.delete(hall) } else { ann.put("{hall}/designs/late", design_of([])) }
    }))

    expect replies[0].status() == 204 and replies[1].status() is 201 | 404
    expect stored_rows("designs").is_empty()
  })
}

test "a revision adds, changes or removes a hall's tax rate, and leaves its estimate alone"
    with scenarios {
  with_server(() => {
    (_, sinan) = (stock_catalog(), sign_up("sinan"))
    hall = submit(sinan)
    (untaxed, estimate) = (sinan.get(hall).body, sinan.get("{hall}/estimate").body)
    expect not untaxed.contains("tax")

    for removal in [examples.hall_json, taxed_at("null")] {
      for (sent, shown) in [("20", "20.00"), ("0", "0.00"), ("100", "100.00"), ("8.25", "8.25")] {
        expect sinan.put(hall, taxed_at(sent)).status() == 200
        expect sinan.get(hall).json_at("tax_percent") == shown
        expect sinan.get("{hall}/estimate").body == estimate
      }

      expect sinan.put(hall, removal).status() == 200 and sinan.get(hall).body == untaxed
    }
  })
}

test "a tax rate is from 0 to 100 with at most two places, or nothing is saved" with scenarios {
  with_server(() => {
    (_, sinan) = (stock_catalog(), sign_up("sinan"))
    hall = submit(sinan, taxed_at("10"))
    for percent in ["-1", "-0.01", "100.01", "8.255", "1e30", `"twenty"`, "true"] {
      for reply in try_to_save(sinan, hall, taxed_at(percent)) {
        expect refusal_in(reply) == "400 bad_request tax_percent"
      }
    }

    expect stored_rows("halls").size == 1 and sinan.get(hall).json_at("tax_percent") == "10.00"
  })
}

fn tax_and_cost(reply: Reply) -> Text { "{reply.json_at("tax")} {reply.json_at("cost")}" }

const taxed_even_when_saved = `{"cost":663180.00,"status":"passes"}`

test "a design is read at the current rate, and remembers the tax from when it was saved"
    with scenarios {
  with_server(() => {
    (_, sinan) = (stock_catalog(), sign_up("sinan"))
    hall = submit_with_even(sinan)
    path = "{hall}/designs/even"
    untaxed = sinan.get(path)
    expect standing(untaxed) == "passes 552650.00 0" and not untaxed.body.contains("tax")

    expect sinan.put(hall, taxed_at("20")).status() == 200
    taxed = sinan.get(path)
    expect taxed.text_at("status") == "passes" and tax_and_cost(taxed) == "110530.00 663180.00"
    for at, cost in [176_800, 176_800, 169_650, 29_400] {
      expect taxed.json_at("panels.{at}.cost") == "{cost}.00"
    }

    expect taxed.json_at("after") == untaxed.json_at("after")
    expect taxed.json_at("when_saved") == even_when_saved
    expect sinan.get("{hall}/designs").json_at("items.0")
      == `{"name":"even","status":"passes","cost":663180.00,"when_saved":` + even_when_saved + "}"

    again = sinan.put(path, design_of(even(68, 68)))
    expect again.status() == 200 and again.json_at("when_saved") == taxed_even_when_saved

    expect sinan.put(hall, examples.hall_json).status() == 200
    expect sinan.get(path).body == untaxed.body.replace(even_when_saved, taxed_even_when_saved)
  })
}

test "a design's tax is rounded once, and is shown even if it's 0" with scenarios {
  cases: List<(Text, List<Line>, Text)> = [
    ("20", [], "0.00 0.00"),
    ("8.25", [wool(1, "back wall")], "119.63 1569.63"),
    ("100", even(68, 68), "552650.00 1105300.00"),
    ("0", even(68, 68), "0.00 552650.00"),
  ]

  with_server(() => {
    (ayse, sinan) = (stock_catalog(), sign_up("sinan"))
    hall = submit(sinan)
    for (percent, lines, expected) in cases {
      _ = sinan.put(hall, taxed_at(percent))
      expect tax_and_cost(sinan.put("{hall}/designs/one", design_of(lines))) == expected
    }

    _ = sinan.put(hall, taxed_at("10"))
    entry = ayse.get("/catalog/bass-panel").body
    _ = ayse.put("/catalog/bass-panel", entry.replace("2600.00", "2600.05"))
    pair = design_of([bass(1, "left wall"), bass(1, "right wall")])
    expect tax_and_cost(sinan.put("{hall}/designs/pair", pair)) == "520.01 5720.11"
  })
}

test "a broken design has no tax, and a hall's rate outlasts a crash" with scenarios {
  with_server(() => {
    (_, sinan) = (stock_catalog(), sign_up("sinan"))
    hall = submit_with_even(sinan)
    var revised = examples.hall()
    revised.tax_percent = 20
    revised.surfaces[6].protected = true
    expect sinan.put(hall, json.encode(revised)).status() == 200
    broken = sinan.get("{hall}/designs/even")
    expect broken.text_at("status") == "broken" and not broken.body.contains("tax")
    expect broken.json_at("when_saved") == even_when_saved and broken.body.count(`"cost"`) == 1

    revised.surfaces[6].protected = false
    expect sinan.put(hall, json.encode(revised)).status() == 200
    power_loss()
    start([])
    expect sinan.get(hall).json_at("tax_percent") == "20.00"
    expect tax_and_cost(sinan.get("{hall}/designs/even")) == "110530.00 663180.00"
  })
}

test "a proposal's cost includes the tax on all of its panels, at its own hall's rate"
    with scenarios {
  with_server(() => {
    (_, sinan) = (stock_catalog(), sign_up("sinan"))
    hall = submit(sinan)
    _ = sinan.put(hall, taxed_at("20"))
    whole = sinan.get("{hall}/proposal?budget=900000")
    expect whole.json_at("after.passes") == "true" and whole.json_at("is_best") == "true"
    expect totals_in(whole) == [7, 117, 136] and tax_and_cost(whole) == "110530.00 663180.00"

    stage = sinan.put("{hall}/designs/stage-1", design_of([slotted(60, "back wall")]))
    expect stage.status() == 201 and stage.text_at("status") == "misses"
    expect tax_and_cost(stage) == "50400.00 302400.00"
    staged = sinan.get("{hall}/proposal?budget=900000&keep=stage-1")
    expect staged.json_at("after.passes") == "true"
    expect tax_and_cost(staged) == "113450.00 680700.00"
    for (proposal, net) in [(whole, 552_650), (staged, 567_250)] {
      lines = json.decode<List<Placement>>(proposal.json_at("panels"))
      expect lines.sum(line => line.cost) == Money(net)
    }

    untaxed = sinan.get("{submit(sinan)}/proposal?budget=900000")
    expect untaxed.json_at("cost") == "552650.00" and not untaxed.body.contains("tax")

    _ = sinan.put(hall, taxed_at("0"))
    expect tax_and_cost(sinan.get("{hall}/proposal?budget=900000")) == "0.00 552650.00"
  })
}

test "a budget has to cover the tax, on a kept design too" with scenarios {
  with_server(() => {
    (_, sinan) = (stock_catalog(), sign_up("sinan"))
    hall = submit_with_even(sinan)
    _ = sinan.put(hall, taxed_at("20"))
    for keep in ["", "&keep=even"] {
      exact = sinan.get("{hall}/proposal?budget=663180{keep}")
      expect exact.json_at("after.passes") == "true" and exact.json_at("cost") == "663180.00"
    }

    too_little: List<Money> = [0, 552_650, 600_000, 663_179.99]
    for budget in too_little {
      path = "{hall}/proposal?budget={budget}"
      short = sinan.get(path)
      expect short.json_at("after.passes") == "false" and short.json_at("is_best") == "true"
      expect json.decode<Money>(short.json_at("cost")) <= budget
      expect refusal_in(sinan.get("{path}&keep=even")) == "409 over_budget"
    }
  })
}

test "a proposal or a design that races with a new rate uses one rate throughout" with scenarios {
  with_server(() => {
    (_, ann) = (stock_catalog(), sign_up("ann"))
    hall = submit(ann)
    path = "{hall}/proposal?budget=10000"
    before = ann.get(path).body
    replies = simulate(only: [], () => tasks.map_index(3, i => match i {
      0 => ann.put(hall, taxed_at("20"))
      1 => ann.get(path)
      else => ann.put("{hall}/designs/even", design_of(even(68, 68)))
    }))

    after = ann.get(path).body
    expect before != after and (replies[1].body == before or replies[1].body == after)

    cost = if replies[2].body.contains("tax") { "663180.00" } else { "552650.00" }
    expect replies[2].json_at("cost") == cost and replies[2].json_at("when_saved.cost") == cost
  })
}
