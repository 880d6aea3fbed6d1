// These tests run the real server on a simulated network, disk and clock.
import json
import tasks
import server/access_test { Customer }
import server/request_search
import server/scenarios { Reply, TestClient, anonymous, power_loss, start, stored_rows }
import server/two_worlds
import ./design { Line }
import ./examples { bass, even, slotted, wool }
import ./layout { Placement }
import ./scenes/helpers {
  add_design, design_of, even_when_saved, join, log_in, niche, refusal_in, sign_up, standing,
  stock_catalog, submit, submit_with_even, taxed_at, tile, totals_in, try_to_save,
}
import ./shapes { Cuboid, Cylinder, Dome, Shape }
import ./units { Money }

pub fn with_server(scenario: fn()) {
  scenarios.run(main, settings: ["ADMIN_NAME=ayse", "ADMIN_PASSWORD=ayse password"], scenario)
}

// The access test below notes that it couldn't try some `shape`. When it changes a hall's shape it
// keeps just one surface, which can't cover any hall. So this test tries each shape in its place.
test "a hall of any shape is only its architect's" with scenarios {
  shapes: List<Shape> = [
    :box(Cuboid { length: 4, width: 3, height: 2 }),
    :cylinder(Cylinder { radius: 2, height: 3 }),
    :cylinder(Cylinder { radius: 2, height: 3, half: true }),
    :dome(Dome { radius: 2, rise: 1 }),
    :dome(Dome { radius: 2, rise: 1, half: true }),
  ]

  with_server(() => {
    (ayse, ann, bo) = (stock_catalog(), sign_up("ann"), sign_up("bo"))
    for shape in shapes {
      body = json.encode(examples.plastered("first", shape))
      revised = json.encode(examples.plastered("second", shape))
      hall = submit(ann, body)
      expect anonymous().post("/halls", body).status() == 401
      for (outsider, status) in [(bo, 404), (ayse, 404), (anonymous(), 401)] {
        expect outsider.put(hall, revised).status() == status
        expect outsider.delete(hall).status() == status
        for path in [hall, "{hall}/estimate", "{hall}/proposal?budget=0"] {
          expect outsider.get(path).status() == status
        }
      }

      expect ann.get(hall).body == body
      expect ann.put(hall, revised).status() == 200 and ann.get(hall).body == revised
    }

    expect ann.get("/halls").int_at("items.size") == shapes.size
    expect bo.get("/halls").int_at("items.size") == 0
    expect ayse.get("/halls").int_at("items.size") == 0
  })
}

test "nobody else can tell that Ann has a hall or a design" with scenarios {
  set_time_limit(5m)
  two_worlds.run(with_server, worlds => {
    (_, ann, bo) = (stock_catalog(), sign_up("ann"), sign_up("bo"))
    _ = worlds.secretly(owner: ann, outsiders: [bo, anonymous()], () => {
      submitted = ann.post("/halls", niche("ann"))
      _ = add_design(ann, "/halls/{submitted.text_at("id")}/designs/ann", [])
      submitted
    })

    hall = submit(bo, niche("bo"))
    _ = bo.put(hall, niche("bo"))
    _ = bo.put("{hall}/designs/ann", design_of([]))
  })
}

// The next two tests find each route by themselves. If one can't make a request work, send that
// route one here.
fn set_up_customer(name: Str) -> Customer {
  (owner, spare, ayse) = (sign_up(name), log_in(name), stock_catalog())
  _ = join("{name}-waiting")  // so that there's someone left to admit
  _ = ayse.delete("/acousticians/{name}-waiting")
  for body in [taxed_at("20").replace("Yeni Mahalle", name).replace("Friday", name), niche(name)] {
    hall = submit(owner, body)
    _ = owner.put(hall, body)
    _ = owner.get("{hall}/proposal?budget=5000")
    lines: List<Line> = if body == niche(name) { [] } else { [wool(1, "back wall")] }
    _ = owner.put("{hall}/designs/{name}", design_of(lines))
    _ = owner.get("{hall}/proposal?budget=5000&keep={name}")
  }

  Customer {
    people: [owner],
    staff: [ayse],
    staff_only: ["/acousticians/*", "/architects/*", "/members/*"],
    refused: [(owner, "PUT DELETE /catalog/*")],
    leavers: [(spare, spare.new_request("POST", "/logout", ""))],
  }
}

test "each route keeps customers apart" with scenarios {
  set_time_limit(5m)
  access_test.run(with_server, set_up_customer, [:shared("/catalog/*")])
}

test "no sequence of requests breaks a rule" (seed: request_search.Seed) with scenarios {
  set_time_limit(5m)
  request_search.run(with_server, seed, set_up_customer)
}

type Member = ann | bo
type DesignName = first | second
type Pick = Int where 0 <= it <= 3

// A Pick chooses among all the halls that were ever submitted, including others' and deleted ones.
type Action =
  | submit(Member)
  | revise(Member, Pick)
  | delete(Member, Pick)
  | save_design(Member, Pick, DesignName)
  | delete_design(Member, Pick, DesignName)
  | leave_and_rejoin(Member)
  | remove_and_rejoin(Member)
  | admit(Member)
  | set_acoustician(Member, Bool)
  | set_protected(Member, Bool)
  | lose_power

type Actions = List<Action> where it.size <= 12

// A deleted hall has no owner.
data ModelHall { path: Text, owner: Member?, name: Text, has_design: [Bool; 2] = [false, false] }

type Model {
  clients: List<TestClient>,
  halls: List<ModelHall> = [],
  is_admitted: [Bool; 2] = [false, false],
  is_acoustician: [Bool; 2] = [false, false],
  is_plaster_protected: Bool = false,
}

// Takes the action on both the server and the model. `name` is new each time.
fn Model.act(edit self, ayse: TestClient, action: Action, name: Str) {
  match action {
    :submit(member) => {
      reply = @clients[Int(member)].post("/halls", niche(name))
      expect reply.status() == if @is_admitted[Int(member)] { 201 } else { 403 }
      if reply.status() == 201 {
        @halls.push(ModelHall { path: "/halls/{reply.text_at("id")}", owner: member, name })
      }
    }
    :revise(member, pick) => {
      at = pick % @halls.size
      status = @clients[Int(member)].put(@halls[at].path, niche(name)).status()
      expect status == if @halls[at].owner == member { 200 } else { 404 }
      if status == 200 { @halls[at].name = name }
    }
    :delete(member, pick) => {
      at = pick % @halls.size
      status = @clients[Int(member)].delete(@halls[at].path).status()
      expect status == if @halls[at].owner == member { 204 } else { 404 }
      if status == 204 { @halls[at].owner = none }
    }
    :save_design(member, pick, design) => {
      edit hall = @halls[pick % @halls.size]
      reply = @clients[Int(member)].put("{hall.path}/designs/{design}", design_of([]))
      expect reply.status() == match (hall.owner == member, hall.has_design[Int(design)]) {
        (false, _) => 404
        (true, false) => 201
        (true, true) => 200
      }

      if hall.owner == member { hall.has_design[Int(design)] = true }
    }
    :delete_design(member, pick, design) => {
      edit hall = @halls[pick % @halls.size]
      status = @clients[Int(member)].delete("{hall.path}/designs/{design}").status()
      expect status == if hall.owner == member and hall.has_design[Int(design)] { 204 } else { 404 }
      if status == 204 { hall.has_design[Int(design)] = false }
    }
    :leave_and_rejoin(member) | :remove_and_rejoin(member) => {
      if action is :leave_and_rejoin(_) {
        expect @clients[Int(member)].delete("/me").status() == 204
      } else {
        expect ayse.delete("/members/{member.name}").status() == 204
      }

      @clients[Int(member)] = join(member.name)
      @is_admitted[Int(member)] = false
      @is_acoustician[Int(member)] = false
      for edit hall in @halls {
        if hall.owner == member { hall.owner = none }
      }
    }
    :admit(member) => {
      expect ayse.put("/architects/{member.name}", "").status() == 204
      @is_admitted[Int(member)] = true
    }
    :set_acoustician(member, is_appointed) => {
      method = if is_appointed { "PUT" } else { "DELETE" }
      expect ayse.call(method, "/acousticians/{member.name}", "").status() == 204
      @is_acoustician[Int(member)] = is_appointed
      if is_appointed { @is_admitted[Int(member)] = true }
    }
    :set_protected(member, is_protected) => {
      entry = tile.replace("true", "{is_protected}")
      status = @clients[Int(member)].put("/catalog/plaster", entry).status()
      expect status == if @is_acoustician[Int(member)] { 200 } else { 403 }
      if status == 200 { @is_plaster_protected = is_protected }
    }
    :lose_power => {
      power_loss()
      start([])
    }
  }
}

fn Model.expect_to_match(self, ayse: TestClient, member: Member) {
  status = match (@is_acoustician[Int(member)], @is_admitted[Int(member)]) {
    (true, _) => "acoustician"
    (false, true) => "architect"
    (false, false) => "waiting"
  }

  item = json.object().put("name", member.name).put("status", status).finish()
  expect ayse.get("/members").body.contains(item)

  client = @clients[Int(member)]
  own = @halls.filter(hall => hall.owner == member)
  listed = client.get("/halls")
  expect listed.int_at("items.size") == own.size
  for at, hall in own { expect listed.text_at("items.{at}.name") == hall.name }

  for hall in @halls {
    (estimate, designs) = (client.get("{hall.path}/estimate"), client.get("{hall.path}/designs"))
    if hall.owner == member {
      expect estimate.text_at("surfaces.2.name") == hall.name
      expect estimate.json_at("surfaces.2.protected") == "{@is_plaster_protected}"

      names = DesignName.all.filter(design => hall.has_design[Int(design)])
      expect designs.int_at("items.size") == names.size
      for at, design in names { expect designs.text_at("items.{at}.name") == design.name }
    } else {
      expect estimate.status() == 404 and designs.status() == 404
    }
  }
}

test "the server agrees with a plain list of halls and roles" (actions: Actions) with scenarios {
  set_time_limit(5m)
  with_server(() => {
    ayse = stock_catalog()
    var model = Model { clients: Member.all.map(member => join(member.name)) }
    for step, action in [Action.admit(:ann), :admit(:bo), :submit(:ann)] + actions + [:lose_power] {
      model.act(ayse, action, "hall {step}")
      for member in Member.all { model.expect_to_match(ayse, member) }
    }
  })
}

test "a revision adds, changes or removes a hall's tax rate, and leaves its estimate alone"
    with scenarios {
  with_server(() => {
    (_, sinan) = (stock_catalog(), sign_up("sinan"))
    hall = submit(sinan)
    (untaxed, estimate) = (sinan.get(hall).body, sinan.get("{hall}/estimate").body)
    expect not untaxed.contains("tax")

    for removal in [examples.hall_json, taxed_at("null")] {
      for (sent, shown) in [("20", "20.00"), ("0", "0.00"), ("100", "100.00"), ("8.25", "8.25")] {
        expect sinan.put(hall, taxed_at(sent)).status() == 200
        expect sinan.get(hall).json_at("tax_percent") == shown
        expect sinan.get("{hall}/estimate").body == estimate
      }

      expect sinan.put(hall, removal).status() == 200 and sinan.get(hall).body == untaxed
    }
  })
}

test "a tax rate is from 0 to 100 with at most two places, or nothing is saved" with scenarios {
  with_server(() => {
    (_, sinan) = (stock_catalog(), sign_up("sinan"))
    hall = submit(sinan, taxed_at("10"))
    for percent in ["-1", "-0.01", "100.01", "8.255", "1e30", `"twenty"`, "true"] {
      for reply in try_to_save(sinan, hall, taxed_at(percent)) {
        expect refusal_in(reply) == "400 bad_request tax_percent"
      }
    }

    expect stored_rows("halls").size == 1 and sinan.get(hall).json_at("tax_percent") == "10.00"
  })
}

fn tax_and_cost(reply: Reply) -> Text { "{reply.json_at("tax")} {reply.json_at("cost")}" }

const taxed_even_when_saved = `{"cost":663180.00,"status":"passes"}`

test "a design is read at the current rate, and remembers the tax from when it was saved"
    with scenarios {
  with_server(() => {
    (_, sinan) = (stock_catalog(), sign_up("sinan"))
    hall = submit_with_even(sinan)
    path = "{hall}/designs/even"
    untaxed = sinan.get(path)
    expect standing(untaxed) == "passes 552650.00 0" and not untaxed.body.contains("tax")

    expect sinan.put(hall, taxed_at("20")).status() == 200
    taxed = sinan.get(path)
    expect taxed.text_at("status") == "passes" and tax_and_cost(taxed) == "110530.00 663180.00"
    for at, cost in [176_800, 176_800, 169_650, 29_400] {
      expect taxed.json_at("panels.{at}.cost") == "{cost}.00"
    }

    expect taxed.json_at("after") == untaxed.json_at("after")
    expect taxed.json_at("when_saved") == even_when_saved
    expect sinan.get("{hall}/designs").json_at("items.0")
      == `{"name":"even","status":"passes","cost":663180.00,"when_saved":` + even_when_saved + "}"

    again = sinan.put(path, design_of(even(68, 68)))
    expect again.status() == 200 and again.json_at("when_saved") == taxed_even_when_saved

    expect sinan.put(hall, examples.hall_json).status() == 200
    expect sinan.get(path).body == untaxed.body.replace(even_when_saved, taxed_even_when_saved)
  })
}

test "a design's tax is rounded once, and is shown even if it's 0" with scenarios {
  cases: List<(Text, List<Line>, Text)> = [
    ("20", [], "0.00 0.00"),
    ("8.25", [wool(1, "back wall")], "119.63 1569.63"),
    ("100", even(68, 68), "552650.00 1105300.00"),
    ("0", even(68, 68), "0.00 552650.00"),
  ]

  with_server(() => {
    (ayse, sinan) = (stock_catalog(), sign_up("sinan"))
    hall = submit(sinan)
    for (percent, lines, expected) in cases {
      _ = sinan.put(hall, taxed_at(percent))
      expect tax_and_cost(sinan.put("{hall}/designs/one", design_of(lines))) == expected
    }

    _ = sinan.put(hall, taxed_at("10"))
    entry = ayse.get("/catalog/bass-panel").body
    _ = ayse.put("/catalog/bass-panel", entry.replace("2600.00", "2600.05"))
    pair = design_of([bass(1, "left wall"), bass(1, "right wall")])
    expect tax_and_cost(sinan.put("{hall}/designs/pair", pair)) == "520.01 5720.11"
  })
}

test "a broken design has no tax, and a hall's rate outlasts a crash" with scenarios {
  with_server(() => {
    (_, sinan) = (stock_catalog(), sign_up("sinan"))
    hall = submit_with_even(sinan)
    var revised = examples.hall()
    revised.tax_percent = 20
    revised.surfaces[6].protected = true
    expect sinan.put(hall, json.encode(revised)).status() == 200
    broken = sinan.get("{hall}/designs/even")
    expect broken.text_at("status") == "broken" and not broken.body.contains("tax")
    expect broken.json_at("when_saved") == even_when_saved and broken.body.count(`"cost"`) == 1

    revised.surfaces[6].protected = false
    expect sinan.put(hall, json.encode(revised)).status() == 200
    power_loss()
    start([])
    expect sinan.get(hall).json_at("tax_percent") == "20.00"
    expect tax_and_cost(sinan.get("{hall}/designs/even")) == "110530.00 663180.00"
  })
}

test "a proposal's cost includes the tax on all of its panels, at its own hall's rate"
    with scenarios {
  with_server(() => {
    (_, sinan) = (stock_catalog(), sign_up("sinan"))
    hall = submit(sinan)
    _ = sinan.put(hall, taxed_at("20"))
    whole = sinan.get("{hall}/proposal?budget=900000")
    expect whole.json_at("after.passes") == "true" and whole.json_at("is_best") == "true"
    expect totals_in(whole) == [7, 117, 136] and tax_and_cost(whole) == "110530.00 663180.00"

    stage = sinan.put("{hall}/designs/stage-1", design_of([slotted(60, "back wall")]))
    expect stage.status() == 201 and stage.text_at("status") == "misses"
    expect tax_and_cost(stage) == "50400.00 302400.00"
    staged = sinan.get("{hall}/proposal?budget=900000&keep=stage-1")
    expect staged.json_at("after.passes") == "true"
    expect tax_and_cost(staged) == "113450.00 680700.00"
    for (proposal, net) in [(whole, 552_650), (staged, 567_250)] {
      lines = json.decode<List<Placement>>(proposal.json_at("panels"))
      expect lines.sum(line => line.cost) == Money(net)
    }

    untaxed = sinan.get("{submit(sinan)}/proposal?budget=900000")
    expect untaxed.json_at("cost") == "552650.00" and not untaxed.body.contains("tax")

    _ = sinan.put(hall, taxed_at("0"))
    expect tax_and_cost(sinan.get("{hall}/proposal?budget=900000")) == "0.00 552650.00"
  })
}

test "a budget has to cover the tax, on a kept design too" with scenarios {
  with_server(() => {
    (_, sinan) = (stock_catalog(), sign_up("sinan"))
    hall = submit_with_even(sinan)
    _ = sinan.put(hall, taxed_at("20"))
    for keep in ["", "&keep=even"] {
      exact = sinan.get("{hall}/proposal?budget=663180{keep}")
      expect exact.json_at("after.passes") == "true" and exact.json_at("cost") == "663180.00"
    }

    too_little: List<Money> = [0, 552_650, 600_000, 663_179.99]
    for budget in too_little {
      path = "{hall}/proposal?budget={budget}"
      short = sinan.get(path)
      expect short.json_at("after.passes") == "false" and short.json_at("is_best") == "true"
      expect json.decode<Money>(short.json_at("cost")) <= budget
      expect refusal_in(sinan.get("{path}&keep=even")) == "409 over_budget"
    }
  })
}

test "a proposal or a design that races with a new rate uses one rate throughout" with scenarios {
  with_server(() => {
    (_, ann) = (stock_catalog(), sign_up("ann"))
    hall = submit(ann)
    path = "{hall}/proposal?budget=10000"
    before = ann.get(path).body
    replies = simulate(only: [], () => tasks.map_index(3, i => match i {
      0 => ann.put(hall, taxed_at("20"))
      1 => ann.get(path)
      else => ann.put("{hall}/designs/even", design_of(even(68, 68)))
    }))

    after = ann.get(path).body
    expect before != after and (replies[1].body == before or replies[1].body == after)

    cost = if replies[2].body.contains("tax") { "663180.00" } else { "552650.00" }
    expect replies[2].json_at("cost") == cost and replies[2].json_at("when_saved.cost") == cost
  })
}
