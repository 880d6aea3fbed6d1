// These tests run the real server on a simulated network, disk and clock.
import json
import tasks
import server/access_test { Customer }
import server/request_search
import server/scenarios { TestClient, anonymous, power_loss, start }
import server/two_worlds
import ./design { Line }
import ./examples { wool }
import ./scenes/helpers {
  add_design, design_of, join, log_in, niche, sign_up, stock_catalog, submit, taxed_at, tile,
}
import ./shapes { Cuboid, Cylinder, Dome, Shape }

pub fn with_server(scenario: fn()) {
  scenarios.run(main, settings: ["ADMIN_NAME=ayse", "ADMIN_PASSWORD=ayse password"], scenario)
}

// The access test below notes that it couldn't try some `shape`. When it changes a hall's shape it
// keeps just one surface, which can't cover any hall. So this test tries each shape in its place.
test "a hall of any shape is only its architect's" with scenarios {
  shapes: List<Shape> = [
    :box(Cuboid { length: 4, width: 3, height: 2 }),
    :cylinder(Cylinder { radius: 2, height: 3 }),
    :cylinder(Cylinder { radius: 2, height: 3, half: true }),
    :dome(Dome { radius: 2, rise: 1 }),
    :dome(Dome { radius: 2, rise: 1, half: true }),
  ]

  with_server(() => {
    (ayse, ann, bo) = (stock_catalog(), sign_up("ann"), sign_up("bo"))
    for shape in shapes {
      body = json.encode(examples.plastered("first", shape))
      revised = json.encode(examples.plastered("second", shape))
      hall = submit(ann, body)
      expect anonymous().post("/halls", body).status() == 401
      for (outsider, status) in [(bo, 404), (ayse, 404), (anonymous(), 401)] {
        expect outsider.put(hall, revised).status() == status
        expect outsider.delete(hall).status() == status
        for path in [hall, "{hall}/estimate", "{hall}/proposal?budget=0"] {
          expect outsider.get(path).status() == status
        }
      }

      expect ann.get(hall).body == body
      expect ann.put(hall, revised).status() == 200 and ann.get(hall).body == revised
    }

    expect ann.get("/halls").int_at("items.size") == shapes.size
    expect bo.get("/halls").int_at("items.size") == 0
    expect ayse.get("/halls").int_at("items.size") == 0
  })
}

test "nobody else can tell that Ann has a hall or a design" with scenarios {
  set_time_limit(5m)
  two_worlds.run(with_server, worlds => {
    (_, ann, bo) = (stock_catalog(), sign_up("ann"), sign_up("bo"))
    _ = worlds.secretly(owner: ann, outsiders: [bo, anonymous()], () => {
      submitted = ann.post("/halls", niche("ann"))
      _ = add_design(ann, "/halls/{submitted.text_at("id")}/designs/ann", [])
      submitted
    })

    hall = submit(bo, niche("bo"))
    _ = bo.put(hall, niche("bo"))
    _ = bo.put("{hall}/designs/ann", design_of([]))
  })
}

// The next two tests find each route by themselves. If one can't make a request work, send that
// route one here.
fn set_up_customer(name: Str) -> Customer {
  (owner, spare, ayse) = (sign_up(name), log_in(name), stock_catalog())
  _ = join("{name}-waiting")  // so that there's someone left to admit
  _ = ayse.delete("/acousticians/{name}-waiting")
  for body in [taxed_at("20").replace("Yeni Mahalle", name).replace("Friday", name), niche(name)] {
    hall = submit(owner, body)
    _ = owner.put(hall, body)
    _ = owner.get("{hall}/proposal?budget=5000")
    lines: List<Line> = if body == niche(name) { [] } else { [wool(1, "back wall")] }
    _ = owner.put("{hall}/designs/{name}", design_of(lines))
    _ = owner.get("{hall}/proposal?budget=5000&keep={name}")
  }

  Customer {
    people: [owner],
    staff: [ayse],
    staff_only: ["/acousticians/*", "/architects/*", "/members/*"],
    refused: [(owner, "PUT DELETE /catalog/*")],
    leavers: [(spare, spare.new_request("POST", "/logout", ""))],
  }
}

test "each route keeps customers apart" with scenarios {
  set_time_limit(5m)
  access_test.run(with_server, set_up_customer, [:shared("/catalog/*")])
}

test "no sequence of requests breaks a rule" (seed: request_search.Seed) with scenarios {
  set_time_limit(5m)
  request_search.run(with_server, seed, set_up_customer)
}

type Member = ann | bo
type DesignName = first | second
type Pick = Int where 0 <= it <= 3

// A Pick chooses among all the halls that were ever submitted, including others' and deleted ones.
type Action =
  | submit(Member)
  | revise(Member, Pick)
  | delete(Member, Pick)
  | save_design(Member, Pick, DesignName)
  | delete_design(Member, Pick, DesignName)
  | leave_and_rejoin(Member)
  | remove_and_rejoin(Member)
  | admit(Member)
  | set_acoustician(Member, Bool)
  | set_protected(Member, Bool)
  | lose_power

type Actions = List<Action> where it.size <= 12

// A deleted hall has no owner.
data ModelHall { path: Text, owner: Member?, name: Text, has_design: [Bool; 2] = [false, false] }

type Model {
  clients: List<TestClient>,
  halls: List<ModelHall> = [],
  is_admitted: [Bool; 2] = [false, false],
  is_acoustician: [Bool; 2] = [false, false],
  is_plaster_protected: Bool = false,
}

// Takes the action on both the server and the model. `name` is new each time.
fn Model.act(edit self, ayse: TestClient, action: Action, name: Str) {
  match action {
    :submit(member) => {
      reply = @clients[Int(member)].post("/halls", niche(name))
      expect reply.status() == if @is_admitted[Int(member)] { 201 } else { 403 }
      if reply.status() == 201 {
        @halls.push(ModelHall { path: "/halls/{reply.text_at("id")}", owner: member, name })
      }
    }
    :revise(member, pick) => {
      at = pick % @halls.size
      status = @clients[Int(member)].put(@halls[at].path, niche(name)).status()
      expect status == if @halls[at].owner == member { 200 } else { 404 }
      if status == 200 { @halls[at].name = name }
    }
    :delete(member, pick) => {
      at = pick % @halls.size
      status = @clients[Int(member)].delete(@halls[at].path).status()
      expect status == if @halls[at].owner == member { 204 } else { 404 }
      if status == 204 { @halls[at].owner = none }
    }
    :save_design(member, pick, design) => {
      edit hall = @halls[pick % @halls.size]
      reply = @clients[Int(member)].put("{hall.path}/designs/{design}", design_of([]))
      expect reply.status() == match (hall.owner == member, hall.has_design[Int(design)]) {
        (false, _) => 404
        (true, false) => 201
        (true, true) => 200
      }

      if hall.owner == member { hall.has_design[Int(design)] = true }
    }
    :delete_design(member, pick, design) => {
      edit hall = @halls[pick % @halls.size]
      status = @clients[Int(member)].delete("{hall.path}/designs/{design}").status()
      expect status == if hall.owner == member and hall.has_design[Int(design)] { 204 } else { 404 }
      if status == 204 { hall.has_design[Int(design)] = false }
    }
    :leave_and_rejoin(member) | :remove_and_rejoin(member) => {
      if action is :leave_and_rejoin(_) {
        expect @clients[Int(member)].delete("/me").status() == 204
      } else {
        expect ayse.delete("/members/{member.name}").status() == 204
      }

      @clients[Int(member)] = join(member.name)
      @is_admitted[Int(member)] = false
      @is_acoustician[Int(member)] = false
      for edit hall in @halls {
        if hall.owner == member { hall.owner = none }
      }
    }
    :admit(member) => {
      expect ayse.put("/architects/{member.name}", "").status() == 204
      @is_admitted[Int(member)] = true
    }
    :set_acoustician(member, is_appointed) => {
      method = if is_appointed { "PUT" } else { "DELETE" }
      expect ayse.call(method, "/acousticians/{member.name}", "").status() == 204
      @is_acoustician[Int(member)] = is_appointed
      if is_appointed { @is_admitted[Int(member)] = true }
    }
    :set_protected(member, is_protected) => {
      entry = tile.replace("true", "{is_protected}")
      status = @clients[Int(member)].put("/catalog/plaster", entry).status()
      expect status == if @is_acoustician[Int(member)] { 200 } else { 403 }
      if status == 200 { @is_plaster_protected = is_protected }
    }
    :lose_power => {
      power_loss()
      start([])
    }
  }
}

fn Model.expect_to_match(self, ayse: TestClient, member: Member) {
  status = match (@is_acoustician[Int(member)], @is_admitted[Int(member)]) {
    (true, _) => "acoustician"
    (false, true) => "architect"
    (false, false) => "waiting"
  }

  item = json.object().put("name", member.name).put("status", status).finish()
  expect ayse.get("/members").body.contains(item)

  client = @clients[Int(member)]
  own = @halls.filter(hall => hall.owner == member)
  listed = client.get("/halls")
  expect listed.int_at("items.size") == own.size
  for at, hall in own { expect listed.text_at("items.{at}.name") == hall.name }

  for hall in @halls {
    (estimate, designs) = (client.get("{hall.path}/estimate"), client.get("{hall.path}/designs"))
    if hall.owner == member {
      expect estimate.text_at("surfaces.2.name") == hall.name
      expect estimate.json_at("surfaces.2.protected") == "{@is_plaster_protected}"

      names = DesignName.all.filter(design => hall.has_design[Int(design)])
      expect designs.int_at("items.size") == names.size
      for at, design in names { expect designs.text_at("items.{at}.name") == design.name }
    } else {
      expect estimate.status() == 404 and designs.status() == 404
    }
  }
}

test "the server agrees with a plain list of halls and roles" (actions: Actions) with scenarios {
  set_time_limit(5m)
  with_server(() => {
    ayse = stock_catalog()
    var model = Model { clients: Member.all.map(member => join(member.name)) }
    for step, action in [Action.admit(:ann), :admit(:bo), :submit(:ann)] + actions + [:lose_power] {
      model.act(ayse, action, "hall {step}")
      for member in Member.all { model.expect_to_match(ayse, member) }
    }
  })
}
