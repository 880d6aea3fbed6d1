// A scene runs the real server on a simulated network, disk and clock. Those here try every route,
// to see that members are kept apart and no rule is broken. scenes/ has a file for each subject.
import json
import server/access_test { Customer }
import server/request_search
import server/scenarios { anonymous }
import server/two_worlds
import ./design { Line }
import ./examples { wool }
import ./scenes/helpers {
  add_design, design_of, join, log_in, niche, sign_up, stock_catalog, submit, taxed_at,
}
import ./shapes { Cuboid, Cylinder, Dome, Shape }

pub fn with_server(scenario: fn()) {
  scenarios.run(main, settings: ["ADMIN_NAME=ayse", "ADMIN_PASSWORD=ayse password"], scenario)
}

// The access test below notes that it couldn't try some `shape`. When it changes a hall's shape it
// keeps just one surface, which can't cover any hall. So this test tries each shape in its place.
test "a hall of any shape is only its architect's" with scenarios {
  shapes: List<Shape> = [
    :box(Cuboid { length: 4, width: 3, height: 2 }),
    :cylinder(Cylinder { radius: 2, height: 3 }),
    :cylinder(Cylinder { radius: 2, height: 3, half: true }),
    :dome(Dome { radius: 2, rise: 1 }),
    :dome(Dome { radius: 2, rise: 1, half: true }),
  ]

  with_server(() => {
    (ayse, ann, bo) = (stock_catalog(), sign_up("ann"), sign_up("bo"))
    for shape in shapes {
      body = json.encode(examples.plastered("first", shape))
      revised = json.encode(examples.plastered("second", shape))
      hall = submit(ann, body)
      expect anonymous().post("/halls", body).status() == 401
      for (outsider, status) in [(bo, 404), (ayse, 404), (anonymous(), 401)] {
        expect outsider.put(hall, revised).status() == status
        expect outsider.delete(hall).status() == status
        for path in [hall, "{hall}/estimate", "{hall}/proposal?budget=0"] {
          expect outsider.get(path).status() == status
        }
      }

      expect ann.get(hall).body == body
      expect ann.put(hall, revised).status() == 200 and ann.get(hall).body == revised
    }

    expect ann.get("/halls").int_at("items.size") == shapes.size
    expect bo.get("/halls").int_at("items.size") == 0
    expect ayse.get("/halls").int_at("items.size") == 0
  })
}

test "nobody else can tell that Ann has a hall or a design" with scenarios {
  set_time_limit(5m)
  two_worlds.run(with_server, worlds => {
    (_, ann, bo) = (stock_catalog(), sign_up("ann"), sign_up("bo"))
    _ = worlds.secretly(owner: ann, outsiders: [bo, anonymous()], () => {
      submitted = ann.post("/halls", niche("ann"))
      _ = add_design(ann, "/halls/{submitted.text_at("id")}/designs/ann", [])
      submitted
    })

    hall = submit(bo, niche("bo"))
    _ = bo.put(hall, niche("bo"))
    _ = bo.put("{hall}/designs/ann", design_of([]))
  })
}

// The next two tests find each route by themselves. If one can't make a request work, send that
// route one here.
fn set_up_customer(name: Str) -> Customer {
  (owner, spare, ayse) = (sign_up(name), log_in(name), stock_catalog())
  _ = join("{name}-waiting")  // so that there's someone left to admit
  _ = ayse.delete("/acousticians/{name}-waiting")
  for body in [taxed_at("20").replace("Yeni Mahalle", name).replace("Friday", name), niche(name)] {
    hall = submit(owner, body)
    _ = owner.put(hall, body)
    _ = owner.get("{hall}/proposal?budget=5000")
    lines: List<Line> = if body == niche(name) { [] } else { [wool(1, "back wall")] }
    _ = owner.put("{hall}/designs/{name}", design_of(lines))
    _ = owner.get("{hall}/proposal?budget=5000&keep={name}")
  }

  Customer {
    people: [owner],
    staff: [ayse],
    staff_only: ["/acousticians/*", "/architects/*", "/members/*"],
    refused: [(owner, "PUT DELETE /catalog/*")],
    leavers: [(spare, spare.new_request("POST", "/logout", ""))],
  }
}

test "each route keeps customers apart" with scenarios {
  set_time_limit(5m)
  access_test.run(with_server, set_up_customer, [:shared("/catalog/*")])
}

test "no sequence of requests breaks a rule" (seed: request_search.Seed) with scenarios {
  set_time_limit(5m)
  request_search.run(with_server, seed, set_up_customer)
}
