// These tests run the real server on a simulated network, disk and clock.
import server/access_test { Customer }
import server/request_search
import server/scenarios { TestClient, anonymous, as_user, day, kill, start, wait }
import ./examples

fn with_server(scenario: fn()) {
  scenarios.run(main, settings: ["ADMIN_NAME=ayse", "ADMIN_PASSWORD=ayse password"], scenario)
}

fn sign_up(name: Str) -> TestClient {
  as_user(name).with_login(anonymous().post("/join", "name={name}&password={name}+password", :form))
}

fn log_in(name: Str) -> TestClient {
  as_user(name)
    .with_login(anonymous().post("/login", "name={name}&password={name}+password", :form))
}

fn admin() -> TestClient { log_in("ayse") }

const tile = `{"kind":"material","absorption":[0.01,0.01,0.01,0.01,0.02,0.02],"protected":true}`

test "staff maintain materials, which any member reads and a crash keeps" with scenarios {
  with_server(() => {
    (ayse, ann) = (admin(), sign_up("ann"))
    expect ann.put("/catalog/tile", tile).status() == 403
    expect ayse.put("/catalog/tile", tile).status() == 201
    expect ayse.put("/catalog/tile", tile.replace("0.02]", "0.03]")).status() == 200

    kill()
    start([])
    expect ann.get("/catalog/tile").json_at("absorption.5") == "0.030"
    expect ann.get("/catalog").text_at("items.0.name") == "tile"
    expect anonymous().get("/catalog").status() == 401

    expect ann.delete("/catalog/tile").status() == 403
    expect ayse.delete("/catalog/tile").status() == 204
    expect ayse.delete("/catalog/tile").status() == 404
    expect ann.get("/catalog/tile").status() == 404
  })
}

test "a material needs six coefficients in range, and has to say if it's protected" with scenarios {
  with_server(() => {
    ayse = admin()
    for (good, bad) in [
      ("0.02]", "0]"),
      ("0.02]", "5]"),
      (",0.02]", "]"),
      (`,"protected":true`, ""),
    ] {
      expect ayse.put("/catalog/tile", tile.replace(good, bad)).status() == 400
    }

    expect ayse.get("/catalog").int_at("items.size") == 0
  })
}

// Returns the admin, who has saved the example catalog.
fn stock_catalog() -> TestClient {
  ayse = admin()
  for (name, entry) in examples.entries() { _ = ayse.put("/catalog/{name}", entry) }

  ayse
}

test "the catalog lists one kind at a time, in pages" with scenarios {
  with_server(() => {
    ayse = stock_catalog()
    first = ayse.get("/catalog?kind=formula&limit=1")
    second = ayse.get("/catalog?kind=formula&limit=1&from={first.text_at("next")}")
    expect first.text_at("items.0.name") == "eyring" and second.text_at("items.0.name") == "sabine"
    expect ayse.get("/catalog?kind=formula").int_at("items.size") == 2
    expect ayse.get("/catalog").int_at("items.size") == examples.entries().size
    expect ayse.get("/catalog?kind=carpet").status() == 400
  })
}

test "an entry can't replace one of another kind" with scenarios {
  with_server(() => {
    ayse = stock_catalog()
    expect ayse.put("/catalog/sabine", tile).text_at("error") == "other_kind"
    expect ayse.get("/catalog/sabine").text_at("kind") == "formula"
  })
}

test "a target's range can't be upside down" with scenarios {
  with_server(() => {
    ayse = admin()
    for (last, status) in [(`{"min":2,"max":1.999}`, 400), (`{"min":2,"max":2}`, 201)] {
      body = `{"kind":"target","bands":[` + `{"min":1,"max":2},`.repeat(5) + last + "]}"
      expect ayse.put("/catalog/speech", body).status() == status
    }
  })
}

test "only an admin appoints and dismisses acousticians" with scenarios {
  with_server(() => {
    (ayse, ann, bo) = (admin(), sign_up("ann"), sign_up("bo"))
    expect ann.put("/acousticians/ann", "").status() == 403
    expect ayse.put("/acousticians/nobody", "").status() == 404
    expect ayse.put("/acousticians/ann", "").status() == 204
    expect ann.put("/catalog/tile", tile).status() == 201

    expect ann.put("/acousticians/bo", "").status() == 403
    expect bo.put("/catalog/tile", tile).status() == 403
    expect ayse.delete("/acousticians/ayse").status() == 403

    expect ayse.delete("/acousticians/ann").status() == 204
    expect ann.put("/catalog/tile", tile).status() == 403
  })
}

// The next two tests find each route by themselves. If one can't make a request work, send that
// route one here.
fn set_up_customer(name: Str) -> Customer {
  (owner, spare, ayse) = (sign_up(name), log_in(name), stock_catalog())
  Customer {
    people: [owner],
    staff: [ayse],
    staff_only: ["/acousticians/*"],
    refused: [(owner, "PUT DELETE /catalog/*")],
    leavers: [(spare, spare.new_request("POST", "/logout", ""))],
  }
}

test "each route keeps customers apart" with scenarios {
  set_time_limit(5m)
  access_test.run(with_server, set_up_customer, [:shared("/catalog/*")])
}

test "no sequence of requests breaks a rule" (seed: request_search.Seed) with scenarios {
  request_search.run(with_server, seed, set_up_customer)
}

test "an old session needs the password to delete the account" with scenarios {
  with_server(() => {
    ann = sign_up("ann")
    wait(day)
    expect ann.delete("/me").status() == 403
    expect ann.call("DELETE", "/me", `{"password":"ann password"}`).status() == 204
  })
}
