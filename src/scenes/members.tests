// Joining and leaving, and the admin's say over who is admitted, appointed or removed.
import tasks
import server/scenarios { anonymous, day, power_loss, start, stored_rows, wait }
import ../examples
import ../main { with_server }
import ./helpers { admin, join, log_in, niche, refusal_in, sign_up, stock_catalog, submit, tile }

with scenarios

test "whoever joins may read the catalog and leave, but can't submit a hall" {
  with_server(() => {
    (_, sinan) = (stock_catalog(), join("sinan"))
    expect sinan.get("/catalog/plaster").status() == 200
    for body in [examples.hall_json, `{}`] {
      expect refusal_in(sinan.post("/halls", body)) == "403 not_admitted"
    }

    expect stored_rows("halls").is_empty()
    expect sinan.post("/logout", "").status() == 204
    expect log_in("sinan").delete("/me").status() == 204
    wait(1m)
    expect stored_rows("waiting").is_empty()
  })
}

test "logging out ends just that session" {
  with_server(() => {
    (first, second) = (join("ann"), log_in("ann"))
    expect second.post("/logout", "").status() == 204
    expect second.get("/halls").status() == 401 and first.get("/halls").status() == 200
  })
}

test "nobody else gets a member's name, by a wrong password or by joining again" {
  with_server(() => {
    _ = join("ann")
    login = `{"name":"ann","password":"another password"}`
    expect refusal_in(anonymous().post("/login", login)) == "401 bad_password"
    expect refusal_in(anonymous().post("/join", login)) == "409 taken"
  })
}

test "an old session needs the password to delete the account" {
  with_server(() => {
    ann = sign_up("ann")
    wait(day)
    expect ann.delete("/me").status() == 403
    expect ann.call("DELETE", "/me", `{"password":"ann password"}`).status() == 204
  })
}

test "a hall that races with its architect's leaving isn't left behind" {
  with_server(() => {
    (_, ann) = (stock_catalog(), sign_up("ann"))
    _ = ann.post("/halls", niche("first"))
    expect stored_rows("halls").size == 1
    statuses = simulate(only: [], () => tasks.map_index(2, i => {
      if i == 0 { ann.delete("/me").status() } else { ann.post("/halls", niche("last")).status() }
    }))

    wait(1m)
    expect statuses[0] == 204 and stored_rows("halls").is_empty()
  })
}

test "only an admin admits a member, and a restart changes nobody's admission" {
  with_server(() => {
    (ayse, sinan, bo) = (stock_catalog(), join("sinan"), join("bo"))
    expect sinan.put("/architects/sinan", "").status() == 403
    expect ayse.delete("/acousticians/sinan").status() == 204
    expect sinan.post("/halls", examples.hall_json).status() == 403

    for (name, status) in [("sinan", 204), ("sinan", 204), ("ayse", 204), ("nobody", 404)] {
      expect ayse.put("/architects/{name}", "").status() == status
    }

    hall = submit(sinan)
    power_loss()
    start([])
    expect sinan.get("{hall}/proposal?budget=600000").json_at("cost") == "552650.00"
    for (member, status) in [(sinan, 201), (ayse, 201), (bo, 403)] {
      expect member.post("/halls", examples.hall_json).status() == status
    }
  })
}

test "only an admin appoints and dismisses acousticians" {
  with_server(() => {
    (ayse, ann, bo) = (admin(), sign_up("ann"), sign_up("bo"))
    expect ann.put("/acousticians/ann", "").status() == 403
    expect ayse.put("/acousticians/nobody", "").status() == 404
    expect ayse.put("/acousticians/ann", "").status() == 204
    expect ann.put("/catalog/tile", tile).status() == 201

    expect ann.put("/acousticians/bo", "").status() == 403
    expect bo.put("/catalog/tile", tile).status() == 403
    expect ayse.delete("/acousticians/ayse").status() == 403

    expect ayse.delete("/acousticians/ann").status() == 204
    expect ann.put("/catalog/tile", tile).status() == 403
  })
}

test "an acoustician is admitted for good, but admits nobody" {
  with_server(() => {
    (ayse, mihri, _) = (stock_catalog(), join("mihri"), join("bo"))
    expect ayse.put("/acousticians/mihri", "").status() == 204
    expect mihri.post("/halls", examples.hall_json).status() == 201
    for name in ["bo", "nobody"] { expect mihri.put("/architects/{name}", "").status() == 403 }

    expect ayse.put("/architects/mihri", "").status() == 204
    expect mihri.put("/catalog/tile", tile).status() == 201
    expect ayse.delete("/acousticians/mihri").status() == 204
    expect mihri.post("/halls", examples.hall_json).status() == 201
  })
}

test "a change to the catalog that races with its author's dismissal is saved or refused" {
  with_server(() => {
    (ayse, ann) = (admin(), sign_up("ann"))
    _ = ayse.put("/acousticians/ann", "")
    _ = ann.put("/catalog/old", tile)
    statuses = simulate(only: [], () => tasks.map_index(3, i => match i {
      0 => ayse.delete("/acousticians/ann").status()
      1 => ann.put("/catalog/new", tile).status()
      else => ann.delete("/catalog/old").status()
    }))

    expect statuses[0] == 204
    expect (statuses[1], ann.get("/catalog/new").status()) is (201, 200) | (403, 404)
    expect (statuses[2], ann.get("/catalog/old").status()) is (204, 404) | (403, 200)
  })
}

test "a dismissed acoustician can't finish a change that they began before" {
  with_server(() => {
    (ayse, ann) = (admin(), sign_up("ann"))
    _ = ayse.put("/acousticians/ann", "")
    statuses = tasks.map_index(2, i => {
      if i == 0 {
        return ann.with_slow_body(10s).put("/catalog/tile", tile).status()
      }

      wait(2s)
      ayse.delete("/acousticians/ann").status()
    })

    // The dismissal cancels her open request, so it's only her retry that gets 403.
    expect statuses == [503, 204] and ann.put("/catalog/tile", tile).status() == 403
    expect ann.get("/catalog/tile").status() == 404
  })
}

test "only an admin lists the members, each with just a name and a status" {
  with_server(() => {
    (ayse, bo, sinan, mihri) = (admin(), join("bo"), sign_up("sinan"), join("mihri"))
    _ = ayse.put("/acousticians/mihri", "")
    for member in [bo, sinan, mihri] { expect member.get("/members").status() == 403 }

    first = ayse.get("/members?limit=2")
    expect first.json_at("items")
      == `[{"name":"ayse","status":"admin"},{"name":"bo","status":"waiting"}]`

    _ = ayse.delete("/members/bo")  // The cursor outlasts the member that it stops at.
    second = ayse.get("/members?limit=2&from={first.text_at("next")}")
    expect second.json_at("items")
      == `[{"name":"sinan","status":"architect"},{"name":"mihri","status":"acoustician"}]`
    expect second.json_at("next") == "null"
  })
}

test "the admin manages a member whose name looks like an email address" {
  with_server(() => {
    (ayse, ann) = (stock_catalog(), sign_up("ann@example.com"))
    expect ann.post("/halls", examples.hall_json).status() == 201
    expect ayse.put("/acousticians/ann@example.com", "").status() == 204
    expect ayse.delete("/members/ann@example.com").status() == 204
  })
}

test "only an admin removes a member, whose halls go and whose entries stay" {
  with_server(() => {
    (ayse, sinan, mihri) = (stock_catalog(), sign_up("sinan"), sign_up("mihri"))
    _ = ayse.put("/acousticians/mihri", "")
    _ = mihri.put("/catalog/tile", tile)
    (his, hers) = (submit(sinan), [submit(mihri), submit(mihri)])
    saved = sinan.get(his).body
    expect mihri.delete("/members/sinan").status() == 403
    expect sinan.delete("/members/sinan").status() == 403
    for (name, status) in [("ayse", 403), ("nobody", 404), ("mihri", 204), ("mihri", 404)] {
      expect ayse.delete("/members/{name}").status() == status
    }

    expect mihri.get("/halls").status() == 401
    namesake = join("mihri")
    expect namesake.post("/halls", examples.hall_json).status() == 403
    expect namesake.get("/halls").int_at("items.size") == 0
    for hall in hers { expect namesake.get(hall).status() == 404 }

    wait(1m)
    expect stored_rows("halls").size == 1 and sinan.get(his).body == saved
    expect sinan.get("/catalog/tile").status() == 200
  })
}

test "one admin can't remove another" {
  with_server(() => {
    start(["ADMIN_NAME=zeynep"])
    expect admin().delete("/members/zeynep").status() == 403
  })
}

test "whatever fails, an acknowledged admission or removal is kept" {
  with_server(() => {
    (ayse, ann, bo) = (stock_catalog(), sign_up("ann"), join("bo"))
    _ = ann.post("/halls", niche("first"))
    replies = simulate(() => tasks.map_index(3, i => match i {
      0 => ayse.delete("/members/ann")
      1 => ann.post("/halls", niche("last"))
      else => ayse.put("/architects/bo", "")
    }))

    power_loss()
    start([])
    wait(1m)
    is_removed = ann.get("/halls").status() == 401
    expect is_removed == stored_rows("halls").is_empty()
    if replies[0].end is :status(204) { expect is_removed }
    if replies[2].end is :status(204) { expect bo.post("/halls", niche("bo")).status() == 201 }
  })
}
