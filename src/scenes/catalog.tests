// The catalog's entries, and its list.
import server/scenarios { anonymous, kill, start, stored_rows }
import ../examples
import ../main { with_server }
import ./helpers { admin, refusal_in, sign_up, stock_catalog, tile }

with scenarios

test "staff maintain materials, which any member reads and a crash keeps" {
  with_server(() => {
    (ayse, ann) = (admin(), sign_up("ann"))
    expect ann.put("/catalog/tile", tile).status() == 403
    expect ayse.put("/catalog/tile", tile).status() == 201
    expect ayse.put("/catalog/tile", tile.replace("0.02]", "0.03]")).status() == 200

    kill()
    start([])
    expect ann.get("/catalog/tile").json_at("absorption.5") == "0.030"
    expect ann.get("/catalog").text_at("items.0.name") == "tile"
    expect anonymous().get("/catalog").status() == 401

    expect ann.delete("/catalog/tile").status() == 403
    expect ayse.delete("/catalog/tile").status() == 204
    expect ayse.delete("/catalog/tile").status() == 404
    expect ann.get("/catalog/tile").status() == 404
  })
}

test "a material needs six coefficients in range, and has to say if it's protected" {
  with_server(() => {
    ayse = admin()
    for (good, bad) in [
      ("0.02]", "0]"),
      ("0.02]", "5]"),
      (",0.02]", "]"),
      (`,"protected":true`, ""),
    ] {
      expect ayse.put("/catalog/tile", tile.replace(good, bad)).status() == 400
    }

    expect ayse.get("/catalog").int_at("items.size") == 0
  })
}

test "a target's range can't be upside down" {
  with_server(() => {
    ayse = admin()
    for (last, status) in [(`{"min":2,"max":1.999}`, 400), (`{"min":2,"max":2}`, 201)] {
      body = `{"kind":"target","bands":[` + `{"min":1,"max":2},`.repeat(5) + last + "]}"
      expect ayse.put("/catalog/speech", body).status() == status
    }
  })
}

test "saving an entry under a name that isn't allowed gives the rule for names" {
  with_server(() => {
    ayse = admin()
    for name in ["Iznik", "çini", "a".repeat(65), "iznik tile", "iznik_tile"] {
      path = "/catalog/{name.percent_encode()}"
      refusal = ayse.put(path, tile)
      expect refusal_in(refusal) == "400 bad_request name"
      expect refusal.text_at("message")
        .contains("1 to 64 lower-case letters (a-z), digits or hyphens")
      expect ayse.get(path).status() == 404 and ayse.delete(path).status() == 404
    }

    expect stored_rows("catalog").is_empty()
    expect ayse.put("/catalog/{"a".repeat(64)}", tile).status() == 201
  })
}

test "an entry can't replace one of another kind" {
  with_server(() => {
    ayse = stock_catalog()
    expect refusal_in(ayse.put("/catalog/sabine", tile)) == "409 other_kind"
    expect ayse.get("/catalog/sabine").text_at("kind") == "formula"
  })
}

test "the catalog lists one kind at a time, in pages" {
  with_server(() => {
    ayse = stock_catalog()
    first = ayse.get("/catalog?kind=formula&limit=1")
    second = ayse.get("/catalog?kind=formula&limit=1&from={first.text_at("next")}")
    expect first.text_at("items.0.name") == "eyring" and second.text_at("items.0.name") == "sabine"
    expect ayse.get("/catalog?kind=formula").int_at("items.size") == 2
    expect ayse.get("/catalog").int_at("items.size") == examples.entries().size
    expect ayse.get("/catalog?kind=carpet").status() == 400
  })
}

test "a page has 50 entries, unless its limit asks for 1 to 200" {
  with_server(() => {
    ayse = stock_catalog()
    for at in examples.entries().size..51 {
      expect ayse.put("/catalog/tile-{at}", tile).status() == 201
    }

    (usual, largest) = (ayse.get("/catalog"), ayse.get("/catalog?limit=200"))
    expect usual.int_at("items.size") == 50 and usual.json_at("next") != "null"
    expect largest.int_at("items.size") == 51 and largest.json_at("next") == "null"
    for limit in [0, 201] {
      expect refusal_in(ayse.get("/catalog?limit={limit}")) == "400 bad_request limit"
    }
  })
}
