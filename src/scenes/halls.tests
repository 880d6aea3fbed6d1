// Submitting, revising and deleting a hall. protection.tests has what a revision does to a
// protection.
import json
import tasks
import server/scenarios { power_loss, Reply, start, TestClient }
import ../examples
import ../hall { Join, Part, Surface }
import ../main { with_server }
import ../shapes { Cylinder, Face }
import ./helpers { niche, refusal_in, sign_up, stock_catalog, submit, try_to_save }

with scenarios

test "an architect submits, revises and deletes a hall that nobody else sees" {
  with_server(() => {
    (ayse, ann) = (stock_catalog(), sign_up("ann"))
    hall = submit(ann)
    expect ann.get("{hall}/estimate").json_at("volume") == "3474.787"
    expect ann.get("{hall}/estimate").json_at("estimate.cases.0.seconds.0") == "7.006"
    expect ayse.get(hall).status() == 404 and ayse.put(hall, examples.hall_json).status() == 404

    expect ann.put(hall, ann.get(hall).body.replace("sabine", "eyring")).status() == 200
    expect ann.get("{hall}/estimate").json_at("estimate.cases.0.seconds.0") == "6.814"
    expect ann.get("/halls").text_at("items.0.name") == "Yeni Mahalle Camii"

    expect ann.delete(hall).status() == 204
    expect ann.get("{hall}/estimate").status() == 404
  })
}

test "a hall that can't be estimated isn't saved, and the reply says where it's wrong" {
  with_server(() => {
    (_, ann) = (stock_catalog(), sign_up("ann"))
    hall = submit(ann)
    for (good, bad, refusal) in [
      (`"area": 30`, `"area": 300`, "400 invalid_hall surfaces[9]"),
      (`"carpet"`, `"carpet", "area": null`, "400 bad_request surfaces[0].area"),
      (`"max_count": 60`, `"max_count": 1.5`, "400 bad_request surfaces[2].panels[0].max_count"),
      (`"people": 60`, `"people": -1`, "400 bad_request attendances[1].people"),
      (`"protected"`, `"protect"`, "400 unknown_name surfaces[10].protect"),
      (`"carpet"`, `"kilim"`, "409 not_in_catalog surfaces[0].material"),
    ] {
      for reply in try_to_save(ann, hall, examples.hall_json.replace(good, bad)) {
        expect refusal_in(reply) == refusal
      }
    }

    expect ann.get("/halls").int_at("items.size") == 1
  })
}

test "a revision with five faults is refused for the first that's left" {
  with_server(() => {
    (_, ann) = (stock_catalog(), sign_up("ann"))
    hall = submit(ann)
    saved = ann.get(hall).body
    for mended, refusal in [
      "400 invalid_hall parts[1].joins[0].to_face",
      "400 invalid_hall surfaces[4].area",
      "400 invalid_hall attendances[2]",
      "409 not_in_catalog surfaces[0].material",
      "400 invalid_hall surfaces[10].protected",
    ] {
      var revised = examples.hall()
      if mended < 1 { revised.parts[1].joins[0].to_face = :floor }
      if mended < 2 { revised.surfaces[3].area = 144 }
      if mended < 3 { revised.attendances[2].name = "empty" }
      if mended < 4 { revised.surfaces[0].material = "kilim" }
      revised.surfaces[10].protected = none

      expect refusal_in(ann.put(hall, json.encode(revised))) == refusal
      expect ann.get(hall).body == saved
    }

    expect ann.put(hall, examples.hall_json).status() == 200
  })
}

test "a surface that takes the rest of its face has to be left some area" {
  var glazed = examples.hall(), both = examples.with_front_plaster(144)
  glazed.surfaces[3].area = 144
  both.surfaces[3].area = 144

  with_server(() => {
    (_, sinan) = (stock_catalog(), sign_up("sinan"))
    hall = submit(sinan)
    for (flawed, at) in [(examples.with_front_plaster(144), 1), (glazed, 4), (both, 1)] {
      for reply in try_to_save(sinan, hall, json.encode(flawed)) {
        expect refusal_in(reply) == "400 invalid_hall surfaces[{at}].area"
        expect reply.text_at("message").contains("nothing is left")
      }
    }

    sliver = submit(sinan, json.encode(examples.with_front_plaster(143.9999)))
    expect sinan.get("{sliver}/estimate").json_at("surfaces.1.area") == "0.0001"
  })
}

test "a floor isn't joined to a floor, or a ceiling to a ceiling" {
  var sunken = examples.hall(), upended = examples.hall()
  sunken.parts[1].joins[0].to_face = :floor
  upended.parts[1].joins[0].face = :ceiling
  upended.parts[2].joins[0].to_face = :floor

  with_server(() => {
    (_, sinan) = (stock_catalog(), sign_up("sinan"))
    hall = submit(sinan)
    for (flawed, reason) in [(sunken, "another floor"), (upended, "another ceiling")] {
      for reply in try_to_save(sinan, hall, json.encode(flawed)) {
        expect refusal_in(reply) == "400 invalid_hall parts[1].joins[0].to_face"
        expect reply.text_at("message").contains(reason)
      }
    }
  })
}

test "a barrel vault may lie on a hall's ceiling" {
  var vaulted = examples.hall()
  vault = Part {
    name: "vault",
    shape: :cylinder(Cylinder { radius: 7, height: 18, half: true }),
    joins: [Join { face: :cut, to: "hall", to_face: :ceiling, area: none }],
  }

  vaulted.parts = [vaulted.parts[0], vault]
  vaulted.surfaces.retain(surface => surface.part == "hall")
  for face in [Face.wall, :floor, :ceiling] {
    name = "vault {face}"
    vaulted.surfaces.push(Surface { name, part: "vault", face, material: "stone", area: none })
  }

  with_server(() => {
    expect stock_catalog().post("/halls", json.encode(vaulted)).status() == 201
  })
}

test "a revision that races with two deletions doesn't bring the hall back" {
  with_server(() => {
    (_, ann) = (stock_catalog(), sign_up("ann"))
    hall = submit(ann)
    statuses = simulate(only: [], () => tasks.map_index(3, i => {
      if i == 0 { ann.put(hall, examples.hall_json).status() } else { ann.delete(hall).status() }
    }))

    expect statuses[1..].sorted() == [204, 404] and ann.get(hall).status() == 404
  })
}

fn submit_once(architect: TestClient, key: Int) -> Reply {
  architect.with_header("idempotency-key", "key-{key}").post("/halls", examples.hall_json)
}

test "whatever fails, an acknowledged hall is kept and a retry doesn't save it twice" {
  with_server(() => {
    (_, ann) = (stock_catalog(), sign_up("ann"))
    replies = simulate(() => tasks.map_index(3, i => submit_once(ann, i)))
    for reply in replies {
      if reply.end is :status(201) {
        expect ann.get("/halls/{reply.text_at("id")}/estimate").status() == 200
      }
    }

    retries = tasks.map_index(3, i => submit_once(ann, i))
    expect retries.all(reply => reply.status() == 201)
    expect ann.get("/halls").int_at("items.size") == 3
  })
}

test "whatever fails, an acknowledged revision, deletion or protection is kept" {
  with_server(() => {
    (ayse, ann) = (stock_catalog(), sign_up("ann"))
    paths = ["old", "gone"].map(name => submit(ann, niche(name)))
    protected = ayse.get("/catalog/plaster").body.replace("false", "true")
    replies = simulate(() => tasks.map_index(3, i => match i {
      0 => ann.put(paths[0], niche("new"))
      1 => ann.delete(paths[1])
      else => ayse.put("/catalog/plaster", protected)
    }))

    power_loss()
    start([])
    name = ann.get(paths[0]).text_at("name")
    expect name == "new" or (name == "old" and replies[0].end is not :status(200))
    status = ann.get(paths[1]).status()
    expect status == 404 or (status == 200 and replies[1].end is not :status(204))
    if replies[2].end is :status(200) { expect ann.get("/catalog/plaster").body == protected }
  })
}
