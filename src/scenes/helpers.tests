// What the scenes in this folder and in main.tests share.
import json
import server/scenarios { anonymous, as_user, Reply, TestClient }
import ../design { Line }
import ../examples { even }
import ../layout { Placement }

pub fn join(name: Str) -> TestClient {
  as_user(name).with_login(anonymous().post("/join", "name={name}&password={name}+password", :form))
}

pub fn log_in(name: Str) -> TestClient {
  as_user(name)
    .with_login(anonymous().post("/login", "name={name}&password={name}+password", :form))
}

pub fn admin() -> TestClient { log_in("ayse") }

// Returns a new member, whom the admin has admitted.
pub fn sign_up(name: Str) -> TestClient {
  member = join(name)
  expect admin().put("/architects/{name}", "").status() == 204
  member
}

pub const tile = `{"kind":"material","absorption":[0.01,0.01,0.01,0.01,0.02,0.02],"protected":true}`

// Returns the admin, who has saved the example catalog.
pub fn stock_catalog() -> TestClient {
  ayse = admin()
  for (name, entry) in examples.entries() { _ = ayse.put("/catalog/{name}", entry) }

  ayse
}

// A small hall, for the tests that send thousands of requests.
pub fn niche(name: Str) -> Text {
  body = `{"name":"NAME","formula":"sabine","parts":[`
    + `{"name":"a","shape":{"type":"dome","radius":2,"rise":2,"half":true}}],"surfaces":[`
    + `{"name":"floor","part":"a","face":"floor","material":"carpet"},`
    + `{"name":"shell","part":"a","face":"shell","material":"plaster"},`
    + `{"name":"NAME","part":"a","face":"cut","material":"plaster"}],"attendances":[`
    + `{"name":"NAME","people":1,"occupant":"seated","target":"sermon"}]}`
  body.replace("NAME", name)
}

// The example hall, with this JSON for its rate.
pub fn taxed_at(percent: Str) -> Text {
  examples.hall_json.replace(`"formula"`, `"tax_percent": ` + percent + `, "formula"`)
}

// Submits a hall, and returns its path.
pub fn submit(architect: TestClient, hall: Str = examples.hall_json) -> Text {
  "/halls/{architect.post("/halls", hall).text_at("id")}"
}

// The body that saves these lines as a design.
pub fn design_of(lines: [Line]) -> Text {
  written = lines.map((Line { surface, panel, count }) => {
    json.object().put("surface", surface).put("panel", panel).put("count", count).finish()
  })

  `{"panels":[` + written.join(",") + "]}"
}

// A sound design's status, its cost and the number of its misses.
pub fn standing(design: Reply) -> Text {
  "{design.text_at("status")} {design.json_at("cost")} {design.int_at("after.misses.size")}"
}

// Saves a new design, and returns its standing.
pub fn add_design(architect: TestClient, path: Str, lines: [Line]) -> Text {
  reply = architect.put(path, design_of(lines))
  expect reply.status() == 201
  standing(reply)
}

// Submits the example hall with the design `even`, and returns the hall's path.
pub fn submit_with_even(architect: TestClient) -> Text {
  hall = submit(architect)
  expect architect.put("{hall}/designs/even", design_of(even(68, 68))).status() == 201
  hall
}

pub const even_when_saved = `{"cost":552650.00,"status":"passes"}`

// How many slotted, wool and bass panels a proposal has in all.
pub fn totals_in(proposal: Reply) -> List<Int> {
  lines = json.decode<List<Placement>>(proposal.json_at("panels"))
  ["slotted-wood", "wool-panel", "bass-panel"].map(panel => {
    lines.filter(line => line.panel == panel).sum(line => line.count)
  })
}

// A refusal's status, its code and any field, as in "400 invalid_hall surfaces[4].area".
pub fn refusal_in(reply: Reply) -> Text {
  refusal = "{reply.status()} {reply.text_at("error")}"
  if reply.body.contains(`"field"`) { "{refusal} {reply.text_at("field")}" } else { refusal }
}

// Sends `flawed` as a new hall, and as a revision of the one at the path `hall`. Expects neither to
// save anything, and returns both replies.
pub fn try_to_save(architect: TestClient, hall: Str, flawed: Str) -> List<Reply> {
  (saved, listed) = (architect.get(hall).body, architect.get("/halls").body)
  replies: List<Reply> = [architect.post("/halls", flawed), architect.put(hall, flawed)]
  expect architect.get(hall).body == saved and architect.get("/halls").body == listed
  replies
}
