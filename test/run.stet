// Runs the built server: an older version's data, the README's example across a kill, the largest
// hall and designs that are allowed, and a search that uses all of its work.
//
// It starts in an empty folder, with the program's path in PROGRAM and its address in URL.
import exec
import io
import json { Json }
import settings
import web

const entry_files = embed "../example/catalog/"
const example_hall: Str = embed "../example/hall.json"

// The server at f893103 wrote these. They hold the example catalog and two of the admin's halls,
// each with the design `stage-1`. One leaves its qibla wall no area, and one joins its drum to the
// floor.
const old_data = embed "old-data/"

type Money = Decimal(2)
type SquareMeters = Decimal(4)

data Joined is Json { token: Text }
data Saved is Json { id: Text }
data Placement is Json { surface: Text, area: SquareMeters, cost: Money, kept: Int? }
data Estimate is Json { passes: Bool, absorption_gap: F64 }

data Proposal is Json {
  panels: List<Placement>,
  tax: Money?,
  cost: Money,
  before: Estimate,
  after: Estimate,
}

// Starts the server, and waits until it says that it's ready.
fn start() -> exec.Child {
  program = settings.program("PROGRAM") else panic("PROGRAM isn't set")
  options = exec.Start {
    output: :pipe,
    error: :inherit,
    env: [
      exec.Variable { name: "ADMIN_NAME", value: "ayse" },
      exec.Variable { name: "ADMIN_PASSWORD", value: "a long password" },
    ],
    overrides: exec.any_environment(),
  }

  :started(server) = exec.start(program, options) else panic("the server didn't start")
  if Exec.stream(server, :output)?.next() is none { panic("the server didn't start") }
  server
}

fn put(api: web.Client, path: Url, body: [u8]) {
  _ = api.request(path, web.Request { method: "PUT", body: :bytes("application/json", copy body) })
}

fn save_entry(api: web.Client, name: Str, entry: [u8]) { put(api, "/catalog/{name}", entry) }

// 50 bays in a row, with 500 surfaces, 100 permits for as many kinds of panel, and 24 attendances.
// Each bay's ceiling has a patch of 20 m2 that may be treated, and every tenth of those is
// protected.
fn largest_hall() -> Text {
  var parts = List<Text>(), surfaces = List<Text>(), attendances = List<Text>()
  for bay in 0..50 {
    join = if bay == 0 {
      ""
    } else {
      `{"face":"front","to_face":"back","to":"` + "{bay - 1}" + `"}`
    }

    parts.push(
      `{"shape":{"type":"box","length":3,"width":20,"height":6},"name":"`
        + "{bay}"
        + `","joins":[`
        + join
        + "]}"
    )

    for face in ["floor", "ceiling", "front", "back", "left", "right"] {
      is_open = (face == "front" and bay > 0) or (face == "back" and bay < 49)
      if not is_open { surfaces.push(surface(bay, face, face).finish()) }
    }

    mats = if bay is 0 | 49 { 4 } else { 5 }
    for i in 0..mats {
      surfaces.push(surface(bay, "mat {i}", "floor").put("area", 1).finish())
    }

    permits = [Permit { panel: "panel-{2 * bay}" }, Permit { panel: "panel-{2 * bay + 1}" }]
    surfaces.push(
      surface(bay, "bay", "ceiling")
        .put("area", 20)
        .put("protected", bay % 10 == 0)
        .put("panels", permits)
        .finish()
    )
  }

  for i in 0..24 {
    attendances.push(
      json.object()
        .put("name", "{i}")
        .put("people", 40 * i)
        .put("occupant", "seated")
        .put("target", "recitation")
        .finish()
    )
  }

  `{"name":"largest","formula":"eyring","parts":[`
    + parts.join(",")
    + `],"surfaces":[`
    + surfaces.join(",")
    + `],"attendances":[`
    + attendances.join(",")
    + "]}"
}

data Permit is Json { panel: Text }

fn surface(bay: Int, name: Str, face: Str) -> json.Writer {
  json.object()
    .put("name", "{name} {bay}")
    .put("part", "{bay}")
    .put("face", face)
    .put("material", "plaster")
}

fn try_largest(api: web.Client) {
  for i in 0..100 {
    absorption =
      List.filled_by(6, band => F64(10 + (i * 37 + band * band * 11 + i * band * 7) % 90) / 100.0)
    panel = json.object()
      .put("kind", "panel")
      .put("absorption", absorption)
      .put("area", F64(3 + i % 7) / 4.0)
      .put("price", 900 + i * 53 % 700)
    save_entry(api, "panel-{i}", panel.finish())
  }

  id = api.post_json<Saved>("/halls", largest_hall()).id
  for budget in [200_000, 1_000_000_000_000] {
    proposal = api.get_json<Proposal>("/halls/{id}/proposal?budget={budget}")
    if proposal.cost > Money(budget) { panic("it's over budget") }
    if proposal.after.absorption_gap >= proposal.before.absorption_gap { panic("it's no better") }
    for bay in 0..50 {
      covered = proposal.panels.filter(each => each.surface == "bay {bay}").sum(each => each.area)
      if covered > (if bay % 10 == 0 { 0 } else { 20 }) { panic("too much is covered") }
    }
  }

  try_full_tax(api, id, largest_hall(), 200_000)
  try_full_tax(api, id, largest_hall(), 1_000_000_000_000)
}

// Revises a hall to have the highest rate, at which half of a proposal's cost is tax.
fn try_full_tax(api: web.Client, id: Str, hall: Str, budget: Int, keep: Str? = none) {
  put(api, "/halls/{id}", hall.replace(`"formula"`, `"tax_percent":100,"formula"`))
  proposal = if keep is some(name) {
    api.get_json<Proposal>("/halls/{id}/proposal?budget={budget}&keep={name}")
  } else {
    api.get_json<Proposal>("/halls/{id}/proposal?budget={budget}")
  }

  net = proposal.panels.sum(line => line.cost)
  if net == 0 or proposal.tax != net or proposal.cost != net * 2 { panic("its tax is wrong") }
  if proposal.cost > Money(budget) { panic("it's over budget with its tax") }
}

const prefix: Text = "🕌".repeat(90)

// A hall that needs far more panels than it can afford, with this many mats on its floor. Its
// surfaces' names are long, and differ only at the end.
fn matted_hall(mats: Int, permits: List<Permit>) -> Text {
  var surfaces = List<Text>()
  for i in 0..mats {
    surfaces.push(surface(0, "{prefix}mat {i.zero_pad(3)}", "floor").put("area", 1).finish())
  }

  for face in ["floor", "front", "back", "left", "right"] {
    surfaces.push(surface(0, face, face).finish())
  }

  surfaces.push(surface(0, "{prefix}ceiling", "ceiling").put("panels", permits).finish())
  `{"name":"matted","formula":"sabine",`
    + `"parts":[{"name":"0","shape":{"type":"box","length":60,"width":60,"height":30}}],`
    + `"attendances":[{"name":"empty","people":0,"occupant":"seated","target":"sermon"}],`
    + `"surfaces":[`
    + surfaces.join(",")
    + "]}"
}

fn time_to_propose(api: web.Client, id: Str) -> Duration {
  began = Clock.monotonic()
  _ = api.get_json<Proposal>("/halls/{id}/proposal?budget=336048.5")
  Clock.monotonic() - began
}

// Surfaces that take no panels don't slow a search. These panels are nearly equal value for money,
// so that it has many layouts to try.
fn try_many_surfaces(api: web.Client) {
  var permits = List<Permit>()
  for i in 0..8 {
    area = 3000 + i * i * 7919 % 17_000
    panel = json.object()
      .put("kind", "panel")
      .put("absorption", List.filled(6, 0.9))
      .put("area", SquareMeters.units(area))
      .put("price", Money.units(100 * area + i % 2))
    save_entry(api, "alike-{i}", panel.finish())
    permits.push(Permit { panel: "alike-{i}" })
  }

  few = api.post_json<Saved>("/halls", matted_hall(0, permits)).id
  many = api.post_json<Saved>("/halls", matted_hall(494, permits)).id

  // The quickest of a few turns isn't thrown off by a busy machine.
  var with_few = 1h, with_many = 1h
  for _ in 0..3 {
    with_few = min(with_few, time_to_propose(api, few))
    with_many = min(with_many, time_to_propose(api, many))
  }

  if with_many > with_few * 3 {
    Log.line("{with_few} with 6 surfaces, and {with_many} with 500")
    panic("surfaces that take no panels slowed the search")
  }
}

data Line is Json { surface: Text, panel: Text, count: Int }
data Design is Json { status: Text, cost: Money }
data Designs is Json { items: List<Design> }

// 20 designs of 100 lines, on the last of 500 surfaces. They use the panels from `try_largest`, and
// their surface's name is sent with escapes, which take the body past 100 KB.
fn try_largest_designs(api: web.Client) {
  permits = List.filled_by(100, i => Permit { panel: "panel-{i}" })
  id = api.post_json<Saved>("/halls", matted_hall(494, permits)).id
  lines =
    permits.map(permit => Line { surface: "{prefix}ceiling 0", panel: permit.panel, count: 2 })
  body = json.object().put("panels", lines).finish().replace("🕌", `\ud83d\udd4c`)
  for name in 0..20 { put(api, "/halls/{id}/designs/{name}", body) }

  designs = api.get_json<Designs>("/halls/{id}/designs").items
  if designs.count(design => design.status == "misses") != 20 { panic("a design isn't listed") }

  proposal = api.get_json<Proposal>("/halls/{id}/proposal?budget=900000&keep=19")
  if proposal.panels.count(line => line.kept == 2) != 100 { panic("a line wasn't kept") }
  if proposal.after.absorption_gap >= proposal.before.absorption_gap { panic("it's no better") }

  try_full_tax(api, id, matted_hall(494, permits), 900_000, keep: "19")
}

data Halls is Json { items: List<Saved> }
data Refusal is Json { error: Text, field: Text }

// A hall that would now be refused still works, until it's sent back.
fn try_old_hall(api: web.Client, id: Str, times: Str, cost: Money, field: Str) {
  if not api.get("/halls/{id}/estimate").body.contains(times) {
    panic("an old hall's estimate changed")
  }

  design = api.get_json<Design>("/halls/{id}/designs/stage-1")
  if design.status != "misses" or design.cost != 252_000 { panic("an old hall's design changed") }
  put(api, "/halls/{id}/designs/bare", `{"panels":[]}`)

  proposal = api.get_json<Proposal>("/halls/{id}/proposal?budget=900000")
  if not proposal.after.passes or proposal.cost != cost { panic("an old hall's proposal changed") }

  unchanged = web.Request {
    method: "PUT",
    body: :bytes("application/json", api.get("/halls/{id}").body),
  }

  :response(reply) = api.send("/halls/{id}", unchanged) else panic("there's no reply")
  if reply.status != 400
      or json.decode<Refusal>(reply.body) != (Refusal { error: "invalid_hall", field }) {
    panic("an old hall wasn't refused for its fault")
  }

  put(api, "/halls/{id}", example_hall)
}

fn main() {
  io.make_folders("data")
  for (file, bytes) in old_data { io.save("data/{file}", bytes) }

  url = settings.url("URL") else panic("URL isn't set")
  var api = web.Client { site: web.site(url) }, server = start()
  token = api.post_json<Joined>("/login", `{"name":"ayse","password":"a long password"}`).token
  api.auth = web.bearer_from_secret(copy token, url)
  old_halls = api.get_json<Halls>("/halls").items
  try_old_hall(api, old_halls[0].id, "[6.646,4.175,2.746,", 531_100, "surfaces[1].area")
  try_old_hall(api, old_halls[1].id, "[7.591,5.657,4.105,", 643_500, "parts[1].joins[0].to_face")

  for (file, entry) in entry_files { save_entry(api, file.trim_suffix(".json"), entry) }
  id = api.post_json<Saved>("/halls", example_hall).id
  stage = `{"panels":[{"surface":"back wall","panel":"slotted-wood","count":60}]}`
  put(api, "/halls/{id}/designs/stage-1", stage)

  // The catalog, the hall and the design are really on the disk.
  _ = exec.stop(server, :kill, 0s)
  server = start()
  proposal = api.get_json<Proposal>("/halls/{id}/proposal?budget=600000")
  if not proposal.after.passes or proposal.cost != 552_650 {
    panic("the example's proposal changed")
  }

  second_stage = api.get_json<Proposal>("/halls/{id}/proposal?budget=900000&keep=stage-1")
  if not second_stage.after.passes or second_stage.cost != 567_250 {
    panic("the example's second stage changed")
  }

  try_largest(api)
  try_largest_designs(api)
  try_many_surfaces(api)
  if exec.stop(server, :term, 10s) is not :exited(0) { panic("the server didn't stop cleanly") }
}
