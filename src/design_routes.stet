// The routes for the designs that an architect saves with a hall.
import error
import json { Json, RawJson }
import server/http { Request, Response, SignedIn }
import server/private_rows { Private }
import server/verbs { Verbs }
import ./access
import ./catalog { check_name }
import ./current { current_design, room_in }
import ./design { design_for, first_repeat, Line, LineCount, Lines, Outcome, Status }
import ./paging { Page, PageWanted }
import ./state { database }
import ./verdict { judge, Verdict }

pub fn add_routes(edit router: http.Router<Text>) {
  router.read("GET /halls/:id/designs", list)
  router.read("GET /halls/:id/designs/:name", show)
  router.write("DELETE /halls/:id/designs/:name", delete)

  // A hundred surfaces' names may not fit in the usual limit.
  router.with(http.Options { max_body: 512 << 10 }, group => {
    group.write("PUT /halls/:id/designs/:name", save)
  })
}

// The last three are ignored, so that a proposal's lines can be sent as they are.
data SentLine is Json {
  surface: Text,
  panel: Text,
  count: LineCount,
  area: RawJson?,
  cost: RawJson?,
  kept: RawJson?,
}

type SentLines = List<SentLine> where it.size <= 100, "must have at most 100 lines"

data Sent is Json { panels: SentLines }

fn Sent.lines(self) -> Lines {
  lines = @panels.map(sent => Line { surface: sent.surface, panel: sent.panel, count: sent.count })
  if first_repeat(lines) is some(at) {
    refusal = error.bad_request("has the same surface and panel as an earlier line")
    fail error.with_field(refusal, "panels[{at}]")
  }

  lines
}

fn save(caller: SignedIn<Text>, request: Request, id: Str, name: Str, sent: Sent) -> Response {
  check_name(name)
  lines = sent.lines()
  database.write(request, caller, (state, tx) => {
    viewer = access.writer_for(tx)
    room = room_in(state, viewer, id)
    design = design_for(room, lines)
    key = viewer.design_key(id, name)
    status: u16 = if state.designs.has(key) { 200 } else { 201 }
    state.designs.put(key, Private(tx.user_id, design))
    http.json_of(status, judge(room, name, design))
  })
}

// This works even while the catalog lacks something that the hall names.
fn delete(caller: SignedIn<Text>, request: Request, id: Str, name: Str) -> Response {
  database.write(request, caller, (state, tx) => {
    viewer = access.writer_for(tx)
    _ = access.design(state, viewer, id, name)
    state.designs.remove(viewer.design_key(id, name))
    http.empty(204)
  })
}

data Summary is Json { name: Text, status: Status, cost: json.Number?, when_saved: Outcome }

fn list(caller: SignedIn<Text>, request: Request, id: Str, wanted: PageWanted) -> Page<Summary> {
  database.read(request, state => {
    viewer = access.viewer_for(caller)
    room = room_in(state, viewer, id)
    rows = state.designs.all().under(viewer.key(id))
    page = rows.page(wanted.from, wanted.limit, ((_, _, name), stored) => {
      design = try access.read_design(viewer, stored)
      Verdict { status, cost, when_saved, .. } = judge(room, name, design)
      Summary { name, status, cost, when_saved }
    })

    Page { items: page.items, next: page.next }
  })
}

fn show(caller: SignedIn<Text>, request: Request, id: Str, name: Str) -> Verdict {
  claim before judge(room, _, design) {
    last current_design(caller, _, id, name) returned current and identical((room, design), current)
  }

  claim if succeeds {
    any judge(_, _, _) returned verdict { identical(result, verdict) }
  }

  (room, design) = current_design(caller, request, id, name)
  judge(room, name, design)
}
