// The routes for each architect's halls.
import error
import json { Json }
import url
import server/http { Created, Request, Response, SignedIn }
import server/private_rows { Private }
import server/verbs { Verbs }
import ./access
import ./current { current_design, current_room }
import ./estimate { Estimate, estimate, no_panels }
import ./hall { Hall }
import ./layout { Budget }
import ./paging { Page, PageWanted }
import ./proposal { build_on, Proposal, propose }
import ./saving { check_fit_to_save }
import ./state { database }
import ./units { CubicMeters, SquareMeters }

pub fn add_routes(edit router: http.Router<Text>) {
  router.read("GET /halls", list)
  router.read("GET /halls/:id", show)
  router.write("DELETE /halls/:id", delete)
  router.read("GET /halls/:id/estimate", show_estimate)

  router.with(http.Options { cpu: 20s, time_limit: 60s }, group => {
    group.read("GET /halls/:id/proposal", show_proposal)
  })

  router.with(http.Options { max_body: 512 << 10 }, group => {
    group.write("POST /halls", create)

    // allow(mass-assignment): An architect sets all of a hall, and its owner is kept outside it.
    group.write("PUT /halls/:id", update)
  })
}

data Summary is Json { id: Text, name: Text }

fn list(caller: SignedIn<Text>, request: Request, wanted: PageWanted) -> Page<Summary> {
  database.read(request, state => {
    viewer = access.viewer_for(caller)
    rows = state.halls.all().under(viewer.architect())
    page = rows.page(wanted.from, wanted.limit, ((_, id), stored) => {
      hall = try access.read_hall(viewer, stored)
      Summary { id, name: hall.name }
    })

    Page { items: page.items, next: page.next }
  })
}

fn show(caller: SignedIn<Text>, request: Request, id: Str) -> Hall {
  // The reply may be sent back as a revision, so it says nothing that its architect didn't.
  claim if succeeds {
    any access.hall(_, viewer, asked) returned stored {
      viewer.architect() == caller.id and asked == id and identical(result, stored)
    }
  }

  database.read(request, state => access.hall(state, access.viewer_for(caller), id))
}

fn create(caller: SignedIn<Text>, request: Request, body: http.Later<Hall>) -> Response {
  // Whoever is waiting is told so, whatever they sent.
  access.check_admitted(database.state(), caller.id)

  // allow(mass-assignment): An architect sets all of a hall, and its owner is kept outside it.
  hall = body.read()
  database.write(request, caller, (state, tx) => {
    access.check_admitted(state, tx.user_id)
    check_fit_to_save(hall, state.catalog, replaces: none)
    id = tx.new_id()
    state.halls.insert(access.writer_for(tx).key(id), Private(tx.user_id, hall))
    Created(Summary { id, name: hall.name }).respond()
  })
}

fn update(caller: SignedIn<Text>, request: Request, id: Str, hall: Hall) -> Response {
  database.write(request, caller, (state, tx) => {
    viewer = access.writer_for(tx)
    check_fit_to_save(hall, state.catalog, replaces: access.hall(state, viewer, id))
    state.halls.put(viewer.key(id), Private(tx.user_id, hall))
    http.json_of(200, Summary { id, name: hall.name })
  })
}

fn delete(caller: SignedIn<Text>, request: Request, id: Str) -> Response {
  database.write(request, caller, (state, tx) => {
    viewer = access.writer_for(tx)
    _ = access.hall(state, viewer, id)
    state.halls.remove(viewer.key(id))
    _ = state.designs.remove_range(:under(viewer.key(id)))
    http.empty(204)
  })
}

data SurfaceView is Json { name: Text, area: SquareMeters, protected: Bool }
data EstimateView is Json { volume: CubicMeters, surfaces: List<SurfaceView>, estimate: Estimate }

fn show_estimate(caller: SignedIn<Text>, request: Request, id: Str) -> EstimateView {
  claim if succeeds {
    last current_room(caller, _, id) returned room and result.estimate.judges(room, no_panels)
  }

  check_query_names(request, [])
  room = current_room(caller, request, id)
  surfaces = room.finishes.map(finish => {
    SurfaceView { name: finish.name, area: finish.area, protected: finish.is_protected }
  })

  EstimateView { volume: room.enclosure.volume, surfaces, estimate: estimate(room, no_panels) }
}

data Spending { budget: Budget, keep: Text? }

// An empty `keep` gets 404, and not a proposal that keeps nothing.
Spending is http.Query { null_is_none = false }

// Proposals aren't saved, so none can outlast a change to a price or to what's protected.
fn show_proposal(
  caller: SignedIn<Text>,
  request: Request,
  id: Str,
  query: http.Later<Spending>,
) -> Proposal {
  claim before proposal_for(same_caller, _, same_id, spending) {
    same_caller.id == caller.id
      and same_id == id
      and last http.Later<Spending>.read(_) returned asked
      and spending == asked
  }

  claim if succeeds {
    any proposal_for(_, _, _, _) returned proposal { identical(result, proposal) }
  }

  // The names come first, so that a misspelled `budget` is refused as that and not as missing.
  check_query_names(request, ["budget", "keep"])
  proposal_for(caller, request, id, query.read())
}

fn proposal_for(caller: SignedIn<Text>, request: Request, id: Str, spending: Spending) -> Proposal {
  claim before propose(room, budget, _, kept) {
    spending.keep is not none
      or (budget == spending.budget
        and kept is none
        and last current_room(caller, _, id) returned current
        and identical(room, current))
  }

  claim before build_on(room, budget, lines) {
    budget == spending.budget
      and spending.keep is some(name)
      and last current_design(caller, _, id, name) returned current
      and identical(room, current.0)
      and lines == current.1.lines
  }

  claim if succeeds and spending.keep is none {
    any propose(_, _, _, _) returned proposal { identical(result, proposal) }
  }

  claim if succeeds and spending.keep is not none {
    any build_on(_, _, _) returned proposal { identical(result, proposal) }
  }

  if spending.keep is some(name) {
    (room, design) = current_design(caller, request, id, name)
    return request.compute(() => build_on(room, spending.budget, design.lines))
  }

  room = current_room(caller, request, id)
  request.compute(() => propose(room, spending.budget))
}

// Fails at the first name that isn't known. The router would ignore it, and the reply would then
// answer a different question than the one that was meant.
fn check_query_names(request: Request, known: [Str]) {
  (_, query) = request.target().cut('?')
  for param in url.parse_query(query else return) {
    if not known.has(param.name) {
      refusal = error.bad_request("this route's query has no such name", code: "unknown_name")
      fail error.with_field(refusal, param.name)
    }
  }
}
