// The routes for each architect's halls.
import json { Json }
import server/http { Created, Request, Response, SignedIn }
import server/private_rows { Private }
import server/verbs { Verbs }
import ./access
import ./hall { Hall }
import ./paging { Page, PageWanted }
import ./saving { check_fit_to_save }
import ./state { database }

pub fn add_routes(edit router: http.Router<Text>) {
  router.read("GET /halls", list)
  router.read("GET /halls/:id", show)
  router.write("DELETE /halls/:id", delete)

  router.with(http.Options { max_body: 512 << 10 }, group => {
    group.write("POST /halls", create)

    // allow(mass-assignment): An architect sets all of a hall, and its owner is kept outside it.
    group.write("PUT /halls/:id", update)
  })
}

data Summary is Json { id: Text, name: Text }

fn list(caller: SignedIn<Text>, request: Request, wanted: PageWanted) -> Page<Summary> {
  database.read(request, state => {
    viewer = access.viewer_for(caller)
    rows = state.halls.all().under(viewer.architect())
    page = rows.page(wanted.from, wanted.limit, ((_, id), stored) => {
      hall = try access.read_hall(viewer, stored)
      Summary { id, name: hall.name }
    })

    Page { items: page.items, next: page.next }
  })
}

fn show(caller: SignedIn<Text>, request: Request, id: Str) -> Hall {
  // The reply may be sent back as a revision, so it says nothing that its architect didn't.
  claim if succeeds {
    any access.hall(_, viewer, asked) returned stored {
      viewer.architect() == caller.id and asked == id and identical(result, stored)
    }
  }

  database.read(request, state => access.hall(state, access.viewer_for(caller), id))
}

fn create(caller: SignedIn<Text>, request: Request, body: http.Later<Hall>) -> Response {
  // Whoever is waiting is told so, whatever they sent.
  access.check_admitted(database.state(), caller.id)

  // allow(mass-assignment): An architect sets all of a hall, and its owner is kept outside it.
  hall = body.read()
  database.write(request, caller, (state, tx) => {
    access.check_admitted(state, tx.user_id)
    check_fit_to_save(hall, state.catalog, replaces: none)
    id = tx.new_id()
    state.halls.insert(access.writer_for(tx).key(id), Private(tx.user_id, hall))
    Created(Summary { id, name: hall.name }).respond()
  })
}

fn update(caller: SignedIn<Text>, request: Request, id: Str, hall: Hall) -> Response {
  database.write(request, caller, (state, tx) => {
    viewer = access.writer_for(tx)
    check_fit_to_save(hall, state.catalog, replaces: access.hall(state, viewer, id))
    state.halls.put(viewer.key(id), Private(tx.user_id, hall))
    http.json_of(200, Summary { id, name: hall.name })
  })
}

fn delete(caller: SignedIn<Text>, request: Request, id: Str) -> Response {
  database.write(request, caller, (state, tx) => {
    viewer = access.writer_for(tx)
    _ = access.hall(state, viewer, id)
    state.halls.remove(viewer.key(id))
    _ = state.designs.remove_range(:under(viewer.key(id)))
    http.empty(204)
  })
}
