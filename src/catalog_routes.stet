// The catalog's routes. Any member may read it, and acousticians, who are the staff, change it.
import error
import json { Json }
import server/http { Request, Response, SignedIn, Staff }
import server/verbs { Verbs }
import ./catalog { check_name, Entry, Kind }
import ./paging { Page, PageWanted }
import ./state { database }

pub fn add_routes(edit router: http.Router<Text>) {
  router.read("GET /catalog", list)
  router.read("GET /catalog/:name", show)

  // allow(mass-assignment): An acoustician sets all of an entry.
  router.write("PUT /catalog/:name", save)
  router.write("DELETE /catalog/:name", delete)
}

data NamedEntry is Json { name: Text, entry: Entry }

data Filter is http.Query { kind: Kind? }

fn list(
  _: SignedIn<Text>,
  request: Request,
  filter: Filter,
  wanted: PageWanted,
) -> Page<NamedEntry> {
  database.read(request, state => {
    page = state.catalog.all().page(wanted.from, wanted.limit, (name, entry) => {
      if filter.kind is some(kind) and kind != entry.kind() { return none }
      some(NamedEntry { name, entry })
    })

    Page { items: page.items, next: page.next }
  })
}

fn show(_: SignedIn<Text>, request: Request, name: Str) -> Entry {
  database.read(request, state => error.found(state.catalog.get(name)))
}

fn save(caller: Staff<Text>, request: Request, name: Str, entry: Entry) -> Response {
  check_name(name)
  database.write(request, caller, (state, _) => {
    replaced = state.catalog.get(name)?.kind()
    if replaced is some(kind) and kind != entry.kind() {
      fail error.conflict("that name belongs to an entry of the kind {kind}", code: "other_kind")
    }

    state.catalog.put(name, entry)
    http.json_of(if replaced is none { 201 } else { 200 }, entry)
  })
}

fn delete(caller: Staff<Text>, request: Request, name: Str) -> Response {
  database.write(request, caller, (state, _) => {
    if not state.catalog.has(name) { fail error.not_found() }
    state.catalog.remove(name)
    http.empty(204)
  })
}
