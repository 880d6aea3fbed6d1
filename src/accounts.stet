// Signing up, logging in and leaving, and the admin's say over who is a member, an architect or an
// acoustician.
import error
import json { Json }
import server/account
import server/http { Anyone, NoLimit, Request, Response, SignedIn, Staff }
import server/members { Member }
import server/saved_state { Draft, Tx }
import server/verbs { Verbs }
import ./access
import ./paging { Page, PageWanted }
import ./roles { Status }
import ./state { database, State }

pub fn add_routes(edit router: http.Router<Text>) {
  router.write("POST /logout", log_out)
  router.write("PUT /architects/:name", admit)
  router.write("PUT /acousticians/:name", appoint)
  router.write("DELETE /acousticians/:name", dismiss)
  router.read("GET /members", list)
  router.write("DELETE /members/:name", remove)

  // These hash a password, so they get a longer time limit.
  router.with(members.slow, group => {
    group.write("POST /join", join)
    group.write("POST /login", log_in)
    group.write("DELETE /me", leave)
  })

  members.on_removed(edit router, database, State.remove_member)
}

// server/members limits these two itself.
fn join(_: Anyone<NoLimit>, request: Request) -> Response {
  login = members.login_in(request, "name")
  members.sign_up_and_log_in(request, login, database, (Draft { state, tx }, member) => {
    state.waiting.put(tx.user_id, tx.now)
    member.to_member().to_response()
  })
}

fn log_in(_: Anyone<NoLimit>, request: Request) -> Response {
  members.log_in_by_name(request, database)
}

fn log_out(caller: SignedIn<Text>, request: Request) -> Response {
  members.log_out(request, caller, database)
}

// Ten minutes after logging in, a member has to send their password to do this.
fn leave(caller: SignedIn<Text>, request: Request) -> Response {
  password = account.password_if_sent(request)
  members.delete_account(request, caller, password, database, password_grace: 600s)
}

data Listed is Json { name: Text, status: Status }

fn list(caller: Staff<Text>, wanted: PageWanted) -> Page<Listed> {
  access.check_admin(caller.role)

  // In the other order, someone who joined between these lines would seem to be admitted.
  page = database.members().list(wanted.from, wanted.limit)
  state = database.state()
  items = page.items.map(member => {
    Listed { name: member.name, status: roles.status(member.role, state.waiting.has(member.id)) }
  })

  Page { items, next: page.next }
}

fn admit(caller: Staff<Text>, request: Request, name: Str) -> Response {
  database.write(request, caller, (state, tx) => {
    state.waiting.remove(member_to_manage(tx, name).id)
    http.empty(204)
  })
}

fn appoint(caller: Staff<Text>, request: Request, name: Str) -> Response {
  database.write(request, caller, (state, tx) => {
    member = member_to_manage(tx, name)
    members.set_role(edit tx, member.id, roles.acoustician, members.as_staff(caller), database)
    state.waiting.remove(member.id)
    http.empty(204)
  })
}

fn dismiss(caller: Staff<Text>, request: Request, name: Str) -> Response {
  database.write(request, caller, (_, tx) => {
    member = member_to_manage(tx, name)
    members.set_role(edit tx, member.id, roles.architect, members.as_staff(caller), database)
    http.empty(204)
  })
}

// `State.remove_member` then deletes their halls and designs.
fn remove(caller: Staff<Text>, request: Request, name: Str) -> Response {
  database.write(request, caller, (_, tx) => {
    claim before members.remove_account(_, id, _, _) {
      last member_to_manage returned managed and managed.id == id
    }

    member = member_to_manage(tx, name)
    members.remove_account(edit tx, member.id, members.as_staff(caller), database)
    http.empty(204)
  })
}

// Fails unless the change is an admin's. A name may look like an email address, which this service
// never confirms, so `by_name` wouldn't find everyone.
fn member_to_manage(tx: Tx, name: Str) -> Member {
  claim if succeeds { tx.role >= roles.admin }

  access.check_admin(tx.role)
  error.found(tx.members.any_by_name(name))
}
