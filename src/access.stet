// Who may manage members or submit a hall, and who may see one or its designs, which is only its
// architect. Handlers look inside rows only through these functions.
import error
import server/http
import server/private_rows { Private, Reader }
import server/saved_state { Tx }
import ./design { Design }
import ./hall { Hall }
import ./roles
import ./state { State }

pub fn check_admin(role: Int) {
  if role < roles.admin { fail error.forbidden("only an admin manages members") }
}

pub fn check_admitted(state: State, member_id: Str) {
  if state.waiting.has(member_id) {
    fail error.forbidden("an admin has to admit you first", code: "not_admitted")
  }
}

// Who is asking. The field is private, so that handlers can't read a row themselves.
pub check Viewer { reader: Reader }

pub fn viewer_for(caller: http.SignedIn<Text>) -> Viewer {
  claim result.reader.owner == caller.id

  Viewer { reader: private_rows.read_as(caller.id) }
}

// Who a change is for, which a handler can't set.
pub fn writer_for(tx: Tx) -> Viewer {
  claim result.reader.owner == tx.user_id

  Viewer { reader: private_rows.read_as(tx.user_id) }
}

pub fn Viewer.architect(self) -> Str { @reader.owner }

// The key of one of the viewer's halls.
pub fn Viewer.key(self, id: Str) -> (Text, Text) { (@architect(), id) }

// Returns none if the viewer may not see this hall.
pub fn read_hall(viewer: Viewer, stored: Private<Hall>) -> Hall? {
  claim if result is not none { stored.owner == viewer.reader.owner }

  stored.read(viewer.reader)
}

// Someone else's hall gets 404, as if it didn't exist.
pub fn hall(state: State, viewer: Viewer, id: Str) -> Hall {
  claim succeeds
    == (state.halls.row((viewer.reader.owner, id)) is some(row)
      and row.owner == viewer.reader.owner)
  claim if succeeds {
    state.halls.row((viewer.reader.owner, id)) is some(row) and row.read(viewer.reader) == result
  }

  stored = error.found(state.halls.get(viewer.key(id)))
  error.found(read_hall(viewer, stored))
}

pub fn Viewer.design_key(self, hall_id: Str, name: Str) -> (Text, Text, Text) {
  (@architect(), hall_id, name)
}

// Returns none if the viewer may not see this design.
pub fn read_design(viewer: Viewer, stored: Private<Design>) -> Design? {
  claim if result is not none { stored.owner == viewer.reader.owner }

  stored.read(viewer.reader)
}

pub fn design(state: State, viewer: Viewer, hall_id: Str, name: Str) -> Design {
  claim succeeds
    == (state.designs.row((viewer.reader.owner, hall_id, name)) is some(row)
      and row.owner == viewer.reader.owner)
  claim if succeeds {
    state.designs.row((viewer.reader.owner, hall_id, name)) is some(row)
      and row.read(viewer.reader) == result
  }

  stored = error.found(state.designs.get(viewer.design_key(hall_id, name)))
  error.found(read_design(viewer, stored))
}
