// Reads what an answer is worked out from: the caller's hall, the catalog and any design, all as
// they are at one moment.
import server/http { Request, SignedIn }
import ./access { Viewer }
import ./design { Design }
import ./room { Room, room_for }
import ./state { database, State }

// Returns the room for one of the viewer's halls, by the same state's catalog.
pub fn room_in(state: State, viewer: Viewer, id: Str) -> Room {
  claim before access.hall(same_state, same_viewer, same_id) {
    identical(same_state, state) and same_viewer.architect() == viewer.architect() and same_id == id
  }

  claim before room_for(hall, catalog) {
    identical(catalog, state.catalog)
      and any access.hall(_, _, _) returned stored { identical(hall, stored) }
  }

  claim if succeeds {
    any room_for(_, _) returned room { identical(result, room) }
  }

  room_for(access.hall(state, viewer, id), state.catalog)
}

pub fn current_room(caller: SignedIn<Text>, request: Request, id: Str) -> Room {
  claim before room_in(_, viewer, asked_id) { viewer.architect() == caller.id and asked_id == id }
  claim if succeeds {
    any room_in(_, _, _) returned room { identical(result, room) }
  }

  database.read(request, state => room_in(state, access.viewer_for(caller), id))
}

// An unknown design is reported before anything that's wrong with its hall.
pub fn current_design(
  caller: SignedIn<Text>,
  request: Request,
  id: Str,
  name: Str,
) -> (Room, Design) {
  claim before access.design(_, viewer, asked_id, asked_name) {
    viewer.architect() == caller.id and asked_id == id and asked_name == name
  }

  claim before room_in(state, viewer, asked_id) {
    viewer.architect() == caller.id
      and asked_id == id
      and any access.design(earlier, _, _, _) returned _ { identical(state, earlier) }
  }

  claim if succeeds {
    (any room_in(_, _, _) returned room { identical(result.0, room) })
      and any access.design(_, _, _, _) returned design { identical(result.1, design) }
  }

  database.read(request, state => {
    viewer = access.viewer_for(caller)
    design = access.design(state, viewer, id, name)
    (room_in(state, viewer, id), design)
  })
}
