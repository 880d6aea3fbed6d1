// Proves that a lookup of a hall can't depend on anyone else's halls. Every route that takes a
// hall's id starts with that lookup, or with `access.design`, which reads one of the caller's own
// rows. Nothing calls this, and main.stet imports it so that it's proved.
import error
import server/http { SignedIn }
import server/private_rows { Private }
import ./access
import ./hall { Hall }
import ./state { State }

type Outcome = found(Hall) | refused(error.Error)

fn look_up(state: State, caller: SignedIn<Text>, id: Str) -> Outcome {
  :found(access.hall(state, access.viewer_for(caller), id) catch refusal {
    return :refused(refusal)
  })
}

// Adding, replacing or deleting another architect's hall changes neither what the caller finds nor
// how they're refused.
pub fn other_halls_change_no_lookup(
  edit state: State,
  caller: SignedIn<Text>,
  id: Str,
  other_architect: Str,
  other_id: Str,
  other_hall: Hall?,
) -> ProofOnly<Bool> fails nothing {
  claim result

  if other_architect == caller.id { return proof_only(true) }

  before = look_up(state, caller, id)
  if other_hall is some(hall) {
    state.halls.put((other_architect, other_id), Private(other_architect, hall))
  } else {
    state.halls.remove((other_architect, other_id))
  }

  after = look_up(state, caller, id)
  proof_only(identical(before, after))
}
