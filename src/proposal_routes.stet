// The route that proposes panels for a hall, with or without a design to keep.
import server/http { Request, SignedIn }
import server/verbs { Verbs }
import ./current { current_design, current_room }
import ./layout { Budget }
import ./proposal { build_on, Proposal, propose }
import ./query { check_query_names }

pub fn add_routes(edit router: http.Router<Text>) {
  router.with(http.Options { cpu: 20s, time_limit: 60s }, group => {
    group.read("GET /halls/:id/proposal", show_proposal)
  })
}

data Spending { budget: Budget, keep: Text? }

// An empty `keep` gets 404, and not a proposal that keeps nothing.
Spending is http.Query { null_is_none = false }

// Proposals aren't saved, so none can outlast a change to a price or to what's protected.
fn show_proposal(
  caller: SignedIn<Text>,
  request: Request,
  id: Str,
  query: http.Later<Spending>,
) -> Proposal {
  claim before proposal_for(same_caller, _, same_id, spending) {
    same_caller.id == caller.id
      and same_id == id
      and last http.Later<Spending>.read(_) returned asked
      and spending == asked
  }

  claim if succeeds {
    any proposal_for(_, _, _, _) returned proposal { identical(result, proposal) }
  }

  // The names come first, so that a misspelled `budget` is refused as that and not as missing.
  check_query_names(request, ["budget", "keep"])
  proposal_for(caller, request, id, query.read())
}

fn proposal_for(caller: SignedIn<Text>, request: Request, id: Str, spending: Spending) -> Proposal {
  claim before propose(room, budget, _, kept) {
    spending.keep is not none
      or (budget == spending.budget
        and kept is none
        and last current_room(caller, _, id) returned current
        and identical(room, current))
  }

  claim before build_on(room, budget, lines) {
    budget == spending.budget
      and spending.keep is some(name)
      and last current_design(caller, _, id, name) returned current
      and identical(room, current.0)
      and lines == current.1.lines
  }

  claim if succeeds and spending.keep is none {
    any propose(_, _, _, _) returned proposal { identical(result, proposal) }
  }

  claim if succeeds and spending.keep is not none {
    any build_on(_, _, _) returned proposal { identical(result, proposal) }
  }

  if spending.keep is some(name) {
    (room, design) = current_design(caller, request, id, name)
    return request.compute(() => build_on(room, spending.budget, design.lines))
  }

  room = current_room(caller, request, id)
  request.compute(() => propose(room, spending.budget))
}
