// These tests break each rule in `State.rules` on purpose. The routes never do, so nothing else
// would notice if a rule were weakened or removed.
import ./catalog { Material }

// Returns whether the rules let an architect make this edit.
fn is_allowed(user_id: Str, before: State, make_edit: fn(edit State)) -> Bool {
  var after = copy before, tx = saved_state.fake_tx(user_id, Moment.epoch())
  make_edit(edit after)
  saved_state.run_rules(before, after, edit tx)
  tx.broken_rule is none
}

test "only acousticians change the catalog" {
  tile = Material { absorption: [0.01; 6], protected: true }
  var before = State {}
  before.catalog.put("tile", :material(tile))

  expect is_allowed("ann", before, _ => {})
  expect not is_allowed("ann", before, state => state.catalog.put("more", :material(tile)))
  expect not is_allowed("ann", before, state => state.catalog.remove("tile"))
  expect not is_allowed("ann", before, state => {
    state.catalog.put("tile", :material(Material { ..tile, protected: false }))
  })
}
