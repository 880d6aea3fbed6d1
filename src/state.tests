// These tests break each rule in `State.rules` on purpose. The routes never do, so nothing else
// would notice if a rule were weakened or removed.
import server/members
import ./catalog { Material }
import ./design { design_for }
import ./examples
import ./hall { GivenArea }
import ./shapes { Face }

// Returns whether the rules let an architect make this edit.
fn is_allowed(user_id: Str, before: State, make_edit: fn(edit State)) -> Bool {
  var after = copy before, tx = saved_state.fake_tx(user_id, Moment.epoch())
  make_edit(edit after)
  saved_state.run_rules(before, after, edit tx)
  tx.broken_rule is none
}

// Returns a State in which Ann has this many halls, numbered from 0.
fn with_halls(count: Int) -> State {
  var state = State {}
  hall = examples.hall()
  for id in 0..count { state.halls.put(("ann", "{id}"), Private("ann", hall)) }
  state
}

fn even_design(owner: Str) -> Private<Design> {
  Private(owner, design_for(examples.room(), examples.even(68, 68)))
}

// Returns a State in which Ann's hall 0 has this many designs, numbered from 0.
fn with_designs(count: Int) -> State {
  var state = State { ..with_halls(1), catalog: examples.catalog() }
  for name in 0..count {
    state.designs.put(("ann", "0", "{name}"), even_design("ann"))
  }

  state
}

test "only acousticians change the catalog" {
  tile = Material { absorption: [0.01; 6], protected: true }
  var before = State {}
  before.catalog.put("tile", :material(tile))

  expect is_allowed("ann", before, _ => {})
  expect not is_allowed("ann", before, state => state.catalog.put("more", :material(tile)))
  expect not is_allowed("ann", before, state => state.catalog.remove("tile"))
  expect not is_allowed("ann", before, state => {
    state.catalog.put("tile", :material(Material { ..tile, protected: false }))
  })
}

test "an acoustician or the admin may change the catalog, but nobody else's hall" {
  var tx = saved_state.fake_tx("bo", Moment.epoch(), each(roles.acoustician, roles.admin))
  before = with_halls(1)
  var after = copy before
  after.catalog.put("tile", :material(Material { absorption: [0.01; 6], protected: true }))
  saved_state.run_rules(before, after, edit tx)
  expect tx.broken_rule is none

  after.halls.remove(("ann", "0"))
  saved_state.run_rules(before, after, edit tx)
  expect tx.broken_rule is not none
}

test "only an admin admits a member" {
  role = each(roles.architect, roles.acoustician, roles.admin)
  var tx = saved_state.fake_tx("bo", Moment.epoch(), role), before = State {}
  ann = members.add_account(edit tx, "ann", members.no_password(), database)
  if each(false, true) { saved_state.act_as(edit tx, ann.id) }
  before.waiting.put(ann.id, Moment.epoch())

  var after = copy before
  after.waiting.remove(ann.id)
  saved_state.run_rules(before, after, edit tx)
  expect (tx.broken_rule is none) == (role == roles.admin)
}

test "nobody saves a hall until they're admitted" {
  var before = State {}
  before.waiting.put("ann", Moment.epoch())
  for (id, is_admitted) in [("ann", false), ("bo", true)] {
    hall = Private(id, examples.hall())
    expect is_allowed(id, before, state => state.halls.insert((id, "1"), hall)) == is_admitted
  }
}

test "an architect can change only their own halls" {
  expect is_allowed("ann", with_halls(1), state => state.halls.remove(("ann", "0")))
  expect not is_allowed("bo", with_halls(1), state => state.halls.remove(("ann", "0")))
}

test "a hall belongs to the architect who submitted it" {
  hall = Private("ann", examples.hall())
  expect not is_allowed("bo", State {}, state => state.halls.insert(("bo", "1"), hall))
}

test "an architect has at most 500 halls" {
  hall = Private("ann", examples.hall())
  expect is_allowed("ann", with_halls(499), state => state.halls.insert(("ann", "new"), hall))
  expect not is_allowed("ann", with_halls(500), state => state.halls.insert(("ann", "new"), hall))
}

test "only false lifts a surface's protection, wherever it moves in the list" {
  (protected, name, is_fair) = each<(Bool?, Text, Bool)>(
    (true, "painted dome", true),
    (false, "painted dome", true),
    (none, "painted dome", false),
    (none, "new dome", true),
  )

  var revised = examples.hall()
  revised.surfaces[10].protected = protected
  revised.surfaces[10].name = name
  revised.surfaces.swap(10, each(0, 10))
  row = Private("ann", revised)
  expect is_allowed("ann", with_halls(1), state => state.halls.put(("ann", "0"), row)) == is_fair
}

test "no hall is saved with a surface of no area" {
  (area, is_fair) = each<(GivenArea, Bool)>((143.9999, true), (144, false))
  (id, row) = (each("0", "new"), Private("ann", examples.with_front_plaster(area)))
  expect is_allowed("ann", with_halls(1), state => state.halls.put(("ann", id), row)) == is_fair
}

test "no hall is saved with two floors or two ceilings joined, but any other faces may be" {
  (face, to_face) = (Face.all[each(0..6)], Face.all[each(0..6)])
  is_fair = face != to_face or face is :front | :back | :left | :right
  (id, row) = (each("0", "new"), Private("ann", examples.twin_cubes(face, to_face)))
  expect is_allowed("ann", with_halls(1), state => state.halls.put(("ann", id), row)) == is_fair
}

test "an architect can change only their own designs" {
  (user, owner) = (each("ann", "bo"), each("ann", "bo"))
  (before, row) = (with_designs(1), even_design(owner))
  expect is_allowed(user, before, state => state.designs.remove(("ann", "0", "0")))
    == (user == "ann")
  expect is_allowed(user, before, state => state.designs.put(("ann", "0", "new"), row))
    == (user == "ann" and owner == "ann")
}

test "a design is only saved in a hall that it has no problem in" {
  var before = with_designs(0), guarded = examples.hall()
  guarded.surfaces[2].protected = true
  before.halls.put(("ann", "guarded"), Private("ann", guarded))
  (id, row) = (each("0", "guarded", "missing"), even_design("ann"))
  expect is_allowed("ann", before, state => state.designs.put(("ann", id, "new"), row))
    == (id == "0")
}

test "a hall can't leave its designs behind" {
  expect not is_allowed("ann", with_designs(1), state => state.halls.remove(("ann", "0")))
}

test "a removed member's halls and designs are deleted, and nobody else's are" {
  var state = with_halls(2), tx = saved_state.fake_tx("ann", Moment.epoch())
  state.halls.put(("bo", "0"), Private("bo", examples.hall()))
  for owner in ["ann", "bo"] { state.designs.put((owner, "0", "even"), even_design(owner)) }
  state.remove_member(edit tx, "ann")
  expect state.halls.all().keys() == [("bo", "0")]
  expect state.designs.all().keys() == [("bo", "0", "even")]
}
