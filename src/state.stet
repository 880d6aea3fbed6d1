// The stored data, and the rules that every change to it follows.
import server/private_rows { Private }
import server/saved_state { Tx }
import server/store
import ./access
import ./catalog { Catalog }
import ./design { Design, lay_out }
import ./hall { Hall }
import ./roles
import ./room { room_for }
import ./survey { survey }

// A hall's key is its architect and its id, and a design's is its hall's and its name.
//
// `waiting` has the id of each member who hasn't been admitted, and when they joined. It lists them
// and not the admitted, so that members who are older than the table count as admitted.
pub type State {
  pub catalog: Catalog = store.Table(),
  pub halls: store.Table<(Text, Text), Private<Hall>> = store.Table(),
  pub designs: store.Table<(Text, Text, Text), Private<Design>> = store.Table(),
  pub waiting: store.Table<Text, Moment> = store.Table(),
}

pub State is store.Tables

pub const database = saved_state.Database<State>.new()

// Deletes a removed member's rows. The catalog is everyone's, so it keeps what a removed member
// wrote there.
pub fn State.remove_member(edit self, edit tx: Tx, _member_id: Str) {
  // A new table won't compile until it's listed here.
  State { catalog: _, halls: _, designs: _, waiting: _ } = self
  if tx.members.get(tx.user_id) is not none { panic("only a removed member's rows are deleted") }
  _ = @halls.remove_range(:under(tx.user_id))
  _ = @designs.remove_range(:under(tx.user_id))
  @waiting.remove(tx.user_id)
}

pub State is saved_state.Stored {
  keeps_members = true

  fn rules(before: State, after: State, edit tx: Tx) {
    // A new table won't compile until it's listed here.
    State { catalog, halls: _, designs: _, waiting: _ } = after

    // This one stays here. Without a `proved require` of its own, `rules` wouldn't pass those of
    // the functions below on to each route.
    may_change =
      tx.role >= roles.acoustician or catalog.all_changes(before.catalog, (_, _, _) => false)
    kept_may_change = tx.keeps_rule("only acousticians change the catalog", may_change)
    proved require kept_may_change

    admission_rules(before, after, edit tx)
    hall_owner_rules(before, after, edit tx)
    hall_content_rules(before, after, edit tx)
    design_rules(before, after, edit tx)
  }
}

fn admission_rules(before: State, after: State, edit tx: Tx) {
  State { halls, waiting, .. } = after

  admin_admits = tx.role >= roles.admin or waiting.all_changes(before.waiting, (id, _, row) => {
    row is not none or tx.members.get(id) is none
  })

  kept_admin_admits = tx.keeps_rule("only an admin admits a member", admin_admits)
  proved require kept_admin_admits

  only_admitted = halls.all_new_values(before.halls, row => row.owner, id => not waiting.has(id))
  kept_only_admitted = tx.keeps_rule("nobody saves a hall until they're admitted", only_admitted)
  proved require kept_only_admitted
}

// Whose a hall is, and how many they may have.
fn hall_owner_rules(before: State, after: State, edit tx: Tx) {
  State { halls, .. } = after

  only_own_halls = halls.all_changes(before.halls, ((owner, _), _, _) => owner == tx.user_id)
  kept_only_own_halls =
    tx.keeps_rule("an architect can change only their own halls", only_own_halls)
  proved require kept_only_own_halls

  true_owner = halls.all_new_values(before.halls, row => row.owner, id => id == tx.user_id)
  kept_true_owner = tx.keeps_rule("a hall belongs to the architect who submitted it", true_owner)
  proved require kept_true_owner

  within_limit = halls.count_under(tx.user_id) <= 500
  tx.guard_rule(
    "an architect has at most 500 halls",
    within_limit,
    message: "You have too many halls.",
  )
}

// What a hall may say. saving.stet refuses the same halls, by code of its own.
fn hall_content_rules(before: State, after: State, edit tx: Tx) {
  State { halls, .. } = after
  writer = access.writer_for(tx)

  still_protected = halls.all_changes(before.halls, (_, old_row, new_row) => {
    revised = access.read_hall(writer, new_row else return true) else return false
    saved = access.read_hall(writer, old_row else return true) else return false
    keeps_protection(saved, revised)
  })

  kept_still_protected = tx.keeps_rule("only false lifts a surface's protection", still_protected)
  proved require kept_still_protected

  none_empty = halls.all_changes(before.halls, (_, _, row) => {
    gives_every_surface_area(access.read_hall(writer, row else return true) else return false)
  })

  kept_none_empty = tx.keeps_rule("no hall is saved with a surface of no area", none_empty)
  proved require kept_none_empty

  none_upended = halls.all_changes(before.halls, (_, _, row) => {
    not has_upended_join(access.read_hall(writer, row else return true) else return false)
  })

  kept_none_upended =
    tx.keeps_rule("no hall is saved with two floors or two ceilings joined", none_upended)
  proved require kept_none_upended
}

// Each protected surface whose name is still there is still protected, or now says false.
fn keeps_protection(saved: Hall, revised: Hall) -> Bool {
  saved.surfaces.all(was => {
    was.protected != true
      or revised.surfaces.all(now => now.protected is not none or now.name != was.name)
  })
}

fn gives_every_surface_area(hall: Hall) -> Bool {
  measured = survey(hall) catch _ { return false }
  measured.areas.all(area => area > 0)
}

fn has_upended_join(hall: Hall) -> Bool {
  hall.parts.any(part => {
    part.joins.any(join => (join.face, join.to_face) is (:floor, :floor) | (:ceiling, :ceiling))
  })
}

fn design_rules(before: State, after: State, edit tx: Tx) {
  State { catalog, halls, designs, .. } = after
  writer = access.writer_for(tx)

  only_own_designs = designs.all_changes(before.designs, ((owner, _, _), _, row) => {
    owner == tx.user_id and (row is none or row?.owner == owner)
  })

  kept_only_own_designs =
    tx.keeps_rule("an architect can change only their own designs", only_own_designs)
  proved require kept_only_own_designs

  only_sound = designs.all_changes(before.designs, ((_, id, _), _, row) => {
    design = access.read_design(writer, row else return true) else return false
    room = room_for(access.hall(after, writer, id), catalog) catch _ { return false }
    lay_out(room, design.lines) is :sound(_)
  })

  tx.guard_rule("a design has no problem in its hall when it's saved", only_sound)

  none_left = halls.all_changes(before.halls, (key, _, row) => {
    row is not none or designs.count_under(key) == 0
  })

  kept_none_left = tx.keeps_rule("a hall's designs are deleted with it", none_left)
  proved require kept_none_left

  few_designs = designs.all_changes(before.designs, ((owner, id, _), _, _) => {
    designs.count_under((owner, id)) <= 20
  })

  tx.guard_rule(
    "a hall has at most 20 designs",
    few_designs,
    message: "This hall has too many designs.",
  )
}
