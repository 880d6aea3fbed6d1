// The stored data, and the rules that every change to it follows.
import server/private_rows { Private }
import server/saved_state { Tx }
import server/store
import ./catalog { Catalog }
import ./hall { Hall }
import ./roles

// A hall's key is its architect and its id.
pub type State {
  pub catalog: Catalog = store.Table(),
  pub halls: store.Table<(Text, Text), Private<Hall>> = store.Table(),
}

pub State is store.Tables

pub const database = saved_state.Database<State>.new()

// Deletes a removed member's halls. The catalog is everyone's, so it keeps what a removed member
// wrote there.
pub fn State.remove_member(edit self, edit tx: Tx, _member_id: Str) {
  State { catalog: _, halls: _ } = self  // A new table won't compile until it's listed here.
  _ = @halls.remove_range(:under(tx.user_id))
}

pub State is saved_state.Stored {
  keeps_members = true

  fn rules(before: State, after: State, edit tx: Tx) {
    State { catalog, halls } = after  // A new table won't compile until it's listed here.

    may_change =
      tx.role >= roles.acoustician or catalog.all_changes(before.catalog, (_, _, _) => false)
    kept_may_change = tx.keeps_rule("only acousticians change the catalog", may_change)
    proved require kept_may_change

    only_own_halls = halls.all_changes(before.halls, ((owner, _), _, _) => owner == tx.user_id)
    kept_only_own_halls =
      tx.keeps_rule("an architect can change only their own halls", only_own_halls)
    proved require kept_only_own_halls

    true_owner = halls.all_new_values(before.halls, row => row.owner, id => id == tx.user_id)
    kept_true_owner = tx.keeps_rule("a hall belongs to the architect who submitted it", true_owner)
    proved require kept_true_owner

    within_limit = halls.count_under(tx.user_id) <= 500
    tx.guard_rule(
      "an architect has at most 500 halls",
      within_limit,
      message: "You have too many halls.",
    )
  }
}
