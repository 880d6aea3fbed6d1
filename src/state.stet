// The stored data, and the rules that every change to it follows.
import server/saved_state { Tx }
import server/store
import ./catalog { Catalog }
import ./roles

pub type State { pub catalog: Catalog = store.Table() }
pub State is store.Tables

pub const database = saved_state.Database<State>.new()

// The catalog is everyone's, so it keeps what a removed member wrote there.
pub fn State.remove_member(edit self, edit _tx: Tx, _member_id: Str) {
  State { catalog: _ } = self  // A new table won't compile until it's listed here.
}

pub State is saved_state.Stored {
  keeps_members = true

  fn rules(before: State, after: State, edit tx: Tx) {
    State { catalog } = after  // A new table won't compile until it's listed here.

    may_change =
      tx.role >= roles.acoustician or catalog.all_changes(before.catalog, (_, _, _) => false)
    tx.guard_rule("only acousticians change the catalog", may_change)
  }
}
