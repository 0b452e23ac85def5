// The stored data, and the rules that every change to it has to pass.
import server/saved_state { Tx }
import server/store
import ./catalog { Catalog }

pub const librarian_role = 1
pub const admin_role = 2

pub type State { pub catalog: Catalog = Catalog() }
pub State is store.Tables

pub const database = saved_state.Database<State>.new()

pub State is saved_state.Stored {
  keeps_members = true

  fn rules(before: State, after: State, edit tx: Tx) {
    State { catalog } = after  // A new table won't compile until it's listed here.

    is_librarian = tx.role >= librarian_role
    tx.guard_rule(
      "only a librarian changes the catalog",
      catalog.titles.all_changes(before.catalog.titles, (_, _, _) => is_librarian),
    )
  }
}
