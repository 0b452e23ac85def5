// The stored data, and the rules that every change to it has to pass.
part access

import error
import server/http
import server/saved_state { Tx }
import server/store
import ./catalog { Catalog }
import ./reader { Reader }

pub const librarian_role = 1
pub const admin_role = 2

pub type Readers = store.Table<Text, Reader>

pub type State { pub catalog: Catalog = Catalog(), readers: Readers = store.Table() }
pub State is store.Tables

pub const database = saved_state.Database<State>.new()

pub State is saved_state.Stored {
  keeps_members = true

  fn rules(before: State, after: State, edit tx: Tx) {
    State { catalog, readers } = after  // A new table won't compile until it's listed here.

    is_librarian = tx.role >= librarian_role
    tx.guard_rule(
      "only a librarian changes the catalog",
      catalog.titles.all_changes(before.catalog.titles, (_, _, _) => is_librarian),
    )

    tx.guard_rule(
      "only a librarian changes a reader",
      readers.all_changes(before.readers, (_, _, _) => is_librarian),
    )
  }
}
