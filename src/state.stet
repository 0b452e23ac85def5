// The stored data, and the rules that every change to it has to pass.
part access

import error
import server/http
import server/saved_state { Tx }
import server/store
import ./catalog { Catalog }
import ./outlook
import ./reader { Reader }

pub const librarian_role = 1
pub const admin_role = 2

pub data ReaderIndexes { player_key: store.Index<Text>, runs_out_at: store.Index<Moment> }

pub ReaderIndexes is store.Indexes<Text, Reader> {
  fn add_keys(edit self, _id: Text, reader: Reader) {
    if reader.player is some(player) { @player_key.add_unique(player.key_hash) }
    @runs_out_at.add(outlook.runs_out_at(reader) else Moment.epoch())  // They already have nothing.
  }
}

pub type Readers = store.Table<Text, Reader, store.InMemory, ReaderIndexes>

pub type State { pub catalog: Catalog = Catalog(), readers: Readers = store.Table() }
pub State is store.Tables

pub const database = saved_state.Database<State>.new()

pub State is saved_state.Stored {
  keeps_members = true

  // A player may be replaced while one of its requests is under way.
  fn check_caller(self, user: saved_state.AppUser, _now: Moment) {
    key_hash = user.key_hash else return
    if @reader_with_key(key_hash) is none { fail error.new(401, code: "player_replaced") }
  }

  fn rules(before: State, after: State, edit tx: Tx) {
    State { catalog, readers } = after  // A new table won't compile until it's listed here.

    is_librarian = tx.role >= librarian_role
    tx.guard_rule(
      "only a librarian changes the catalog",
      catalog.titles.all_changes(before.catalog.titles, (_, _, _) => is_librarian)
        and catalog.withdrawn.all_changes(before.catalog.withdrawn, (_, _, _) => is_librarian),
    )

    // Readers' records refer to titles, and a book that became an issue could be cleared
    // unfinished.
    titles_last = catalog.titles.all_changes(before.catalog.titles, (_, old_title, new_title) => {
      old_title is none or old_title?.is_book() == new_title?.is_book()
    })

    tx.guard_rule("a title stays in the catalog, as a book or as an issue", titles_last)

    places_last = readers.all_changes(before.readers, (_, old_reader, new_reader) => {
      old_places = old_reader?.places else return true
      new_places = new_reader?.places else return true
      old_places.all(
        (id, place) => place.is_finished or new_places.has(id) or not catalog.at(id).is_book()
      )
    })

    tx.guard_rule("a reader's place in an unfinished book is never dropped", places_last)

    // That's more than a lifetime's reading, so it only stops a player that has gone wrong.
    tx.guard_rule(
      "a reader has marks on at most 50,000 titles",
      readers.all_new_values(before.readers, reader => reader.marks.size, size => size <= 50_000),
      message: "A reader can have marks on at most 50,000 titles.",
    )

    tx.guard_rule(
      "only a librarian or their own player changes a reader",
      readers.all_changes(
        before.readers,
        (id, _, _) => is_librarian or tx.user_id == player_id(id),
      ),
    )
  }
}
