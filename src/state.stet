// The stored data, and the rules that every change to it has to pass.
part access

import error
import server/http
import server/saved_state { Tx }
import server/store
import ./catalog { Catalog }
import ./outlook
import ./reader { Download, Place, Reader }

pub const librarian_role = 1
pub const admin_role = 2

pub data ReaderIndexes { player_key: store.Index<Text>, runs_out_at: store.Index<Moment> }

pub ReaderIndexes is store.Indexes<Text, Reader> {
  fn add_keys(edit self, _id: Text, reader: Reader) {
    if reader.player is some(player) { @player_key.add_unique(player.key_hash) }
    @runs_out_at.add(outlook.runs_out_at(reader) else Moment.epoch())  // They already have nothing.
  }
}

pub type Readers = store.Table<Text, Reader, store.InMemory, ReaderIndexes>

pub type State { pub catalog: Catalog = Catalog(), readers: Readers = store.Table() }
pub State is store.Tables

pub const database = saved_state.Database<State>.new()

pub State is saved_state.Stored {
  keeps_members = true

  // A player may be replaced while one of its requests is under way.
  fn check_caller(self, user: saved_state.AppUser, _now: Moment) {
    key_hash = user.key_hash else return
    if @reader_with_key(key_hash) is none { fail error.new(401, code: "player_replaced") }
  }

  fn rules(before: State, after: State, edit tx: Tx) {
    State { catalog, readers } = after  // A new table won't compile until it's listed here.

    is_librarian = tx.role >= librarian_role
    kept_catalog = tx.keeps_rule(
      "only a librarian changes the catalog",
      catalog.titles.all_changes(before.catalog.titles, (_, _, _) => is_librarian)
        and catalog.withdrawn.all_changes(before.catalog.withdrawn, (_, _, _) => is_librarian),
    )

    proved require kept_catalog

    // Readers' records refer to titles, and a book that became an issue could be cleared
    // unfinished.
    titles_last = catalog.titles.all_changes(before.catalog.titles, (_, old_title, new_title) => {
      old_title is none or old_title?.is_book() == new_title?.is_book()
    })

    kept_titles =
      tx.keeps_rule("a title stays in the catalog, as a book or as an issue", titles_last)
    proved require kept_titles

    places_last = readers.all_changes(before.readers, (id, old_reader, new_reader) => {
      old_places = old_reader?.places else return true
      reader = new_reader else return true
      is_checking_in = tx.user_id == player_id(id) and reader.player?.checked_in_at == tx.now
      old_places.all((title, place) => {
        place.is_finished
          or reader.places.get(title) == place
          or (is_checking_in and is_at_bookmark(reader, title, tx.now))
          or catalog.get(title)?.is_book() != true
      })
    })

    kept_places = tx.keeps_rule(
      "a place in an unfinished book changes only to a bookmark that's just been reported",
      places_last,
    )
    proved require kept_places

    // That's more than a lifetime's reading, so it only stops a player that has gone wrong.
    tx.guard_rule(
      "a reader has marks on at most 50,000 titles",
      readers.all_new_values(before.readers, reader => reader.marks.size, size => size <= 50_000),
      message: "A reader can have marks on at most 50,000 titles.",
    )

    kept_readers = tx.keeps_rule(
      "only a librarian or their own player changes a reader",
      readers.all_changes(
        before.readers,
        (id, _, _) => is_librarian or tx.user_id == player_id(id),
      ),
    )

    proved require kept_readers
  }
}

// Whether the reader's place in a title is the bookmark that their player has, and was saved now.
fn is_at_bookmark(reader: Reader, title: Str, now: Moment) -> Bool {
  download = reader.download(title) else return false
  Download { recording, position, is_finished, .. } = download
  position > 0
    and reader.places.get(title) == Place { recording, position, is_finished, heard_at: now }
}
