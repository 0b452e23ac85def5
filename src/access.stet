// Who may see and change a reader. The table is private, so routes reach it only through here.
part of state

// The name that a reader's player signs in under. A librarian's id never has a colon.
pub fn player_id(reader_id: Str) -> Text { "player:{reader_id}" }

// Returns the id of the reader whose present player has this key.
pub fn State.reader_with_key(self, key_hash: Str) -> Text? {
  claim if result is some(found) { @readers.row(found)?.player?.key_hash == key_hash }

  (id, _) = try @readers.find(it => it.player_key, key_hash)
  id
}

// What someone reads is private, so anyone else gets 404, as if there were no such reader.
fn State.reader_for(self, user_id: Str, role: Int, id: Str) -> Reader {
  claim if succeeds { role >= librarian_role or user_id == player_id(id) }

  if role < librarian_role and user_id != player_id(id) { fail error.not_found() }
  error.found(@readers.get(id))
}

pub fn State.reader_to_show(self, caller: http.SignedIn<Text>, id: Str) -> Reader {
  @reader_for(caller.id, caller.role, id)
}

pub fn State.reader_to_change(self, tx: Tx, id: Str) -> Reader {
  @reader_for(tx.user_id, tx.role, id)
}

// Returns the id of the reader whose player is making this change.
pub fn own_reader_id(tx: Tx) -> Text {
  tx.user_id.strip_prefix("player:") else fail error.forbidden(code: "not_a_player")
}

// Returns the size of the record that a player's writes save. Its reader may have just been erased.
pub fn State.own_entry_count(self, player: http.SignedIn<Text>) -> Int {
  id = player.id.strip_prefix("player:") else return 0
  @readers.read(id, reader => reader.entry_count()) else 0
}

pub fn State.all_readers(self, _librarian: http.Staff<Text>) -> read Readers { @readers }

// `State.rules` checks who makes these changes.
pub fn State.add_reader(edit self, id: Str, take reader: Reader) { @readers.insert(id, reader) }
pub fn State.save_reader(edit self, id: Str, take reader: Reader) { @readers.put(id, reader) }
pub fn State.remove_reader(edit self, id: Str) { @readers.remove(id) }

// The catalog and every other reader are the same in both.
pub spec fn State.differs_only_in(self, other: State, reader_id: Str) -> Bool {
  identical(@catalog, other.catalog) and every id: Text {
    id == reader_id or identical(@readers.row(id), other.readers.row(id))
  }
}
