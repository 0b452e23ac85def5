// Who may see and change a reader. The table is private, so routes reach it only through here.
part of state

// What someone reads is private, so anyone else gets 404, as if there were no such reader.
fn State.reader_for(self, role: Int, id: Str) -> Reader {
  claim if succeeds { role >= librarian_role }

  if role < librarian_role { fail error.not_found() }
  error.found(@readers.get(id))
}

pub fn State.reader_to_show(self, caller: http.SignedIn<Text>, id: Str) -> Reader {
  @reader_for(caller.role, id)
}

pub fn State.reader_to_change(self, tx: Tx, id: Str) -> Reader { @reader_for(tx.role, id) }

pub fn State.all_readers(self, _librarian: http.Staff<Text>) -> read Readers { @readers }

// `State.rules` checks who makes these changes.
pub fn State.add_reader(edit self, id: Str, take reader: Reader) { @readers.insert(id, reader) }
pub fn State.save_reader(edit self, id: Str, take reader: Reader) { @readers.put(id, reader) }
pub fn State.remove_reader(edit self, id: Str) { @readers.remove(id) }
