// These tests break each rule in `State.rules` on purpose. The routes never do, so nothing else
// would notice if a rule were weakened or removed.
import time
import ./catalog { Issue, Title }
import ./reader { Contact, Marks, Player }

const book = Title { name: "Kallocain", recordings: [] }

// Returns whether the rules let this caller make this edit, to a State that has the book "a",
// which the reader "astrid" has begun.
fn is_allowed(user_id: Str, role: Int, make_edit: fn(edit State)) -> Bool {
  var before = State {}
  before.catalog.put("a", book)
  var astrid = Reader { contact: Contact { name: "Astrid" } }
  astrid.places["a"] = Place {
    recording: "r",
    position: 5,
    is_finished: false,
    heard_at: Moment.epoch(),
  }

  before.add_reader("astrid", astrid)
  var after = copy before, tx = saved_state.fake_tx(user_id, Moment.epoch(), role)
  make_edit(edit after)
  saved_state.run_rules(before, after, edit tx)
  tx.broken_rule is none
}

test "only a librarian changes the catalog" {
  expect is_allowed("lena", librarian_role, state => state.catalog.put("new", book))
  expect not is_allowed("", 0, state => state.catalog.put("new", book))
}

test "only a librarian or their own player changes a reader" {
  reader = Reader { contact: Contact { name: "Astrid" } }
  expect is_allowed("lena", librarian_role, state => state.add_reader("new", reader))
  expect is_allowed("player:new", 0, state => state.save_reader("new", reader))
  expect not is_allowed("player:other", 0, state => state.save_reader("new", reader))
  expect not is_allowed("", 0, state => state.add_reader("new", reader))
}

test "a title stays in the catalog, as a book or as an issue" {
  issue = Title { ..book, issue: Issue { newspaper: "dn", date: time.date(Moment.epoch()) } }
  expect is_allowed("lena", librarian_role, state => state.catalog.put("a", Title {
    ..book,
    name: "K",
  }))

  expect not is_allowed("lena", librarian_role, state => state.catalog.put("a", issue))
  expect not is_allowed("lena", librarian_role, state => state.catalog = Catalog())
}

test "a reader's place in an unfinished book is never dropped, unless the reader is erased" {
  blank = Reader { contact: Contact { name: "Astrid" } }
  expect not is_allowed("lena", librarian_role, state => state.save_reader("astrid", blank))
  expect is_allowed("lena", librarian_role, state => state.remove_reader("astrid"))
}

// Saves Astrid with a player that has just reported 900 seconds of "a", and with this place in it.
fn report_bookmark(edit state: State, place: Place, checked_in_at: Moment = Moment.epoch()) {
  var astrid = state.readers.get("astrid") else panic("she's enrolled")
  var player = Player { serial: "P", key_hash: "hash", checked_in_at }
  player.downloads["a"] = Download {
    recording: "r",
    position: 900,
    is_finished: false,
    missing_bytes: 0,
  }

  astrid.player = player
  astrid.places["a"] = place
  state.save_reader("astrid", astrid)
}

test "a place changes only at a check-in by the reader's player, and only to its bookmark" {
  place = Place { recording: "r", position: 900, is_finished: false, heard_at: Moment.epoch() }
  expect is_allowed("player:astrid", 0, state => report_bookmark(edit state, place))
  expect not is_allowed("lena", librarian_role, state => report_bookmark(edit state, place))

  yesterday = Moment.epoch() - 24h
  expect not is_allowed("player:astrid", 0, state => report_bookmark(edit state, place, yesterday))
  for other in [
    Place { ..place, position: 0 },
    Place { ..place, recording: "p" },
    Place { ..place, position: 5, recording: "p" },
    Place { ..place, is_finished: true },
    Place { ..place, heard_at: yesterday },
  ] {
    expect not is_allowed("player:astrid", 0, state => report_bookmark(edit state, other))
  }
}

test "a reader has marks on at most 50,000 titles" {
  var reader = Reader { contact: Contact { name: "Bertil" } }
  for i in 0..50_000 { reader.set_marks("b{i}", Marks { is_read: true }) }
  expect is_allowed("lena", librarian_role, state => state.add_reader("new", reader))
  reader.set_marks("one-more", Marks { is_read: true })
  expect not is_allowed("lena", librarian_role, state => state.add_reader("new", reader))
}
