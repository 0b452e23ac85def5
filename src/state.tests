// These tests break each rule in `State.rules` on purpose. The routes never do, so nothing else
// would notice if a rule were weakened or removed.
import ./catalog { Title }
import ./reader { Contact }

// Returns whether the rules let this caller make this edit.
fn is_allowed(user_id: Str, role: Int, make_edit: fn(edit State)) -> Bool {
  before = State {}
  var after = copy before, tx = saved_state.fake_tx(user_id, Moment.epoch(), role)
  make_edit(edit after)
  saved_state.run_rules(before, after, edit tx)
  tx.broken_rule is none
}

test "only a librarian changes the catalog" {
  book = Title { name: "Kallocain", recordings: [] }
  expect is_allowed("lena", librarian_role, state => state.catalog.put("new", book))
  expect not is_allowed("", 0, state => state.catalog.put("new", book))
}

test "only a librarian or their own player changes a reader" {
  reader = Reader { contact: Contact { name: "Astrid" } }
  expect is_allowed("lena", librarian_role, state => state.add_reader("new", reader))
  expect is_allowed("player:new", 0, state => state.save_reader("new", reader))
  expect not is_allowed("player:other", 0, state => state.save_reader("new", reader))
  expect not is_allowed("", 0, state => state.add_reader("new", reader))
}
