// Proves that nothing a player is told depends on another reader's record. Nothing calls this code.
// It covers the requests that are listed here, so add a case for each new route that a player may
// call.
import error
import server/http { Response, SignedIn }
import server/saved_state { Tx }
import ./catalog { Id }
import ./preferences { Preferences }
import ./reader { Marks, Reader }
import ./replies { NewMarks, NewPreferences, NewWish, ReaderView, StalledBooks, Wishes }
import ./reports { Report }
import ./state { State }

pub type Read = reader(Text) | preferences(Text) | wishes(Text) | stalled(Text) | marks(Text, Id)

pub type Write =
  | set_preferences(Text, NewPreferences)
  | add_wish(Text, Id, NewWish)
  | drop_wish(Text, Id)
  | change_marks(Text, Id, NewMarks)
  | check_in(Report)

type Reply =
  | reader(ReaderView)
  | preferences(Preferences)
  | wishes(Wishes)
  | stalled(StalledBooks)
  | marks(Marks)
  | written(Response)
  | refused(error.Error)

fn reply_to_read(state: State, caller: SignedIn<Text>, request: Read) -> Reply {
  {
    match request {
      :reader(id) => Reply.reader(replies.show_reader(state, caller, id))
      :preferences(id) => Reply.preferences(replies.show_preferences(state, caller, id))
      :wishes(id) => Reply.wishes(replies.list_wishes(state, caller, id))
      :stalled(id) => Reply.stalled(replies.list_stalled(state, caller, id))
      :marks(id, title) => Reply.marks(replies.show_marks(state, caller, id, title))
    }
  } catch refusal {
    :refused(refusal)
  }
}

fn reply_to_write(edit state: State, tx: Tx, request: Write) -> Reply {
  response = {
    match request {
      :set_preferences(id, new) => replies.set_preferences(edit state, tx, id, new)
      :add_wish(id, title, new) => replies.add_wish(edit state, tx, id, title, new)
      :drop_wish(id, title) => replies.drop_wish(edit state, tx, id, title)
      :change_marks(id, title, new) => replies.change_marks(edit state, tx, id, title, new)
      :check_in(report) => replies.take_report(edit state, tx, report)
    }
  } catch refusal {
    return :refused(refusal)
  }

  :written(response)
}

// This calls nothing in access.stet, or a mistake there would change the rule along with the code.
fn is_outsider(user_id: Str, role: Int, reader_id: Str) -> Bool {
  role <= 0 and user_id != "player:{reader_id}"
}

fn set_record(edit state: State, id: Str, record: Reader?) {
  if record is some(reader) { state.save_reader(id, reader) } else { state.remove_reader(id) }
}

// Enrolling, changing or erasing a reader makes no difference to what anyone else's player reads,
// or to how it's refused.
pub fn reads_hide_others(
  edit state: State,
  caller: SignedIn<Text>,
  request: Read,
  other_id: Str,
  other_record: Reader?,
) -> ProofOnly<Bool> fails nothing {
  claim result

  if not is_outsider(caller.id, caller.role, other_id) { return proof_only(true) }
  before = reply_to_read(state, caller, request)
  set_record(edit state, other_id, other_record)
  after = reply_to_read(state, caller, request)
  proof_only(identical(before, after))
}

// Nor to the reply to its writes, or to what those save for any other reader. So nothing is copied
// for a later request to read.
pub fn writes_hide_others(
  edit state: State,
  tx: Tx,
  request: Write,
  other_id: Str,
  other_record: Reader?,
) -> ProofOnly<Bool> fails nothing {
  claim result

  if not is_outsider(tx.user_id, tx.role, other_id) { return proof_only(true) }
  var changed = copy state

  // allow(lost-edit): The copy is only compared.
  set_record(edit changed, other_id, other_record)
  first = reply_to_write(edit state, tx, request)
  second = reply_to_write(edit changed, tx, request)
  proof_only(identical(first, second) and state.differs_only_in(changed, other_id))
}
