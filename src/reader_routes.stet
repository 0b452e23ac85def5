// The routes for readers, their wish lists, their stalled books and their marks.
import json { Json }
import server/http { Created, Reply, Request, Response, SignedIn, Staff }
import server/verbs { Verbs }
import ./catalog { Id, Name }
import ./player_writes
import ./preferences { Preferences }
import ./reader { Contact, Marks, Reader }
import ./replies { NewMarks, NewPreferences, NewWish, StalledBooks, Wishes }
import ./state { database }

pub fn add_routes(edit router: http.Router<Text>) {
  router.write("POST /readers", enroll)
  router.read("GET /readers", list)
  router.write("PUT /readers/:id/contact", set_contact)
  router.write("DELETE /readers/:id", erase)

  router.read("GET /readers/:id/preferences", show_preferences)
  router.write("PUT /readers/:id/preferences", set_preferences)
  router.read("GET /readers/:id/wishes", list_wishes)
  router.write("PUT /readers/:id/wishes/:title", add_wish)
  router.write("DELETE /readers/:id/wishes/:title", drop_wish)
  router.read("GET /readers/:id/stalled", list_stalled)
  router.read("GET /readers/:id/marks/:title", show_marks)
  router.write("PATCH /readers/:id/marks/:title", change_marks)
}

// ## Readers

data NewContact is Json { name: Name, phone: Name? }
data Listed is Json { id: Text, contact: Contact }
data Readers is Json { readers: List<Listed>, next: Text? }

fn NewContact.contact(self) -> Contact { Contact { name: @name, phone: @phone } }

fn enroll(caller: Staff<Text>, request: Request, new: NewContact) -> Response {
  reader = Reader { contact: new.contact() }
  database.write(request, caller, (state, tx) => {
    id = tx.new_id()
    state.add_reader(id, reader)
    Created(Listed { id, contact: new.contact() }).respond()
  })
}

data PageQuery is http.Query { from: Text = "" }

fn list(caller: Staff<Text>, request: Request, query: PageQuery) -> Readers {
  database.read(request, state => {
    page = state.all_readers(caller)
      .all()
      .page(query.from, 100, (id, reader) => { Listed { id, contact: reader.contact } })

    Readers { readers: page.items, next: page.next }
  })
}

fn set_contact(caller: Staff<Text>, request: Request, id: Str, new: NewContact) -> Response {
  database.write(request, caller, (state, tx) => {
    var reader = state.reader_to_change(tx, id)
    reader.contact = new.contact()
    state.save_reader(id, reader)
    http.empty(204)
  })
}

fn erase(caller: Staff<Text>, request: Request, id: Str) -> Response {
  database.write(request, caller, (state, tx) => {
    _ = state.reader_to_change(tx, id)
    state.remove_reader(id)
    http.empty(204)
  })
}

// ## Preferences

fn show_preferences(caller: SignedIn<Text>, request: Request, id: Str) -> Preferences {
  database.read(request, state => replies.show_preferences(state, caller, id))
}

fn set_preferences(
  caller: SignedIn<Text>,
  request: Request,
  id: Str,
  new: NewPreferences,
) -> Response {
  author = player_writes.admit(caller)
  database.write(request, author, (state, tx) => replies.set_preferences(edit state, tx, id, new))
}

// ## Wishes

fn list_wishes(caller: SignedIn<Text>, request: Request, id: Str) -> Wishes {
  database.read(request, state => replies.list_wishes(state, caller, id))
}

fn add_wish(
  caller: SignedIn<Text>,
  request: Request,
  id: Str,
  title: Id,
  new: NewWish,
) -> Response {
  author = player_writes.admit(caller)
  database.write(request, author, (state, tx) => replies.add_wish(edit state, tx, id, title, new))
}

fn drop_wish(caller: SignedIn<Text>, request: Request, id: Str, title: Id) -> Response {
  author = player_writes.admit(caller)
  database.write(request, author, (state, tx) => replies.drop_wish(edit state, tx, id, title))
}

// ## Stalled books

fn list_stalled(caller: SignedIn<Text>, request: Request, id: Str) -> StalledBooks {
  database.read(request, state => replies.list_stalled(state, caller, id))
}

// ## Marks

fn show_marks(caller: SignedIn<Text>, request: Request, id: Str, title: Id) -> Marks {
  database.read(request, state => replies.show_marks(state, caller, id, title))
}

fn change_marks(
  caller: SignedIn<Text>,
  request: Request,
  id: Str,
  title: Id,
  new: NewMarks,
) -> Response {
  author = player_writes.admit(caller)
  database.write(
    request,
    author,
    (state, tx) => replies.change_marks(edit state, tx, id, title, new),
  )
}
