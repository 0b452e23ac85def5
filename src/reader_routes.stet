// The routes for readers, their wish lists and their marks.
import error
import json { Json }
import server/http { Created, Reply, Request, Response, SignedIn, Staff }
import server/verbs { Verbs }
import ./catalog { Id, Name }
import ./offers { Availability }
import ./preferences { Narrators, Newspapers, Preferences }
import ./reader { Contact, Marks, Reader, Storage, max_wishes }
import ./state { database }

pub fn add_routes(edit router: http.Router<Text>) {
  router.write("POST /readers", enroll)
  router.read("GET /readers", list)
  router.write("PUT /readers/:id/contact", set_contact)
  router.write("DELETE /readers/:id", erase)

  router.read("GET /readers/:id/preferences", show_preferences)
  router.write("PUT /readers/:id/preferences", set_preferences)
  router.read("GET /readers/:id/wishes", list_wishes)
  router.write("PUT /readers/:id/wishes/:title", add_wish)
  router.write("DELETE /readers/:id/wishes/:title", drop_wish)
  router.read("GET /readers/:id/marks/:title", show_marks)
  router.write("PATCH /readers/:id/marks/:title", change_marks)
}

// ## Readers

data NewContact is Json { name: Name, phone: Name? }
data Listed is Json { id: Text, contact: Contact }
data Readers is Json { readers: List<Listed>, next: Text? }

fn NewContact.contact(self) -> Contact { Contact { name: @name, phone: @phone } }

fn enroll(caller: Staff<Text>, request: Request, new: NewContact) -> Response {
  reader = Reader { contact: new.contact() }
  database.write(request, caller, (state, tx) => {
    id = tx.new_id()
    state.add_reader(id, reader)
    Created(Listed { id, contact: new.contact() }).respond()
  })
}

data PageWanted is http.Query { from: Text = "" }

fn list(caller: Staff<Text>, request: Request, wanted: PageWanted) -> Readers {
  database.read(request, state => {
    page = state.all_readers(caller)
      .all()
      .page(wanted.from, 100, (id, reader) => { Listed { id, contact: reader.contact } })

    Readers { readers: page.items, next: page.next }
  })
}

fn set_contact(caller: Staff<Text>, request: Request, id: Str, new: NewContact) -> Response {
  database.write(request, caller, (state, tx) => {
    var reader = state.reader_to_change(tx, id)
    reader.contact = new.contact()
    state.save_reader(id, reader)
    http.empty(204)
  })
}

fn erase(caller: Staff<Text>, request: Request, id: Str) -> Response {
  database.write(request, caller, (state, tx) => {
    _ = state.reader_to_change(tx, id)
    state.remove_reader(id)
    http.empty(204)
  })
}

// ## Preferences

fn show_preferences(caller: SignedIn<Text>, request: Request, id: Str) -> Preferences {
  database.read(request, state => state.reader_to_show(caller, id).preferences)
}

data NewPreferences is Json {
  preferred_narrators: Narrators = [],
  avoided_narrators: Narrators = [],
  newspapers: Newspapers = [],
  newspapers_only: Bool = false,
}

fn set_preferences(
  caller: SignedIn<Text>,
  request: Request,
  id: Str,
  new: NewPreferences,
) -> Response {
  database.write(request, caller, (state, tx) => {
    var reader = state.reader_to_change(tx, id)
    error.check(
      new.newspapers.all(newspaper => state.catalog.has_newspaper(newspaper)),
      "The catalog has no issue of one of those newspapers.",
      code: "unknown_newspaper",
    )

    reader.preferences = Preferences {
      preferred_narrators: new.preferred_narrators,
      avoided_narrators: new.avoided_narrators,
      newspapers: new.newspapers,
      newspapers_only: new.newspapers_only,
    }

    state.save_reader(id, reader)
    http.empty(204)
  })
}

// ## Wishes

data Wish is Json { title: Text, name: Text, status: Text, awaited_volume: Int? }
data Wishes is Json { wishes: List<Wish> }

fn list_wishes(caller: SignedIn<Text>, request: Request, id: Str) -> Wishes {
  database.read(request, state => {
    reader = state.reader_to_show(caller, id)
    var wishes = List<Wish>()
    for i, availability in offers.of_wishes(reader, state.catalog) {
      title = reader.wishes[i]
      wishes.push(Wish {
        title,
        name: state.catalog.at(title).name,
        status: status_of(availability),
        awaited_volume: if availability is :after_volume(number) { some(number) } else { none },
      })
    }

    Wishes { wishes }
  })
}

table status_of(availability: Availability) -> Str {
  :ready(_)         => "ready"
  :on_player        => "on_player"
  :after_volume(_)  => "after_volume"
  :no_recording     => "no_recording"
  :avoided_narrator => "avoided_narrator"
}

data NewWish is Json { first: Bool = false }

fn add_wish(
  caller: SignedIn<Text>,
  request: Request,
  id: Str,
  title: Id,
  new: NewWish,
) -> Response {
  database.write(request, caller, (state, tx) => {
    var reader = state.reader_to_change(tx, id)
    if not error.found(state.catalog.get(title)).is_book() {
      fail error.conflict("Only a book can be wished for.", code: "wrong_kind")
    }

    if not reader.add_wish(title, new.first) {
      fail error.conflict("A wish list holds {max_wishes} books.", code: "wish_list_full")
    }

    state.save_reader(id, reader)
    http.empty(204)
  })
}

fn drop_wish(caller: SignedIn<Text>, request: Request, id: Str, title: Id) -> Response {
  database.write(request, caller, (state, tx) => {
    var reader = state.reader_to_change(tx, id)
    reader.drop_wish(title)
    state.save_reader(id, reader)
    http.empty(204)
  })
}

// ## Marks

fn show_marks(caller: SignedIn<Text>, request: Request, id: Str, title: Id) -> Marks {
  database.read(request, state => {
    reader = state.reader_to_show(caller, id)
    _ = error.found(state.catalog.get(title))
    reader.marks_on(title)
  })
}

data NewMarks is Json { storage: Storage?, is_read: Bool?, out_of_order: Bool? }

fn change_marks(
  caller: SignedIn<Text>,
  request: Request,
  id: Str,
  title: Id,
  new: NewMarks,
) -> Response {
  database.write(request, caller, (state, tx) => {
    var reader = state.reader_to_change(tx, id)
    _ = error.found(state.catalog.get(title))
    before = reader.marks_on(title)
    marks = Marks {
      storage: new.storage else before.storage,
      is_read: new.is_read else before.is_read,
      out_of_order: new.out_of_order else before.out_of_order,
    }

    reader.set_marks(title, marks)
    state.save_reader(id, reader)
    http.json_of(200, marks)
  })
}
