// The reply to each request that a player may make, as a function of the stored data. privacy.stet
// proves that none of them depends on another reader, so the handlers only pass their inputs here.
import error
import json { Json }
import server/http { Response, SignedIn }
import server/saved_state { Tx }
import ./catalog { Catalog, Id }
import ./check_in
import ./offers { Availability, Fetch }
import ./outlook
import ./preferences { Narrators, Newspapers, Preferences }
import ./reader { Bookmark, Contact, Marks, Reader, Storage, max_wishes }
import ./reports { Report }
import ./stalls { Reason }
import ./state { State, own_reader_id }

// ## The reader

// A title that's on the player, or that the reader has a place in.
data TitleView is Json {
  title: Text,
  name: Text,
  is_on_player: Bool,
  position: Int,
  is_finished: Bool,
}

data PlayerView is Json {
  serial: Text,
  checked_in_at: Moment?,
  free_bytes: Int,
  stock_seconds: Int,
}

pub data ReaderView is Json {
  contact: Contact,
  seconds_a_day: Int,
  needed_seconds: Int,
  runs_out_at: Moment?,
  next_check_in: Moment?,
  player: PlayerView?,
  titles: List<TitleView>,
}

pub fn show_reader(state: State, caller: SignedIn<Text>, id: Str) -> ReaderView {
  reader = state.reader_to_show(caller, id)
  ReaderView {
    contact: reader.contact,
    seconds_a_day: reader.pace.per_day(),
    needed_seconds: reader.pace.needed(),
    runs_out_at: outlook.runs_out_at(reader),
    next_check_in: outlook.next_check_in(reader),
    player: reader.player.map(player => PlayerView {
      serial: player.serial,
      checked_in_at: player.checked_in_at,
      free_bytes: player.free_bytes,
      stock_seconds: player.outcome.stock_seconds,
    }),
    titles: title_views(reader, state.catalog),
  }
}

fn title_views(reader: Reader, catalog: Catalog) -> List<TitleView> {
  Set.of(reader.downloaded_titles() + reader.places.keys()).keys().map(id => TitleView {
    title: id,
    name: catalog.at(id).name,
    is_on_player: reader.download(id)?.missing_bytes == 0,
    position: reader.places.get(id)?.position else 0,
    is_finished: reader.has_finished(id),
  })
}

// ## Preferences

pub fn show_preferences(state: State, caller: SignedIn<Text>, id: Str) -> Preferences {
  state.reader_to_show(caller, id).preferences
}

pub data NewPreferences is Json {
  preferred_narrators: Narrators = [],
  avoided_narrators: Narrators = [],
  newspapers: Newspapers = [],
  newspapers_only: Bool = false,
  reserve: Bool = true,
}

pub fn set_preferences(edit state: State, tx: Tx, id: Str, new: NewPreferences) -> Response {
  var reader = state.reader_to_change(tx, id)
  error.check(
    new.newspapers.all(newspaper => state.catalog.has_newspaper(newspaper)),
    "The catalog has no issue of one of those newspapers.",
    code: "unknown_newspaper",
  )

  reader.preferences = Preferences {
    preferred_narrators: new.preferred_narrators,
    avoided_narrators: new.avoided_narrators,
    newspapers: new.newspapers,
    newspapers_only: new.newspapers_only,
    reserve: new.reserve,
  }

  state.save_reader(id, reader)
  http.empty(204)
}

// ## Wishes

data Wish is Json { title: Text, name: Text, status: Text, awaited_volume: Int? }
pub data Wishes is Json { wishes: List<Wish> }

pub fn list_wishes(state: State, caller: SignedIn<Text>, id: Str) -> Wishes {
  wishes_of(state.reader_to_show(caller, id), state.catalog)
}

fn wishes_of(reader: Reader, catalog: Catalog) -> Wishes {
  var wishes = List<Wish>()
  for i, availability in offers.of_wishes(reader, catalog) {
    title = reader.wishes[i]
    wishes.push(Wish {
      title,
      name: catalog.at(title).name,
      status: status_of(availability),
      awaited_volume: if availability is :after_volume(number) { some(number) } else { none },
    })
  }

  Wishes { wishes }
}

table status_of(availability: Availability) -> Str {
  :ready(_)         => "ready"
  :on_player        => "on_player"
  :after_volume(_)  => "after_volume"
  :no_recording     => "no_recording"
  :avoided_narrator => "avoided_narrator"
}

pub data NewWish is Json { first: Bool = false }

pub fn add_wish(edit state: State, tx: Tx, id: Str, title: Id, new: NewWish) -> Response {
  var reader = state.reader_to_change(tx, id)
  if not error.found(state.catalog.get(title)).is_book() {
    fail error.conflict("Only a book can be wished for.", code: "wrong_kind")
  }

  if not reader.add_wish(title, new.first) {
    fail error.conflict("A wish list holds {max_wishes} books.", code: "wish_list_full")
  }

  state.save_reader(id, reader)
  http.empty(204)
}

pub fn drop_wish(edit state: State, tx: Tx, id: Str, title: Id) -> Response {
  var reader = state.reader_to_change(tx, id)
  reader.drop_wish(title)
  state.save_reader(id, reader)
  http.empty(204)
}

// ## Stalled books

data StalledBook is Json { title: Text, name: Text, reason: Reason, bytes: Int, heard_at: Moment? }
pub data StalledBooks is Json { books: List<StalledBook> }

pub fn list_stalled(state: State, caller: SignedIn<Text>, id: Str) -> StalledBooks {
  stalled_on_player(state.reader_to_show(caller, id), state.catalog)
}

fn stalled_on_player(reader: Reader, catalog: Catalog) -> StalledBooks {
  var books = List<StalledBook>()
  for id, reason in stalls.find(reader, catalog) {
    download = reader.download(id) else continue
    if download.missing_bytes > 0 { continue }
    title = catalog.at(id)
    books.push(StalledBook {
      title: id,
      name: title.name,
      reason,
      bytes: catalog.known_recording(id, title, download.recording)?.bytes else 0,
      heard_at: if reader.has_begun(id) { reader.places.get(id)?.heard_at } else { none },
    })
  }

  books.sort_by(book => (-book.bytes, book.title[..]))
  StalledBooks { books }
}

// ## Marks

pub fn show_marks(state: State, caller: SignedIn<Text>, id: Str, title: Id) -> Marks {
  reader = state.reader_to_show(caller, id)
  _ = error.found(state.catalog.get(title))
  reader.marks_on(title)
}

pub data NewMarks is Json { storage: Storage?, is_read: Bool?, out_of_order: Bool? }

pub fn change_marks(edit state: State, tx: Tx, id: Str, title: Id, new: NewMarks) -> Response {
  var reader = state.reader_to_change(tx, id)
  _ = error.found(state.catalog.get(title))
  before = reader.marks_on(title)
  marks = Marks {
    storage: new.storage else before.storage,
    is_read: new.is_read else before.is_read,
    out_of_order: new.out_of_order else before.out_of_order,
  }

  reader.set_marks(title, marks)
  state.save_reader(id, reader)
  http.json_of(200, marks)
}

// ## Checking in

data Orders is Json {
  remove: List<Bookmark>,
  fetch: List<Fetch>,
  resume: List<Bookmark>,
  check_in_again: Bool,
}

pub fn take_report(edit state: State, tx: Tx, report: Report) -> Response {
  id = own_reader_id(tx)
  var reader = state.reader_to_change(tx, id)
  plan = check_in.answer(edit reader, state.catalog, report, tx.now) catch refusal {
    fail match refusal {
      :out_of_date(latest) =>
        error.conflict("The latest sequence is {latest}.", code: "out_of_date")
      :too_many_places =>
        error.conflict("Too many books have been started.", code: "too_many_places")
    }
  }

  state.save_reader(id, reader)
  http.json_of(200, Orders {
    remove: plan.remove,
    fetch: plan.fetch,
    resume: plan.resume,
    check_in_again: plan.needs_report(),
  })
}
