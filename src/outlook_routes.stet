// The routes that show how readers are doing.
import json { Json }
import server/http { Request, SignedIn, Staff }
import server/verbs { Verbs }
import ./catalog { Catalog }
import ./outlook { Cause }
import ./reader { Contact, Reader }
import ./state { Readers, database }

pub fn add_routes(edit router: http.Router<Text>) {
  router.read("GET /running-low", list_running_low)
  router.read("GET /readers/:id", show_reader)
}

pub type Days = Int where 0 <= it <= 365
pub data Wanted is http.Query { days: Days = 2, from: Text = "" }

pub data RunningLow is Json {
  id: Text,
  contact: Contact,
  runs_out_at: Moment?,
  next_check_in: Moment?,
  cause: Cause,
}

pub data AllRunningLow is Json { readers: List<RunningLow>, next: Text? }

fn list_running_low(caller: Staff<Text>, request: Request, wanted: Wanted) -> AllRunningLow {
  now = Clock.now()
  database.read(
    request,
    state => running_low(state.all_readers(caller), state.catalog, wanted, now),
  )
}

// Lists those who will have run out within some days, the soonest first.
pub fn running_low(
  readers: Readers,
  catalog: Catalog,
  wanted: Wanted,
  now: Moment,
) -> AllRunningLow {
  rows = readers.all_by(it => it.runs_out_at).through(now + 24h * wanted.days)
  page = rows.page(wanted.from, 100, (id, reader) => RunningLow {
    id,
    contact: reader.contact,
    runs_out_at: outlook.runs_out_at(reader),
    next_check_in: outlook.next_check_in(reader),
    cause: outlook.cause(reader, catalog, now),
  })

  AllRunningLow { readers: page.items, next: page.next }
}

// A title that's on the player, or that the reader has a place in.
data TitleView is Json {
  title: Text,
  name: Text,
  is_on_player: Bool,
  position: Int,
  is_finished: Bool,
}

data PlayerView is Json {
  serial: Text,
  checked_in_at: Moment?,
  free_bytes: Int,
  stock_seconds: Int,
}

data ReaderView is Json {
  contact: Contact,
  seconds_a_day: Int,
  needed_seconds: Int,
  runs_out_at: Moment?,
  next_check_in: Moment?,
  player: PlayerView?,
  titles: List<TitleView>,
}

fn show_reader(caller: SignedIn<Text>, request: Request, id: Str) -> ReaderView {
  database.read(request, state => {
    reader = state.reader_to_show(caller, id)
    ReaderView {
      contact: reader.contact,
      seconds_a_day: reader.pace.per_day(),
      needed_seconds: reader.pace.needed(),
      runs_out_at: outlook.runs_out_at(reader),
      next_check_in: outlook.next_check_in(reader),
      player: reader.player.map(player => PlayerView {
        serial: player.serial,
        checked_in_at: player.checked_in_at,
        free_bytes: player.free_bytes,
        stock_seconds: player.outcome.stock_seconds,
      }),
      titles: title_views(reader, state.catalog),
    }
  })
}

fn title_views(reader: Reader, catalog: Catalog) -> List<TitleView> {
  Set.of(reader.downloaded_titles() + reader.places.keys()).keys().map(id => TitleView {
    title: id,
    name: catalog.at(id).name,
    is_on_player: reader.download(id)?.missing_bytes == 0,
    position: reader.places.get(id)?.position else 0,
    is_finished: reader.has_finished(id),
  })
}
