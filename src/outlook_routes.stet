// The routes that show how readers are doing.
import json { Json }
import server/http { Request, SignedIn, Staff }
import server/verbs { Verbs }
import ./catalog { Catalog }
import ./outlook { Cause }
import ./reader { Contact }
import ./replies { ReaderView }
import ./state { Readers, database }

pub fn add_routes(edit router: http.Router<Text>) {
  router.read("GET /running-low", list_running_low)
  router.read("GET /readers/:id", show_reader)
}

pub type Days = Int where 0 <= it <= 365
pub data RunningLowQuery is http.Query { days: Days = 2, from: Text = "" }

pub data RunningLow is Json {
  id: Text,
  contact: Contact,
  runs_out_at: Moment?,
  next_check_in: Moment?,
  cause: Cause,
}

pub data AllRunningLow is Json { readers: List<RunningLow>, next: Text? }

fn list_running_low(
  caller: Staff<Text>,
  request: Request,
  query: RunningLowQuery,
) -> AllRunningLow {
  now = Clock.now()
  database.read(request, state => running_low(state.all_readers(caller), state.catalog, query, now))
}

// Lists those who will have run out within some days, the soonest first.
pub fn running_low(
  readers: Readers,
  catalog: Catalog,
  query: RunningLowQuery,
  now: Moment,
) -> AllRunningLow {
  rows = readers.all_by(it => it.runs_out_at).through(now + 24h * query.days)
  page = rows.page(query.from, 100, (id, reader) => RunningLow {
    id,
    contact: reader.contact,
    runs_out_at: outlook.runs_out_at(reader),
    next_check_in: outlook.next_check_in(reader),
    cause: outlook.cause(reader, catalog, now),
  })

  AllRunningLow { readers: page.items, next: page.next }
}

fn show_reader(caller: SignedIn<Text>, request: Request, id: Str) -> ReaderView {
  database.read(request, state => replies.show_reader(state, caller, id))
}
