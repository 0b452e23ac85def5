// A reader and their player, played out over many nights. The household keeps its own diary of
// what has been heard and asked for, and judges each answer by that and the rules in NOTES.md.
import server/store
import ./catalog { Length, Recording, Title, Volume }
import ./diary { Book, Diary, File, Voice, is_issue, volume_of }
import ./helpers { Home, fetched, hour, removed }
import ./offers { Fetch }
import ./outlook { Cause }
import ./outlook_routes { RunningLow, RunningLowQuery }
import ./planner { Plan }
import ./preferences { Narrators }
import ./reader { Marks, Storage }
import ./reports { Reported }
import ./stalls
import ./state { Readers }

type Night = good | answer_lost | removals_fail | download_breaks
type Hours = Int where 1 <= it <= 12
type Days = Int where 1 <= it <= 20
type Capacity = Int where 0 <= it <= 700

type Step =
  | wish(Book)
  | unwish(Book)
  | store(Book, Storage)
  | ask_out_of_order(Book)
  | mark_read(Book, Bool)
  | choose_narrators(preferred: Voice?, avoided: Voice?)
  | take_only_newspapers(Bool)
  | keep_reserve(Bool)
  | listen(Book, Hours)
  | listen_to_any(Hours)
  | lose_bookmarks
  | withdraw(Book, Voice)
  | offer_again(Book)
  | publish_issue(is_next_day: Bool)
  | pass(Days)
  | connect(Night)
  | replace_player(Capacity)
  | bring_back_old_player
  | take_over_player(Capacity, List<(Book, Voice, Hours)>)  // what's free, and what was heard on it

data Household {
  home: Home,
  capacity: Int,
  sizes: Map<Text, Int> = Map(),
  files: Map<Text, File> = Map(),
  old_player: (Int, Map<Text, File>)? = none,  // its capacity and files
  is_sticky: Bool = false,  // The player goes on saying `finished` when a book is heard again.
  has_orders: Bool = false,  // The last answer gave the player something to do.
  was_short_of_room: Bool = false,  // for a book, when it was last told that it's done
  diary: Diary = Diary {},
}

fn Household.new(capacity: Int) -> Household {
  var house = Household { home: Home(), capacity }
  house.home.replace_player()  // The diary has to see its first check-in.
  house.home.reader.preferences.newspapers = ["dn"]
  for book in Book.all {
    house.sizes[book.name] = book.bytes
    house.put_in_catalog(book)
  }

  house
}

fn Household.put_in_catalog(edit self, book: Book) {
  volume = if book.volume > 0 { some(Volume { series: "s", number: book.volume }) } else { none }
  recordings = Voice.all
    .filter(voice => @diary.is_offered(book.name, voice))
    .map(voice => Recording {
      id: voice.name,
      narrator: voice.narrator,
      bytes: @size(book.name, voice),
      seconds: voice.length,
    })

  @home.catalog.put(book.name, Title { name: book.name, volume, recordings })
}

fn Household.size(self, id: Str, voice: Voice) -> Int { @sizes[id] + voice.extra_bytes }
fn Household.used_by(self, id: Str) -> Int { @size(id, @files[id].voice) - @files[id].missing }
fn Household.free(self) -> Int { @capacity - @files.keys().sum(id => @used_by(id)) }

fn Household.still_to_come(self, id: Str, voice: Voice) -> Int {
  @files.get(id)?.missing else @size(id, voice)
}

fn Household.has_whole(self, id: Str) -> Bool { @files.get(id)?.missing == 0 }

// That's at the last check-in.
fn Household.was_whole(self, id: Str) -> Bool { @diary.reported.get(id)?.missing == 0 }

fn Household.is_in_order(self, book: Book) -> Bool {
  earlier = Book.all.filter(other => 0 < other.volume < book.volume)
  @diary.has_asked_for(book.name) or earlier.all(other => @is_passed(other.name))
}

// Whether a book is in order only while this other one is on the player.
fn Household.relies_on(self, book: Str, other: Str) -> Bool {
  0 < volume_of(other) < volume_of(book)
    and not @diary.read.has(other)
    and not @diary.has_asked_for(book)
}

// Whether a book that's wanted, and is at least partly on the player, relies on this one.
fn Household.is_relied_on(self, id: Str) -> Bool {
  @files.any((book, _) => @is_wanted(book) and @relies_on(book, id))
}

fn Household.is_passed(self, id: Str) -> Bool {
  is_leaving = @diary.storage_of(id) is :remove or @diary.has_finished(id) or @is_leftover(id)
  @diary.read.has(id) or (@was_whole(id) and not is_leaving and @diary.stall(id) is none)
}

fn Household.is_wanted(self, id: Str) -> Bool {
  @diary.wishes.has(id) or @diary.is_begun(id) or @diary.storage_of(id) is :keep
}

// It was finished before the player was the reader's, and they have no use for it.
fn Household.is_leftover(self, id: Str) -> Bool {
  @diary.inherited.has(id) and @diary.reported[id].is_finished() and not @is_wanted(id)
}

fn Household.is_unwanted(self, id: Str) -> Bool {
  file = @diary.reported.get(id) else return false
  is_unheard = file.position == 0 and not @diary.places.has(id)
  not is_issue(id) and file.missing == 0 and is_unheard and not @is_wanted(id)
}

fn Household.is_short(self) -> Bool { @diary.stock(@home.now) < @diary.need() }

fn Household.is_new_wish(self, id: Str) -> Bool {
  @diary.wishes.has(id)
    and not @diary.places.has(id)
    and not @files.has(id)
    and @diary.stall(id) != :skipped
}

// Returns how many seconds there were to hear.
fn Household.listen(edit self, id: Str, seconds: Int) -> Int {
  if not @has_whole(id) { return 0 }
  edit file = @files[id]
  if file.is_finished() { file.position = 0 }
  heard = min(seconds, file.voice.length - file.position)
  file.position += heard
  if file.is_finished() and @is_sticky { file.is_stuck_finished = true }
  heard
}

fn Household.downloads(self) -> List<Reported> {
  @files.map((title, file) => Reported {
    title,
    recording: file.voice.name,
    position: file.position,
    finished: file.says_finished(),
    missing_bytes: file.missing,
  })
}

fn Household.check_in(edit self) -> Plan {
  downloads = @downloads()
  @diary.note_check_in(@files, @home.now)
  var without_reserve = copy @home
  without_reserve.reader.preferences.reserve = false
  least = without_reserve.check_in(@free(), downloads)
  plan = @home.check_in(@free(), downloads)
  expect plan.fetch.first_items(least.fetch.size) == least.fetch
  expect plan.lacks_space == least.lacks_space
  for removal in plan.remove {
    expect least.remove.has(removal) or not @diary.is_unopened_back_issue(removal.title)
  }

  @judge(plan)
  @has_orders = not plan.fetch.is_empty() or not plan.remove.is_empty()
  plan
}

fn Household.judge(self, plan: Plan) {
  reader = @home.reader
  expect @home.last_stock() == @diary.stock(@home.now)
  expect reader.pace.needed() == @diary.need()
  expect reader.wishes == @diary.wishes
  stalled = stalls.find(reader, @home.catalog)
  for id in Book.all.map(book => book.name) {
    expect stalled.get(id) == @diary.stall(id)
    expect @home.position(id) == @diary.places.get(id)?.position
    expect reader.marks_on(id).is_read == @diary.read.has(id)
  }

  for removal in plan.remove {
    (id, file) = (removal.title, @files[removal.title])
    expect @diary.storage_of(id) is not :keep
    if @diary.storage_of(id) is not :remove and not is_issue(id) {
      expect not @diary.is_begun(id) and not 0 < file.position < file.voice.length
      expect @diary.places.has(id) or file.missing > 0 or @is_leftover(id) or @is_unwanted(id)
      expect not (@is_unwanted(id) and @is_relied_on(id))
    }

    if is_issue(id) {
      is_unwelcome_piece =
        file.missing > 0 and not @diary.places.has(id) and @diary.avoided == file.voice
      expect @diary.has_finished(id)
        or @diary.is_stale(id, @home.now)
        or is_unwelcome_piece
        or @diary.is_unopened_back_issue(id)
    }

    expect @files[removal.title].position == removal.position
  }

  expect plan.fetch.sum(fetch => @still_to_come(fetch.title, voice_of(fetch))) <= @free()
  expect Set.of(fetched(plan) + removed(plan)).size == plan.fetch.size + plan.remove.size

  // If there's room for everything, no removal holds the books back.
  due = @due_books()
  issue_bytes = @diary.published.keys().sum(id => @still_to_come(id, :r))
  if not due.is_empty() and due.values().sum() + issue_bytes <= @free() {
    expect plan.fetch.any(fetch => due.has(fetch.title))
  }

  // An unwanted book stays while all that could be sent would fit beside it.
  if plan.remove.any(
    each => @is_unwanted(each.title) and @diary.storage_of(each.title) is not :remove
  ) {
    wanted = @sizes.keys().filter(id => not is_issue(id) and @is_wanted(id))
    expect wanted.sum(id => @still_to_come(id, @diary.voice_for(id) else :r)) + issue_bytes
      > @free()
  }

  var so_far = copy @files
  for fetch in plan.fetch {
    expect not @has_whole(fetch.title)
    expect plan.remove.all(removal => not @relies_on(fetch.title, removal.title))
    if Book.from_name(fetch.title) is some(book) {
      expect @is_in_order(book) and @diary.voice_for(book.name) == voice_of(fetch)
    }

    expect fetch.position == (@diary.position_in(fetch.title, voice_of(fetch)) else 0)
    expect @is_short()
      or not @is_new_wish(fetch.title)
      or @diary.needs_as_reserve(fetch.title, so_far, @home.now)
    so_far[fetch.title] = File { voice: voice_of(fetch), position: fetch.position, missing: 0 }
  }
}

// The next check-in would go just the same if each title that's still finished had this length.
fn Household.judge_mistyped_length(self, length: Length) {
  var right = copy @home, mistyped = copy @home
  for id, file in @files {
    if file.is_finished() and @diary.reported.get(id) == file {
      mistyped.set_length(id, length, file.voice.name)
    }
  }

  expect mistyped.check_in(@free(), @downloads()) == right.check_in(@free(), @downloads())
  expect mistyped.reader == right.reader
}

fn voice_of(fetch: Fetch) -> Voice {
  Voice.from_name(fetch.recording) else panic("there are no other recordings")
}

fn Household.connect(edit self, night: Night) {
  for _ in 0..40 {
    plan = @check_in()
    if not plan.has_work() { @expect_stocked() }
    if night is :answer_lost { return }
    for bookmark in plan.resume { @files[bookmark.title].position = bookmark.position }
    for id, file in @files {
      expect file.position == (@diary.position_in(id, file.voice) else file.position)
    }

    if not plan.needs_report() { return }
    if night is not :removals_fail {
      for removal in plan.remove { _ = @files.swap_remove(removal.title) }
    }

    for fetch in plan.fetch {
      missing = if night is :download_breaks { (fetch.bytes + 1) / 2 } else { 0 }
      @files[fetch.title] = File { voice: voice_of(fetch), position: fetch.position, missing }
      expect @free() >= 0
    }

    if night is not :good { return }
  }

  panic("the player was never told that it's done")
}

// Once the player is done, whatever else the reader needs is held back by its series, its narrator
// or its size.
fn Household.expect_stocked(edit self) {
  due = @due_books()
  @was_short_of_room = not due.is_empty()
  for id, bytes in due {
    expect bytes > @free() + @spare_bytes_for(id) + @back_issue_bytes_for(id)
  }

  for book in Book.all {
    voice = @sendable_voice(book) else continue
    if @diary.wishes.has(book.name) and @diary.needs_as_reserve(book.name, @files, @home.now) {
      expect @still_to_come(book.name, voice) > @free() + @spare_bytes_for(book.name)
    }
  }
}

// Returns the bytes that are still to come of each book that only space could hold back.
fn Household.due_books(self) -> Map<Text, Int> {
  var due = Map<Text, Int>()
  for book in Book.all {
    (id, storage) = (book.name, @diary.storage_of(book.name))
    is_due = @is_wanted(id) and storage is not :remove and (@is_short() or not @is_new_wish(id))
    if is_due and @sendable_voice(book) is some(voice) { due[id] = @still_to_come(id, voice) }
  }

  due
}

fn Household.sendable_voice(self, book: Book) -> Voice? {
  if @was_whole(book.name) or not @is_in_order(book) { none } else { @diary.voice_for(book.name) }
}

// Returns the reader's line in the librarians' list, if they're on it.
fn Household.listing(self, days: Int) -> RunningLow? {
  var readers: Readers = store.Table()
  readers.put("astrid", @home.reader)
  outlook_routes.running_low(readers, @home.catalog, RunningLowQuery { days }, @home.now).readers
    .first()
}

fn Household.judge_running_low(self) {
  date = @diary.runs_out_at()
  for days in [0, 2, 10] {
    is_low = (date else @home.now) <= @home.now + 24h * days
    expect (@listing(days) is not none) == is_low
  }

  line = @listing(365) else panic("no household has a year's listening")
  expect line.runs_out_at == date

  // The diary doesn't say which issues are due, so one of those may be what didn't fit.
  cause = @cause()
  may_lack_issue = not @diary.published.is_empty()
    and cause is not (:not_checking_in | :not_listening | :orders_not_confirmed)
  expect line.cause == cause or (may_lack_issue and line.cause is :player_full)
}

fn Household.cause(self) -> Cause {
  then = @diary.connected_at else return :not_checking_in
  if @home.now > then + 24h * (@diary.days_away() + 1) { return :not_checking_in }
  if @diary.is_not_listening() { return :not_listening }
  if @has_orders { return :orders_not_confirmed }
  if @was_short_of_room { return :player_full }
  if @diary.newspapers_only {
    return if @diary.lacked_paper { :wishes_held } else { :refill_due }
  }

  wishes = Book.all.filter(book => @diary.wishes.has(book.name) and not @was_whole(book.name))
  if wishes.any(book => @sendable_voice(book) is not none) { return :refill_due }

  if wishes.is_empty() { :no_wishes_left } else { :wishes_held }
}

// The space that finished and unwanted books would give up for this book.
fn Household.spare_bytes_for(self, book: Str) -> Int {
  spare = @files.keys().filter(id => {
    if @is_leftover(id) { return true }
    if @is_unwanted(id) { return not @relies_on(book, id) and not @is_relied_on(id) }
    @files[id].is_finished()
      and @diary.has_finished(id)
      and @diary.places[id].voice == @files[id].voice
      and @diary.storage_of(id) is :automatic
      and not @diary.wishes.has(id)
  })

  spare.sum(id => @used_by(id))
}

// The space that back issues would give up for this book.
fn Household.back_issue_bytes_for(self, book: Str) -> Int {
  displaces = if @diary.is_begun(book) {
    not @diary.is_laid_aside(book, @home.now)
  } else {
    @diary.wishes.has(book) and @diary.stall(book) != :skipped
  }

  if not displaces { return 0 }
  @files.keys().filter(id => @diary.is_unopened_back_issue(id)).sum(id => @used_by(id))
}

fn Household.wish(edit self, id: Str) {
  @home.wish([id])
  @diary.wishes.push_unique(id)
  @diary.skipped.swap_remove(id)
  if @diary.storage_of(id) is :remove { @diary.storage[id] = :automatic }
}

fn Household.take_step(edit self, step: Step) {
  match step {
    :wish(book) => @wish(book.name)
    :unwish(book) => {
      @home.reader.drop_wish(book.name)
      @diary.drop_wish(book.name)
    }
    :store(book, storage) => {
      @home.reader.set_marks(book.name, Marks { ..@home.reader.marks_on(book.name), storage })
      @diary.storage[book.name] = storage
      if storage is :remove { @diary.drop_wish(book.name) }
    }
    :ask_out_of_order(book) => {
      marks = Marks { ..@home.reader.marks_on(book.name), out_of_order: true }
      @home.reader.set_marks(book.name, marks)
      @diary.asked.add(book.name)
    }
    :mark_read(book, is_read) => {
      @home.reader.set_marks(book.name, Marks { ..@home.reader.marks_on(book.name), is_read })
      if is_read { @diary.read.add(book.name) } else { _ = @diary.read.swap_remove(book.name) }
    }
    :choose_narrators(preferred, avoided) => {
      @home.reader.preferences.preferred_narrators = names_of(preferred)
      @home.reader.preferences.avoided_narrators = names_of(avoided)
      (@diary.preferred, @diary.avoided) = (preferred, avoided)
    }
    :take_only_newspapers(only) => {
      @home.reader.preferences.newspapers_only = only
      @diary.newspapers_only = only
    }
    :keep_reserve(reserve) => {
      @home.reader.preferences.reserve = reserve
      @diary.reserve = reserve
    }
    :listen(book, hours) => _ = @listen(book.name, hours * hour)
    :listen_to_any(hours) => {
      ids = @files.keys()
      if not ids.is_empty() { _ = @listen(ids[hours % ids.size], hours * hour) }
    }
    :lose_bookmarks => for id in @files.keys() { @files[id].position = 0 }
    :withdraw(book, voice) => {
      @diary.withdrawn.add((book.name, voice))
      @put_in_catalog(book)
    }
    :offer_again(book) => {
      @diary.withdrawn.retain(((id, _)) => id != book.name)
      @put_in_catalog(book)
    }
    :publish_issue(is_next_day) => {
      if is_next_day { @home.pass(24h) }
      id = "dn{@sizes.size}"
      @home.add_issue(id, 0)
      @sizes[id] = 100
      @diary.published[id] = @home.now
    }
    :pass(days) => @home.pass(24h * days)
    :connect(night) => @connect(night)
    :replace_player(capacity) => @swap_player(capacity, Map())
    :bring_back_old_player => if @old_player is some((capacity, files)) {
      @swap_player(capacity, files)
    }
    :take_over_player(free, heard) => {
      var files = Map<Text, File>()
      for (book, voice, hours) in heard {
        files[book.name] = File { voice, position: min(hours * hour, voice.length), missing: 0 }
      }

      @swap_player(free + files.map((id, file) => @size(id, file.voice)).sum(), files)
    }
  }
}

fn Household.swap_player(edit self, capacity: Int, files: Map<Text, File>) {
  @home.replace_player()
  @diary.note_new_player()
  @old_player = (@capacity, @files)
  (@capacity, @files) = (capacity, files)
}

// Readers don't spell names as the catalog does.
fn names_of(voice: Voice?) -> Narrators {
  if voice is some(one) { [one.narrator.upper_ascii()] } else { [] }
}

test "no run of wishes, listening, bad nights and new players breaks a rule" (
  capacity: Capacity,
  is_sticky: Bool,
  wishes: List<Book>,
  days: List<(Step, Step, Night)>,
) {
  var house = Household(capacity)
  house.is_sticky = is_sticky
  for book in wishes { house.take_step(:wish(book)) }
  house.connect(:good)
  for (morning, evening, night) in days {
    house.take_step(morning)
    house.take_step(evening)
    house.judge_running_low()
    house.connect(night)
    house.judge_running_low()
  }

  house.connect(:good)
}

// The steps above seldom skip a book or let one stop, so these days each have some listening.
test "no run of books that are begun, skipped and given up breaks a rule" (
  capacity: Capacity,
  first_wishes: List<Book>,
  days: List<(Book, Hours, Days, Step)>,
) {
  var house = Household(200 + capacity)
  for book in first_wishes + Book.all { house.take_step(:wish(book)) }
  house.connect(:good)
  for (book, hours, gap, step) in days {
    for each in [Step.listen(book, hours), :pass(gap), step, :connect(:good)] {
      house.take_step(each)
    }

    house.judge_running_low()
  }
}

// Nor do they often fill a player with books that are then dropped.
test "no run of wishes that are dropped on a full player breaks a rule" (
  capacity: Capacity,
  first_wishes: List<Book>,
  days: List<(Book, Book, Step, Night)>,
) {
  var house = Household(capacity)
  for book in first_wishes + Book.all { house.take_step(:wish(book)) }
  house.connect(:good)
  for (dropped, wished, step, night) in days {
    for each in [Step.unwish(dropped), :wish(wished), step, :connect(night)] {
      house.take_step(each)
    }

    house.judge_running_low()
  }
}

// Nor do they often finish a book twice.
test "no run of books that are finished, wished for and heard again breaks a rule" (
  capacity: Capacity,
  is_sticky: Bool,
  days: List<(Book, Bool, Step, Night)>,
  mistyped: Length,
) {
  var house = Household(200 + capacity)
  house.is_sticky = is_sticky
  for book in Book.all { house.take_step(:wish(book)) }
  for (book, is_rewound, step, night) in days {
    house.take_step(:wish(book))
    if is_rewound { house.take_step(:lose_bookmarks) }
    for each in [Step.connect(night), :listen(book, 12), :pass(1), step, :connect(:good)] {
      house.take_step(each)
    }

    house.judge_running_low()
    house.take_step(:pass(1))
    house.judge_mistyped_length(mistyped)
  }
}

test "a bookmark that came with the player is the reader's once they've played round to it again" {
  var house = Household(200)
  house.is_sticky = true
  house.take_step(:take_over_player(0, [(:novel, :r, 1)]))
  house.connect(:good)
  for each in [Step.listen(:novel, 12), :listen(:novel, 1), :connect(:good)] {
    house.take_step(each)
  }

  expect house.home.reader.present_player().inherited.is_empty()
  for each in [Step.listen(:novel, 12), :pass(1), :connect(:good)] { house.take_step(each) }
}

// ## Months of steady listening

// Adds this many ten-hour books to the catalog and the wish list, and returns their ids.
fn Household.wish_for_new_books(edit self, count: Int) -> List<Text> {
  ids = List.filled_by(count, i => "b{i}")
  for id in ids {
    @home.add_book(id)
    @sizes[id] = 100
    @wish(id)
  }

  ids
}

// Goes on from the current book to the next, for as long as they're on the player. Returns the
// seconds for which there was nothing to hear.
fn Household.listen_in_order(edit self, ids: [Text], edit current: Int, seconds: Int) -> Int {
  var left = seconds
  while left > 0 and current < ids.size and @has_whole(ids[current]) {
    left -= @listen(ids[current], left)
    if @files[ids[current]].is_finished() { current += 1 }
  }

  left
}

test "a steady reader has something to hear every day for half a year, on a small player" {
  (hours_a_day, days_apart) = (each(1, 3, 6), each(1, 7))
  var house = Household(capacity: 100 * (hours_a_day * (days_apart + 3) / 10 + 2))
  ids = house.wish_for_new_books(120)
  var current = 0
  for day in 0..180 {
    if day % days_apart == 0 { house.connect(:good) }
    unfilled = house.listen_in_order(ids, edit current, hours_a_day * hour)

    // It takes a few connections to learn the pace of someone who's much faster than the first
    // guess.
    expect unfilled == 0 or (hours_a_day > 2 and day < 3 * days_apart)
    house.home.pass(24h)
  }
}

test "giving up one book in ten costs a nightly reader a week at most, or no day with a reserve" {
  set_time_limit(120s)
  (reserve, seconds_tried) = (each(true, false), each(0, 600))
  var house = Household(capacity: 10_000)
  house.take_step(:keep_reserve(reserve))
  ids = house.wish_for_new_books(90)
  var current = 0, days_without = 0
  for _ in 0..365 {
    house.connect(:good)

    // A book that's never started, with nothing after it, takes a librarian's call.
    if house.listing(2)?.cause == :not_listening {
      house.home.reader.drop_wish(ids[current - 1])
      house.diary.drop_wish(ids[current - 1])
      house.connect(:good)
    }

    gives_up = current % 10 == 9 and house.has_whole(ids[current])
    if gives_up {
      _ = house.listen(ids[current], seconds_tried)
      current += 1
    }

    heard = house.listen(ids[current], 2 * hour)
    days_without = if heard > 0 or gives_up { 0 } else { days_without + 1 }
    expect days_without <= if reserve { 0 } else { 7 }
    if house.files.get(ids[current])?.is_finished() == true { current += 1 }
    house.home.pass(24h)
  }
}

// This goes by the day on which there's really nothing to hear, and not by anyone's estimate.
test "a steady reader is on the list the day before they run out, and not ten days before" {
  (hours_a_day, days_apart, is_unplugged) = (each(1, 2, 3, 6), each(1, 7), each(false, true))
  var house = Household(capacity: 2000)
  ids = house.wish_for_new_books(hours_a_day * if is_unplugged { 12 } else { 6 })
  var current = 0, was_listed = List<Bool>()
  for day in 0..90 {
    if day % days_apart == 0 and not (is_unplugged and day > 50) { house.connect(:good) }
    was_listed.push(house.listing(2) is not none)
    unfilled = house.listen_in_order(ids, edit current, hours_a_day * hour)

    // The first weeks go to learning the reader's pace.
    if unfilled > 0 and day > 40 {
      expect was_listed[day - 1] and not was_listed[day - 10]
      return
    }

    house.home.pass(24h)
  }

  panic("the reader never ran out")
}
