// What a household knows of its own reading. It works out the reader's places, stock and need from
// the rules in NOTES.md, and calls none of the service's code, so that it can judge the service.
import ./helpers { hour }
import ./reader { Storage }
import ./stalls { Reason }

const day = 24 * hour

// A book's two recordings. An issue has only the first.
pub table Voice | narrator: Str | length: Int | extra_bytes: Int {
  r             | "Eva"         | 10 * hour   | 0
  p             | "Per"         | 8 * hour    | 20
}

pub table Book | bytes: Int | volume: Int {
  first        | 100        | 1
  second       | 160        | 2
  third        | 40         | 3
  novel        | 220        | 0
  poems        | 30         | 0
}

// Returns 0 for a title that isn't in the one series.
pub fn volume_of(id: Str) -> Int { Book.from_name(id)?.volume else 0 }

pub fn story_of(id: Str) -> Text {
  if volume_of(id) > 0 { "the series" } else { id }
}

// A title on the player.
pub data File { voice: Voice, position: Int, missing: Int, is_stuck_finished: Bool = false }

pub fn File.is_finished(self) -> Bool { @position == @voice.length }
pub fn File.says_finished(self) -> Bool { @is_finished() or @is_stuck_finished }

pub data Place { voice: Voice, position: Int, heard_at: Moment }

pub fn Place.is_finished(self) -> Bool { @position == @voice.length }

pub fn is_issue(id: Str) -> Bool { id.starts_with("dn") }

pub data Diary {
  wishes: List<Text> = [],
  skipped: Set<Text> = Set(),
  storage: Map<Text, Storage> = Map(),
  read: Set<Text> = Set(),
  asked: Set<Text> = Set(),
  preferred: Voice? = none,
  avoided: Voice? = none,
  newspapers_only: Bool = false,
  reserve: Bool = true,
  withdrawn: Set<(Text, Voice)> = Set(),
  published: Map<Text, Moment> = Map(),  // each issue
  places: Map<Text, Place> = Map(),
  reported: Map<Text, File> = Map(),  // at the present player's last check-in
  inherited: Set<Text> = Set(),       // the books whose bookmarks are as they were at its first
  average: Int = 2 * hour,
  gaps: List<Int> = [],  // in days
  connected_at: Moment? = none,
  first_connected_at: Moment? = none,
  idle_check_ins: List<Moment> = [],
  stock_then: Int = 0,
  lacked_paper: Bool = false,
  heard: Int = 0,  // since then
}

pub fn Diary.storage_of(self, id: Str) -> Storage { @storage.get(id) else :automatic }

pub fn Diary.is_begun(self, id: Str) -> Bool { @places.get(id)?.is_finished() == false }
pub fn Diary.has_finished(self, id: Str) -> Bool { @places.get(id)?.is_finished() == true }
pub fn Diary.is_offered(self, id: Str, voice: Voice) -> Bool { not @withdrawn.has((id, voice)) }

pub fn Diary.has_asked_for(self, id: Str) -> Bool {
  is_heard_and_kept = @storage_of(id) is :keep and (@read.has(id) or @places.has(id))
  @asked.has(id) or @is_begun(id) or is_heard_and_kept
}

pub fn Diary.is_stale(self, issue: Str, now: Moment) -> Bool {
  now - (@places.get(issue)?.heard_at else @published[issue]) > 24h * 14
}

pub fn Diary.is_unopened_back_issue(self, id: Str) -> Bool {
  date = @published.get(id) else return false
  not @places.has(id) and @published.any((_, other) => other > date)
}

pub fn Diary.is_laid_aside(self, id: Str, now: Moment) -> Bool {
  now - @places[id].heard_at > 24h * 30
}

pub fn Diary.stall(self, id: Str) -> Reason? {
  if is_issue(id) or @storage_of(id) is :remove { return none }
  if @is_begun(id) {
    six_days_before = try @connected_at - 24h * 6
    is_stopped =
      @places[id].heard_at < six_days_before and try @first_connected_at < six_days_before
    return if is_stopped { :stopped } else { none }
  }

  if not @wishes.has(id) { return none }
  if @skipped.has(id) { return :skipped }
  is_held = Book.all.any(other => {
    0 < other.volume < volume_of(id)
      and not @read.has(other.name)
      and @stall(other.name) is not none
  })

  if is_held and not @has_asked_for(id) { :after_volume } else { none }
}

// Returns the reader's position, if they're partway through this recording.
pub fn Diary.position_in(self, id: Str, voice: Voice) -> Int? {
  place = try @places.get(id)
  if place.voice == voice and not place.is_finished() { place.position } else { none }
}

// Returns the recording that the reader should be sent, if there is one.
pub fn Diary.voice_for(self, id: Str) -> Voice? {
  offered = Voice.all.filter(voice => @is_offered(id, voice))
  if @reported.get(id) is some(file) {
    return offered.first_where(
      voice => voice == file.voice and (@avoided != voice or @places.has(id))
    )
  }

  if @places.get(id) is some(place) and offered.has(place.voice) { return place.voice }
  accepted = offered.filter(voice => @avoided != voice)
  accepted.first_where(voice => @preferred == voice) else accepted.first()
}

pub fn Diary.drop_wish(edit self, id: Str) { @wishes.retain(wish => wish != id) }

pub fn Diary.note_new_player(edit self) {
  @reported.clear()
  @connected_at = none
  @first_connected_at = none
  @idle_check_ins.clear()
}

pub fn Diary.note_check_in(edit self, files: Map<Text, File>, now: Moment) {
  @note_skips(files)
  if files.any((id, file) => not is_issue(id) and @is_news(id, file)) { @idle_check_ins.clear() }
  var heard = 0
  for id, file in files {
    if @is_news(id, file) { heard += @note_bookmark(id, file, now) }
  }

  @inherited = Set.of(files.keys().filter(id => @is_inherited(id, files[id])))
  @reported = files
  for id in @places.keys() {
    is_spent = if is_issue(id) { @is_stale(id, now) } else { @has_finished(id) }
    if is_spent and not files.has(id) and @storage_of(id) is not :keep {
      _ = @places.swap_remove(id)
    }
  }

  @first_connected_at = @first_connected_at else now
  @note_listening(heard, now)
  @stock_then = @stock(now)
  if @stock_then > 0 { @idle_check_ins.push(now) } else { @idle_check_ins.clear() }
  @lacked_paper = @lacks_paper(now)
}

fn Diary.note_skips(edit self, files: Map<Text, File>) {
  for at, id in copy @wishes {
    file = files.get(id) else continue
    if not @is_news(id, file) or @is_begun(id) or @is_still_finished(id, file) { continue }
    @skipped.extend(@wishes[..at].filter(earlier => {
      @reported.get(earlier)?.missing == 0 and story_of(earlier) != story_of(id)
    }))
  }
}

// There's been no paper this week, or the reader has neither heard the newest nor got it.
fn Diary.lacks_paper(self, now: Moment) -> Bool {
  newest = @published.values().max() else return true
  unheard = @published.keys().filter(id => @published[id] == newest and not @has_finished(id))
  now - newest > 24h * 7
    or (not unheard.is_empty() and unheard.all(id => @reported.get(id)?.missing != 0))
}

fn Diary.is_inherited(self, id: Str, file: File) -> Bool {
  if is_issue(id) or file.position == 0 { return false }
  last = @reported.get(id)
  is_repeated = last?.voice == file.voice
    and last?.position == file.position
    and last?.says_finished() == file.says_finished()
  @connected_at is none or (@inherited.has(id) and is_repeated)
}

fn Diary.is_news(self, id: Str, file: File) -> Bool {
  if file.position == 0 or @is_inherited(id, file) { return false }
  last = @reported.get(id)
  if last?.voice == file.voice and last?.position != 0 {
    if last?.position == file.position { return false }
    position = @position_in(id, file.voice) else return true
    return last?.position == position or file.position > position
  }

  if not @places.has(id) { return true }
  if @is_begun(id) and @read.has(id) and file.is_finished() { return false }
  if @position_in(id, file.voice) is some(position) { return file.position > position }
  @has_finished(id) or last is not none or not @is_offered(id, @places[id].voice)
}

// It was finished, and the player has had a bookmark in it since.
fn Diary.is_still_finished(self, id: Str, file: File) -> Bool {
  @has_finished(id) and file.is_finished() and @reported.get(id) is some(last) and last.position > 0
}

// Returns the seconds of listening that it shows.
fn Diary.note_bookmark(edit self, id: Str, file: File, now: Moment) -> Int {
  is_same_end = @is_still_finished(id, file) and @places[id].voice == file.voice
  var from = if is_same_end { file.position } else { @position_in(id, file.voice) else 0 }
  if @inherited.has(id) and @reported[id].voice == file.voice and not @reported[id].is_finished() {
    from = max(from, @reported[id].position)
  }

  if file.is_finished() and not @is_still_finished(id, file) and not is_issue(id) {
    @read.add(id)
    @drop_wish(id)
  }

  @places[id] = Place { voice: file.voice, position: file.position, heard_at: now }
  if is_issue(id) { 0 } else { max(file.position - from, 0) }
}

// Time passes by whole days here, so the check-ins of one day are one connection.
fn Diary.note_listening(edit self, heard: Int, now: Moment) {
  if @connected_at == now {
    @heard = min(@heard + heard, 12 * hour)
    return
  }

  if replace(edit @connected_at, now) is some(then) {
    days = (now - then).seconds() / day
    average = (7 * @average + min(@heard + heard, days * day)) / (7 + days)
    if average > @average or @stock(now) > 0 { @average = average }
    @gaps.push(min(days, 60))
  }

  @heard = 0
}

pub fn Diary.per_day(self) -> Int { max(@average, hour / 2) }
pub fn Diary.days_away(self) -> Int { @gaps.last_items(5).max() else 7 }
pub fn Diary.need(self) -> Int { @per_day() * (@days_away() + 3) }

pub fn Diary.is_not_listening(self) -> Bool {
  not @newspapers_only and @idle_check_ins.any(then => then > @idle_check_ins[0] + 24h * 6)
}

pub fn Diary.runs_out_at(self) -> Moment? {
  then = try @connected_at
  if @is_not_listening() { return @idle_check_ins[0] }
  if @newspapers_only and @lacked_paper { return then }
  if @newspapers_only { return then + 24h * (@days_away() + 3) }
  then + Duration.from_seconds(@stock_then * day / @per_day())
}

pub fn Diary.stock(self, now: Moment) -> Int {
  @reported.map((id, file) => @stock_in(id, file, now)).sum()
}

// Whether the reader wants a reserve, and with these files can't give up every story but this
// book's.
pub fn Diary.needs_as_reserve(self, book: Str, files: Map<Text, File>, now: Moment) -> Bool {
  @reserve and files.keys().map(id => story_of(id)).any(given_up => {
    rest = files.keys().filter(id => story_of(id) != given_up)
    given_up != story_of(book) and rest.sum(id => @stock_in(id, files[id], now)) < @need()
  })
}

fn Diary.stock_in(self, id: Str, file: File, now: Moment) -> Int {
  if is_issue(id) or file.missing > 0 or file.is_finished() { return 0 }
  if @storage_of(id) is :remove or not @is_offered(id, file.voice) { return 0 }
  if @stall(id) is not none { return 0 }
  length = file.voice.length
  is_welcome = @wishes.has(id) and @avoided != file.voice
  position = @position_in(id, file.voice) else return if is_welcome { length } else { 0 }
  if @is_laid_aside(id, now) { 0 } else { length - position }
}
