// What a household knows of its own reading. It works out the reader's places, stock and need from
// the rules in NOTES.md, and calls none of the service's code, so that it can judge the service.
import ./helpers { hour }
import ./reader { Storage }

pub const length = 10 * hour
const day = 24 * hour

// A title on the player.
pub data File { position: Int, missing: Int }

pub data Place { position: Int, heard_at: Moment }

pub fn Place.is_finished(self) -> Bool { @position == length }

pub fn is_issue(id: Str) -> Bool { id.starts_with("dn") }

pub data Diary {
  wishes: Set<Text> = Set(),
  storage: Map<Text, Storage> = Map(),
  read: Set<Text> = Set(),
  asked: Set<Text> = Set(),
  places: Map<Text, Place> = Map(),
  reported: Map<Text, File> = Map(),  // at the present player's last check-in
  average: Int = 2 * hour,
  gaps: List<Int> = [],  // in days
  connected_at: Moment? = none,
  heard: Int = 0,  // since then
}

pub fn Diary.storage_of(self, id: Str) -> Storage { @storage.get(id) else :automatic }

// Returns the reader's position in a title that they're partway through.
pub fn Diary.begun(self, id: Str) -> Int? {
  place = try @places.get(id)
  if place.is_finished() { none } else { place.position }
}

pub fn Diary.note_new_player(edit self) {
  @reported.clear()
  @connected_at = none
}

pub fn Diary.note_check_in(edit self, files: Map<Text, File>, now: Moment) {
  var heard = 0
  for id, file in files {
    if @is_news(id, file) { heard += @note_bookmark(id, file, now) }
  }

  @reported = files
  kept = Set.of(@storage.keys().filter(id => @storage[id] is :keep))
  @places.retain((id, place) => not place.is_finished() or files.has(id) or kept.has(id))
  @note_listening(heard, now)
}

fn Diary.is_news(self, id: Str, file: File) -> Bool {
  if file.position == 0 { return false }
  last = @reported.get(id)?.position else 0
  if last > 0 { return file.position != last }
  file.position > (@begun(id) else 0)
}

// Returns the seconds of listening that it shows.
fn Diary.note_bookmark(edit self, id: Str, file: File, now: Moment) -> Int {
  (from, was_finished) = (@begun(id) else 0, @places.get(id)?.is_finished() == true)
  place = Place { position: file.position, heard_at: now }
  @places[id] = place
  if is_issue(id) or (was_finished and place.is_finished()) { return 0 }
  if place.is_finished() {
    @read.add(id)
    _ = @wishes.swap_remove(id)
  }

  max(file.position - from, 0)
}

// Time passes by whole days here, so the check-ins of one day are one connection.
fn Diary.note_listening(edit self, heard: Int, now: Moment) {
  if @connected_at == now {
    @heard = min(@heard + heard, 12 * hour)
    return
  }

  if @connected_at is some(then) {
    days = (now - then).seconds() / day
    average = (7 * @average + min(@heard + heard, days * day)) / (7 + days)
    if average > @average or @stock(now) > 0 { @average = average }
    @gaps.push(min(days, 60))
  }

  (@connected_at, @heard) = (now, 0)
}

pub fn Diary.per_day(self) -> Int { max(@average, hour / 2) }
pub fn Diary.days_away(self) -> Int { @gaps.last_items(5).max() else 7 }
pub fn Diary.need(self) -> Int { @per_day() * (@days_away() + 3) }

pub fn Diary.stock(self, now: Moment) -> Int {
  @reported.map((id, file) => @stock_in(id, file, now)).sum()
}

fn Diary.stock_in(self, id: Str, file: File, now: Moment) -> Int {
  if is_issue(id) or file.missing > 0 or file.position == length { return 0 }
  if @storage_of(id) is :remove { return 0 }
  position = @begun(id) else return if @wishes.has(id) { length } else { 0 }
  if now - @places[id].heard_at > 24h * 30 { 0 } else { length - position }
}
