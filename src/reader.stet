// All that the library knows about one reader. It's one value, so a change to it is all or nothing.
import json { Json }
import ./catalog { ByteCount, Id, Name, Seconds }
import ./pace { Pace }
import ./preferences { Preferences }

pub const max_wishes = 1000

pub data Contact is Json { name: Name, phone: Name? = none }

// What the reader wants done with a title's copy on their player.
pub type Storage = automatic | keep | remove

// What the reader has said about a title.
pub data Marks is Json {
  storage: Storage = :automatic,
  is_read: Bool = false,       // They've finished it, here or anywhere else.
  out_of_order: Bool = false,  // They asked for it without waiting for the earlier volumes.
}

// How far the reader has got in a title. It's kept apart from the player, so that it outlasts it.
pub data Place { recording: Id, position: Seconds, is_finished: Bool, heard_at: Moment }

// A title that's on a player, or partly on it.
pub data Download { recording: Id, position: Seconds, is_finished: Bool, missing_bytes: ByteCount }

// A position in something that's on a player.
pub data Bookmark is Json { title: Text, recording: Id, position: Seconds }

// A bookmark that a player had at its first check-in, and that may be anyone's. It's kept as it was
// reported, so that a change to the catalog can't make it seem to have moved.
pub data Inherited { recording: Id, position: Seconds, says_finished: Bool, found_at: Moment }

// A player numbers its check-ins.
pub type Sequence = Int where it >= 0

// What a check-in came to.
pub data Outcome {
  stock_seconds: Int = 0,
  has_work: Bool = false,
  lacks_space: Bool = false,
  // The reader's papers have all stopped, or have new issues of which the player has none.
  lacks_paper: Bool = false,
}

// A player, as it was when it last checked in.
pub data Player {
  serial: Name,
  key_hash: Text,
  sequence: Sequence = 0,
  checked_in_at: Moment? = none,
  free_bytes: ByteCount = 0,
  downloads: Map<Text, Download> = Map(),  // by title
  outcome: Outcome = Outcome {},
  inherited: Map<Text, Inherited> = Map(),  // by book, until the bookmark moves
  // This stays none for a player that had already checked in when the field was added.
  first_checked_in_at: Moment? = none,
  // Each check-in from this one on has shown some stock, and none after it has moved a place in a
  // book.
  idle_since: Moment? = none,
}

pub data Reader {
  contact: Contact,
  preferences: Preferences = Preferences {},
  wishes: List<Text> = [],  // the most wanted first
  marks: Map<Text, Marks> = Map(),
  places: Map<Text, Place> = Map(),
  pace: Pace = Pace(),
  player: Player? = none,
  skipped: Set<Text> = Set(),  // the wishes that they've passed over for a later one
}

pub fn Reader.marks_on(self, title: Str) -> Marks {
  claim if @marks.get(title) is some(marks) {
    result == marks
  } else {
    result.storage is :automatic and not result.is_read and not result.out_of_order
  }

  @marks.get(title) else Marks {}
}

pub fn Reader.is_kept(self, title: Str) -> Bool { @marks_on(title).storage is :keep }

// For code that runs during a check-in.
pub fn Reader.present_player(self) -> read Player { @player else panic("a player is checking in") }

pub fn Reader.download(self, title: Str) -> Download? {
  player = try @player
  player.downloads.get(title)
}

pub fn Reader.downloaded_titles(self) -> List<Text> {
  if @player is some(player) { player.downloads.keys() } else { [] }
}

// A rough measure of how large this record is.
pub fn Reader.entry_count(self) -> Int {
  on_player = @player.map(player => player.downloads.size + player.inherited.size) else 0
  @wishes.size + @marks.size + @places.size + on_player
}

// Whether the reader stopped at the title's end, and hasn't started it again.
pub fn Reader.has_finished(self, title: Str) -> Bool { @places.get(title)?.is_finished else false }

// Whether the reader is partway through the title, in any recording.
pub fn Reader.has_begun(self, title: Str) -> Bool { @places.get(title)?.is_finished == false }

// A leftover is a book that was already finished when its player first checked in, and that the
// reader has no use for. Returns the time of that check-in.
pub fn Reader.leftover_since(self, book: Str) -> Moment? {
  player = try @player
  inherited = try player.inherited.get(book)
  if player.downloads.get(book)?.is_finished != true { return none }
  if @has_begun(book) or @is_kept(book) or @wishes.has(book) { none } else { inherited.found_at }
}

// Whether a book is whole on the player and unheard, and is neither wished for nor kept.
pub fn Reader.is_unwanted(self, book: Str) -> Bool {
  download = @download(book) else return false
  is_unheard = download.position == 0 and not @places.has(book)
  download.missing_bytes == 0 and is_unheard and not @is_kept(book) and not @wishes.has(book)
}

// Returns the reader's place, if they're partway through this recording of the title.
pub fn Reader.position_in(self, title: Str, recording: Str) -> Seconds? {
  place = try @places.get(title)
  if place.recording == recording and not place.is_finished { place.position } else { none }
}

// Puts a book first or last on the wish list. One that's already there moves only if it's to be
// first. Returns false if the list is full.
pub fn Reader.add_wish(edit self, book: Id, is_first: Bool) -> Bool {
  is_new = not @wishes.has(book)
  if is_new and @wishes.size >= max_wishes { return false }
  if is_first {
    @drop_wish(book)
    @wishes.insert(0, book)
  } else if is_new {
    @wishes.push(book)
  }

  // The wish takes back having skipped the book, and an earlier request to remove it.
  @skipped.swap_remove(book)
  if edit @marks.get(book) is some(marks) and marks.storage is :remove {
    marks.storage = :automatic
  }

  true
}

pub fn Reader.drop_wish(edit self, book: Str) {
  @wishes.retain(wish => wish != book)
  @skipped.swap_remove(book)
}

pub fn Reader.set_marks(edit self, title: Str, marks: Marks) {
  if marks == Marks {} { _ = @marks.swap_remove(title) } else { @marks[title] = marks }
  if marks.storage is :remove { @drop_wish(title) }
}

pub fn Reader.replace_player(edit self, serial: Name, key_hash: Str) {
  @player = Player { serial, key_hash }
  @pace.interrupt()
}
