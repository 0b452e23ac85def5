// What the library can send to a player. The audio itself is kept elsewhere, and players fetch it
// by these ids.
import json { Json }
import time
import server/store

const id_letters = ascii_set_where(c => c.is_letter() or c.is_digit() or c is '-' | '_')

pub type Id = Text
  where 1 <= it.size <= 64 and it.bytes.all(c => id_letters.has(c)),
    "must be 1 to 64 ASCII letters, digits, hyphens or underscores"

pub type Name = Text where not it.is_blank() and it.size <= 300, "must be 1 to 300 bytes of text"

pub type ByteCount = Int where 0 <= it <= 1_000_000_000_000_000
pub type Seconds = Int where 0 <= it <= 36_000_000  // ten thousand hours
pub type FileSize = ByteCount where it > 0
pub type Length = Seconds where it > 0

// One narrator's reading of a title. A position only makes sense in the recording that it's from.
pub data Recording is Json { id: Id, narrator: Name, bytes: FileSize, seconds: Length }

pub type Recordings = List<Recording>
  where it.size <= 20 and Set.of(it.map(recording => recording.id)).size == it.size,
    "must be at most 20, each with its own id"

pub type VolumeNumber = Int where 1 <= it <= 999
pub data Volume is Json { series: Id, number: VolumeNumber }

pub data Issue is Json { newspaper: Id, date: time.Date }

// A book, or an issue of a newspaper.
pub data Title { name: Name, volume: Volume? = none, issue: Issue? = none, recordings: Recordings }
  where volume is none or issue is none

pub Title is Json

pub fn Title.is_book(self) -> Bool { @issue is none }

pub fn Title.recording(self, id: Str) -> Recording? {
  @recordings.first_where(recording => recording.id == id)
}

pub data TitleIndexes { issue: store.Index<(Text, time.Date)> }

pub TitleIndexes is store.Indexes<Text, Title> {
  fn add_keys(edit self, _id: Text, title: Title) {
    if title.issue is some(issue) { @issue.add((issue.newspaper, issue.date)) }
  }
}

pub type Catalog {
  pub readonly titles: store.Table<Text, Title, store.InMemory, TitleIndexes> = store.Table(),

  // The recordings that have been withdrawn, by title and id. Players may still have them.
  pub readonly withdrawn: store.Table<(Text, Text), Recording> = store.Table(),
}

pub Catalog is store.Tables

pub fn Catalog.new() -> Catalog { Catalog {} }

pub fn Catalog.get(self, id: Str) -> Title? { @titles.get(id) }

// For an id that was found in the catalog before it was saved.
pub fn Catalog.at(self, id: Str) -> Title { @get(id) else panic("titles are never removed") }

// Returns a recording of this title, even if it has been withdrawn.
pub fn Catalog.known_recording(self, id: Str, title: Title, recording: Str) -> Recording? {
  title.recording(recording) else @withdrawn.get((id, recording))
}

pub fn Catalog.has_newspaper(self, newspaper: Str) -> Bool {
  @titles.all_by(it => it.issue).under(newspaper).limit(1).count() > 0
}

// Returns the id and date of each recorded issue from `first` through `last`.
pub fn Catalog.issues_newest_first(
  self,
  newspaper: Str,
  first: time.Date,
  last: time.Date,
) -> List<(Text, time.Date)> {
  var found = List<(Text, time.Date)>()
  for row in @titles
      .all_by(it => it.issue)
      .from((newspaper, first))
      .through((newspaper, last))
      .reversed() {
    title = row.value()
    issue = title.issue else panic("only issues are in this index")
    if not title.recordings.is_empty() { found.push((row.key(), issue.date)) }
  }

  found
}

// Returns the date of the paper's newest recorded issue, through `last`.
pub fn Catalog.newest_date(self, newspaper: Str, last: time.Date) -> time.Date? {
  for row in @titles.all_by(it => it.issue).under(newspaper).through((newspaper, last)).reversed() {
    title = row.value()
    if not title.recordings.is_empty() { return title.issue?.date }
  }

  none
}

// Adds a title, or corrects one.
pub fn Catalog.put(edit self, id: Id, take title: Title) {
  if @get(id) is some(before) {
    for each in before.recordings {
      if title.recording(each.id) is none { @withdrawn.put((id, each.id), each) }
    }
  }

  @titles.put(id, title)
}
