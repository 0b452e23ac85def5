// A reader, their player and a catalog, for tests that need no server.
import time
import ./catalog { ByteCount, Catalog, Id, Issue, Length, Recording, Seconds, Title, Volume }
import ./check_in
import ./outlook { Cause }
import ./planner { Plan }
import ./reader { Contact, Player, Reader }
import ./reports { Report, Reported }

pub const hour = 3600

pub data Home { catalog: Catalog, reader: Reader, now: Moment }

// Its catalog has the books "a" to "f", and its player has checked in empty.
pub fn Home.new() -> Home {
  now = Moment.from_seconds(1_803_859_200)  // 1 March 2027
  var home = Home {
    catalog: Catalog(),
    reader: Reader { contact: Contact { name: "Astrid" } },
    now,
  }

  for id in ["a", "b", "c", "d", "e", "f"] { home.add_book(id) }
  home.replace_player()
  _ = home.check_in(0, [])
  home
}

// Its catalog also has "v1" to "v3", which are a series.
pub fn Home.with_series(hours: Int = 10) -> Home {
  var home = Home()
  for number in 1..=3 {
    home.add_book("v{number}", volume: in_series(number), hours: hours)
  }

  home
}

// A series may have the same id as a book that isn't in it.
pub fn in_series(number: Int) -> Volume { Volume { series: "a", number } }

// Its books "a" to "d", and the series "v1" to "v3", each last the 20 hours that a new reader
// needs.
pub fn Home.with_long_books(wishes: [Str]) -> Home {
  var home = Home.with_series(hours: 20)
  for id in ["a", "b", "c", "d"] { home.add_book(id, hours: 20) }
  home.wish(wishes)
  home
}

// It has the long books, and also "big", which is twice as large as the rest.
pub fn Home.without_reserve(wishes: [Str]) -> Home {
  var home = Home.with_long_books([])
  home.add_book("big", bytes: 200, hours: 20)
  home.wish(wishes)
  home.reader.preferences.reserve = false
  home
}

pub fn Home.with_subscription() -> Home {
  var home = Home()
  home.reader.preferences.newspapers = ["dn"]
  home
}

// A book has one recording, "r".
pub fn Home.add_book(edit self, id: Id, bytes: Int = 100, volume: Volume? = none, hours: Int = 10) {
  recording = Recording { id: "r", narrator: "Eva", bytes, seconds: hours * hour }
  @catalog.put(id, Title { name: id, volume, recordings: [recording] })
}

// Another recording, which is smaller and shorter than "r".
pub const by_per = Recording { id: "p", narrator: "Per", bytes: 70, seconds: hour }

pub fn Home.set_recordings(edit self, id: Id, recordings: [Recording]) {
  @catalog.put(id, Title { ..@catalog.at(id), recordings })
}

// Puts a recording "p" of the same size and length in the place of a ten-hour title's "r".
pub fn Home.record_anew(edit self, id: Id) {
  @set_recordings(id, [Recording { ..by_per, bytes: 100, seconds: 10 * hour }])
}

pub fn Home.set_length(edit self, id: Id, seconds: Length, recording: Str = "r") {
  title = @catalog.at(id)
  recordings = title.recordings.map(each => if each.id == recording {
    Recording { ..each, seconds }
  } else {
    each
  })

  @catalog.put(id, Title { ..title, recordings })
}

// An issue is as long as a book.
pub fn Home.add_issue(edit self, id: Id, days_ago: Int, newspaper: Id = "dn", bytes: Int = 100) {
  issue = Issue { newspaper, date: time.date(@now - 24h * days_ago) }
  recording = Recording { id: "r", narrator: "Eva", bytes, seconds: 10 * hour }
  @catalog.put(id, Title { name: id, issue, recordings: [recording] })
}

// Adds "d0", which is today's issue, "d1", which is yesterday's, and so on. Each has 50 bytes.
pub fn Home.add_daily_issues(edit self, count: Int) {
  for days_ago in 0..count { @add_issue("d{days_ago}", days_ago, bytes: 50) }
}

pub fn Home.replace_player(edit self) { @reader.replace_player("P", "hash") }

pub fn Home.wish(edit self, books: [Str]) {
  for book in books { expect @reader.add_wish(book, false) }
}

pub fn Home.check_in(edit self, free_bytes: ByteCount, downloads: [Reported]) -> Plan {
  sequence = (@reader.player?.sequence else 0) + 1
  check_in.answer(edit @reader, @catalog, Report { sequence, free_bytes, downloads }, @now)
}

pub fn Home.pass(edit self, duration: Duration) { @now = @now + duration }
pub fn Home.last_stock(self) -> Int { @reader.present_player().outcome.stock_seconds }
pub fn Home.cause(self) -> Cause { outlook.cause(@reader, @catalog, @now) }
pub fn Home.position(self, title: Str) -> Int? { @reader.places.get(title)?.position }

pub fn at(title: Id, position: Seconds) -> Reported { Reported { title, recording: "r", position } }
pub fn unheard(titles: [Text]) -> List<Reported> { titles.map(title => at(title, 0)) }

// The bookmark at the end of a title of this length.
pub fn finished(title: Id, hours: Int = 10) -> Reported {
  Reported { ..at(title, hours * hour), finished: true }
}

pub fn fetched(plan: Plan) -> List<Text> { plan.fetch.map(each => each.title) }
pub fn removed(plan: Plan) -> List<Text> { plan.remove.map(each => each.title) }

// Returns each title that's fetched, with the position that it starts at.
pub fn starts(plan: Plan) -> List<(Text, Int)> {
  plan.fetch.map(each => (each.title, Int(each.position)))
}
