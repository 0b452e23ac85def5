// A reader, their player and a catalog, for tests that need no server.
import time
import ./catalog { ByteCount, Catalog, Id, Issue, Length, Recording, Seconds, Title, Volume }
import ./check_in { Report, Reported }
import ./planner { Plan }
import ./reader { Contact, Player, Reader }

pub const hour = 3600

pub data Home { catalog: Catalog, reader: Reader, now: Moment }

// Its catalog has the books "a" to "f", and its player has checked in empty.
pub fn Home.new() -> Home {
  now = Moment.from_seconds(1_803_859_200)  // 1 March 2027
  var home = Home {
    catalog: Catalog(),
    reader: Reader { contact: Contact { name: "Astrid" } },
    now,
  }

  for id in ["a", "b", "c", "d", "e", "f"] { home.add_book(id) }
  home.replace_player()
  _ = home.check_in(0, [])
  home
}

// Its books "a" to "d", and the series "v1" to "v3", each last just as long as a new reader needs.
pub fn Home.with_long_books(wishes: [Str]) -> Home {
  var home = Home()
  for id in ["a", "b", "c", "d"] { home.add_book(id, hours: 20) }
  for number in 1..=3 {
    // A series may have the same id as a book that isn't in it.
    home.add_book("v{number}", volume: Volume { series: "a", number }, hours: 20)
  }

  home.wish(wishes)
  home
}

// A book has one recording, "r".
pub fn Home.add_book(edit self, id: Id, bytes: Int = 100, volume: Volume? = none, hours: Int = 10) {
  recording = Recording { id: "r", narrator: "Eva", bytes, seconds: hours * hour }
  @catalog.put(id, Title { name: id, volume, recordings: [recording] })
}

// Puts the recording "p" in the place of a book's "r".
pub fn Home.record_anew(edit self, id: Id) {
  recording = Recording { id: "p", narrator: "Per", bytes: 100, seconds: 10 * hour }
  @catalog.put(id, Title { ..@catalog.at(id), recordings: [recording] })
}

pub fn Home.set_length(edit self, id: Id, seconds: Length, recording: Str = "r") {
  title = @catalog.at(id)
  recordings = title.recordings.map(each => if each.id == recording {
    Recording { ..each, seconds }
  } else {
    each
  })

  @catalog.put(id, Title { ..title, recordings })
}

// An issue is as long as a book.
pub fn Home.add_issue(edit self, id: Id, days_ago: Int, newspaper: Id = "dn", bytes: Int = 100) {
  issue = Issue { newspaper, date: time.date(@now - 24h * days_ago) }
  recording = Recording { id: "r", narrator: "Eva", bytes, seconds: 10 * hour }
  @catalog.put(id, Title { name: id, issue, recordings: [recording] })
}

pub fn Home.replace_player(edit self) { @reader.replace_player("P", "hash") }

pub fn Home.wish(edit self, books: [Str]) {
  for book in books { expect @reader.add_wish(book, false) }
}

pub fn Home.check_in(edit self, free_bytes: ByteCount, downloads: [Reported]) -> Plan {
  sequence = (@reader.player?.sequence else 0) + 1
  check_in.answer(edit @reader, @catalog, Report { sequence, free_bytes, downloads }, @now)
}

pub fn Home.pass(edit self, duration: Duration) { @now = @now + duration }
pub fn Home.last_stock(self) -> Int { @reader.present_player().outcome.stock_seconds }
pub fn Home.position(self, title: Str) -> Int? { @reader.places.get(title)?.position }

pub fn at(title: Id, position: Seconds) -> Reported { Reported { title, recording: "r", position } }
pub fn finished(title: Id) -> Reported { Reported { ..at(title, 10 * hour), finished: true } }

// The same for one of the long books.
pub fn ended(book: Id) -> Reported { Reported { ..at(book, 20 * hour), finished: true } }
