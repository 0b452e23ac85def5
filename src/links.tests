import ./helpers { Home, at, fetched, finished, in_series, removed, unheard }
import ./offers { Fetch }
import ./outlook
import ./planner { Plan }
import ./reader { Marks }
import ./reports { Reported }

test "an unwanted volume gives way to another book" {
  expect removed(Home.without_reserve(["d"]).check_in(0, [at("v1", 0)])) == ["v1"]
  expect removed(Home.without_reserve(["v1"]).check_in(0, [at("v2", 0)])) == ["v2"]
}

test "an unwanted volume stays while the next one arrives, and until that's begun" {
  var home = Home.with_long_books(["v2", "a"])
  first = home.check_in(100, [at("v1", 0)])
  expect fetched(first) == ["v2"] and first.remove == []
  rest = home.check_in(50, [at("v1", 0), Reported { ..at("v2", 0), missing_bytes: 50 }])
  expect rest == Plan { fetch: [Fetch { title: "v2", recording: "r", bytes: 50, position: 0 }] }
  expect not home.check_in(0, unheard(["v1", "v2"])).needs_report()
  expect removed(home.check_in(0, [at("v1", 0), at("v2", 600)])) == ["v1"]
}

test "a volume whose wish is dropped stays for the next, until it's read, removed or not needed" {
  var home = Home.with_long_books(["v1", "v2", "a"])
  files = unheard(["v1", "v2"])
  expect not home.check_in(0, files).needs_report()
  home.reader.drop_wish("v1")
  expect not home.check_in(0, files).needs_report()
  (id, marks) = each(
    ("v1", Marks { is_read: true }),
    ("v1", Marks { storage: :remove }),
    ("v2", Marks { out_of_order: true }),
  )
  home.reader.set_marks(id, marks)
  sent = home.check_in(0, files)
  expect removed(sent) == ["v1"] and sent.fetch == []
}

test "an unwanted volume lets the next one follow, and a smaller book gives way in its place" {
  var home = Home.without_reserve(["v3"])
  home.add_book("a", bytes: 99)
  files = unheard(["v1", "v2", "a"])
  expect not home.check_in(0, files).has_work()
  expect removed(home.check_in(1, files)) == ["a"]
  sent = home.check_in(100, unheard(["v1", "v2"]))
  expect fetched(sent) == ["v3"] and sent.remove == []
}

test "an unwanted volume gives way to the next only if that could follow without it" {
  var home = Home.without_reserve(["v2"])
  home.add_book("x1", volume: in_series(1))
  var files = unheard(["v1"])
  expect not home.check_in(0, files).has_work()
  match each(0..4) {
    0 => home.reader.set_marks("v1", Marks { is_read: true })
    1 => home.reader.set_marks("x1", Marks { is_read: true })
    2 => home.reader.set_marks("v2", Marks { out_of_order: true })
    else => files.push(at("x1", 0))
  }

  expect removed(home.check_in(0, files)) == ["v1"]
}

test "an unwanted volume stays while the next is sent or has room set aside" {
  var home = Home.without_reserve(["v2", "d"])
  if each(true, false) {
    home.reader.preferences.reserve = true
  } else {
    home.reader.set_marks("c", Marks { storage: :keep })
  }

  sent = home.check_in(100, [at("v1", 0)])
  expect fetched(sent) == ["v2"] and sent.remove == []
  expect removed(home.check_in(0, [at("v1", 0), finished("e")])) == ["e"]
}

test "an unwanted volume that two wishes follow doesn't keep another book from giving way" {
  var home = Home.without_reserve([])
  for id in ["x2", "y2"] { home.add_book(id, volume: in_series(2)) }
  home.wish(["x2", "y2"])
  sent = home.check_in(100, unheard(["v1", "a"]))
  expect fetched(sent) == ["x2"] and removed(sent) == ["a"]
}

test "a volume waits once the one before it has given way to an earlier wish" {
  var home = Home.without_reserve(["big", "v2"])
  home.add_book("v1", bytes: 300, volume: in_series(1))
  home.reader.preferences.reserve = true
  home.add_book("big", bytes: 200, hours: each(1, 20))  // So "v2" is due, or is a reserve.
  sent = home.check_in(100, [at("v1", 0)])
  expect removed(sent) == ["v1"] and sent.fetch == []
  expect fetched(home.check_in(400, [])) == ["big"]
  expect offers.of_wishes(home.reader, home.catalog)[1] == :after_volume(1)
}

test "an unwanted volume that's held counts for no room, and back issues go in its place" {
  var home = Home.without_reserve(["big"])
  bytes = each(300, 301)
  home.add_book("big", bytes, hours: 20)
  home.add_daily_issues(3)
  home.reader.set_marks("v3", Marks { storage: :keep })
  files = unheard(["v1", "v3", "a"]) + [finished("c", hours: 20)] + unheard(["d0", "d1", "d2"])
  sent = home.check_in(0, files)
  if bytes == 300 {
    expect removed(sent) == ["c", "a", "d2", "d1"] and sent.fetch == []
  } else {
    expect not sent.needs_report()
    expect outlook.runs_out_at(home.reader) == home.now and home.cause() == :player_full
  }
}

// ## Drawn volumes, against a slow model

type Bytes = Int where 1 <= it <= 6
type Number = Int where 0 <= it <= 3  // in the one series, or 0 for a book outside it

// A piece lacks more than could ever be freed for it.
table Standing      | is_on_player: Bool | is_wished: Bool | is_asked_for: Bool {
  unwanted          | true               | false           | false
  unwanted_and_read | true               | false           | false
  kept              | true               | false           | false
  arrived           | true               | true            | false
  piece             | true               | true            | false
  begun             | true               | true            | true
  wished            | false              | true            | false
  asked_for         | false              | true            | true
}

data Edition { number: Number, bytes: Bytes, standing: Standing }

type Editions = List<Edition> where it.size <= 10

fn Edition.is_whole(self) -> Bool { @standing.is_on_player and @standing is not :piece }

// Whether this book may be sent while these others are on the player or read.
fn Edition.can_follow(self, others: [Edition]) -> Bool {
  @standing.is_asked_for
    or every number in 1..max(@number, 1) { others.any(other => other.number == number) }
}

// Takes the wishes in order. For each, it tries removing one unwanted book after another, and puts
// back any that a wish or a book on the player couldn't follow without. Returns what's removed.
fn slow_removals(books: [Edition], free: Int) -> List<Text> {
  places = List.filled_by(books.size, i => i)
  spare = places
    .filter(i => books[i].standing is :unwanted | :unwanted_and_read)
    .sorted_by(i => -books[i].bytes)
  var removed = List<Int>(), chosen = List<Edition>()
  for wish in books.filter(book => not book.standing.is_on_player) {
    wishes = chosen + [wish]
    needed = wishes.sum(book => book.bytes) - free
    var tried = copy removed
    for i in spare {
      if tried.has(i) or tried.sum(at => books[at].bytes) >= needed { continue }
      if are_in_order(wishes, books, tried + [i]) { tried.push(i) }
    }

    if tried.sum(i => books[i].bytes) >= needed and are_in_order(wishes, books, tried) {
      (removed, chosen) = (tried, wishes)
    }
  }

  removed.map(i => "b{i}")
}

fn are_in_order(wishes: [Edition], books: [Edition], removed: [Int]) -> Bool {
  var left = List<Edition>()
  for i, book in books {
    if book.standing is :unwanted_and_read or (book.is_whole() and not removed.has(i)) {
      left.push(book)
    }
  }

  lost = removed.map(i => books[i].number).filter(n => n > 0 and left.all(book => book.number != n))
  dependent = books.filter(book => book.standing is :kept | :arrived | :piece)
  wishes.all(wish => wish.can_follow(left))
    and dependent.all(book => lost.all(number => number >= book.number))
}

test "unwanted volumes give way just as far as the order of their series allows" (
  books: Editions,
  free: Bytes,
) {
  var home = Home(), files = List<Reported>()
  for i, book in books {
    volume = if book.number > 0 { some(Volume { series: "s", number: book.number }) } else { none }
    home.add_book("b{i}", book.bytes, volume, hours: 1)  // The reader is always short.
    home.reader.set_marks("b{i}", Marks {
      storage: if book.standing is :kept { :keep } else { :automatic },
      is_read: book.standing is :unwanted_and_read,
      out_of_order: book.standing is :asked_for,
    })

    if book.standing.is_wished { home.wish(["b{i}"]) }
    if book.standing.is_on_player {
      file = at("b{i}", if book.standing is :begun { 60 } else { 0 })
      files.push(Reported { ..file, missing_bytes: if book.is_whole() { 0 } else { 100 } })
    }
  }

  sent = home.check_in(free - 1, files)
  expect removed(sent) == slow_removals(books, free - 1)
}
