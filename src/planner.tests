import ./helpers { Home, at, fetched, finished, hour, removed, starts, unheard }
import ./reader { Marks }
import ./reports { Reported }

// ## Fetching. A new reader needs 20 hours, and a book has ten.

test "wishes are sent in order, until the reader has enough" {
  var home = Home()
  home.reader.preferences.reserve = false
  home.wish(["c", "a", "b", "d"])
  expect fetched(home.check_in(1000, [])) == ["c", "a"]
  expect fetched(home.check_in(800, [at("c", 0), at("a", 0)])) == []
  expect fetched(home.check_in(800, [at("c", 1), at("a", 0)])) == ["b"]
}

test "a wish that's marked as read stands, and is sent in its turn" {
  var home = Home.without_reserve(["a", "b"])
  home.reader.set_marks("a", Marks { is_read: true })
  expect fetched(home.check_in(1000, [])) == ["a"] and home.reader.wishes == ["a", "b"]
}

test "a book that's too large is passed over, and one that just fits is sent" {
  var home = Home()
  home.add_book("large", bytes: 101)
  home.wish(["large", "a", "b"])
  sent = home.check_in(100, [])
  expect fetched(sent) == ["a"] and sent.lacks_space
  expect fetched(home.check_in(0, [])) == []
}

test "a broken download goes on, needing room only for what's missing" {
  var home = Home()
  home.wish(["a", "b", "c"])
  downloads = [at("a", 0), at("b", 0), Reported { ..at("c", 0), missing_bytes: 30 }]
  expect home.check_in(30, downloads).fetch
    == [Fetch { title: "c", recording: "r", bytes: 30, position: 0 }]
  expect home.check_in(29, downloads).fetch == []
}

test "a book that's wished for again is sent from its start" {
  var home = Home()
  _ = home.check_in(0, [finished("a")])
  home.wish(["a"])
  expect home.check_in(100, []).fetch[0].position == 0
}

test "a player that has lost a bookmark is told it" {
  var home = Home()
  expect home.check_in(0, [at("a", 500)]).resume == []
  expect home.check_in(0, [at("a", 0)]).resume
    == [Bookmark { title: "a", recording: "r", position: 500 }]
  expect home.check_in(0, [at("a", 500)]).resume == []
}

// ## The reserve

test "a reserve is one more book, unless it's turned off" {
  var home = Home.with_long_books(["a", "b", "c"])
  expect fetched(home.check_in(1000, [])) == ["a", "b"]
  home.reader.preferences.reserve = false
  expect fetched(home.check_in(1000, [])) == ["a"]
}

test "a player with no room for a reserve isn't full" {
  var home = Home.with_long_books(["a", "b", "c"])
  expect fetched(home.check_in(100, [])) == ["a"]
  expect not home.check_in(0, [at("a", 0)]).needs_report()
  expect home.cause() == :refill_due
}

test "a series is no reserve for itself, but is for another book" {
  var home = Home.with_long_books(["v1", "v2", "v3", "a", "b"])
  expect fetched(home.check_in(1000, [])) == ["v1", "a"]
  expect fetched(home.check_in(900, [at("v1", 0)])) == ["a"]
  expect fetched(home.check_in(800, [at("v1", 0), at("a", 0)])) == []
  expect fetched(home.check_in(800, [at("v1", 600), at("a", 0)])) == ["v2"]
}

test "a reserve allows for giving up all of a series' volumes" {
  var home = Home.with_long_books(["v1", "v2", "v3", "e", "f", "a"])
  expect fetched(home.check_in(1000, unheard(["v1", "v2", "v3"]))) == ["e", "f"]
}

test "a finished title gives way to a reserve, which counts as stock once it has room set aside" {
  var home = Home.with_long_books(["a", "b"])
  first = home.check_in(0, [at("a", 0), finished("e")])
  expect removed(first) == ["e"] and fetched(first) == []
  expect fetched(home.check_in(100, [at("a", 0)])) == ["b"]
  home.wish(["c"])
  expect removed(home.check_in(0, [at("a", 0), finished("e"), finished("f")])) == ["e"]
}

test "back issues don't give way to a reserve, and are sent before it" {
  var home = Home.with_long_books(["a", "b"])
  home.reader.preferences.newspapers = ["dn"]
  home.add_daily_issues(3)
  expect not home.check_in(0, unheard(["a", "d0", "d1", "d2"])).needs_report()
  expect fetched(home.check_in(1000, [])) == ["d0", "a", "d1", "d2", "b"]
}

test "a reserve that's too large is passed over for the next wish" {
  var home = Home.with_long_books(["a", "b", "c"])
  home.add_book("b", bytes: 101)
  expect fetched(home.check_in(200, [])) == ["a", "c"]
}

// ## Restoring

test "a replacement gets what's being heard, the paper, wishes, what's kept and what's laid aside" {
  var home = Home.with_subscription()
  home.wish(["a", "e"])
  home.reader.set_marks("d", Marks { storage: :keep })
  _ = home.check_in(0, [at("a", 11)])
  home.pass(24h * 40)
  home.add_issue("mon", 0)
  _ = home.check_in(0, [at("a", 11), at("b", 22), finished("d"), finished("f")])
  home.pass(24h)
  _ = home.check_in(0, [at("a", 11), at("b", 22), at("c", 9 * hour), finished("d"), finished("f")])

  home.replace_player()
  expect starts(home.check_in(1000, []))
    == [("c", 9 * hour), ("b", 22), ("mon", 0), ("e", 0), ("d", 0), ("a", 11)]

  // On a smaller player, the rest wait for room.
  home.replace_player()
  expect fetched(home.check_in(250, [])) == ["c", "b"]
}

test "a book that's marked to keep just as it's being removed comes back" {
  var home = Home()
  home.wish(["b"])
  expect removed(home.check_in(0, [finished("a")])) == ["a"]
  home.reader.set_marks("a", Marks { storage: :keep })
  expect fetched(home.check_in(200, [])) == ["b", "a"]
}
