import ./catalog { Recording, Title, Volume }
import ./helpers { Home, at, by_per, fetched, finished, hour, in_series, removed, starts, unheard }
import ./outlook
import ./reader { Marks }
import ./reports { Reported }

// ## Fetching. A new reader needs 20 hours, and a book has ten.

test "wishes are sent in order, until the reader has enough" {
  var home = Home()
  home.reader.preferences.reserve = false
  home.wish(["c", "a", "b", "d"])
  expect fetched(home.check_in(1000, [])) == ["c", "a"]
  expect fetched(home.check_in(800, [at("c", 0), at("a", 0)])) == []
  expect fetched(home.check_in(800, [at("c", 1), at("a", 0)])) == ["b"]
}

test "a book that's too large is passed over, and one that just fits is sent" {
  var home = Home()
  home.add_book("large", bytes: 101)
  home.wish(["large", "a", "b"])
  sent = home.check_in(100, [])
  expect fetched(sent) == ["a"] and sent.lacks_space
  expect fetched(home.check_in(0, [])) == []
}

test "a broken download goes on, needing room only for what's missing" {
  var home = Home()
  home.wish(["a", "b", "c"])
  downloads = [at("a", 0), at("b", 0), Reported { ..at("c", 0), missing_bytes: 30 }]
  expect home.check_in(30, downloads).fetch
    == [Fetch { title: "c", recording: "r", bytes: 30, position: 0 }]
  expect home.check_in(29, downloads).fetch == []
}

test "a book that's wished for again is sent from its start" {
  var home = Home()
  _ = home.check_in(0, [finished("a")])
  home.wish(["a"])
  expect home.check_in(100, []).fetch[0].position == 0
}

test "a player isn't sent more than a thousand titles" {
  var home = Home()
  for i in 0..999 { home.add_book("x{i}") }
  home.wish(["a", "b"])
  expect fetched(home.check_in(1000, List.filled_by(999, i => at("x{i}", 0)))) == ["a"]
}

test "a player with a thousand titles completes a download, and a finished title gives way" {
  var home = Home()
  for i in 0..999 { home.add_book("x{i}") }
  others = List.filled_by(999, i => at("x{i}", 0))
  home.wish(["a", "b"])
  expect fetched(home.check_in(1000, others + [Reported { ..at("a", 0), missing_bytes: 5 }]))
    == ["a"]

  sent = home.check_in(1000, others + [finished("a")])
  expect removed(sent) == ["a"] and fetched(sent) == [] and not sent.lacks_space
  expect fetched(home.check_in(1000, others)) == ["b"]
}

// Both Eva and Per have recorded the book "a".
fn Home.with_two_narrators() -> Home {
  var home = Home()
  by_eva = Recording { id: "r", narrator: "Eva", bytes: 100, seconds: hour }
  home.set_recordings("a", [by_eva, by_per])
  home
}

test "the narrator is the reader's choice, but never changes in the middle of a book" {
  var home = Home.with_two_narrators()
  home.wish(["a", "b"])
  home.reader.preferences.avoided_narrators = ["Eva"]
  expect home.check_in(1000, []).fetch
    == [Fetch { title: "a", recording: "p", bytes: 70, position: 0 }]

  _ = home.check_in(0, [at("a", 55)])
  expect home.check_in(1000, []).fetch
    == [Fetch { title: "a", recording: "r", bytes: 100, position: 55 }]
}

test "an unheard piece by a narrator who is now avoided gives way to another recording" {
  var home = Home.with_two_narrators()
  home.wish(["a"])
  home.reader.preferences.avoided_narrators = ["Eva"]
  sent = home.check_in(1000, [Reported { ..at("a", 0), missing_bytes: 99 }])
  expect fetched(sent) == [] and removed(sent) == ["a"]
  expect home.check_in(1000, []).fetch[0].recording == "p"
}

test "unheard books by a narrator who is now avoided stay, but don't keep others away" {
  var home = Home()
  home.record_anew("c")
  home.wish(["a", "b", "c"])
  home.reader.preferences.avoided_narrators = ["Eva"]
  sent = home.check_in(1000, [at("a", 0), at("b", 0)])
  expect fetched(sent) == ["c"] and removed(sent) == []
}

test "a withdrawn recording stays on the player, but a replacement gets another from its start" {
  var home = Home()
  _ = home.check_in(0, [at("a", 55)])
  home.set_recordings("a", [by_per])
  expect not home.check_in(1000, [at("a", 55)]).has_work()
  home.replace_player()
  expect home.check_in(1000, []).fetch
    == [Fetch { title: "a", recording: "p", bytes: 70, position: 0 }]
}

test "a player that has lost a bookmark is told it" {
  var home = Home()
  expect home.check_in(0, [at("a", 500)]).resume == []
  expect home.check_in(0, [at("a", 0)]).resume
    == [Bookmark { title: "a", recording: "r", position: 500 }]
  expect home.check_in(0, [at("a", 500)]).resume == []
}

// ## Series

test "a volume waits until the ones before it have arrived, whatever the order of the wishes" {
  var home = Home.with_series()
  home.wish(["v3", "v2", "v1"])
  expect fetched(home.check_in(1000, [])) == ["v1"]
  expect fetched(home.check_in(1000, [Reported { ..at("v1", 0), missing_bytes: 1 }])) == ["v1"]
  expect fetched(home.check_in(1000, [at("v1", 0)])) == ["v2"]
  expect fetched(home.check_in(1000, [finished("v1"), at("v2", 0)])) == ["v3"]
}

test "every earlier volume counts, and one may have been read elsewhere" {
  var home = Home.with_series()
  home.add_book("other", volume: Volume { series: "other", number: 1 })
  home.wish(["v3"])
  for id in ["v2", "other"] { home.reader.set_marks(id, Marks { is_read: true }) }
  expect fetched(home.check_in(1000, [])) == []
  home.reader.set_marks("v1", Marks { is_read: true })
  expect fetched(home.check_in(1000, [])) == ["v3"]
}

test "a volume that the library lacks holds back the next, until the reader asks" {
  var home = Home.with_series()
  home.add_book("v5", volume: in_series(5))
  home.wish(["v5"])
  expect fetched(home.check_in(1000, [finished("v1"), finished("v2"), finished("v3")])) == []
  home.reader.set_marks("v5", Marks { out_of_order: true })
  expect fetched(home.check_in(1000, [])) == ["v5"]
}

test "an unread volume that's to be removed holds back the next" {
  var home = Home.with_series()
  home.wish(["v2"])
  home.reader.set_marks("v1", Marks { storage: :remove })
  expect fetched(home.check_in(1000, [at("v1", 60)])) == []
}

test "an unread volume isn't removed to make room for the next" {
  var home = Home.with_series()
  home.wish(["v2"])
  sent = home.check_in(0, [at("v1", each(0, 60))])
  expect removed(sent) == [] and sent.lacks_space
}

// ## Removing

test "space from a removal is used only once the player has reported it" {
  var home = Home()
  home.wish(["b"])
  first = home.check_in(40, [finished("a")])
  expect first.remove == [Bookmark { title: "a", recording: "r", position: 10 * hour }]
  expect first.fetch == [] and not first.lacks_space
  expect home.check_in(40, [finished("a")]) == first  // The removal failed.
  expect home.check_in(99, []).fetch == []            // It freed less than was expected.
  expect fetched(home.check_in(140, [])) == ["b"]
}

test "a removal that keeps failing doesn't hold back a download that already fits" {
  var home = Home()
  home.replace_player()
  home.wish(["b"])
  home.reader.set_marks("a", Marks { storage: :remove })
  for _ in 0..3 {
    sent = home.check_in(100, [at("a", 0)])
    expect removed(sent) == ["a"] and fetched(sent) == ["b"]
  }
}

test "a download that fits doesn't wait while room is made for a later one" {
  var home = Home()
  for days_ago in 0..2 { home.add_issue("d{days_ago}", days_ago) }
  home.wish(["b", "c"])
  stuck = each(finished("a"), at("d1", 0))
  for _ in 0..3 {
    sent = home.check_in(100, [stuck])
    expect removed(sent) == [stuck.title] and fetched(sent) == ["b"]
  }
}

test "no more is removed than is needed, and the longest finished goes first" {
  var home = Home()
  _ = home.check_in(0, [finished("b")])
  home.pass(24h)
  expect removed(home.check_in(0, [finished("a"), finished("b")])) == []
  home.add_book("huge", bytes: 201)
  home.wish(["huge", "c"])
  expect removed(home.check_in(0, [finished("a"), finished("b")])) == ["b"]
}

test "a finished book makes room even if its recording has been withdrawn" {
  var home = Home()
  home.record_anew("a")
  home.wish(["b"])
  expect removed(home.check_in(0, [finished("a")])) == ["a"]
}

test "a later wish doesn't take the space that's being cleared for an earlier one" {
  var home = Home()
  home.add_book("large", bytes: 150)
  home.add_book("small", bytes: 50)
  home.wish(["large", "small"])
  sent = home.check_in(50, [finished("a")])
  expect removed(sent) == ["a"] and fetched(sent) == []
}

test "a finished book goes after two weeks, even if there's room" {
  var home = Home()
  _ = home.check_in(1000, [finished("a")])
  home.pass(24h * 14)
  expect removed(home.check_in(1000, [finished("a")])) == []
  home.pass(1s)
  expect removed(home.check_in(1000, [finished("a")])) == ["a"]
}

test "a book that's partly heard, kept, wished for or wished for again stays, however long and full" {
  var home = Home()
  home.reader.set_marks("b", Marks { storage: :keep })
  _ = home.check_in(0, [at("a", 1), finished("b"), finished("d"), finished("e"), at("f", 9)])
  home.add_book("new")
  home.wish(["c", "d", "new"])
  home.pass(24h * 3650)

  // "e" has been started again, and the player has lost its bookmark in "f".
  downloads = [at("a", 1), finished("b"), at("c", 0), finished("d"), at("e", 5), at("f", 0)]
  sent = home.check_in(0, downloads)
  expect removed(sent) == [] and sent.lacks_space
}

test "a partly heard book goes when the reader asks, and its place is remembered" {
  var home = Home()
  home.reader.set_marks("a", Marks { storage: :remove })
  expect removed(home.check_in(1000, [at("a", 77)])) == ["a"]
  expect home.check_in(1100, []).fetch == []
  home.wish(["a"])
  expect home.check_in(1100, []).fetch[0].position == 77
}

test "an unheard piece of a book goes if it's no longer wished for, or has been withdrawn" {
  var home = Home()
  home.wish(["b", "c"])
  sent = home.check_in(0, [
    Reported { ..at("a", 0), missing_bytes: 5 },
    Reported { title: "b", recording: "withdrawn", missing_bytes: 5 },
    Reported { ..at("c", 0), missing_bytes: 5 },
    Reported { ..at("d", 60), missing_bytes: 5 },
  ])
  expect removed(sent) == ["a", "b"]
}

// ## Newspapers

test "a week's issues are sent, the latest before books and the others after them" {
  var home = Home.with_subscription()
  for (id, days_ago) in [("old", 8), ("mon", 7), ("sun", 1), ("next", -1), ("typo", -2)] {
    home.add_issue(id, days_ago)
  }

  home.add_issue("other", 0, newspaper: "dn2")
  home.wish(["a", "b", "c"])
  expect fetched(home.check_in(1000, [])) == ["next", "a", "b", "sun", "mon", "c"]
  expect fetched(home.check_in(200, [])) == ["next", "a"]
}

test "an issue that's recorded anew while it's being downloaded still arrives" {
  var home = Home.with_subscription()
  home.add_issue("mon", 0)
  home.record_anew("mon")
  expect removed(home.check_in(1000, [Reported { ..at("mon", 0), missing_bytes: 5 }])) == ["mon"]
  expect home.check_in(1000, []).fetch[0].recording == "p"
}

test "an issue that hasn't been recorded yet doesn't take the latest one's turn" {
  var home = Home.with_subscription()
  home.add_issue("mon", 0)
  home.add_issue("tue", -1)
  home.set_recordings("tue", [])
  home.wish(["a"])
  expect fetched(home.check_in(100, [])) == ["mon"]
}

test "a finished issue makes room, and isn't sent again" {
  var home = Home.with_subscription()
  home.add_issue("sun", 1)
  home.add_issue("mon", 0)
  expect removed(home.check_in(0, [finished("sun")])) == ["sun"]
  expect fetched(home.check_in(1000, [])) == ["mon"]

  home.pass(24h * 15)
  _ = home.check_in(1000, [])
  expect home.reader.places.is_empty() and home.reader.marks.is_empty()
}

test "an unfinished issue goes when it's two weeks old, unless it's kept or still being heard" {
  var home = Home.with_subscription()
  for id in ["unheard", "dropped", "in-use", "kept"] { home.add_issue(id, 0) }
  home.reader.set_marks("kept", Marks { storage: :keep })
  home.wish(["a"])
  others = [at("unheard", 0), at("dropped", 60), at("kept", 0)]
  _ = home.check_in(0, others)
  home.pass(24h * 14)
  expect removed(home.check_in(0, others + [at("in-use", 60)])) == []
  home.pass(24h)
  expect removed(home.check_in(0, others + [at("in-use", 60)])) == ["unheard", "dropped"]
}

test "an issue that the reader had removed isn't sent again" {
  var home = Home.with_subscription()
  home.add_issue("mon", 0)
  home.reader.set_marks("mon", Marks { storage: :remove })
  expect fetched(home.check_in(1000, [])) == []
}

// ## Back issues

// The paper's issues are "d0", which is today's, to "d3". Each has 50 bytes.
fn Home.with_four_issues() -> Home {
  var home = Home.with_subscription()
  for days_ago in 0..4 { home.add_issue("d{days_ago}", days_ago, bytes: 50) }
  home
}

test "the oldest back issue gives way to today's paper, and doesn't push its way back" {
  var home = Home.with_four_issues()
  home.replace_player()
  first = home.check_in(0, unheard(["d1", "d2", "d3"]))
  expect removed(first) == ["d3"] and fetched(first) == []
  second = home.check_in(50, unheard(["d1", "d2"]))
  expect removed(second) == [] and fetched(second) == ["d0"]
  expect not home.check_in(0, unheard(["d0", "d1", "d2"])).needs_report()
  expect fetched(home.check_in(50, unheard(["d0", "d1", "d2"]))) == ["d3"]
}

test "back issues give way to a wish" {
  var home = Home.with_four_issues()
  home.replace_player()
  home.wish(["a"])
  first = home.check_in(0, unheard(["d0", "d1", "d2", "d3"]))
  expect removed(first) == ["d3", "d2"] and fetched(first) == []
  second = home.check_in(100, unheard(["d0", "d1"]))
  expect removed(second) == [] and fetched(second) == ["a"]
  expect not home.check_in(0, unheard(["d0", "d1", "a"])).needs_report()
}

test "a begun or kept issue doesn't give way, and no other does in vain" {
  var home = Home.with_four_issues()
  home.wish(["a"])
  home.reader.set_marks("d3", Marks { storage: :keep })
  expect not home.check_in(0, unheard(["d0", "d1", "d3"]) + [at("d2", 60)]).has_work()
  expect outlook.runs_out_at(home.reader) == home.now
  expect outlook.cause(home.reader, home.catalog, home.now) == :player_full
}

test "a piece of a back issue that gives way isn't completed too" {
  var home = Home.with_four_issues()
  home.add_book("short", bytes: 20)
  home.wish(["short"])
  piece = Reported { ..at("d3", 0), missing_bytes: 5 }
  sent = home.check_in(10, unheard(["d0", "d1", "d2"]) + [piece])
  expect removed(sent) == ["d3"] and fetched(sent) == []
}

test "back issues give way on a player with a thousand titles, if that's enough" {
  var home = Home.with_four_issues()
  (books, count) = each((997, 1), (999, 3), (1000, 0))
  for i in 0..books {
    home.add_book("x{i}")
    home.reader.set_marks("x{i}", Marks { storage: :keep })
  }

  others = List.filled_by(books, i => at("x{i}", 0))
  issues: List<Text> = ["d3", "d2", "d1"]
  first = home.check_in(1000, others + unheard(issues))
  expect removed(first) == issues[..count] and fetched(first) == []
  if count == 0 { return }
  second = home.check_in(1000, others + unheard(issues[count..]))
  expect removed(second) == [] and fetched(second) == ["d0"]
}

// ## The reserve

test "a reserve is one more book, unless it's turned off" {
  var home = Home.with_long_books(["a", "b", "c"])
  expect fetched(home.check_in(1000, [])) == ["a", "b"]
  home.reader.preferences.reserve = false
  expect fetched(home.check_in(1000, [])) == ["a"]
}

test "a player with no room for a reserve isn't full" {
  var home = Home.with_long_books(["a", "b", "c"])
  expect fetched(home.check_in(100, [])) == ["a"]
  expect not home.check_in(0, [at("a", 0)]).needs_report()
  expect outlook.cause(home.reader, home.catalog, home.now) == :refill_due
}

test "a series is no reserve for itself, but is for another book" {
  var home = Home.with_long_books(["v1", "v2", "v3", "a", "b"])
  expect fetched(home.check_in(1000, [])) == ["v1", "a"]
  expect fetched(home.check_in(900, [at("v1", 0)])) == ["a"]
  expect fetched(home.check_in(800, [at("v1", 0), at("a", 0)])) == []
  expect fetched(home.check_in(800, [at("v1", 600), at("a", 0)])) == ["v2"]
}

test "a reserve allows for giving up all of a series' volumes" {
  var home = Home.with_long_books(["v1", "v2", "v3", "e", "f", "a"])
  expect fetched(home.check_in(1000, unheard(["v1", "v2", "v3"]))) == ["e", "f"]
}

test "a finished title gives way to a reserve, which counts as stock once it has room set aside" {
  var home = Home.with_long_books(["a", "b"])
  first = home.check_in(0, [at("a", 0), finished("e")])
  expect removed(first) == ["e"] and fetched(first) == []
  expect fetched(home.check_in(100, [at("a", 0)])) == ["b"]
  home.wish(["c"])
  expect removed(home.check_in(0, [at("a", 0), finished("e"), finished("f")])) == ["e"]
}

test "back issues don't give way to a reserve, and are sent before it" {
  var home = Home.with_long_books(["a", "b"])
  home.reader.preferences.newspapers = ["dn"]
  for days_ago in 0..3 { home.add_issue("d{days_ago}", days_ago, bytes: 50) }
  expect not home.check_in(0, unheard(["a", "d0", "d1", "d2"])).needs_report()
  expect fetched(home.check_in(1000, [])) == ["d0", "a", "d1", "d2", "b"]
}

test "a reserve that's too large is passed over for the next wish" {
  var home = Home.with_long_books(["a", "b", "c"])
  home.add_book("b", bytes: 101)
  expect fetched(home.check_in(200, [])) == ["a", "c"]
}

// ## Unwanted books

test "a book whose wish is dropped makes room, keeps its marks and can be wished for again" {
  var home = Home.without_reserve(["a", "b"])
  marks = each(Marks {}, Marks { is_read: true, out_of_order: true })
  home.reader.set_marks("a", marks)
  expect not home.check_in(0, [at("a", 0)]).needs_report()
  home.reader.drop_wish("a")
  sent = home.check_in(0, [at("a", 0)])
  expect sent.remove == [Bookmark { title: "a", recording: "r", position: 0 }] and sent.fetch == []
  expect fetched(home.check_in(100, [])) == ["b"]
  expect home.reader.marks_on("a") == marks and home.reader.wishes == ["b"]
  expect home.reader.add_wish("a", true)
  expect fetched(home.check_in(100, [])) == ["a"]
}

test "an unwanted book stays while its room isn't needed, however long" {
  var home = Home.without_reserve([])
  for days in [0, 60] {
    home.pass(24h * days)
    expect not home.check_in(0, [at("a", 0)]).needs_report()
  }

  home.wish(["b"])
  sent = home.check_in(100, [at("a", 0)])
  expect fetched(sent) == ["b"] and sent.remove == []
}

test "a finished title goes before an unwanted book, and the largest of those first, then by id" {
  expect removed(
    Home.without_reserve(["d"]).check_in(0, unheard(["a", "big"]) + [finished("c", hours: 20)])
  ) == ["c"]
  expect removed(Home.without_reserve(["d"]).check_in(0, unheard(["a", "big"]))) == ["big"]
  expect removed(Home.without_reserve(["d"]).check_in(0, unheard(["b", "a"]))) == ["a"]
}

test "unwanted books go only if that makes enough room" {
  var home = Home.without_reserve(["big"])
  expect not home.check_in(0, [at("a", 0)]).needs_report()
  expect outlook.runs_out_at(home.reader) == home.now
  expect outlook.cause(home.reader, home.catalog, home.now) == :player_full
  expect removed(home.check_in(0, unheard(["a", "b"]))) == ["a", "b"]
}

test "a book that's kept, or has a bookmark or a saved place, isn't unwanted" {
  var home = Home.without_reserve(["d"])
  home.reader.set_marks("b", Marks { storage: :keep })
  expect not home.check_in(0, [at("a", 600), at("b", 0)]).needs_report()
  sent = home.check_in(0, unheard(["a", "b"]))
  expect sent.resume == [Bookmark { title: "a", recording: "r", position: 600 }]
  expect not sent.has_work()
}

test "a second-hand player's unheard book gives way at its first check-in" {
  var home = Home.without_reserve(["d"])
  home.replace_player()
  expect removed(home.check_in(0, [at("a", 600), at("b", 0)])) == ["b"]
}

test "an unwanted book goes before a back issue" {
  var home = Home.without_reserve([])
  home.reader.preferences.newspapers = ["dn"]
  for days_ago in 0..3 { home.add_issue("d{days_ago}", days_ago, bytes: 50) }
  expect removed(home.check_in(0, unheard(["a", "d1", "d2"]))) == ["a"]
  expect fetched(home.check_in(100, unheard(["d1", "d2"]))) == ["d0"]
}

test "an unwanted book gives way to a reserve" {
  var home = Home.without_reserve(["a", "b"])
  expect not home.check_in(0, unheard(["a", "c"])).needs_report()
  home.reader.preferences.reserve = true
  expect removed(home.check_in(0, unheard(["a", "c"]))) == ["c"]
  expect fetched(home.check_in(100, [at("a", 0)])) == ["b"]
}

test "an unwanted book of unknown size counts as 0, and one outside the catalog is left alone" {
  var home = Home.without_reserve(["d"])
  odd = [Reported { ..at("a", 0), recording: "home-made" }, at("unlisted", 0)]
  expect not home.check_in(0, odd).needs_report()
  home.record_anew("b")  // A withdrawn recording's size is still known.
  expect removed(home.check_in(0, odd + [at("b", 0)])) == ["b"]
}

test "an unwanted book gives way on a player with a thousand titles" {
  var home = Home.without_reserve(["d"])
  for i in 0..999 { home.add_book("x{i}") }
  others = List.filled_by(999, i => at("x{i}", 0))
  sent = home.check_in(1000, others + [at("big", 0)])
  expect removed(sent) == ["big"] and fetched(sent) == []
  expect fetched(home.check_in(1200, others)) == ["d"]
}

// ## Unwanted volumes

test "an unwanted volume gives way to another book" {
  expect removed(Home.without_reserve(["d"]).check_in(0, [at("v1", 0)])) == ["v1"]
  expect removed(Home.without_reserve(["v1"]).check_in(0, [at("v2", 0)])) == ["v2"]
}

test "an unwanted volume stays while the next one arrives, and until that's begun" {
  var home = Home.with_long_books(["v2", "a"])
  first = home.check_in(100, [at("v1", 0)])
  expect fetched(first) == ["v2"] and first.remove == []
  rest = home.check_in(50, [at("v1", 0), Reported { ..at("v2", 0), missing_bytes: 50 }])
  expect rest == Plan { fetch: [Fetch { title: "v2", recording: "r", bytes: 50, position: 0 }] }
  expect not home.check_in(0, unheard(["v1", "v2"])).needs_report()
  expect removed(home.check_in(0, [at("v1", 0), at("v2", 600)])) == ["v1"]
}

test "a volume whose wish is dropped stays for the next, until it's read, removed or not needed" {
  var home = Home.with_long_books(["v1", "v2", "a"])
  files = unheard(["v1", "v2"])
  expect not home.check_in(0, files).needs_report()
  home.reader.drop_wish("v1")
  expect not home.check_in(0, files).needs_report()
  (id, marks) = each(
    ("v1", Marks { is_read: true }),
    ("v1", Marks { storage: :remove }),
    ("v2", Marks { out_of_order: true }),
  )
  home.reader.set_marks(id, marks)
  sent = home.check_in(0, files)
  expect removed(sent) == ["v1"] and sent.fetch == []
}

test "an unwanted volume lets the next one follow, and a smaller book gives way in its place" {
  var home = Home.without_reserve(["v3"])
  home.add_book("a", bytes: 99)
  files = unheard(["v1", "v2", "a"])
  expect not home.check_in(0, files).has_work()
  expect removed(home.check_in(1, files)) == ["a"]
  sent = home.check_in(100, unheard(["v1", "v2"]))
  expect fetched(sent) == ["v3"] and sent.remove == []
}

test "an unwanted volume gives way to the next only if that could follow without it" {
  var home = Home.without_reserve(["v2"])
  home.add_book("x1", volume: in_series(1))
  var files = unheard(["v1"])
  expect not home.check_in(0, files).has_work()
  match each(0..4) {
    0 => home.reader.set_marks("v1", Marks { is_read: true })
    1 => home.reader.set_marks("x1", Marks { is_read: true })
    2 => home.reader.set_marks("v2", Marks { out_of_order: true })
    else => files.push(at("x1", 0))
  }

  expect removed(home.check_in(0, files)) == ["v1"]
}

test "an unwanted volume stays while the next is sent or has room set aside" {
  var home = Home.without_reserve(["v2", "d"])
  if each(true, false) {
    home.reader.preferences.reserve = true
  } else {
    home.reader.set_marks("c", Marks { storage: :keep })
  }

  sent = home.check_in(100, [at("v1", 0)])
  expect fetched(sent) == ["v2"] and sent.remove == []
  expect removed(home.check_in(0, [at("v1", 0), finished("e")])) == ["e"]
}

test "an unwanted volume that two wishes follow doesn't keep another book from giving way" {
  var home = Home.without_reserve([])
  for id in ["x2", "y2"] { home.add_book(id, volume: in_series(2)) }
  home.wish(["x2", "y2"])
  sent = home.check_in(100, unheard(["v1", "a"]))
  expect fetched(sent) == ["x2"] and removed(sent) == ["a"]
}

test "a volume waits once the one before it has given way to an earlier wish" {
  var home = Home.without_reserve(["big", "v2"])
  home.add_book("v1", bytes: 300, volume: in_series(1))
  home.reader.preferences.reserve = true
  home.add_book("big", bytes: 200, hours: each(1, 20))  // So "v2" is due, or is a reserve.
  sent = home.check_in(100, [at("v1", 0)])
  expect removed(sent) == ["v1"] and sent.fetch == []
  expect fetched(home.check_in(400, [])) == ["big"]
  expect offers.of_wishes(home.reader, home.catalog)[1] == :after_volume(1)
}

// ## Space that's set aside

test "a later wish waits, and has room made for it, if an earlier one needs the free space" {
  var home = Home.without_reserve(["short", "b"])
  home.add_book("short", bytes: 200)
  sent = home.check_in(100, unheard(["a", "c"]))
  expect removed(sent) == ["a", "c"] and sent.fetch == []
  expect fetched(home.check_in(300, [])) == ["short", "b"]
}

test "a reserve waits too if an earlier wish needs the free space, even if a removal fails" {
  var home = Home.without_reserve(["big", "b"])
  home.reader.preferences.reserve = true
  first = home.check_in(100, unheard(["a", "c"]))
  expect removed(first) == ["a", "c"] and first.fetch == []
  second = home.check_in(200, [at("c", 0)])
  expect removed(second) == ["c"] and fetched(second) == ["big"]
}

test "a later wish is sent at once if no earlier one needs the free space" {
  var home = Home.without_reserve(["short", "b"])
  home.add_book("short", bytes: 200)
  home.reader.preferences.reserve = true
  sent = home.check_in(100, [at("big", 0)])
  expect removed(sent) == ["big"] and fetched(sent) == ["b"]
  expect fetched(home.check_in(200, [at("b", 0)])) == ["short"]
}

test "a player's thousandth title is kept for a wish that needs the free space" {
  var home = Home.without_reserve(["a", "b", "tiny"])
  for id in ["tiny", "e"] { home.add_book(id, bytes: 1) }
  for id in ["a", "b"] { home.add_book(id, hours: 1) }
  for i in 0..997 { home.add_book("x{i}") }
  begun = List.filled_by(997, i => at("x{i}", 10 * hour))
  first = home.check_in(1, begun + unheard(["big", "e"]))
  expect removed(first) == ["big", "e"] and first.fetch == []
  expect fetched(home.check_in(201, begun + [at("e", 0)])) == ["a", "b"]
}

// ## Restoring

test "a replacement gets what's being heard, the paper, wishes, what's kept and what's laid aside" {
  var home = Home.with_subscription()
  home.wish(["a", "e"])
  home.reader.set_marks("d", Marks { storage: :keep })
  _ = home.check_in(0, [at("a", 11)])
  home.pass(24h * 40)
  home.add_issue("mon", 0)
  _ = home.check_in(0, [at("a", 11), at("b", 22), finished("d"), finished("f")])
  home.pass(24h)
  _ = home.check_in(0, [at("a", 11), at("b", 22), at("c", 9 * hour), finished("d"), finished("f")])

  home.replace_player()
  expect starts(home.check_in(1000, []))
    == [("c", 9 * hour), ("b", 22), ("mon", 0), ("e", 0), ("d", 0), ("a", 11)]

  // On a smaller player, the rest wait for room.
  home.replace_player()
  expect fetched(home.check_in(250, [])) == ["c", "b"]
}

test "a book that's marked to keep just as it's being removed comes back" {
  var home = Home()
  home.wish(["b"])
  expect removed(home.check_in(0, [finished("a")])) == ["a"]
  home.reader.set_marks("a", Marks { storage: :keep })
  expect fetched(home.check_in(200, [])) == ["b", "a"]
}

test "a replacement gets a series in order too, apart from the volumes that are begun" {
  var home = Home.with_series()
  home.wish(["v3"])
  _ = home.check_in(0, [at("v1", 50), at("v2", 60)])
  home.replace_player()
  expect fetched(home.check_in(1000, [])) == ["v1", "v2"]
  expect fetched(home.check_in(900, [at("v1", 50)])) == ["v2"]
  expect fetched(home.check_in(800, [at("v1", 50), at("v2", 60)])) == ["v3"]
}

test "a begun volume comes back without the one before it, and the next still waits" {
  var home = Home.with_series()
  home.wish(["v1", "v2", "v3"])
  _ = home.check_in(0, [at("v1", 0)])
  _ = home.check_in(0, [at("v1", 35_000), at("v2", 9000)])
  home.reader.set_marks("v1", Marks { storage: :remove })
  home.replace_player()
  expect starts(home.check_in(1000, [])) == [("v2", 9000)]
  expect not home.check_in(900, [at("v2", 9000)]).needs_report()
  expect home.reader.wishes == ["v2", "v3"] and home.reader.marks.keys() == ["v1"]
  expect offers.of_wishes(home.reader, home.catalog)[1] == :after_volume(1)
}

test "a volume that's finished and kept comes back, but not one that's only one of those" {
  (is_finished, is_kept) = (each(false, true), each(false, true))
  var home = Home.with_series()
  _ = home.check_in(0, [if is_finished { finished("v2") } else { at("v2", 0) }])
  if each(false, true) { _ = home.check_in(0, []) }  // Its place is forgotten before it's marked.
  if is_kept {
    home.reader.set_marks("v2", Marks { ..home.reader.marks_on("v2"), storage: :keep })
  }

  home.wish(["v2", "v3"])
  home.replace_player()
  expect fetched(home.check_in(1000, [])) == if is_finished and is_kept { ["v2"] } else { [] }
}

// ## The limit on titles

type Few = Int where 0 <= it <= 4

test "near its limit, a player ends up with all that there's room for, and no more" (
  below_limit: Few,
  pieces: Few,
  done: Few,
  unwanted: Few,
  wanted: Few,
) {
  var home = Home(), files = List<Reported>()
  for i in 0..1000 - below_limit {
    home.add_book("x{i}")
    files.push(if i < done { finished("x{i}") } else { at("x{i}", 0) })
  }

  // What's kept is sent whether or not the reader is short.
  spare = done + unwanted
  for i in spare..files.size { home.reader.set_marks("x{i}", Marks { storage: :keep }) }
  for i in spare..spare + pieces { files[i].missing_bytes = 5 }

  for id in ["a", "b", "c", "d"].first_items(wanted) {
    home.reader.set_marks(id, Marks { storage: :keep })
  }

  for _ in 0..2 {
    sent = home.check_in(1000, files)
    files.retain(file => not (removed(sent) + fetched(sent)).has(file.title))
    files.extend(fetched(sent).map(id => at(id, 0)))
    expect files.size + sent.remove.size <= 1000  // It fits even if every removal fails.
  }

  added = min(wanted, below_limit + spare)
  expect files.count(file => not file.title.starts_with("x")) == added
  gone = max(added - below_limit, 0)
  expect files.count(file => file.finished) == max(done - gone, 0)
  expect files.count(file => not home.reader.is_kept(file.title)) == spare - gone
  expect files.all(file => file.missing_bytes == 0)
}
