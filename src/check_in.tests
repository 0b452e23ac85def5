import ./helpers { Home, at, finished, hour, removed }

test "the place follows the player, forward and back" {
  var home = Home()
  for position in [500, 900, 300] {
    _ = home.check_in(0, [at("a", position)])
    expect home.position("a") == position
  }
}

test "the place outlasts a lost bookmark, a deleted file and a new player" {
  var home = Home()
  _ = home.check_in(0, [at("a", 500)])
  _ = home.check_in(0, [at("a", 0)])
  _ = home.check_in(0, [])
  home.replace_player()
  _ = home.check_in(0, [])
  expect home.position("a") == 500
}

test "an old bookmark on a repaired player counts only once it passes the place" {
  var home = Home()
  _ = home.check_in(0, [at("a", 900), at("b", 900)])
  home.replace_player()
  is_first_check_in = each(false, true)
  if not is_first_check_in { _ = home.check_in(0, []) }
  for _ in 0..2 { _ = home.check_in(0, [at("a", 100), at("b", 950)]) }
  expect home.position("a") == 900
  expect home.position("b") == if is_first_check_in { 900 } else { 950 }
  _ = home.check_in(0, [at("a", 150)])
  expect home.position("a") == 900
  _ = home.check_in(0, [at("a", 901)])
  expect home.position("a") == 901
}

test "once a bookmark has been put right and reported, the reader can go back from it" {
  var home = Home()
  _ = home.check_in(0, [at("a", 900)])
  expect home.check_in(0, [at("a", 0)]).needs_report()
  expect not home.check_in(0, [at("a", 900)]).needs_report()
  _ = home.check_in(0, [at("a", 150)])
  expect home.position("a") == 150
}

test "a repaired player's word that a book is finished doesn't end a second hearing" {
  var home = Home()
  _ = home.check_in(0, [finished("a")])
  home.replace_player()
  for position in [0, 900] { _ = home.check_in(0, [at("a", position)]) }
  home.replace_player()
  if each(false, true) { _ = home.check_in(0, []) }
  home.wish(["b"])
  for _ in 0..2 {
    plan = home.check_in(0, [finished("a")])
    expect plan.remove == [] and plan.resume.map(each => Int(each.position)) == [900]
  }
}

test "a repaired player's old bookmark doesn't reopen a book that has been finished since" {
  var home = Home()
  _ = home.check_in(0, [finished("a")])
  if each(false, true) { _ = home.check_in(0, []) }
  home.replace_player()
  for _ in 0..2 {
    _ = home.check_in(0, [at("a", 60)])
    expect home.last_stock() == 0
  }

  _ = home.check_in(0, [at("a", 90)])
  expect home.position("a") == 90
}

test "a repaired player's word that a book is finished doesn't drop a wish to hear it again" {
  var home = Home()
  _ = home.check_in(0, [finished("a"), finished("b")])
  home.replace_player()
  _ = home.check_in(0, [])
  home.wish(["a", "c", "d"])
  home.replace_player()
  for _ in 0..2 {
    expect removed(home.check_in(0, [finished("a"), finished("b")])) == ["b"]
    expect home.reader.wishes == ["a", "c", "d"]
  }
}

test "a change to the catalog doesn't make someone else's bookmark the reader's" {
  var home = Home()
  home.replace_player()
  downloads = [finished("unlisted"), Reported { ..finished("a"), recording: "p" }]
  _ = home.check_in(0, downloads)
  home.add_book("unlisted")
  home.record_anew("a")
  home.wish(["unlisted", "a"])
  _ = home.check_in(0, downloads)
  expect home.reader.wishes == ["unlisted", "a"]
  expect home.reader.places.is_empty() and home.reader.marks.is_empty()
}

test "only the listening on from someone else's bookmark adds to the pace" {
  var home = Home()
  if each(false, true) { _ = home.check_in(0, [at("a", hour)]) }
  home.replace_player()
  for _ in 0..2 { _ = home.check_in(0, [at("a", 7 * hour), finished("b")]) }
  home.pass(24h)
  _ = home.check_in(0, [at("a", 9 * hour), finished("b")])
  expect home.reader.pace.per_day() == 2 * hour
}

test "a bookmark in an issue counts at a player's first check-in" {
  var home = Home()
  for id in ["sun", "mon"] { home.add_issue(id, 0) }
  home.replace_player()
  _ = home.check_in(0, [finished("sun"), at("mon", 60)])
  expect home.reader.has_finished("sun") and home.position("mon") == 60
}

test "pressing play after a bookmark is lost doesn't lose the place" {
  var home = Home()
  for position in [9000, 0] { _ = home.check_in(0, [at("a", position)]) }
  expect home.check_in(0, [at("a", 60)]).resume.map(each => Int(each.position)) == [9000]
  expect home.position("a") == 9000
}

test "listening on from a wrong bookmark doesn't lose the place, if the answer was lost" {
  var home = Home()
  for position in [9000, 0, 60] { _ = home.check_in(0, [at("a", position)]) }
  expect home.check_in(0, [at("a", 120)]).resume.map(each => Int(each.position)) == [9000]
  expect home.position("a") == 9000
}

test "putting a bookmark right isn't taken for listening to a book that was laid aside" {
  var home = Home()
  _ = home.check_in(0, [at("a", 900)])
  home.pass(24h * 31)
  home.replace_player()
  for position in [100, 900] { _ = home.check_in(0, [at("a", position)]) }
  expect home.last_stock() == 0
}

test "a first bookmark in another recording counts only if the place's is withdrawn" {
  var home = Home()
  _ = home.check_in(0, [at("a", 900), at("b", 900)])
  home.record_anew("b")
  home.replace_player()
  _ = home.check_in(0, [])
  _ = home.check_in(0, [
    Reported { ..at("a", 5000), recording: "p" },
    Reported { ..finished("b"), recording: "p" },
  ])
  expect home.position("a") == 900 and home.reader.marks_on("b").is_read
}

test "finishing a book marks it as read, and takes it off the wish list" {
  var home = Home()
  home.wish(["a", "b"])
  _ = home.check_in(0, [finished("a"), at("b", 5)])
  expect home.reader.wishes == ["b"] and home.reader.marks_on("a").is_read

  // A wish to hear it again stands until it has been finished again.
  home.wish(["a"])
  _ = home.check_in(0, [finished("a")])
  _ = home.check_in(0, [at("a", 60)])
  expect home.reader.wishes == ["b", "a"] and home.reader.marks_on("a").is_read
  _ = home.check_in(0, [finished("a")])
  expect home.reader.wishes == ["b"]
}

test "a book is finished only if the player says so, within two minutes of its end" {
  var home = Home()
  _ = home.check_in(0, [
    Reported { ..finished("a"), position: 10 * hour - 120 },
    Reported { ..finished("b"), position: 10 * hour - 121 },
    at("c", 10 * hour),
  ])
  expect ["a", "b", "c"].map(id => home.reader.marks_on(id).is_read) == [true, false, false]
}

test "a position that's far past the catalog's length isn't the end" {
  var home = Home()
  _ = home.check_in(0, [
    Reported { ..finished("a"), position: 10 * hour + 120 },
    Reported { ..finished("b"), position: 10 * hour + 121 },
  ])
  expect ["a", "b"].map(id => home.reader.marks_on(id).is_read) == [true, false]
  home.pass(24h * 15)
  expect home.check_in(0, [Reported { ..finished("b"), position: 20 * hour }]).remove == []
}

test "a withdrawn recording is finished only at its end too" {
  var home = Home()
  _ = home.check_in(0, [finished("a"), at("b", 60)])
  heard_again = Reported { ..at("a", 60), finished: true }
  _ = home.check_in(0, [heard_again, at("b", 60)])
  for id in ["a", "b"] { home.record_anew(id) }
  _ = home.check_in(0, [heard_again, finished("b")])
  home.pass(24h * 15)
  expect removed(home.check_in(0, [heard_again, finished("b")])) == ["b"]
}

test "a recording that the library has never had isn't taken to be finished" {
  var home = Home()
  _ = home.check_in(0, [Reported { ..finished("a"), recording: "home-made" }])
  expect not home.reader.has_finished("a") and not home.reader.marks_on("a").is_read
}

test "a finished book's place is forgotten when it leaves the player" {
  var home = Home()
  _ = home.check_in(0, [finished("a")])
  _ = home.check_in(0, [])
  expect home.position("a") is none and home.reader.marks_on("a").is_read
}

test "a file that isn't in the catalog is ignored" {
  var home = Home()
  _ = home.check_in(0, [at("holiday-songs", 5)])
  expect home.reader.places.is_empty()
}

test "the bookmarks that came with a player count toward the size of its reader's record" {
  var home = Home()
  home.replace_player()
  _ = home.check_in(0, [at("a", 5), at("holiday-songs", 5)])
  expect home.reader.entry_count() == 3
  _ = home.check_in(0, [])
  expect home.reader.entry_count() == 0
}

test "a player can't make a reader's record grow without limit" {
  var home = Home()
  for i in 0..10_001 { home.add_book("b{i}") }
  for round in 0..5 {
    _ = home.check_in(0, List.filled_by(2000, i => at("b{round * 2000 + i}", 1)))
  }

  expect home.check_in(0, [at("b10000", 1)]) fails Refusal.too_many_places
}

test "the pace comes from how far the places move on" {
  var home = Home()
  earlier = [at("a", 7 * hour), at("b", 5 * hour), finished("c")]
  _ = home.check_in(0, earlier)
  home.replace_player()  // This leaves those hours out of the pace.
  _ = home.check_in(0, earlier)
  home.pass(24h)

  // Three hours to the end, a rewind, two hours of a second hearing and five of a new book.
  report = [finished("a"), at("b", hour), at("c", 2 * hour), at("d", 5 * hour)]
  _ = home.check_in(0, report)
  expect home.reader.pace.per_day() == 3 * hour

  // Neither the wait for a new player nor its first report counts.
  home.pass(24h * 20)
  home.replace_player()
  _ = home.check_in(0, report)
  expect home.reader.pace.needed() == 4 * 3 * hour
}
