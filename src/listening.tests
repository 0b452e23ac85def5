import ./helpers { Home, at, fetched, finished, hour, starts, unheard }
import ./reader { Bookmark }
import ./reports { Reported }
import ./stalls

// ## Which bookmarks move a place

test "the place follows the player, forward and back" {
  var home = Home()
  for position in [500, 900, 300] {
    _ = home.check_in(0, [at("a", position)])
    expect home.position("a") == position
  }
}

test "the place outlasts a lost bookmark, a deleted file and a new player" {
  var home = Home()
  _ = home.check_in(0, [at("a", 500)])
  _ = home.check_in(0, [at("a", 0)])
  _ = home.check_in(0, [])
  home.replace_player()
  _ = home.check_in(0, [])
  expect home.position("a") == 500
}

test "once a bookmark has been put right and reported, the reader can go back from it" {
  var home = Home()
  _ = home.check_in(0, [at("a", 900)])
  expect home.check_in(0, [at("a", 0)]).needs_report()
  expect not home.check_in(0, [at("a", 900)]).needs_report()
  _ = home.check_in(0, [at("a", 150)])
  expect home.position("a") == 150
}

test "pressing play after a bookmark is lost doesn't lose the place" {
  var home = Home()
  for position in [9000, 0] { _ = home.check_in(0, [at("a", position)]) }
  expect home.check_in(0, [at("a", 60)]).resume.map(each => Int(each.position)) == [9000]
  expect home.position("a") == 9000
}

test "listening on from a wrong bookmark doesn't lose the place, if the answer was lost" {
  var home = Home()
  for position in [9000, 0, 60] { _ = home.check_in(0, [at("a", position)]) }
  expect home.check_in(0, [at("a", 120)]).resume.map(each => Int(each.position)) == [9000]
  expect home.position("a") == 9000
}

test "putting a bookmark right isn't taken for listening to a book that was laid aside" {
  var home = Home()
  _ = home.check_in(0, [at("a", 900)])
  home.pass(24h * 31)
  home.replace_player()
  for position in [100, 900] { _ = home.check_in(0, [at("a", position)]) }
  expect home.last_stock() == 0
}

test "a first bookmark in another recording counts only if the place's is withdrawn" {
  var home = Home()
  _ = home.check_in(0, [at("a", 900), at("b", 900)])
  home.record_anew("b")
  home.replace_player()
  _ = home.check_in(0, [])
  _ = home.check_in(0, [
    Reported { ..at("a", 5000), recording: "p" },
    Reported { ..finished("b"), recording: "p" },
  ])
  expect home.position("a") == 900 and home.reader.marks_on("b").is_read
}

// ## Finishing a book, and hearing it again

test "finishing a book marks it as read, and takes it off the wish list" {
  var home = Home()
  home.wish(["a", "b"])
  _ = home.check_in(0, [finished("a"), at("b", 5)])
  expect home.reader.wishes == ["b"] and home.reader.marks_on("a").is_read

  // A wish to hear it again stands until it has been finished again.
  home.wish(["a"])
  _ = home.check_in(0, [finished("a")])
  _ = home.check_in(0, [at("a", 60)])
  expect home.reader.wishes == ["b", "a"] and home.reader.marks_on("a").is_read
  _ = home.check_in(0, [finished("a")])
  expect home.reader.wishes == ["b"]
}

test "a finished book's place is forgotten when it leaves the player" {
  var home = Home()
  _ = home.check_in(0, [finished("a")])
  _ = home.check_in(0, [])
  expect home.position("a") is none and home.reader.marks_on("a").is_read
}

test "a book that's heard right through again leaves the wish list, and makes room" {
  var home = Home.without_reserve(["a"])
  _ = home.check_in(0, [finished("a", hours: 20)])
  home.wish(["a", "b"])
  expect not home.check_in(0, [finished("a", hours: 20)]).needs_report()
    and home.reader.wishes == ["a", "b"]
  _ = home.check_in(0, [at("a", 0)])
  expect home.check_in(0, [finished("a", hours: 20)]).remove
    == [Bookmark { title: "a", recording: "r", position: 72_000 }]
  expect home.reader.wishes == ["b"]
  home.replace_player()
  expect fetched(home.check_in(100, [])) == ["b"]
}

test "a kept book that's restored and heard right through is read, and isn't skipped" {
  var home = Home.without_reserve(["a"])
  home.reader.set_marks("a", Marks { storage: :keep })
  _ = home.check_in(0, [finished("a", hours: 20)])
  home.reader.set_marks("a", Marks { storage: :keep, is_read: false })
  home.wish(["a", "b"])
  home.replace_player()
  expect starts(home.check_in(100, [])) == [("a", 0)]
  if each(true, false) { _ = home.check_in(0, unheard(["a", "b"])) }
  expect not home.check_in(0, [finished("a", hours: 20), at("b", 600)]).needs_report()
  expect home.reader.marks_on("a").is_read and home.reader.wishes == ["b"]
  expect stalls.find(home.reader, home.catalog).is_empty()
}

test "hearing a book right through again adds to the pace, and skips an earlier wish" {
  var home = Home.without_reserve([])
  _ = home.check_in(0, [finished("a", hours: 20)])
  home.replace_player()  // This leaves the first hearing out of the pace.
  home.wish(["b", "a"])
  _ = home.check_in(0, unheard(["a", "b"]))
  home.pass(24h)
  _ = home.check_in(0, [finished("a", hours: 20), at("b", 0)])
  expect home.reader.pace.per_day() == 15_300 and home.reader.skipped.keys() == ["b"]
}

test "a second hearing from a bookmark that came with the player counts only if that's seen to move" {
  var home = Home.without_reserve(["a"])
  _ = home.check_in(0, [finished("a", hours: 20)])
  home.wish(["a"])
  home.replace_player()
  expect not home.check_in(0, [at("a", 600)]).needs_report()
  is_seen_to_move = each(false, true)
  if is_seen_to_move { expect not home.check_in(0, [at("a", 660)]).needs_report() }
  expect not home.check_in(0, [finished("a", hours: 20)]).needs_report()
  expect home.reader.wishes == if is_seen_to_move { [] } else { ["a"] }
}

// ## What adds to the pace

test "the pace comes from how far the places move on" {
  var home = Home()
  earlier = [at("a", 7 * hour), at("b", 5 * hour), finished("c")]
  _ = home.check_in(0, earlier)
  home.replace_player()  // This leaves those hours out of the pace.
  _ = home.check_in(0, earlier)
  home.pass(24h)

  // Three hours to the end, a rewind, two hours of a second hearing and five of a new book.
  report = [finished("a"), at("b", hour), at("c", 2 * hour), at("d", 5 * hour)]
  _ = home.check_in(0, report)
  expect home.reader.pace.per_day() == 3 * hour

  // Neither the wait for a new player nor its first report counts.
  home.pass(24h * 20)
  home.replace_player()
  _ = home.check_in(0, report)
  expect home.reader.pace.needed() == 4 * 3 * hour
}

test "skipping through a paper isn't taken for a faster pace" {
  var home = Home.with_subscription()
  home.add_issue("mon", 0)
  _ = home.check_in(0, [])
  home.pass(24h)
  _ = home.check_in(0, [finished("mon")])
  expect home.reader.pace.per_day() == 2 * hour
}
