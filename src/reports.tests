import ./helpers { Home, at, finished, hour, removed }
import ./stalls

test "a file that isn't in the catalog is ignored" {
  var home = Home()
  _ = home.check_in(0, [at("holiday-songs", 5)])
  expect home.reader.places.is_empty()
}

// ## What counts as finished

test "a book is finished only if the player says so, within two minutes of its end" {
  var home = Home()
  _ = home.check_in(0, [
    Reported { ..finished("a"), position: 10 * hour - 120 },
    Reported { ..finished("b"), position: 10 * hour - 121 },
    at("c", 10 * hour),
  ])
  expect ["a", "b", "c"].map(id => home.reader.marks_on(id).is_read) == [true, false, false]
}

test "a position that's far past the catalog's length isn't the end" {
  var home = Home()
  _ = home.check_in(0, [
    Reported { ..finished("a"), position: 10 * hour + 120 },
    Reported { ..finished("b"), position: 10 * hour + 121 },
  ])
  expect ["a", "b"].map(id => home.reader.marks_on(id).is_read) == [true, false]
  home.pass(24h * 15)
  expect home.check_in(0, [Reported { ..finished("b"), position: 20 * hour }]).remove == []
}

test "a withdrawn recording is finished only at its end too" {
  var home = Home()
  _ = home.check_in(0, [finished("a"), at("b", 60)])
  heard_again = Reported { ..at("a", 60), finished: true }
  _ = home.check_in(0, [heard_again, at("b", 60)])
  for id in ["a", "b"] { home.record_anew(id) }
  _ = home.check_in(0, [heard_again, finished("b")])
  home.pass(24h * 15)
  expect removed(home.check_in(0, [heard_again, finished("b")])) == ["b"]
}

test "a recording that the library has never had isn't taken to be finished" {
  var home = Home()
  _ = home.check_in(0, [Reported { ..finished("a"), recording: "home-made" }])
  expect not home.reader.has_finished("a") and not home.reader.marks_on("a").is_read
}

// ## Mistyped lengths

test "mistyping a finished book's length, and putting it back, changes nothing" {
  var home = Home.without_reserve(["c"])
  _ = home.check_in(0, [finished("c", hours: 20)])
  home.wish(["b", "c"])
  for length in [72_000, 72_300, 72_000] {
    home.set_length("c", length)
    expect not home.check_in(0, [at("b", 0), finished("c", hours: 20)]).needs_report()
    expect home.reader.has_finished("c") and home.reader.wishes == ["b", "c"]
    expect stalls.find(home.reader, home.catalog).is_empty() and home.last_stock() == 72_000
  }
}

test "a mistyped length doesn't start the 14 days again, even for an issue or someone else's book" {
  var home = Home()
  home.add_issue("mon", 0)
  home.replace_player()
  _ = home.check_in(0, [finished("a")])
  files = [finished("a"), finished("b"), finished("mon")]
  for length in [10 * hour, 11 * hour] {
    for file in files { home.set_length(file.title, length) }
    expect not home.check_in(0, files).needs_report()
    home.pass(24h * 7 + 1s)
  }

  expect removed(home.check_in(0, files)) == ["a", "b", "mon"]
}

test "correcting a length finishes a book that didn't yet count as finished" {
  var home = Home.without_reserve(["c"])
  home.set_length("c", 72_300)
  _ = home.check_in(0, [finished("c", hours: 20)])
  expect home.reader.wishes == ["c"] and not home.reader.marks_on("c").is_read
  home.set_length("c", 72_000)
  _ = home.check_in(0, [finished("c", hours: 20)])
  expect home.reader.wishes == [] and home.reader.marks_on("c").is_read
}

test "a second hearing doesn't end until a mistyped length is put back" {
  var home = Home.without_reserve(["c"])
  end = finished("c", hours: 20)
  _ = home.check_in(0, [end])
  home.wish(["c"])
  _ = home.check_in(0, [at("c", 0)])
  home.set_length("c", 72_300)
  _ = home.check_in(0, [end])
  expect home.reader.wishes == ["c"] and not home.reader.has_finished("c")
  home.set_length("c", 72_000)
  _ = home.check_in(0, [end])
  expect home.reader.wishes == [] and home.reader.has_finished("c")
}
