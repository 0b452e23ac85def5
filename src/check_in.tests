// Whole check-ins by players that come with bookmarks. reports.tests has what counts as finished,
// and listening.tests has places and second hearings.
import ./helpers { Home, at, by_per, fetched, finished, hour, removed, starts }
import ./offers { Fetch }
import ./reader { Bookmark, Marks }
import ./reports { Reported }

// ## Repaired players

test "an old bookmark on a repaired player counts only once it passes the place" {
  var home = Home()
  _ = home.check_in(0, [at("a", 900), at("b", 900)])
  home.replace_player()
  is_first_check_in = each(false, true)
  if not is_first_check_in { _ = home.check_in(0, []) }
  for _ in 0..2 { _ = home.check_in(0, [at("a", 100), at("b", 950)]) }
  expect home.position("a") == 900
  expect home.position("b") == if is_first_check_in { 900 } else { 950 }
  _ = home.check_in(0, [at("a", 150)])
  expect home.position("a") == 900
  _ = home.check_in(0, [at("a", 901)])
  expect home.position("a") == 901
}

test "a repaired player's word that a book is finished doesn't end a second hearing" {
  var home = Home()
  _ = home.check_in(0, [finished("a")])
  home.replace_player()
  for position in [0, 900] { _ = home.check_in(0, [at("a", position)]) }
  home.replace_player()
  if each(false, true) { _ = home.check_in(0, []) }
  home.wish(["b"])
  for _ in 0..2 {
    plan = home.check_in(0, [finished("a")])
    expect plan.remove == [] and plan.resume.map(each => Int(each.position)) == [900]
  }
}

test "a repaired player's old bookmark doesn't reopen a book that has been finished since" {
  var home = Home()
  _ = home.check_in(0, [finished("a")])
  if each(false, true) { _ = home.check_in(0, []) }
  home.replace_player()
  for _ in 0..2 {
    _ = home.check_in(0, [at("a", 60)])
    expect home.last_stock() == 0
  }

  _ = home.check_in(0, [at("a", 90)])
  expect home.position("a") == 90
}

test "a repaired player's word that a book is finished doesn't drop a wish to hear it again" {
  var home = Home()
  _ = home.check_in(0, [finished("a"), finished("b")])
  home.replace_player()
  _ = home.check_in(0, [])
  home.wish(["a", "c", "d"])
  home.replace_player()
  for _ in 0..2 {
    expect removed(home.check_in(0, [finished("a"), finished("b")])) == ["b"]
    expect home.reader.wishes == ["a", "c", "d"]
  }
}

// ## Second-hand players

// The reader is 9,000 seconds into "a", and their replacement hasn't checked in yet.
fn replaced_partway(wishes: [Str]) -> Home {
  var home = Home()
  home.wish(wishes)
  _ = home.check_in(0, [at("a", 9000)])
  home.replace_player()
  home
}

test "someone else's word that a book is finished doesn't end it for the reader" {
  var home = replaced_partway(["a", "b"])
  for _ in 0..2 {
    sent = home.check_in(0, [finished("a")])
    expect sent.resume == [Bookmark { title: "a", recording: "r", position: 9000 }]
    expect not sent.has_work()
    expect home.reader.wishes == ["a", "b"] and not home.reader.marks_on("a").is_read
  }

  _ = home.check_in(0, [at("a", 9000)])
  expect removed(home.check_in(0, [finished("a")])) == ["a"]
  expect home.reader.marks_on("a").is_read
}

test "someone else's later bookmark doesn't move the reader's place" {
  var home = replaced_partway(["a"])
  for _ in 0..2 {
    expect home.check_in(0, [at("a", 30_000)]).resume
      == [Bookmark { title: "a", recording: "r", position: 9000 }]
    expect home.position("a") == 9000
  }
}

test "someone else's partly heard books stay, but are begun only once their bookmarks move" {
  var home = Home.with_series()
  home.replace_player()
  home.wish(["v1"])
  for _ in 0..2 {
    sent = home.check_in(100, [at("a", 600), at("b", 600), at("c", 600)])
    expect fetched(sent) == ["v1"] and removed(sent) == []
  }

  _ = home.check_in(0, [at("a", 900), at("b", 600), at("c", 600), at("v1", 0)])
  home.replace_player()
  expect starts(home.check_in(1000, [])) == [("a", 900), ("v1", 0)]
}

test "a copy in another recording holds back the reader's own, until it's removed and wished for" {
  var home = replaced_partway(["a"])
  home.set_recordings("a", [by_per, home.catalog.at("a").recordings[0]])
  other = Reported { ..at("a", each(0, 600)), recording: "p" }
  expect not home.check_in(1000, [other]).needs_report()
  home.reader.set_marks("a", Marks { storage: :remove })
  expect removed(home.check_in(1000, [other])) == ["a"]
  expect not home.check_in(1000, []).has_work()
  home.wish(["a"])
  expect home.check_in(1000, []).fetch
    == [Fetch { title: "a", recording: "r", bytes: 100, position: 9000 }]
}

test "a volume that someone else finished is still to be read" {
  var home = Home.with_series()
  home.replace_player()
  home.wish(["v1", "v2"])
  for _ in 0..2 { expect not home.check_in(0, [finished("v1")]).has_work() }
  expect starts(home.check_in(1000, [])) == [("v1", 0)]
  expect not home.reader.marks_on("v1").is_read
  expect offers.of_wishes(home.reader, home.catalog)[1] == :after_volume(1)

  // The reader's own hearing ends at the same position.
  _ = home.check_in(900, [finished("v1")])
  expect home.reader.marks_on("v1").is_read
}

test "a volume that someone else finished lets the next one follow only if it's staying" {
  var home = Home.with_series()
  home.replace_player()
  home.wish(["v2"])
  expect fetched(home.check_in(1000, [finished("v1")])) == []
  if each(true, false) {
    home.wish(["v1"])
  } else {
    home.reader.set_marks("v1", Marks { storage: :keep })
  }

  expect fetched(home.check_in(1000, [finished("v1")])) == ["v2"]
}

test "a book that someone else finished gives way, or goes two weeks after the first check-in" {
  var home = Home()
  home.replace_player()
  downloads = [finished("a"), at("b", 600)]
  _ = home.check_in(1000, downloads)
  home.wish(["c", "d"])
  home.pass(24h * 14)
  expect removed(home.check_in(0, downloads)) == ["a"]
  expect removed(home.check_in(1000, downloads)) == []
  home.pass(1s)
  expect removed(home.check_in(1000, downloads)) == ["a"]
  expect home.reader.places.is_empty() and home.reader.marks.is_empty()
}

test "someone else's bookmark in a volume isn't asking for it, even if it's kept" {
  var home = Home.with_series()
  home.reader.set_marks("v2", Marks { storage: :keep })
  home.replace_player()
  _ = home.check_in(0, [each(at("v2", 600), finished("v2"))])
  home.replace_player()
  expect fetched(home.check_in(1000, [])) == []
}

test "a change to the catalog doesn't make someone else's bookmark the reader's" {
  var home = Home()
  home.replace_player()
  downloads = [finished("unlisted"), Reported { ..finished("a"), recording: "p" }]
  _ = home.check_in(0, downloads)
  home.add_book("unlisted")
  home.record_anew("a")
  home.wish(["unlisted", "a"])
  _ = home.check_in(0, downloads)
  expect home.reader.wishes == ["unlisted", "a"]
  expect home.reader.places.is_empty() and home.reader.marks.is_empty()
}

test "only the listening on from someone else's bookmark adds to the pace" {
  var home = Home()
  if each(false, true) { _ = home.check_in(0, [at("a", hour)]) }
  home.replace_player()
  for _ in 0..2 { _ = home.check_in(0, [at("a", 7 * hour), finished("b")]) }
  home.pass(24h)
  _ = home.check_in(0, [at("a", 9 * hour), finished("b")])
  expect home.reader.pace.per_day() == 2 * hour
}

test "a bookmark in an issue counts at a player's first check-in" {
  var home = Home()
  for id in ["sun", "mon"] { home.add_issue(id, 0) }
  home.replace_player()
  _ = home.check_in(0, [finished("sun"), at("mon", 60)])
  expect home.reader.has_finished("sun") and home.position("mon") == 60
}

// ## The size of a reader's record

test "the bookmarks that came with a player count toward the size of its reader's record" {
  var home = Home()
  home.replace_player()
  _ = home.check_in(0, [at("a", 5), at("holiday-songs", 5)])
  expect home.reader.entry_count() == 3
  _ = home.check_in(0, [])
  expect home.reader.entry_count() == 0
}

test "a player can't make a reader's record grow without limit" {
  var home = Home()
  for i in 0..10_001 { home.add_book("b{i}") }
  for round in 0..5 {
    _ = home.check_in(0, List.filled_by(2000, i => at("b{round * 2000 + i}", 1)))
  }

  expect home.check_in(0, [at("b10000", 1)]) fails Refusal.too_many_places
}
