// Which recording of a title is sent.
import ./helpers { Home, at, by_per, fetched, hour, removed }
import ./reader { Bookmark, Marks }
import ./reports { Reported }

// Both Eva and Per have recorded the book "a".
fn Home.with_two_narrators() -> Home {
  var home = Home()
  by_eva = Recording { id: "r", narrator: "Eva", bytes: 100, seconds: hour }
  home.set_recordings("a", [by_eva, by_per])
  home
}

test "the narrator is the reader's choice, but never changes in the middle of a book" {
  var home = Home.with_two_narrators()
  home.wish(["a", "b"])
  home.reader.preferences.avoided_narrators = ["Eva"]
  expect home.check_in(1000, []).fetch
    == [Fetch { title: "a", recording: "p", bytes: 70, position: 0 }]

  _ = home.check_in(0, [at("a", 55)])
  expect home.check_in(1000, []).fetch
    == [Fetch { title: "a", recording: "r", bytes: 100, position: 55 }]
}

test "an unheard piece by a narrator who is now avoided gives way to another recording" {
  var home = Home.with_two_narrators()
  home.wish(["a"])
  home.reader.preferences.avoided_narrators = ["Eva"]
  sent = home.check_in(1000, [Reported { ..at("a", 0), missing_bytes: 99 }])
  expect fetched(sent) == [] and removed(sent) == ["a"]
  expect home.check_in(1000, []).fetch[0].recording == "p"
}

test "unheard books by a narrator who is now avoided stay, but don't keep others away" {
  var home = Home()
  home.record_anew("c")
  home.wish(["a", "b", "c"])
  home.reader.preferences.avoided_narrators = ["Eva"]
  sent = home.check_in(1000, [at("a", 0), at("b", 0)])
  expect fetched(sent) == ["c"] and removed(sent) == []
}

test "a withdrawn recording stays on the player, but a replacement gets another from its start" {
  var home = Home()
  _ = home.check_in(0, [at("a", 55)])
  home.set_recordings("a", [by_per])
  expect not home.check_in(1000, [at("a", 55)]).has_work()
  home.replace_player()
  expect home.check_in(1000, []).fetch
    == [Fetch { title: "a", recording: "p", bytes: 70, position: 0 }]
}

test "a book waits for room for the preferred narrator, whose name has to have the same spaces" {
  var home = Home.without_reserve(["a"])
  home.set_recordings("a", [
    Recording { id: "r", narrator: "Eva Ek", bytes: 100, seconds: 20 * hour },
    Recording { id: "p", narrator: "Per Alm", bytes: 200, seconds: 20 * hour },
  ])
  home.reader.preferences.preferred_narrators = ["per alm"]
  expect home.check_in(100, []).fetch == []
  expect home.check_in(200, []).fetch
    == [Fetch { title: "a", recording: "p", bytes: 200, position: 0 }]

  home.reader.preferences.preferred_narrators = ["per  alm"]
  for free in [100, 200] {
    expect home.check_in(free, []).fetch
      == [Fetch { title: "a", recording: "r", bytes: 100, position: 0 }]
  }
}

test "a piece of a begun, withdrawn recording holds back the new one, until it's removed" {
  var home = Home.without_reserve(["d"])
  _ = home.check_in(0, [at("d", 9000)])
  home.set_recordings("d", [Recording { ..by_per, bytes: 100, seconds: 20 * hour }])
  piece = Reported { ..at("d", 9000), missing_bytes: 50 }
  expect not home.check_in(1000, [piece]).needs_report()
  expect of_wishes(home.reader, home.catalog) == [:no_recording]

  home.reader.set_marks("d", Marks { storage: :remove })
  expect home.check_in(1000, [piece]).remove
    == [Bookmark { title: "d", recording: "r", position: 9000 }]
  expect home.check_in(1000, []).fetch == []
  home.wish(["d"])
  expect home.check_in(1000, []).fetch
    == [Fetch { title: "d", recording: "p", bytes: 100, position: 0 }]
}
