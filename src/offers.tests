// Which recording of a title is sent.
import ./helpers { Home, at, by_per, fetched, hour, removed }
import ./reports { Reported }

// Both Eva and Per have recorded the book "a".
fn Home.with_two_narrators() -> Home {
  var home = Home()
  by_eva = Recording { id: "r", narrator: "Eva", bytes: 100, seconds: hour }
  home.set_recordings("a", [by_eva, by_per])
  home
}

test "the narrator is the reader's choice, but never changes in the middle of a book" {
  var home = Home.with_two_narrators()
  home.wish(["a", "b"])
  home.reader.preferences.avoided_narrators = ["Eva"]
  expect home.check_in(1000, []).fetch
    == [Fetch { title: "a", recording: "p", bytes: 70, position: 0 }]

  _ = home.check_in(0, [at("a", 55)])
  expect home.check_in(1000, []).fetch
    == [Fetch { title: "a", recording: "r", bytes: 100, position: 55 }]
}

test "an unheard piece by a narrator who is now avoided gives way to another recording" {
  var home = Home.with_two_narrators()
  home.wish(["a"])
  home.reader.preferences.avoided_narrators = ["Eva"]
  sent = home.check_in(1000, [Reported { ..at("a", 0), missing_bytes: 99 }])
  expect fetched(sent) == [] and removed(sent) == ["a"]
  expect home.check_in(1000, []).fetch[0].recording == "p"
}

test "unheard books by a narrator who is now avoided stay, but don't keep others away" {
  var home = Home()
  home.record_anew("c")
  home.wish(["a", "b", "c"])
  home.reader.preferences.avoided_narrators = ["Eva"]
  sent = home.check_in(1000, [at("a", 0), at("b", 0)])
  expect fetched(sent) == ["c"] and removed(sent) == []
}

test "a withdrawn recording stays on the player, but a replacement gets another from its start" {
  var home = Home()
  _ = home.check_in(0, [at("a", 55)])
  home.set_recordings("a", [by_per])
  expect not home.check_in(1000, [at("a", 55)]).has_work()
  home.replace_player()
  expect home.check_in(1000, []).fetch
    == [Fetch { title: "a", recording: "p", bytes: 70, position: 0 }]
}
