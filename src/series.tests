import ./helpers { Home, at, fetched, finished, in_series, removed, starts }
import ./offers
import ./reader { Marks }
import ./reports { Reported }

test "a volume waits until the ones before it have arrived, whatever the order of the wishes" {
  var home = Home.with_series()
  home.wish(["v3", "v2", "v1"])
  expect fetched(home.check_in(1000, [])) == ["v1"]
  expect fetched(home.check_in(1000, [Reported { ..at("v1", 0), missing_bytes: 1 }])) == ["v1"]
  expect fetched(home.check_in(1000, [at("v1", 0)])) == ["v2"]
  expect fetched(home.check_in(1000, [finished("v1"), at("v2", 0)])) == ["v3"]
}

test "every earlier volume counts, and one may have been read elsewhere" {
  var home = Home.with_series()
  home.add_book("other", volume: Volume { series: "other", number: 1 })
  home.wish(["v3"])
  for id in ["v2", "other"] { home.reader.set_marks(id, Marks { is_read: true }) }
  expect fetched(home.check_in(1000, [])) == []
  home.reader.set_marks("v1", Marks { is_read: true })
  expect fetched(home.check_in(1000, [])) == ["v3"]
}

test "a volume that the library lacks holds back the next, until the reader asks" {
  var home = Home.with_series()
  home.add_book("v5", volume: in_series(5))
  home.wish(["v5"])
  expect fetched(home.check_in(1000, [finished("v1"), finished("v2"), finished("v3")])) == []
  home.reader.set_marks("v5", Marks { out_of_order: true })
  expect fetched(home.check_in(1000, [])) == ["v5"]
}

test "an unread volume that's to be removed holds back the next" {
  var home = Home.with_series()
  home.wish(["v2"])
  home.reader.set_marks("v1", Marks { storage: :remove })
  expect fetched(home.check_in(1000, [at("v1", 60)])) == []
}

test "an unread volume isn't removed to make room for the next" {
  var home = Home.with_series()
  home.wish(["v2"])
  sent = home.check_in(0, [at("v1", each(0, 60))])
  expect removed(sent) == [] and sent.lacks_space
}

// ## On a replacement

test "a replacement gets a series in order too, apart from the volumes that are begun" {
  var home = Home.with_series()
  home.wish(["v3"])
  _ = home.check_in(0, [at("v1", 50), at("v2", 60)])
  home.replace_player()
  expect fetched(home.check_in(1000, [])) == ["v1", "v2"]
  expect fetched(home.check_in(900, [at("v1", 50)])) == ["v2"]
  expect fetched(home.check_in(800, [at("v1", 50), at("v2", 60)])) == ["v3"]
}

test "a begun volume comes back without the one before it, and the next still waits" {
  var home = Home.with_series()
  home.wish(["v1", "v2", "v3"])
  _ = home.check_in(0, [at("v1", 0)])
  _ = home.check_in(0, [at("v1", 35_000), at("v2", 9000)])
  home.reader.set_marks("v1", Marks { storage: :remove })
  home.replace_player()
  expect starts(home.check_in(1000, [])) == [("v2", 9000)]
  expect not home.check_in(900, [at("v2", 9000)]).needs_report()
  expect home.reader.wishes == ["v2", "v3"] and home.reader.marks.keys() == ["v1"]
  expect offers.of_wishes(home.reader, home.catalog)[1] == :after_volume(1)
}

test "a volume that's finished and kept comes back, but not one that's only one of those" {
  (is_finished, is_kept) = (each(false, true), each(false, true))
  var home = Home.with_series()
  _ = home.check_in(0, [if is_finished { finished("v2") } else { at("v2", 0) }])
  if each(false, true) { _ = home.check_in(0, []) }  // Its place is forgotten before it's marked.
  if is_kept {
    home.reader.set_marks("v2", Marks { ..home.reader.marks_on("v2"), storage: :keep })
  }

  home.wish(["v2", "v3"])
  home.replace_player()
  expect fetched(home.check_in(1000, [])) == if is_finished and is_kept { ["v2"] } else { [] }
}
