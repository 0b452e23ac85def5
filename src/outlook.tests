import ./catalog { Volume }
import ./check_in { Reported }
import ./helpers { Home, at, finished, hour }
import ./reader { Marks }

fn Home.cause(self) -> Cause { cause(@reader, @catalog, @now) }

test "a reader runs out when they've heard what's on the player, at their pace" {
  var home = Home()
  home.replace_player()
  home.wish(["a", "b"])
  expect runs_out_at(home.reader) is none

  // What has only been ordered doesn't count.
  _ = home.check_in(1000, [])
  expect runs_out_at(home.reader) == home.now
  _ = home.check_in(1000, [at("a", 4 * hour), at("b", 0)])
  expect runs_out_at(home.reader) == home.now + 24h * 8
}

test "someone who takes only newspapers runs out three days after a missed connection" {
  var home = Home()
  home.reader.preferences.newspapers_only = true
  home.reader.preferences.newspapers = ["dn"]
  _ = home.check_in(1000, [])
  expect runs_out_at(home.reader) == home.now + 24h * (7 + 3)
  expect home.cause() == :refill_due
}

test "someone who takes only newspapers has run out if the paper doesn't reach them" {
  var home = Home()
  home.reader.preferences.newspapers_only = true
  home.add_issue("mon", 0)
  expected = each(Cause.no_wishes_left, :player_full, :orders_not_confirmed, :wishes_held)
  if expected is not :no_wishes_left { home.reader.preferences.newspapers = ["dn"] }
  if expected is :wishes_held { home.reader.preferences.avoided_narrators = ["Eva"] }
  _ = home.check_in(if expected is :player_full { 0 } else { 1000 }, [])
  expect runs_out_at(home.reader) == home.now
  expect home.cause() == expected
}

test "a paper that has arrived, or that the reader has finished or turned down, isn't missed" {
  var home = Home()
  home.reader.preferences.newspapers_only = true
  home.reader.preferences.newspapers = ["dn"]
  for (id, days_ago) in [("sun", 1), ("mon", 0)] { home.add_issue(id, days_ago) }
  downloads: List<Reported> = each([at("mon", 0)], [finished("mon")], [])
  if downloads.is_empty() { home.reader.set_marks("mon", Marks { storage: :remove }) }
  _ = home.check_in(0, downloads)
  expect runs_out_at(home.reader) == home.now + 24h * (7 + 3)
}

test "the cause is the first thing that stands between the reader and a book" {
  var home = Home()
  home.replace_player()
  expect home.cause() == :not_checking_in
  _ = home.check_in(0, [])
  expect home.cause() == :no_wishes_left
  home.add_book("v2", volume: Volume { series: "s", number: 2 })
  home.wish(["v2"])
  expect home.cause() == :wishes_held
  home.wish(["a"])
  expect home.cause() == :refill_due
  _ = home.check_in(0, [])
  expect home.cause() == :player_full
  _ = home.check_in(100, [])
  home.now = home.now + 24h * 8
  expect home.cause() == :orders_not_confirmed
  home.now = home.now + 1s
  expect home.cause() == :not_checking_in
  home.reader.player = none
  expect home.cause() == :no_player
}
