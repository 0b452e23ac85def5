import ./catalog { Title, Volume }
import ./helpers { Home, at, finished, hour }
import ./reader { Marks, Player }
import ./reports { Reported }

test "a reader runs out when they've heard what's on the player, at their pace" {
  var home = Home()
  home.replace_player()
  home.wish(["a", "b"])
  expect runs_out_at(home.reader) is none

  // What has only been ordered doesn't count.
  _ = home.check_in(1000, [])
  expect runs_out_at(home.reader) == home.now
  _ = home.check_in(1000, [at("a", 4 * hour), at("b", 0)])
  expect runs_out_at(home.reader) == home.now + 24h * 8
}

test "someone who takes only newspapers runs out three days after a missed connection" {
  var home = Home()
  home.reader.preferences.newspapers_only = true
  home.reader.preferences.newspapers = ["dn"]
  home.add_issue("mon", 0)
  _ = home.check_in(1000, [at("mon", 0)])
  expect runs_out_at(home.reader) == home.now + 24h * (7 + 3)
  expect home.cause() == :refill_due
}

test "someone who takes only newspapers has run out if the paper doesn't reach them" {
  var home = Home()
  home.reader.preferences.newspapers_only = true
  home.add_issue("mon", 0)
  expected = each(Cause.no_wishes_left, :player_full, :orders_not_confirmed, :wishes_held)
  if expected is not :no_wishes_left { home.reader.preferences.newspapers = ["dn"] }
  if expected is :wishes_held { home.reader.preferences.avoided_narrators = ["Eva"] }
  _ = home.check_in(if expected is :player_full { 0 } else { 1000 }, [])
  expect runs_out_at(home.reader) == home.now
  expect home.cause() == expected
}

test "a paper that has arrived, or that the reader has finished or turned down, isn't missed" {
  var home = Home()
  home.reader.preferences.newspapers_only = true
  home.reader.preferences.newspapers = ["dn"]
  for (id, days_ago) in [("sun", 1), ("mon", 0)] { home.add_issue(id, days_ago) }
  downloads: List<Reported> = each([at("mon", 0)], [finished("mon")], [])
  if downloads.is_empty() { home.reader.set_marks("mon", Marks { storage: :remove }) }
  _ = home.check_in(0, downloads)
  expect runs_out_at(home.reader) == home.now + 24h * (7 + 3)
}

type Day = Int where -2 <= it <= 9  // how many days ago an issue is dated
type Paper = dn | gp | svd
type Status = unrecorded | not_on_player | piece | whole | finished | turned_down

data Drawn { paper: Paper, day: Day, status: Status }

test "a reader of papers alone has run out unless they have a latest issue, or are done with all of them" (
  issues: List<Drawn>,
) {
  var home = Home(), files = List<Reported>()
  home.reader.preferences.newspapers_only = true
  home.reader.preferences.newspapers = ["dn", "gp"]
  for i, issue in issues {
    id = "i{i}"
    home.add_issue(id, issue.day, issue.paper.name)
    match issue.status {
      :unrecorded => home.set_recordings(id, [])
      :not_on_player => {}
      :piece => files.push(Reported { ..at(id, 0), missing_bytes: 1 })
      :whole => files.push(at(id, 0))
      :finished => files.push(finished(id))
      :turned_down => home.reader.set_marks(id, Marks { storage: :remove })
    }
  }

  _ = home.check_in(0, files)
  out = issues.filter(
    issue => issue.paper is not :svd and -1 <= issue.day <= 7 and issue.status is not :unrecorded
  )
  latest =
    out.filter(issue => out.all(other => other.paper != issue.paper or other.day >= issue.day))
  is_done = not latest.is_empty() and latest.all(issue => issue.status is :finished | :turned_down)
  if is_done or latest.any(issue => issue.status is :whole) {
    expect runs_out_at(home.reader) == home.now + 24h * (7 + 3)
  } else {
    expect runs_out_at(home.reader) == home.now and home.cause() is not :refill_due
  }
}

test "a new subscriber hasn't run out for having had no paper at their last check-in" {
  var home = Home()
  home.add_issue("mon", 0)
  home.reader.preferences.newspapers_only = true
  _ = home.check_in(0, [])
  home.reader.preferences.newspapers = ["dn"]
  expect runs_out_at(home.reader) == home.now + 24h * (7 + 3)
}

test "the cause is the first thing that stands between the reader and a book" {
  var home = Home()
  home.replace_player()
  expect home.cause() == :not_checking_in
  _ = home.check_in(0, [])
  expect home.cause() == :no_wishes_left
  home.add_book("v2", volume: Volume { series: "s", number: 2 })
  home.wish(["v2"])
  expect home.cause() == :wishes_held
  home.wish(["a"])
  expect home.cause() == :refill_due
  _ = home.check_in(0, [])
  expect home.cause() == :player_full
  _ = home.check_in(100, [])
  home.pass(24h * 8)
  expect home.cause() == :orders_not_confirmed
  home.pass(1s)
  expect home.cause() == :not_checking_in
  home.reader.player = none
  expect home.cause() == :no_player
}

// ## Not listening

test "a reader who plays none of their books for over six days has run out, until they do" {
  var home = Home.with_long_books(["a", "b", "c"])
  day_0 = home.now
  for days in [0, 6, 7, 14] {
    home.now = day_0 + 24h * days
    expect not home.check_in(800, [at("a", 0), at("b", 0)]).has_work()
    expect home.last_stock() == 144_000
    if days <= 6 {
      expect runs_out_at(home.reader) is some(date) and date > home.now + 24h * 2
    } else {
      expect runs_out_at(home.reader) == day_0 and home.cause() == :not_listening
    }
  }

  _ = home.check_in(800, [at("a", 60), at("b", 0)])
  expect runs_out_at(home.reader) is some(date) and date > home.now + 24h * 2
}

table Event    | restarts: Bool {
  goes_back    | true
  has_no_stock | true
  new_player   | true
  hears_paper  | false
  loses_mark   | false
  was_upgraded | false
}

test "a moved place in a book, no stock or a new player starts the count again, and nothing else" {
  var home = Home()
  home.add_issue("mon", 0)
  (event, day_0) = (each(Event.all), home.now)
  _ = home.check_in(0, [at("a", 600)])
  home.pass(24h)
  position = if event is :goes_back { 300 } else { 600 }
  match event {
    :goes_back => {}
    :has_no_stock => _ = home.check_in(0, [])
    :new_player => home.replace_player()
    :hears_paper => _ = home.check_in(0, [at("a", 600), at("mon", 60)])
    :loses_mark => _ = home.check_in(0, [at("a", 0)])
    :was_upgraded => home.reader.player = Player {
      ..home.reader.present_player(),
      idle_since: none,
    }
  }

  home.wish(["b"])
  for days in [0, 7] {
    home.pass(24h * days)
    _ = home.check_in(0, [at("a", position), at("b", 0)])
  }

  expect runs_out_at(home.reader) == if event.restarts { day_0 + 24h } else { day_0 }
}

test "not listening comes after a silent player, before its orders, and never for papers alone" {
  var home = Home()
  home.wish(["a", "b"])
  for days in [0, 7] {
    home.pass(24h * days)
    expect home.check_in(100, [at("a", 0)]).has_work()
  }

  expect home.cause() == :not_listening
  expect cause(home.reader, home.catalog, home.now + 24h * 9) == :not_checking_in
  home.reader.preferences.newspapers_only = true
  home.reader.preferences.newspapers = ["dn"]
  expect home.cause() == :orders_not_confirmed and runs_out_at(home.reader) == home.now + 24h * 10
}
