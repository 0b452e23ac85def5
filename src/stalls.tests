import ./check_in { Reported }
import ./helpers { Home, at }
import ./offers
import ./planner { Plan }
import ./reader { Marks, Player }

fn Plan.fetched(self) -> List<Text> { @fetch.map(each => each.title) }

fn Home.stalled(self) -> List<Text> {
  find(@reader, @catalog).map((id, reason) => "{id} {reason.name}").sorted()
}

// ## Stopped

test "a book is stopped once a check-in shows no move for over six days, until it moves" {
  var home = Home.with_long_books(["a", "b", "c"])
  _ = home.check_in(0, [at("a", 1200)])
  home.pass(24h * 6)
  expect not home.check_in(1000, [at("a", 1200)]).has_work() and home.last_stock() == 70_800
  home.pass(1m)
  expect home.stalled() == []

  sent = home.check_in(1000, [at("a", 1200)])
  expect sent.fetched() == ["b"] and sent.remove == []
  expect home.stalled() == ["a stopped"] and home.last_stock() == 0

  _ = home.check_in(900, [at("a", 1260), at("b", 0)])
  expect home.stalled() == [] and home.last_stock() == 142_740
}

test "an issue, a finished book and one that's to be removed aren't stopped" {
  var home = Home.with_long_books([])
  home.add_issue("mon", 0)
  home.reader.set_marks("b", Marks { storage: :remove })
  home.reader.set_marks("c", Marks { storage: :keep })
  for _ in 0..2 {
    _ = home.check_in(0, [at("mon", 60), ended("a"), at("b", 60), at("c", 60)])
    home.pass(24h * 7)
  }

  expect home.stalled() == ["c stopped"]
}

fn ended(book: Str) -> Reported { Reported { ..at(book, 72_000), finished: true } }

test "a player whose first check-in wasn't recorded doesn't start the six days again" {
  var home = Home.with_long_books(["a"])
  _ = home.check_in(0, [at("a", 1200)])
  home.reader.player = Player { ..home.reader.present_player(), first_checked_in_at: none }
  home.pass(24h * 7)
  _ = home.check_in(0, [at("a", 1200)])
  expect home.stalled() == ["a stopped"]
}

// ## After a stalled volume

test "a stopped volume holds back its series, until a new player gives it six more days" {
  var home = Home.with_long_books(["v1", "v2", "v3", "a"])
  _ = home.check_in(0, [at("v1", 1200), at("v2", 0)])
  home.pass(24h * 7)
  expect home.check_in(1000, [at("v1", 1200), at("v2", 0)]).fetched() == ["a"]
  expect home.stalled() == ["v1 stopped", "v2 after_volume", "v3 after_volume"]
  expect home.last_stock() == 0
  expect offers.of_wishes(home.reader, home.catalog)[2] == :after_volume(1)

  home.replace_player()
  sent = home.check_in(1000, [])
  expect sent.fetched() == ["v1", "a"] and sent.fetch[0].position == 1200
  expect home.stalled() == []
}

test "a volume isn't stalled if it's asked for, or if the stopped one is later, read or to be removed" {
  var home = Home.with_long_books(["v1", "v3"])
  _ = home.check_in(0, [at("v2", 60)])
  home.pass(24h * 7)
  _ = home.check_in(0, [at("v1", 0), at("v2", 60)])
  expect home.stalled() == ["v2 stopped", "v3 after_volume"]

  (id, marks) = each(
    ("v3", Marks { out_of_order: true }),
    ("v2", Marks { is_read: true }),
    ("v2", Marks { storage: :remove }),
  )
  home.reader.set_marks(id, marks)
  is_removed = marks.storage is :remove
  expect home.stalled() == if is_removed { [] } else { ["v2 stopped"] }
  expect (offers.of_wishes(home.reader, home.catalog)[1] is :ready(_)) == not is_removed
}
