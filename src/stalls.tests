import ./helpers { Home, at, fetched, finished }
import ./offers
import ./reader { Marks, Player }
import ./reports { Reported }

fn Home.stalled(self) -> List<Text> {
  find(@reader, @catalog).map((id, reason) => "{id} {reason.name}").sorted()
}

// ## Stopped

test "a book is stopped once a check-in shows no move for over six days, until it moves" {
  var home = Home.with_long_books(["a", "b", "c"])
  home.reader.preferences.reserve = false
  _ = home.check_in(0, [at("a", 1200)])
  home.pass(24h * 6)
  expect not home.check_in(1000, [at("a", 1200)]).has_work() and home.last_stock() == 70_800
  home.pass(1m)
  expect home.stalled() == []

  sent = home.check_in(1000, [at("a", 1200)])
  expect fetched(sent) == ["b"] and sent.remove == []
  expect home.stalled() == ["a stopped"] and home.last_stock() == 0

  _ = home.check_in(900, [at("a", 1260), at("b", 0)])
  expect home.stalled() == [] and home.last_stock() == 142_740
}

test "an issue, a finished book and one that's to be removed aren't stopped" {
  var home = Home.with_long_books([])
  home.add_issue("mon", 0)
  home.reader.set_marks("b", Marks { storage: :remove })
  home.reader.set_marks("c", Marks { storage: :keep })
  for _ in 0..2 {
    _ = home.check_in(0, [at("mon", 60), finished("a", hours: 20), at("b", 60), at("c", 60)])
    home.pass(24h * 7)
  }

  expect home.stalled() == ["c stopped"]
}

test "a player whose first check-in wasn't recorded doesn't start the six days again" {
  var home = Home.with_long_books(["a"])
  _ = home.check_in(0, [at("a", 1200)])
  home.reader.player = Player { ..home.reader.present_player(), first_checked_in_at: none }
  home.pass(24h * 7)
  _ = home.check_in(0, [at("a", 1200)])
  expect home.stalled() == ["a stopped"]
}

// ## Skipped

// The reader has had "a" and "b" on their player, and has begun "b".
fn skipping_a() -> Home {
  var home = Home.with_long_books(["a", "b", "c", "d"])
  for position in [0, 600] { _ = home.check_in(0, [at("a", 0), at("b", position)]) }
  home
}

test "a skipped book isn't stock, and a replacement gets it late and still skipped" {
  var home = skipping_a()
  expect home.stalled() == ["a skipped"] and home.last_stock() == 71_400
  home.replace_player()
  sent = home.check_in(1000, [])
  expect fetched(sent) == ["b", "c", "a", "d"] and sent.fetch[0].position == 600
  _ = home.check_in(600, sent.fetch.map(each => at(each.title, each.position)))
  expect home.stalled() == ["a skipped"]
}

test "a book is skipped until it's begun, or its wish is dropped or made again" {
  var home = skipping_a()
  match each(0..5) {
    0 => _ = home.check_in(0, [at("a", 1)])
    1 => _ = home.check_in(0, [finished("a", hours: 20)])
    2 => home.reader.drop_wish("a")
    3 => home.reader.set_marks("a", Marks { storage: :remove })
    else => {
      expect home.reader.add_wish("a", each(false, true))

      // Going on with the later wish, even to its end, doesn't skip it again.
      _ = home.check_in(0, [at("a", 0), each(at("b", 900), finished("b", hours: 20))])
    }
  }

  expect home.stalled() == [] and home.reader.skipped.is_empty()
}

test "only an earlier wish that was whole on the player, and is still unstarted, is skipped" {
  var home = Home.with_long_books(["a", "b", "c", "e", "d", "f"])
  _ = home.check_in(0, [
    at("a", 0),
    Reported { ..at("b", 0), missing_bytes: 1 },
    at("e", 0),
    at("f", 0),
  ])
  later = each(at("d", 1), finished("d", hours: 20))
  _ = home.check_in(0, [at("a", 0), at("b", 0), at("c", 0), at("e", 1), later, at("f", 0)])
  expect home.stalled() == ["a skipped"]
}

test "a later wish that's heard right through skips a book, though it leaves the list" {
  var home = Home.with_long_books(["a", "b"])
  for later in [at("b", 0), finished("b", hours: 20)] { _ = home.check_in(0, [at("a", 0), later]) }
  expect home.stalled() == ["a skipped"] and home.reader.wishes == ["a"]
}

test "a volume is skipped only for a wish outside its series, and then holds back the rest" {
  var home = Home.with_long_books(["v1", "v2", "v3", "a"])
  _ = home.check_in(0, [at("v1", 0)])
  _ = home.check_in(0, [at("v1", 0), at("v2", 60), at("b", 60)])
  expect home.stalled() == []
  expect not home.check_in(1000, [at("v1", 0), at("v2", 60), at("b", 60), at("a", 60)]).has_work()
  expect home.stalled() == ["v1 skipped", "v3 after_volume"]
}

test "a skipped book comes after what's laid aside, even if it's kept" {
  var home = skipping_a()
  if each(false, true) { home.reader.set_marks("a", Marks { storage: :keep }) }
  home.reader.drop_wish("d")
  home.pass(24h * 31)
  home.replace_player()
  expect fetched(home.check_in(1000, [])) == ["c", "b", "a"]
}

// ## After a stalled volume

test "a stopped volume holds back its series, until a new player gives it six more days" {
  var home = Home.with_long_books(["v1", "v2", "v3", "a"])
  _ = home.check_in(0, [at("v1", 1200), at("v2", 0)])
  home.pass(24h * 7)
  expect fetched(home.check_in(1000, [at("v1", 1200), at("v2", 0)])) == ["a"]
  expect home.stalled() == ["v1 stopped", "v2 after_volume", "v3 after_volume"]
  expect home.last_stock() == 0
  expect offers.of_wishes(home.reader, home.catalog)[2] == :after_volume(1)

  home.replace_player()
  sent = home.check_in(1000, [])
  expect fetched(sent) == ["v1", "a"] and sent.fetch[0].position == 1200
  expect fetched(home.check_in(800, [at("v1", 1200), at("a", 0)])) == ["v2"]
  expect home.stalled() == []
}

test "a volume isn't stalled if it's asked for, or if the stopped one is later, read or to be removed" {
  var home = Home.with_long_books(["v1", "v3"])
  _ = home.check_in(0, [at("v2", 60)])
  home.pass(24h * 7)
  _ = home.check_in(0, [at("v1", 0), at("v2", 60)])
  expect home.stalled() == ["v2 stopped", "v3 after_volume"]

  (id, marks) = each(
    ("v3", Marks { out_of_order: true }),
    ("v2", Marks { is_read: true }),
    ("v2", Marks { storage: :remove }),
  )
  home.reader.set_marks(id, marks)
  is_removed = marks.storage is :remove
  expect home.stalled() == if is_removed { [] } else { ["v2 stopped"] }
  expect (offers.of_wishes(home.reader, home.catalog)[1] is :ready(_)) == not is_removed
}
