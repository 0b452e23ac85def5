import ./helpers { Home, at, finished, hour }
import ./reader { Marks }
import ./reports { Reported }
import ./stalls

fn Home.stock(self) -> Int {
  on_player(@reader, @catalog, stalls.find(@reader, @catalog), @now)
}

test "stock is what's left of the books that are wished for or being heard" {
  var home = Home()
  home.wish(["a", "d", "e"])
  _ = home.check_in(0, [
    at("a", 0),
    at("b", 4 * hour),
    at("c", 0),  // Nobody wished for this.
    finished("d"),
    Reported { ..at("e", 0), missing_bytes: 1 },
  ])
  expect home.stock() == 16 * hour
  home.reader.set_marks("b", Marks { storage: :remove })
  expect home.stock() == 10 * hour
}

test "a book that has been left for over 30 days isn't stock, until it's taken up again" {
  var home = Home()
  home.wish(["a"])
  _ = home.check_in(0, [at("a", hour)])
  home.pass(24h * 30)
  expect home.stock() == 9 * hour
  home.pass(1s)
  if each(false, true) { home.replace_player() }  // Then it's laid aside, but isn't stalled.
  _ = home.check_in(0, [at("a", hour)])
  expect home.stock() == 0
  _ = home.check_in(0, [at("a", 2 * hour)])
  expect home.stock() == 8 * hour
}
