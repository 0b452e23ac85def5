import ./helpers { Home, at, fetched, finished, hour, removed, unheard }
import ./outlook
import ./reader { Marks }
import ./reports { Reported }

// ## Removals that may fail

test "space from a removal is used only once the player has reported it" {
  var home = Home()
  home.wish(["b"])
  first = home.check_in(40, [finished("a")])
  expect first.remove == [Bookmark { title: "a", recording: "r", position: 10 * hour }]
  expect first.fetch == [] and not first.lacks_space
  expect home.check_in(40, [finished("a")]) == first  // The removal failed.
  expect home.check_in(99, []).fetch == []            // It freed less than was expected.
  expect fetched(home.check_in(140, [])) == ["b"]
}

test "a removal that keeps failing doesn't hold back a download that already fits" {
  var home = Home()
  home.replace_player()
  home.wish(["b"])
  home.reader.set_marks("a", Marks { storage: :remove })
  for _ in 0..3 {
    sent = home.check_in(100, [at("a", 0)])
    expect removed(sent) == ["a"] and fetched(sent) == ["b"]
  }
}

test "a download that fits doesn't wait while room is made for a later one" {
  var home = Home()
  for days_ago in 0..2 { home.add_issue("d{days_ago}", days_ago) }
  home.wish(["b", "c"])
  stuck = each(finished("a"), at("d1", 0))
  for _ in 0..3 {
    sent = home.check_in(100, [stuck])
    expect removed(sent) == [stuck.title] and fetched(sent) == ["b"]
  }
}

test "a removal that keeps failing isn't swapped for another" {
  var home = Home.without_reserve(["b"])
  for _ in 0..3 {
    sent = home.check_in(0, unheard(["a", "c"]))
    expect removed(sent) == ["a"] and sent.fetch == []
    expect outlook.runs_out_at(home.reader) == home.now and home.cause() == :orders_not_confirmed
  }
}

// ## Space that's set aside

test "a later wish doesn't take the space that's being cleared for an earlier one" {
  var home = Home()
  home.add_book("large", bytes: 150)
  home.add_book("small", bytes: 50)
  home.wish(["large", "small"])
  sent = home.check_in(50, [finished("a")])
  expect removed(sent) == ["a"] and fetched(sent) == []
}

test "a later wish waits, and has room made for it, if an earlier one needs the free space" {
  var home = Home.without_reserve(["short", "b"])
  home.add_book("short", bytes: 200)
  sent = home.check_in(100, unheard(["a", "c"]))
  expect removed(sent) == ["a", "c"] and sent.fetch == []
  expect fetched(home.check_in(300, [])) == ["short", "b"]
}

test "a reserve waits too if an earlier wish needs the free space, even if a removal fails" {
  var home = Home.without_reserve(["big", "b"])
  home.reader.preferences.reserve = true
  first = home.check_in(100, unheard(["a", "c"]))
  expect removed(first) == ["a", "c"] and first.fetch == []
  second = home.check_in(200, [at("c", 0)])
  expect removed(second) == ["c"] and fetched(second) == ["big"]
}

test "a later wish is sent at once if no earlier one needs the free space" {
  var home = Home.without_reserve(["short", "b"])
  home.add_book("short", bytes: 200)
  home.reader.preferences.reserve = true
  sent = home.check_in(100, [at("big", 0)])
  expect removed(sent) == ["big"] and fetched(sent) == ["b"]
  expect fetched(home.check_in(200, [at("b", 0)])) == ["short"]
}

test "a player's thousandth title is kept for a wish that needs the free space" {
  var home = Home.without_reserve(["a", "b", "tiny"])
  for id in ["tiny", "e"] { home.add_book(id, bytes: 1) }
  for id in ["a", "b"] { home.add_book(id, hours: 1) }
  for i in 0..997 { home.add_book("x{i}") }
  begun = List.filled_by(997, i => at("x{i}", 10 * hour))
  first = home.check_in(1, begun + unheard(["big", "e"]))
  expect removed(first) == ["big", "e"] and first.fetch == []
  expect fetched(home.check_in(201, begun + [at("e", 0)])) == ["a", "b"]
}

// ## The limit on titles

test "a player isn't sent more than a thousand titles" {
  var home = Home()
  for i in 0..999 { home.add_book("x{i}") }
  home.wish(["a", "b"])
  expect fetched(home.check_in(1000, List.filled_by(999, i => at("x{i}", 0)))) == ["a"]
}

test "a player with a thousand titles completes a download, and a finished title gives way" {
  var home = Home()
  for i in 0..999 { home.add_book("x{i}") }
  others = List.filled_by(999, i => at("x{i}", 0))
  home.wish(["a", "b"])
  expect fetched(home.check_in(1000, others + [Reported { ..at("a", 0), missing_bytes: 5 }]))
    == ["a"]

  sent = home.check_in(1000, others + [finished("a")])
  expect removed(sent) == ["a"] and fetched(sent) == [] and not sent.lacks_space
  expect fetched(home.check_in(1000, others)) == ["b"]
}

type UpToFour = Int where 0 <= it <= 4

test "near its limit, a player ends up with all that there's room for, and no more" (
  below_limit: UpToFour,
  pieces: UpToFour,
  done: UpToFour,
  unwanted: UpToFour,
  wanted: UpToFour,
) {
  var home = Home(), files = List<Reported>()
  for i in 0..1000 - below_limit {
    home.add_book("x{i}")
    files.push(if i < done { finished("x{i}") } else { at("x{i}", 0) })
  }

  // What's kept is sent whether or not the reader is short.
  spare = done + unwanted
  for i in spare..files.size { home.reader.set_marks("x{i}", Marks { storage: :keep }) }
  for i in spare..spare + pieces { files[i].missing_bytes = 5 }

  for id in ["a", "b", "c", "d"].first_items(wanted) {
    home.reader.set_marks(id, Marks { storage: :keep })
  }

  for _ in 0..2 {
    sent = home.check_in(1000, files)
    files.retain(file => not (removed(sent) + fetched(sent)).has(file.title))
    files.extend(fetched(sent).map(id => at(id, 0)))
    expect files.size + sent.remove.size <= 1000  // It fits even if every removal fails.
  }

  added = min(wanted, below_limit + spare)
  expect files.count(file => not file.title.starts_with("x")) == added
  gone = max(added - below_limit, 0)
  expect files.count(file => file.finished) == max(done - gone, 0)
  expect files.count(file => not home.reader.is_kept(file.title)) == spare - gone
  expect files.all(file => file.missing_bytes == 0)
}

// ## Drawn wishes, against a slow model

type Bytes = Int where 1 <= it <= 6
type UpToThree = Int where 0 <= it <= 3

data Wish { bytes: Bytes, is_piece: Bool }

// Whether these wishes fit in so many bytes and new titles.
fn all_fit(wishes: [Wish], bytes: Int, slots: Int) -> Bool {
  wishes.sum(wish => wish.bytes) <= bytes and wishes.count(wish => not wish.is_piece) <= slots
}

// Takes the wishes in order. Each gets the fewest removals that make room for it and those before
// it. It's sent at once if it fits, and each wish that's waiting would still fit after only the
// removals up to its own. `sizes` are of what can go, in order, and the first `due` of those go
// anyway. Returns how many go, and what's sent.
fn slow_answer(wishes: [Wish], sizes: [Int], due: Int, free: Int, slots: Int) -> (Int, List<Text>) {
  var removed = due, ids = List<Text>(), sent = List<Wish>(), waiting = List<Wish>()
  var removed_for: List<Int> = [0]  // for none of those that are waiting, for the first, and so on
  for i, wish in wishes {
    removed = List
        .filled_by(sizes.size + 1 - removed, more => removed + more)
        .first_where(count => {
          all_fit(sent + waiting + [wish], free + sizes[..count].sum(), slots + count)
        })
      else continue

    takes_no_room = every at in 0..removed_for.size {
      count = removed_for[at]
      all_fit(sent + waiting[..at] + [wish], free + sizes[..count].sum(), slots + count)
    }

    if takes_no_room {
      sent.push(wish)
      ids.push("w{i}")
    } else {
      waiting.push(wish)
      removed_for.push(removed)
    }
  }

  (removed, ids)
}

test "a download is sent at once just when it fits beside what the waiting titles need" (
  wishes: List<Wish>,
  spare: List<Bytes>,
  marked: UpToThree,
  free: Bytes,
  below_limit: UpToThree?,
  are_reserves: Bool,
) {
  var home = Home(), files = List<Reported>()

  // With only this to hear, the reader needs every wish, either now or as a reserve.
  home.add_book("begun", hours: if are_reserves { 100 } else { 1 })
  files.push(at("begun", 1))

  sizes = spare.map(bytes => Int(bytes))
  due = min(marked, sizes.size)
  for i, bytes in sizes {
    home.add_book("s{i}", bytes)
    files.push(finished("s{i}"))
    if i < due { home.reader.set_marks("s{i}", Marks { storage: :remove }) }
  }

  // Fifteen hours still leave them short. A piece is never a reserve, so it comes before those.
  by_importance = wishes.first_items(15).sorted_by(wish => are_reserves and not wish.is_piece)
  for i, wish in by_importance {
    home.add_book("w{i}", wish.bytes, hours: 1)
    home.wish(["w{i}"])
    if wish.is_piece {
      files.push(Reported { ..at("w{i}", 0), missing_bytes: wish.bytes })
    }
  }

  if below_limit is some(slots) {
    for i in files.size..1000 - slots {
      home.add_book("x{i}")
      home.reader.set_marks("x{i}", Marks { storage: :keep })
      files.push(at("x{i}", 0))
    }
  }

  plan = home.check_in(free, files)
  expect (plan.remove.size, fetched(plan))
    == slow_answer(by_importance, sizes, due, free, 1000 - files.size)
}
