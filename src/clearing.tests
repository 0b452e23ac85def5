// Draws a player with some issues and unwanted books on it, and one title that needs room.
import ./catalog { Volume }
import ./helpers { Home, at, fetched, finished, removed }
import ./reader { Marks }
import ./reports { Reported }

type Day = Int where -2 <= it <= 10  // how many days ago an issue is dated
type Bytes = Int where 1 <= it <= 6
type Paper = dn | gp
type Status = unrecorded | not_on_player | unheard | begun | kept | finished

data Drawn { paper: Paper, day: Day, status: Status, bytes: Bytes }

table Need           | displaces: Bool {
  being_heard        | true
  latest_issue       | true
  wish               | true
  wish_that_can_wait | false
  reserve            | false
  earlier_issue      | false
  kept_book          | false
  laid_aside         | false
  skipped            | false
}

// Gives the reader a need for the title "new", and returns what has to be on the player for that.
fn Home.add_need(edit self, need: Need, bytes: Int) -> List<Reported> {
  if need is :latest_issue | :earlier_issue {
    @reader.preferences.newspapers = ["svd"]
    @add_issue("new", 1, "svd", bytes)
  } else {
    @add_book("new", bytes)
  }

  match need {
    :latest_issue => {}
    :being_heard | :laid_aside => {
      @wish(["new"])
      _ = @check_in(0, [at("new", 60)])
      if need is :laid_aside { @pass(24h * 31) }
    }
    :wish => @wish(["new"])
    :wish_that_can_wait | :reserve => {
      @reader.preferences.reserve = need is :reserve
      @wish(["a", "b", "new"])
      return [at("a", 0), at("b", 0)]
    }
    :skipped => {
      @wish(["new", "a"])
      for position in [0, 60] { _ = @check_in(0, [at("new", 0), at("a", position)]) }
      return [at("a", 60)]
    }
    :earlier_issue => {
      @add_issue("turned-down", 0, "svd")
      @reader.set_marks("turned-down", Marks { storage: :remove })
    }
    :kept_book => @reader.set_marks("new", Marks { storage: :keep })
  }

  []
}

// Puts the issue in the catalog, and returns what the player reports of it.
fn Home.add_drawn(edit self, id: Str, issue: Drawn) -> Reported? {
  @add_issue(id, issue.day, issue.paper.name, issue.bytes)
  if issue.status is :unrecorded { @set_recordings(id, []) }

  if issue.status is :kept { @reader.set_marks(id, Marks { storage: :keep }) }
  match issue.status {
    :unrecorded | :not_on_player => none
    :unheard | :kept => at(id, 0)
    :begun => at(id, 60)
    :finished => finished(id)
  }
}

fn Drawn.supersedes(self, other: Drawn) -> Bool {
  @paper == other.paper and -1 <= @day < other.day and @status is not :unrecorded
}

test "finished titles, unwanted books and then back issues give way, as far as they have to and only if that's enough" (
  drawn: List<Drawn>,
  unwanted: List<Bytes>,
  need: Need,
  free: Bytes,
  lacking: Bytes,
) {
  var home = Home(), issues = Map<Text, Drawn>(), sizes = Map<Text, Int>()
  var files = home.add_need(need, free + 2 * lacking)
  for i, issue in reverse drawn {
    issues["i{i}"] = issue
    sizes["i{i}"] = issue.bytes
    if home.add_drawn("i{i}", issue) is some(file) { files.push(file) }
  }

  for i, bytes in reverse unwanted {
    sizes["u{i}"] = bytes
    home.add_book("u{i}", bytes)
    files.push(at("u{i}", 0))
  }

  var spare = issues.keys().filter(id => issues[id].status is :finished)
  spare.extend(sizes.keys().filter(id => not issues.has(id)).sorted().sorted_by(id => -sizes[id]))
  if need is :wish_that_can_wait { spare.clear() }
  if need.displaces {
    back = issues.keys().filter(
      id => issues[id].status is :unheard and drawn.any(other => other.supersedes(issues[id]))
    )
    spare.extend(back.sorted().sorted_by(id => -issues[id].day))
  }

  freed = List.filled_by(spare.size + 1, count => spare[..count].sum(id => sizes[id]))
  count = freed.find_where(bytes => bytes >= 2 * lacking) else 0
  first = home.check_in(free, files)
  gone = removed(first)
  expect gone == spare[..count] and first.fetch == []
  if count == 0 { return }

  second = home.check_in(free + freed[count], files.filter(file => not gone.has(file.title)))
  expect second.remove == [] and fetched(second) == ["new"]
}

// ## Unwanted volumes

type Number = Int where 0 <= it <= 3  // in the one series, or 0 for a book outside it

// A piece lacks more than could ever be freed for it.
table Standing      | is_on_player: Bool | is_wished: Bool | is_asked_for: Bool {
  unwanted          | true               | false           | false
  unwanted_and_read | true               | false           | false
  kept              | true               | false           | false
  arrived           | true               | true            | false
  piece             | true               | true            | false
  begun             | true               | true            | true
  wished            | false              | true            | false
  asked_for         | false              | true            | true
}

data Edition { number: Number, bytes: Bytes, standing: Standing }

type Editions = List<Edition> where it.size <= 10

fn Edition.is_whole(self) -> Bool { @standing.is_on_player and @standing is not :piece }

// Whether this book may be sent while these others are on the player or read.
fn Edition.can_follow(self, others: [Edition]) -> Bool {
  @standing.is_asked_for
    or every number in 1..max(@number, 1) { others.any(other => other.number == number) }
}

// Takes the wishes in order. For each, it tries removing one unwanted book after another, and puts
// back any that a wish or a book on the player couldn't follow without. Returns what's removed.
fn slow_removals(books: [Edition], free: Int) -> List<Text> {
  places = List.filled_by(books.size, i => i)
  spare = places
    .filter(i => books[i].standing is :unwanted | :unwanted_and_read)
    .sorted_by(i => -books[i].bytes)
  var removed = List<Int>(), chosen = List<Edition>()
  for wish in books.filter(book => not book.standing.is_on_player) {
    wishes = chosen + [wish]
    needed = wishes.sum(book => book.bytes) - free
    var tried = copy removed
    for i in spare {
      if tried.has(i) or tried.sum(at => books[at].bytes) >= needed { continue }
      if are_in_order(wishes, books, tried + [i]) { tried.push(i) }
    }

    if tried.sum(i => books[i].bytes) >= needed and are_in_order(wishes, books, tried) {
      (removed, chosen) = (tried, wishes)
    }
  }

  removed.map(i => "b{i}")
}

fn are_in_order(wishes: [Edition], books: [Edition], removed: [Int]) -> Bool {
  var left = List<Edition>()
  for i, book in books {
    if book.standing is :unwanted_and_read or (book.is_whole() and not removed.has(i)) {
      left.push(book)
    }
  }

  lost = removed.map(i => books[i].number).filter(n => n > 0 and left.all(book => book.number != n))
  in_turn = books.filter(book => book.standing is :kept | :arrived | :piece)
  wishes.all(wish => wish.can_follow(left))
    and in_turn.all(book => lost.all(number => number >= book.number))
}

test "unwanted volumes give way just as far as the order of their series allows" (
  books: Editions,
  free: Bytes,
) {
  var home = Home(), files = List<Reported>()
  for i, book in books {
    volume = if book.number > 0 { some(Volume { series: "s", number: book.number }) } else { none }
    home.add_book("b{i}", book.bytes, volume, hours: 1)  // The reader is always short.
    home.reader.set_marks("b{i}", Marks {
      storage: if book.standing is :kept { :keep } else { :automatic },
      is_read: book.standing is :unwanted_and_read,
      out_of_order: book.standing is :asked_for,
    })

    if book.standing.is_wished { home.wish(["b{i}"]) }
    if book.standing.is_on_player {
      file = at("b{i}", if book.standing is :begun { 60 } else { 0 })
      files.push(Reported { ..file, missing_bytes: if book.is_whole() { 0 } else { 100 } })
    }
  }

  sent = home.check_in(free - 1, files)
  expect removed(sent) == slow_removals(books, free - 1)
}

// ## Space that's set aside

type Few = Int where 0 <= it <= 3

data Wish { bytes: Bytes, is_piece: Bool }

// Whether these wishes fit in so many bytes and new titles.
fn all_fit(wishes: [Wish], bytes: Int, slots: Int) -> Bool {
  wishes.sum(wish => wish.bytes) <= bytes and wishes.count(wish => not wish.is_piece) <= slots
}

// Takes the wishes in order. Each gets the fewest removals that make room for it and those before
// it. It's sent at once if it fits, and each wish that's waiting would still fit after only the
// removals up to its own. `sizes` are of what can go, in order, and the first `due` of those go
// anyway. Returns how many go, and what's sent.
fn slow_answer(wishes: [Wish], sizes: [Int], due: Int, free: Int, slots: Int) -> (Int, List<Text>) {
  var removed = due, ids = List<Text>(), sent = List<Wish>(), waiting = List<Wish>()
  var removed_for: List<Int> = [0]  // for none of those that are waiting, for the first, and so on
  for i, wish in wishes {
    removed = List
        .filled_by(sizes.size + 1 - removed, more => removed + more)
        .first_where(count => {
          all_fit(sent + waiting + [wish], free + sizes[..count].sum(), slots + count)
        })
      else continue

    takes_no_room = every at in 0..removed_for.size {
      count = removed_for[at]
      all_fit(sent + waiting[..at] + [wish], free + sizes[..count].sum(), slots + count)
    }

    if takes_no_room {
      sent.push(wish)
      ids.push("w{i}")
    } else {
      waiting.push(wish)
      removed_for.push(removed)
    }
  }

  (removed, ids)
}

test "a download is sent at once just when it fits beside what the waiting titles need" (
  wishes: List<Wish>,
  spare: List<Bytes>,
  marked: Few,
  free: Bytes,
  below_limit: Few?,
  are_reserves: Bool,
) {
  var home = Home(), files = List<Reported>()

  // With only this to hear, the reader needs every wish, either now or as a reserve.
  home.add_book("begun", hours: if are_reserves { 100 } else { 1 })
  files.push(at("begun", 1))

  sizes = spare.map(bytes => Int(bytes))
  due = min(marked, sizes.size)
  for i, bytes in sizes {
    home.add_book("s{i}", bytes)
    files.push(finished("s{i}"))
    if i < due { home.reader.set_marks("s{i}", Marks { storage: :remove }) }
  }

  // Fifteen hours still leave them short. A piece is never a reserve, so it comes before those.
  in_order = wishes.first_items(15).sorted_by(wish => are_reserves and not wish.is_piece)
  for i, wish in in_order {
    home.add_book("w{i}", wish.bytes, hours: 1)
    home.wish(["w{i}"])
    if wish.is_piece {
      files.push(Reported { ..at("w{i}", 0), missing_bytes: wish.bytes })
    }
  }

  if below_limit is some(slots) {
    for i in files.size..1000 - slots {
      home.add_book("x{i}")
      home.reader.set_marks("x{i}", Marks { storage: :keep })
      files.push(at("x{i}", 0))
    }
  }

  plan = home.check_in(free, files)
  expect (plan.remove.size, fetched(plan))
    == slow_answer(in_order, sizes, due, free, 1000 - files.size)
}
