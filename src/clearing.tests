import ./helpers { Home, at, fetched, finished, removed, unheard }
import ./outlook
import ./reader { Marks }
import ./reports { Reported }

// ## What goes and what stays

test "no more is removed than is needed, and the longest finished goes first" {
  var home = Home()
  _ = home.check_in(0, [finished("b")])
  home.pass(24h)
  expect removed(home.check_in(0, [finished("a"), finished("b")])) == []
  home.add_book("huge", bytes: 201)
  home.wish(["huge", "c"])
  expect removed(home.check_in(0, [finished("a"), finished("b")])) == ["b"]
}

test "a finished book makes room even if its recording has been withdrawn" {
  var home = Home()
  home.record_anew("a")
  home.wish(["b"])
  expect removed(home.check_in(0, [finished("a")])) == ["a"]
}

test "a finished book goes after two weeks, even if there's room" {
  var home = Home()
  _ = home.check_in(1000, [finished("a")])
  home.pass(24h * 14)
  expect removed(home.check_in(1000, [finished("a")])) == []
  home.pass(1s)
  expect removed(home.check_in(1000, [finished("a")])) == ["a"]
}

test "a book that's partly heard, kept, wished for or wished for again stays, however long and full" {
  var home = Home()
  home.reader.set_marks("b", Marks { storage: :keep })
  _ = home.check_in(0, [at("a", 1), finished("b"), finished("d"), finished("e"), at("f", 9)])
  home.add_book("new")
  home.wish(["c", "d", "new"])
  home.pass(24h * 3650)

  // "e" has been started again, and the player has lost its bookmark in "f".
  downloads = [at("a", 1), finished("b"), at("c", 0), finished("d"), at("e", 5), at("f", 0)]
  sent = home.check_in(0, downloads)
  expect removed(sent) == [] and sent.lacks_space
}

test "a partly heard book goes when the reader asks, and its place is remembered" {
  var home = Home()
  home.reader.set_marks("a", Marks { storage: :remove })
  expect removed(home.check_in(1000, [at("a", 77)])) == ["a"]
  expect home.check_in(1100, []).fetch == []
  home.wish(["a"])
  expect home.check_in(1100, []).fetch[0].position == 77
}

test "an unheard piece of a book goes if it's no longer wished for, or has been withdrawn" {
  var home = Home()
  home.wish(["b", "c"])
  sent = home.check_in(0, [
    Reported { ..at("a", 0), missing_bytes: 5 },
    Reported { title: "b", recording: "withdrawn", missing_bytes: 5 },
    Reported { ..at("c", 0), missing_bytes: 5 },
    Reported { ..at("d", 60), missing_bytes: 5 },
  ])
  expect removed(sent) == ["a", "b"]
}

// ## Unwanted books

test "a book whose wish is dropped makes room, keeps its marks and can be wished for again" {
  var home = Home.without_reserve(["a", "b"])
  marks = each(Marks {}, Marks { is_read: true, out_of_order: true })
  home.reader.set_marks("a", marks)
  expect not home.check_in(0, [at("a", 0)]).needs_report()
  home.reader.drop_wish("a")
  sent = home.check_in(0, [at("a", 0)])
  expect sent.remove == [Bookmark { title: "a", recording: "r", position: 0 }] and sent.fetch == []
  expect fetched(home.check_in(100, [])) == ["b"]
  expect home.reader.marks_on("a") == marks and home.reader.wishes == ["b"]
  expect home.reader.add_wish("a", true)
  expect fetched(home.check_in(100, [])) == ["a"]
}

test "an unwanted book stays while its room isn't needed, however long" {
  var home = Home.without_reserve([])
  for days in [0, 60] {
    home.pass(24h * days)
    expect not home.check_in(0, [at("a", 0)]).needs_report()
  }

  home.wish(["b"])
  sent = home.check_in(100, [at("a", 0)])
  expect fetched(sent) == ["b"] and sent.remove == []
}

test "a finished title goes before an unwanted book, and the largest of those first, then by id" {
  expect removed(
    Home.without_reserve(["d"]).check_in(0, unheard(["a", "big"]) + [finished("c", hours: 20)])
  ) == ["c"]
  expect removed(Home.without_reserve(["d"]).check_in(0, unheard(["a", "big"]))) == ["big"]
  expect removed(Home.without_reserve(["d"]).check_in(0, unheard(["b", "a"]))) == ["a"]
}

test "unwanted books go only if that makes enough room" {
  var home = Home.without_reserve(["big"])
  expect not home.check_in(0, [at("a", 0)]).needs_report()
  expect outlook.runs_out_at(home.reader) == home.now
  expect home.cause() == :player_full
  expect removed(home.check_in(0, unheard(["a", "b"]))) == ["a", "b"]
}

test "a book that's kept, or has a bookmark or a saved place, isn't unwanted" {
  var home = Home.without_reserve(["d"])
  home.reader.set_marks("b", Marks { storage: :keep })
  expect not home.check_in(0, [at("a", 600), at("b", 0)]).needs_report()
  sent = home.check_in(0, unheard(["a", "b"]))
  expect sent.resume == [Bookmark { title: "a", recording: "r", position: 600 }]
  expect not sent.has_work()
}

test "a second-hand player's unheard book gives way at its first check-in" {
  var home = Home.without_reserve(["d"])
  home.replace_player()
  expect removed(home.check_in(0, [at("a", 600), at("b", 0)])) == ["b"]
}

test "an unwanted book goes before a back issue" {
  var home = Home.without_reserve([])
  home.reader.preferences.newspapers = ["dn"]
  home.add_daily_issues(3)
  expect removed(home.check_in(0, unheard(["a", "d1", "d2"]))) == ["a"]
  expect fetched(home.check_in(100, unheard(["d1", "d2"]))) == ["d0"]
}

test "an unwanted book gives way to a reserve" {
  var home = Home.without_reserve(["a", "b"])
  expect not home.check_in(0, unheard(["a", "c"])).needs_report()
  home.reader.preferences.reserve = true
  expect removed(home.check_in(0, unheard(["a", "c"]))) == ["c"]
  expect fetched(home.check_in(100, [at("a", 0)])) == ["b"]
}

test "an unwanted book of unknown size counts as 0, and one outside the catalog is left alone" {
  var home = Home.without_reserve(["d"])
  odd = [Reported { ..at("a", 0), recording: "home-made" }, at("unlisted", 0)]
  expect not home.check_in(0, odd).needs_report()
  home.record_anew("b")  // A withdrawn recording's size is still known.
  expect removed(home.check_in(0, odd + [at("b", 0)])) == ["b"]
}

test "an unwanted book gives way on a player with a thousand titles" {
  var home = Home.without_reserve(["d"])
  for i in 0..999 { home.add_book("x{i}") }
  others = List.filled_by(999, i => at("x{i}", 0))
  sent = home.check_in(1000, others + [at("big", 0)])
  expect removed(sent) == ["big"] and fetched(sent) == []
  expect fetched(home.check_in(1200, others)) == ["d"]
}

// ## Back issues

// The paper's issues are "d0", which is today's, to "d3". Each has 50 bytes.
fn Home.with_four_issues() -> Home {
  var home = Home.with_subscription()
  home.add_daily_issues(4)
  home
}

test "the oldest back issue gives way to today's paper, and doesn't push its way back" {
  var home = Home.with_four_issues()
  home.replace_player()
  first = home.check_in(0, unheard(["d1", "d2", "d3"]))
  expect removed(first) == ["d3"] and fetched(first) == []
  second = home.check_in(50, unheard(["d1", "d2"]))
  expect removed(second) == [] and fetched(second) == ["d0"]
  expect not home.check_in(0, unheard(["d0", "d1", "d2"])).needs_report()
  expect fetched(home.check_in(50, unheard(["d0", "d1", "d2"]))) == ["d3"]
}

test "back issues give way to a wish" {
  var home = Home.with_four_issues()
  home.replace_player()
  home.wish(["a"])
  first = home.check_in(0, unheard(["d0", "d1", "d2", "d3"]))
  expect removed(first) == ["d3", "d2"] and fetched(first) == []
  second = home.check_in(100, unheard(["d0", "d1"]))
  expect removed(second) == [] and fetched(second) == ["a"]
  expect not home.check_in(0, unheard(["d0", "d1", "a"])).needs_report()
}

test "a begun or kept issue doesn't give way, and no other does in vain" {
  var home = Home.with_four_issues()
  home.wish(["a"])
  home.reader.set_marks("d3", Marks { storage: :keep })
  expect not home.check_in(0, unheard(["d0", "d1", "d3"]) + [at("d2", 60)]).has_work()
  expect outlook.runs_out_at(home.reader) == home.now
  expect home.cause() == :player_full
}

test "a piece of a back issue that gives way isn't completed too" {
  var home = Home.with_four_issues()
  home.add_book("short", bytes: 20)
  home.wish(["short"])
  piece = Reported { ..at("d3", 0), missing_bytes: 5 }
  sent = home.check_in(10, unheard(["d0", "d1", "d2"]) + [piece])
  expect removed(sent) == ["d3"] and fetched(sent) == []
}

test "back issues give way on a player with a thousand titles, if that's enough" {
  var home = Home.with_four_issues()
  (books, count) = each((997, 1), (999, 3), (1000, 0))
  for i in 0..books {
    home.add_book("x{i}")
    home.reader.set_marks("x{i}", Marks { storage: :keep })
  }

  others = List.filled_by(books, i => at("x{i}", 0))
  issues: List<Text> = ["d3", "d2", "d1"]
  first = home.check_in(1000, others + unheard(issues))
  expect removed(first) == issues[..count] and fetched(first) == []
  if count == 0 { return }
  second = home.check_in(1000, others + unheard(issues[count..]))
  expect removed(second) == [] and fetched(second) == ["d0"]
}

test "an unwanted book of unknown size goes before back issues, if those then make enough room" {
  var home = Home.without_reserve(["a"])
  home.add_daily_issues(3)
  files = [Reported { ..at("b", 0), recording: "home-made" }] + unheard(["d0", "d1"])
  expect not home.check_in(0, files).needs_report()
  expect removed(home.check_in(0, files + [at("d2", 0)])) == ["b", "d2", "d1"]
}

// ## A drawn player with issues and unwanted books, and one title that needs room

type Day = Int where -2 <= it <= 10  // how many days ago an issue is dated
type Bytes = Int where 1 <= it <= 6
type Paper = dn | gp
type Status = unrecorded | not_on_player | unheard | begun | kept | finished

data Drawn { paper: Paper, day: Day, status: Status, bytes: Bytes }

table Need           | displaces: Bool {
  being_heard        | true
  latest_issue       | true
  wish               | true
  wish_that_can_wait | false
  reserve            | false
  earlier_issue      | false
  kept_book          | false
  laid_aside         | false
  skipped            | false
}

// Gives the reader a need for the title "new", and returns what has to be on the player for that.
fn Home.add_need(edit self, need: Need, bytes: Int) -> List<Reported> {
  if need is :latest_issue | :earlier_issue {
    @reader.preferences.newspapers = ["svd"]
    @add_issue("new", 1, "svd", bytes)
  } else {
    @add_book("new", bytes)
  }

  match need {
    :latest_issue => {}
    :being_heard | :laid_aside => {
      @wish(["new"])
      _ = @check_in(0, [at("new", 60)])
      if need is :laid_aside { @pass(24h * 31) }
    }
    :wish => @wish(["new"])
    :wish_that_can_wait | :reserve => {
      @reader.preferences.reserve = need is :reserve
      @wish(["a", "b", "new"])
      return [at("a", 0), at("b", 0)]
    }
    :skipped => {
      @wish(["new", "a"])
      for position in [0, 60] { _ = @check_in(0, [at("new", 0), at("a", position)]) }
      return [at("a", 60)]
    }
    :earlier_issue => {
      @add_issue("turned-down", 0, "svd")
      @reader.set_marks("turned-down", Marks { storage: :remove })
    }
    :kept_book => @reader.set_marks("new", Marks { storage: :keep })
  }

  []
}

// Puts the issue in the catalog, and returns what the player reports of it.
fn Home.add_drawn(edit self, id: Str, issue: Drawn) -> Reported? {
  @add_issue(id, issue.day, issue.paper.name, issue.bytes)
  if issue.status is :unrecorded { @set_recordings(id, []) }

  if issue.status is :kept { @reader.set_marks(id, Marks { storage: :keep }) }
  match issue.status {
    :unrecorded | :not_on_player => none
    :unheard | :kept => at(id, 0)
    :begun => at(id, 60)
    :finished => finished(id)
  }
}

fn Drawn.supersedes(self, other: Drawn) -> Bool {
  @paper == other.paper and -1 <= @day < other.day and @status is not :unrecorded
}

test "finished titles, unwanted books and then back issues give way, as far as they have to and only if that's enough" (
  drawn: List<Drawn>,
  unwanted: List<Bytes>,
  need: Need,
  free: Bytes,
  lacking: Bytes,
) {
  var home = Home(), issues = Map<Text, Drawn>(), sizes = Map<Text, Int>()
  var files = home.add_need(need, free + 2 * lacking)
  for i, issue in reverse drawn {
    issues["i{i}"] = issue
    sizes["i{i}"] = issue.bytes
    if home.add_drawn("i{i}", issue) is some(file) { files.push(file) }
  }

  for i, bytes in reverse unwanted {
    sizes["u{i}"] = bytes
    home.add_book("u{i}", bytes)
    files.push(at("u{i}", 0))
  }

  var spare = issues.keys().filter(id => issues[id].status is :finished)
  spare.extend(sizes.keys().filter(id => not issues.has(id)).sorted().sorted_by(id => -sizes[id]))
  if need is :wish_that_can_wait { spare.clear() }
  if need.displaces {
    back = issues.keys().filter(
      id => issues[id].status is :unheard and drawn.any(other => other.supersedes(issues[id]))
    )
    spare.extend(back.sorted().sorted_by(id => -issues[id].day))
  }

  freed = List.filled_by(spare.size + 1, count => spare[..count].sum(id => sizes[id]))
  count = freed.find_where(bytes => bytes >= 2 * lacking) else 0
  first = home.check_in(free, files)
  gone = removed(first)
  expect gone == spare[..count] and first.fetch == []
  if count == 0 { return }

  second = home.check_in(free + freed[count], files.filter(file => not gone.has(file.title)))
  expect second.remove == [] and fetched(second) == ["new"]
}
