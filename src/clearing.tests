// Draws a player with some issues and unwanted books on it, and one title that needs room.
import ./check_in { Reported }
import ./helpers { Home, at, finished }
import ./reader { Marks }

type Day = Int where -2 <= it <= 10  // how many days ago an issue is dated
type Bytes = Int where 1 <= it <= 6
type Paper = dn | gp
type Status = unrecorded | not_on_player | unheard | begun | kept | finished

data Drawn { paper: Paper, day: Day, status: Status, bytes: Bytes }

table Need           | displaces: Bool {
  being_heard        | true
  latest_issue       | true
  wish               | true
  wish_that_can_wait | false
  reserve            | false
  earlier_issue      | false
  kept_book          | false
  laid_aside         | false
  skipped            | false
}

// Gives the reader a need for the title "new", and returns what has to be on the player for that.
fn Home.add_need(edit self, need: Need, bytes: Int) -> List<Reported> {
  if need is :latest_issue | :earlier_issue {
    @reader.preferences.newspapers = ["svd"]
    @add_issue("new", 1, "svd", bytes)
  } else {
    @add_book("new", bytes)
  }

  match need {
    :latest_issue => {}
    :being_heard | :laid_aside => {
      @wish(["new"])
      _ = @check_in(0, [at("new", 60)])
      if need is :laid_aside { @now = @now + 24h * 31 }
    }
    :wish => @wish(["new"])
    :wish_that_can_wait | :reserve => {
      @reader.preferences.reserve = need is :reserve
      @wish(["a", "b", "new"])
      return [at("a", 0), at("b", 0)]
    }
    :skipped => {
      @wish(["new", "a"])
      for position in [0, 60] { _ = @check_in(0, [at("new", 0), at("a", position)]) }
      return [at("a", 60)]
    }
    :earlier_issue => {
      @add_issue("turned-down", 0, "svd")
      @reader.set_marks("turned-down", Marks { storage: :remove })
    }
    :kept_book => @reader.set_marks("new", Marks { storage: :keep })
  }

  []
}

// Puts the issue in the catalog, and returns what the player reports of it.
fn Home.add_drawn(edit self, id: Str, issue: Drawn) -> Reported? {
  @add_issue(id, issue.day, issue.paper.name, issue.bytes)
  if issue.status is :unrecorded {
    @catalog.put(id, Title { ..@catalog.at(id), recordings: [] })
  }

  if issue.status is :kept { @reader.set_marks(id, Marks { storage: :keep }) }
  match issue.status {
    :unrecorded | :not_on_player => none
    :unheard | :kept => at(id, 0)
    :begun => at(id, 60)
    :finished => finished(id)
  }
}

fn Drawn.supersedes(self, other: Drawn) -> Bool {
  @paper == other.paper and -1 <= @day < other.day and @status is not :unrecorded
}

test "finished titles, unwanted books and then back issues give way, as far as they have to and only if that's enough" (
  drawn: List<Drawn>,
  unwanted: List<Bytes>,
  need: Need,
  free: Bytes,
  lacking: Bytes,
) {
  var home = Home(), issues = Map<Text, Drawn>(), sizes = Map<Text, Int>()
  var files = home.add_need(need, free + 2 * lacking)
  for i, issue in reverse drawn {
    issues["i{i}"] = issue
    sizes["i{i}"] = issue.bytes
    if home.add_drawn("i{i}", issue) is some(file) { files.push(file) }
  }

  for i, bytes in reverse unwanted {
    sizes["u{i}"] = bytes
    home.add_book("u{i}", bytes)
    files.push(at("u{i}", 0))
  }

  var spare = issues.keys().filter(id => issues[id].status is :finished)
  spare.extend(sizes.keys().filter(id => not issues.has(id)).sorted().sorted_by(id => -sizes[id]))
  if need is :wish_that_can_wait { spare.clear() }
  if need.displaces {
    back = issues.keys().filter(
      id => issues[id].status is :unheard and drawn.any(other => other.supersedes(issues[id]))
    )
    spare.extend(back.sorted().sorted_by(id => -issues[id].day))
  }

  freed = List.filled_by(spare.size + 1, count => spare[..count].sum(id => sizes[id]))
  count = freed.find_where(bytes => bytes >= 2 * lacking) else 0
  first = home.check_in(free, files)
  removed = first.remove.map(each => each.title)
  expect removed == spare[..count] and first.fetch == []
  if count == 0 { return }

  second = home.check_in(free + freed[count], files.filter(file => not removed.has(file.title)))
  expect second.remove == [] and second.fetch.map(each => each.title) == ["new"]
}
