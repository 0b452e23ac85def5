import ./catalog { Recording, Title }
import ./helpers { Home, at, fetched, finished, hour, removed }
import ./reader { Marks }
import ./reports { Reported }

test "a week's issues are sent, the latest before books and the others after them" {
  var home = Home.with_subscription()
  for (id, days_ago) in [("old", 8), ("mon", 7), ("sun", 1), ("next", -1), ("typo", -2)] {
    home.add_issue(id, days_ago)
  }

  home.add_issue("other", 0, newspaper: "dn2")
  home.wish(["a", "b", "c"])
  expect fetched(home.check_in(1000, [])) == ["next", "a", "b", "sun", "mon", "c"]
  expect fetched(home.check_in(200, [])) == ["next", "a"]
}

test "an issue that's recorded anew while it's being downloaded still arrives" {
  var home = Home.with_subscription()
  home.add_issue("mon", 0)
  home.record_anew("mon")
  expect removed(home.check_in(1000, [Reported { ..at("mon", 0), missing_bytes: 5 }])) == ["mon"]
  expect home.check_in(1000, []).fetch[0].recording == "p"
}

test "an issue that hasn't been recorded yet doesn't take the latest one's turn" {
  var home = Home.with_subscription()
  home.add_issue("mon", 0)
  home.add_issue("tue", -1)
  home.set_recordings("tue", [])
  home.wish(["a"])
  expect fetched(home.check_in(100, [])) == ["mon"]
}

test "a finished issue makes room, and isn't sent again" {
  var home = Home.with_subscription()
  home.add_issue("sun", 1)
  home.add_issue("mon", 0)
  expect removed(home.check_in(0, [finished("sun")])) == ["sun"]
  expect fetched(home.check_in(1000, [])) == ["mon"]

  home.pass(24h * 15)
  _ = home.check_in(1000, [])
  expect home.reader.places.is_empty() and home.reader.marks.is_empty()
}

test "an unfinished issue goes when it's two weeks old, unless it's kept or still being heard" {
  var home = Home.with_subscription()
  for id in ["unheard", "dropped", "in-use", "kept"] { home.add_issue(id, 0) }
  home.reader.set_marks("kept", Marks { storage: :keep })
  home.wish(["a"])
  others = [at("unheard", 0), at("dropped", 60), at("kept", 0)]
  _ = home.check_in(0, others)
  home.pass(24h * 14)
  expect removed(home.check_in(0, others + [at("in-use", 60)])) == []
  home.pass(24h)
  expect removed(home.check_in(0, others + [at("in-use", 60)])) == ["unheard", "dropped"]
}

test "an issue that the reader had removed isn't sent again" {
  var home = Home.with_subscription()
  home.add_issue("mon", 0)
  home.reader.set_marks("mon", Marks { storage: :remove })
  expect fetched(home.check_in(1000, [])) == []
}

// ## Drawn changes to the issues

type Day = Int where -2 <= it <= 9  // how many days ago an issue is dated

type Step =
  | announce(Day)  // It has no recording, or loses the one that it had.
  | record(Day)    // Its new recording takes the place of any other.
  | connect(breaks: Bool)

fn issue_id(day: Day) -> Text { "dn{day}" }

fn Home.put_issue(edit self, day: Day, recordings: [Recording]) {
  id = issue_id(day)
  if @catalog.get(id) is none { @add_issue(id, day) }
  @set_recordings(id, recordings)
}

// Checks in once on a player with room for everything, and does as it's told.
fn Home.connect(edit self, edit files: Map<Text, Reported>, breaks: Bool) {
  plan = @check_in(10_000, files.values())
  for removal in plan.remove { _ = files.swap_remove(removal.title) }
  for fetch in plan.fetch {
    missing_bytes = if breaks { 1 } else { 0 }
    files[fetch.title] = Reported { title: fetch.title, recording: fetch.recording, missing_bytes }
  }
}

test "whatever the library does to its issues, a subscriber gets each current one, the newest first" (
  steps: List<Step>,
) {
  var home = Home.with_subscription(), files = Map<Text, Reported>(), recorded = Set<Day>()
  for i, step in steps {
    match step {
      :announce(day) => {
        home.put_issue(day, [])
        _ = recorded.swap_remove(day)
      }
      :record(day) => {
        home.put_issue(day, [Recording { id: "r{i}", narrator: "Eva", bytes: 100, seconds: hour }])
        recorded.add(day)
      }
      :connect(breaks) => home.connect(edit files, breaks)
    }
  }

  for _ in 0..2 { home.connect(edit files, breaks: false) }
  due = recorded.keys().filter(day => -1 <= day <= 7)
  for day in due { expect files.get(issue_id(day))?.missing_bytes == 0 }

  // With room for only one title, the newest issue comes before a wish.
  home.wish(["a"])
  home.replace_player()
  expect home.check_in(100, []).fetch[0].title == (due.min().map(day => issue_id(day)) else "a")
}
