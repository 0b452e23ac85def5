import ./catalog { Recording, Title }
import ./helpers { Home, hour }
import ./reports { Reported }

type Day = Int where -2 <= it <= 9  // how many days ago an issue is dated

type Step =
  | announce(Day)  // It has no recording, or loses the one that it had.
  | record(Day)    // Its new recording takes the place of any other.
  | connect(breaks: Bool)

fn issue_id(day: Day) -> Text { "dn{day}" }

fn Home.put_issue(edit self, day: Day, recordings: [Recording]) {
  id = issue_id(day)
  if @catalog.get(id) is none { @add_issue(id, day) }
  @set_recordings(id, recordings)
}

// Checks in once on a player with room for everything, and does as it's told.
fn Home.connect(edit self, edit files: Map<Text, Reported>, breaks: Bool) {
  plan = @check_in(10_000, files.values())
  for removal in plan.remove { _ = files.swap_remove(removal.title) }
  for fetch in plan.fetch {
    missing_bytes = if breaks { 1 } else { 0 }
    files[fetch.title] = Reported { title: fetch.title, recording: fetch.recording, missing_bytes }
  }
}

test "whatever the library does to its issues, a subscriber gets each current one, the newest first" (
  steps: List<Step>,
) {
  var home = Home.with_subscription(), files = Map<Text, Reported>(), recorded = Set<Day>()
  for i, step in steps {
    match step {
      :announce(day) => {
        home.put_issue(day, [])
        _ = recorded.swap_remove(day)
      }
      :record(day) => {
        home.put_issue(day, [Recording { id: "r{i}", narrator: "Eva", bytes: 100, seconds: hour }])
        recorded.add(day)
      }
      :connect(breaks) => home.connect(edit files, breaks)
    }
  }

  for _ in 0..2 { home.connect(edit files, breaks: false) }
  due = recorded.keys().filter(day => -1 <= day <= 7)
  for day in due { expect files.get(issue_id(day))?.missing_bytes == 0 }

  // With room for only one title, the newest issue comes before a wish.
  home.wish(["a"])
  home.replace_player()
  expect home.check_in(100, []).fetch[0].title == (due.min().map(day => issue_id(day)) else "a")
}
