const hour = 3600

// Returns the pace after connections at these gaps, in days, with steady listening between them.
fn after(gaps: [Int], hours_a_day: Int, has_run_out: Bool = false) -> Pace {
  var pace = Pace(), now = Moment.epoch()
  pace.observe(0, false, now)
  for days in gaps {
    now = now + 24h * days
    pace.observe(days * hours_a_day * hour, has_run_out, now)
    pace.observe(0, false, now + 5m)  // The player checks in again after its downloads.
  }

  pace
}

test "a new reader gets two hours a day, for a week and three spare days" {
  expect Pace().needed() == 20 * hour
}

test "one day's listening moves the average by an eighth of the difference" {
  expect after([1], 10).per_day() == 3 * hour
  expect after([1], 10).needed() == 12 * hour
}

test "the estimate settles on a steady reader's pace, however often they connect" {
  hours = each(1, 5, 24)
  pace = after(List.filled(60, each(1, 3, 14)), hours)
  expect (pace.per_day() - hours * hour).abs() < 60
}

test "the longest of the last five gaps is expected" {
  expect after([10, 1, 1, 1, 1], 2).expected_gap() == 10 * day
  expect after([10, 1, 1, 1, 1, 1], 2).expected_gap() == day
  expect after([400], 2).expected_gap() == 60 * day
}

test "silence lowers the pace to half an hour, unless there was nothing to hear" {
  expect after([30, 30], 0).per_day() == hour / 2
  expect after([30, 30], 0, has_run_out: true).per_day() == 2 * hour
}

test "skipping ahead counts for no more than the time that passed" {
  expect after([1], 500).per_day() == after([1], 24).per_day()
}

test "listening between close check-ins is added up" {
  var pace = Pace()
  for (hours, heard) in [(0, 0), (6, 4), (11, 1), (24, 5)] {
    pace.observe(heard * hour, false, Moment.epoch() + 1h * hours)
  }

  expect pace.per_day() == 3 * hour and pace.expected_gap() == day
}

type Heard = Size where it <= 2000 * 36_000_000

test "any check-ins, at any times, leave a sane estimate" (steps: List<(Heard, Bool, u32)>) {
  var pace = Pace()
  for (heard, has_run_out, at) in steps {
    pace.observe(heard, has_run_out, Moment.from_seconds(at))
  }

  expect 3 * 1800 <= pace.needed() <= 63 * day
}
