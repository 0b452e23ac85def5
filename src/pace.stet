// How much a reader listens to books, and how often their player connects. Times are in seconds.
import server/store

pub const day = 86_400

const first_guess = 2 * 3600  // a day
const least_pace = 1800       // a day, so that a reader who takes a break still has something
const first_gap = 7 * day
const longest_gap = 60 * day
const remembered_gaps = 5
const spare_days = 3           // in case a connection fails, or a book is hard to put down
const memory = 7 * day         // What's known counts for as much as a week of new listening.
const shortest_span = day / 2  // Check-ins that are closer than this are one connection.

type PerDay = Int where 0 <= it <= day
type Gap = Int where 0 <= it <= longest_gap

// The listening since the last connection.
data Span { began: Moment, heard: Size = 0 }

pub type Pace { average: PerDay = first_guess, gaps: List<Gap> = [], span: Span? = none }
pub Pace is store.Row

pub fn Pace.new() -> Pace { Pace {} }

pub fn Pace.per_day(self) -> Int {
  claim 1800 <= result <= 24 * 3600

  max(@average, least_pace)
}

// How long the player may be away: the longest of its recent gaps.
pub fn Pace.expected_gap(self) -> Gap {
  claim every gap in @gaps { gap <= result }

  @gaps.max() else first_gap
}

// How much unheard listening the player should have when it disconnects.
pub fn Pace.needed(self) -> Int {
  // It lasts until the next connection, with three days to spare.
  claim result * day >= @per_day() * (@expected_gap() + 3 * day)

  (@per_day() * (@expected_gap() + spare_days * day)).ceil_div(day)
}

// Takes in a check-in, where the reader's places have moved on by `heard`.
pub fn Pace.observe(edit self, heard: Size, has_run_out: Bool, now: Moment) {
  // Someone who has run out might have listened for longer, and mustn't be sent less for it.
  claim if has_run_out { @average >= old @average }

  span = @span else return @begin_span(now)
  elapsed = (now - span.began).seconds()
  if elapsed < 0 { return @begin_span(now) }  // The clock was set back.

  // Skipping ahead moves a place faster than anyone can listen, so only the time that passed
  // counts.
  if elapsed < shortest_span {
    @span = Span { ..span, heard: min(span.heard + heard, shortest_span) }
    return
  }

  listened = min(span.heard + heard, elapsed)
  average = (@average * memory + listened * day) / (memory + elapsed)
  @average = if has_run_out { max(average, @average) } else { average }

  @gaps.push(min(elapsed, longest_gap))
  if @gaps.size > remembered_gaps { _ = @gaps.remove(0) }
  @begin_span(now)
}

fn Pace.begin_span(edit self, now: Moment) { @span = Span { began: now } }

// The time that a reader spends without a working player says nothing about their habits.
pub fn Pace.interrupt(edit self) { @span = none }
