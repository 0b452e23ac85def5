// Which newspaper issues are current.
import time
import ./catalog { Catalog, Issue }
import ./reader { Reader }

const days_sent = 7
const days_left_alone = 14

// Ids of issues that the reader subscribes to and hasn't finished.
pub data Current {
  latest: List<Text> = [],
  earlier: List<Text> = [],
  is_any_out: Bool = false,  // That counts the finished ones too.
}

// Sweden is ahead of UTC, so the morning's paper can be out on what's still the day before.
fn latest_date(now: Moment) -> time.Date { time.date(now + 24h) }

pub fn current(reader: Reader, catalog: Catalog, now: Moment) -> Current {
  (first, last) = (time.date(now - 24h * days_sent), latest_date(now))
  var found = Current {}
  for newspaper in reader.preferences.newspapers {
    issues = catalog.issues_newest_first(newspaper, first, last)
    for (id, date) in issues {
      found.is_any_out = true
      if reader.has_finished(id) { continue }
      if date == issues[0].1 { found.latest.push(id) } else { found.earlier.push(id) }
    }
  }

  found
}

// Whether a subscriber's papers have all stopped, or they're waiting for the latest issues, with
// none of them whole on their player.
pub fn are_missing(reader: Reader, catalog: Catalog, now: Moment) -> Bool {
  issues = current(reader, catalog, now)
  if not issues.is_any_out { return not reader.preferences.newspapers.is_empty() }
  awaited = issues.latest.filter(id => reader.marks_on(id).storage is not :remove)
  not awaited.is_empty() and awaited.all(id => reader.download(id)?.missing_bytes != 0)
}

// Returns the issues on the player whose paper has a newer one out.
pub fn superseded(reader: Reader, catalog: Catalog, now: Moment) -> Set<Text> {
  var newest = Map<Text, time.Date?>(), found = Set<Text>()
  for id in reader.downloaded_titles() {
    Issue { newspaper, date } = catalog.at(id).issue else continue
    if not newest.has(newspaper) {
      newest[newspaper] = catalog.newest_date(newspaper, latest_date(now))
    }

    if newest[newspaper] is some(later) and date < later { found.add(id) }
  }

  found
}

// Hardly anyone hears a paper to its end, so an old one that lies untouched counts as finished.
pub fn is_stale(issue: Issue, heard_at: Moment?, now: Moment) -> Bool {
  is_in_use = heard_at is some(moment) and now - moment <= 24h * days_left_alone
  time.days_between(issue.date, time.date(now)) > days_left_alone and not is_in_use
}
