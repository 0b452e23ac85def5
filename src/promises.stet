// The rules in NOTES.md, for claims to use. They read the stored fields directly, and call none of
// the code that they judge. `is_short` takes the estimates in pace.stet as given.
import time
import unicode
import ./catalog { Catalog, Title, Volume }
import ./offers { Fetch }
import ./preferences { Preferences }
import ./reader { Bookmark, Download, Inherited, Place, Player, Reader }
import ./reports { Report, Reported }
import ./series { Passed, Story }
import ./stalls { Reason, Stalled }

// ## Nothing that's partly heard, wished for or kept is removed

pub spec fn is_partly_heard(reader: Reader, id: Str) -> Bool {
  (reader.places.get(id) is some(place) and not place.is_finished)
    or (reader.player is some(player)
      and player.downloads.get(id) is some(download)
      and download.position > 0
      and not download.is_finished)
}

// The player may still have someone else's bookmark in it.
pub spec fn is_whole_without_place(reader: Reader, id: Str) -> Bool {
  reader.player is some(player)
    and player.downloads.get(id)?.missing_bytes == 0
    and not reader.places.has(id)
}

pub spec fn is_unwanted(reader: Reader, catalog: Catalog, id: Str) -> Bool {
  download = last_report(reader, id) else return false
  catalog.titles.row(id) is some(title)
    and title.issue is none
    and download.missing_bytes == 0
    and download.position == 0
    and not reader.places.has(id)
    and not reader.wishes.has(id)
    and reader.marks.get(id)?.storage != :keep
}

// Nothing but the need for its room can make this book go.
pub spec fn is_only_unwanted(reader: Reader, catalog: Catalog, id: Str) -> Bool {
  is_unwanted(reader, catalog, id) and reader.marks.get(id)?.storage != :remove
}

// It was finished before the player became the reader's, and isn't begun, kept or wished for.
spec fn is_leftover(reader: Reader, id: Str) -> Bool {
  has_inherited(reader, id)
    and last_report(reader, id)?.is_finished == true
    and reader.places.get(id)?.is_finished != false
    and reader.marks.get(id)?.storage != :keep
    and not reader.wishes.has(id)
}

pub spec fn is_protected(reader: Reader, catalog: Catalog, id: Str) -> Bool {
  storage = reader.marks.get(id)?.storage
  is_issue = catalog.titles.row(id) is some(title) and title.issue is not none
  is_whole_wish = reader.wishes.has(id) and last_report(reader, id)?.missing_bytes == 0
  is_yet_to_begin = is_whole_without_place(reader, id)
    and not is_leftover(reader, id)
    and not is_unwanted(reader, catalog, id)
  is_unfinished = is_partly_heard(reader, id) or is_yet_to_begin or is_whole_wish
  storage == :keep or (storage != :remove and not is_issue and is_unfinished)
}

// The reader has begun this issue, and has neither finished it nor asked to have it removed. It's
// at most 14 days old, or has been played in that time.
pub spec fn is_issue_in_use(reader: Reader, catalog: Catalog, id: Str, now: Moment) -> Bool {
  issue = catalog.titles.row(id)?.issue else return false
  is_played = reader.places.get(id) is some(place) and now - place.heard_at <= 24h * 14
  is_partly_heard(reader, id)
    and reader.marks.get(id)?.storage != :remove
    and (is_played or time.days_between(issue.date, time.date(now)) <= 14)
}

// ## What's stalled

pub spec fn is_stopped(reader: Reader, catalog: Catalog, id: Str) -> Bool {
  place = reader.places.get(id) else return false
  latest = reader.player?.checked_in_at else return false
  is_new_player = reader.player?.first_checked_in_at is some(first) and latest - first <= 24h * 6
  is_begun_book(reader, catalog, id)
    and reader.marks.get(id)?.storage != :remove
    and latest - place.heard_at > 24h * 6
    and not is_new_player
}

spec fn is_unstarted(reader: Reader, id: Str) -> Bool {
  reader.wishes.has(id)
    and reader.places.get(id)?.is_finished != false
    and reader.marks.get(id)?.storage != :remove
}

// This takes the record of skipped wishes as given.
pub spec fn is_skipped(reader: Reader, id: Str) -> Bool {
  is_unstarted(reader, id) and reader.skipped.has(id)
}

// A volume that's stalled only for following another has that one before it, so it needn't be
// named.
pub spec fn follows_stalled_volume(reader: Reader, catalog: Catalog, id: Str) -> Bool {
  own = catalog.titles.row(id)?.volume else return false
  any earlier: Text {
    catalog.titles.row(earlier)?.volume is some(volume)
      and volume.series == own.series
      and volume.number < own.number
      and reader.marks.get(earlier)?.is_read != true
      and (is_stopped(reader, catalog, earlier) or is_skipped(reader, earlier))
  }
}

pub spec fn stall_of(reader: Reader, catalog: Catalog, id: Str) -> Reason? {
  if is_stopped(reader, catalog, id) { return :stopped }
  if is_skipped(reader, id) { return :skipped }
  if not is_unstarted(reader, id) or has_asked_for(reader, id) { return none }
  if follows_stalled_volume(reader, catalog, id) { :after_volume } else { none }
}

pub spec fn is_stalled_on_player(reader: Reader, catalog: Catalog, id: Str) -> Bool {
  stall_of(reader, catalog, id) is not none
    and catalog.titles.row(id)?.issue is none
    and last_report(reader, id)?.missing_bytes == 0
}

pub spec fn lists_stalls(stalled: Stalled, reader: Reader, catalog: Catalog) -> Bool {
  every id: Text { stalled.get(id) == stall_of(reader, catalog, id) }
}

// ## A series comes in order

// The reader has read this book, or has the whole of it on their player and has neither finished it
// nor let it stall.
pub spec fn is_read_or_at_hand(reader: Reader, catalog: Catalog, id: Str) -> Bool {
  reader.marks.get(id)?.is_read == true
    or (reader.player is some(player)
      and player.downloads.get(id)?.missing_bytes == 0
      and reader.marks.get(id)?.storage != :remove
      and reader.places.get(id)?.is_finished != true
      and not is_leftover(reader, id)
      and stall_of(reader, catalog, id) is none)
}

spec fn is_volume(catalog: Catalog, id: Str, series: Str, number: Int) -> Bool {
  catalog.titles.row(id) is some(title)
    and title.volume is some(volume)
    and volume.series == series
    and volume.number == number
}

pub spec fn has_volume(reader: Reader, catalog: Catalog, series: Str, number: Int) -> Bool {
  any id: Text {
    is_volume(catalog, id, series, number) and is_read_or_at_hand(reader, catalog, id)
  }
}

// The reader has this volume even if every unwanted book goes.
pub spec fn has_for_good(reader: Reader, catalog: Catalog, volume: Volume) -> Bool {
  any id: Text {
    catalog.titles.row(id)?.volume == volume
      and is_read_or_at_hand(reader, catalog, id)
      and (reader.marks.get(id)?.is_read == true or not is_unwanted(reader, catalog, id))
  }
}

pub spec fn lists_passed(passed: Passed, reader: Reader, catalog: Catalog) -> Bool {
  (every each in passed.volumes { has_volume(reader, catalog, each.series, each.number) })
    and (every each: Volume {
      if has_volume(reader, catalog, each.series, each.number) { passed.volumes.has(each) }
    })
    and (every each in passed.for_good { has_for_good(reader, catalog, each) })
    and (every each in passed.volumes {
      passed.for_good.has(each) or any id: Text {
        catalog.titles.row(id)?.volume == each and is_only_unwanted(reader, catalog, id)
      }
    })
}

// The reader has asked for it out of order, or has begun it, or has finished and kept it.
pub spec fn has_asked_for(reader: Reader, id: Str) -> Bool {
  (marks, place) = (reader.marks.get(id), reader.places.get(id))
  marks?.out_of_order == true
    or place?.is_finished == false
    or (marks?.storage == :keep and (place?.is_finished == true or marks?.is_read == true))
}

pub spec fn is_in_order(reader: Reader, catalog: Catalog, id: Str) -> Bool {
  title = catalog.titles.row(id) else return false
  volume = title.volume else return true
  has_asked_for(reader, id)
    or every number in 1..volume.number { has_volume(reader, catalog, volume.series, number) }
}

// Once these removals have been made, the reader still has each earlier volume that's unread.
pub spec fn stays_in_order(
  reader: Reader,
  catalog: Catalog,
  removals: [Bookmark],
  id: Str,
) -> Bool {
  volume = catalog.titles.row(id)?.volume else return true
  player = reader.player else return false
  has_asked_for(reader, id) or every number in 1..volume.number {
    any earlier: Text {
      is_left = player.downloads.get(earlier)?.missing_bytes == 0
        and every removal in removals { removal.title != earlier }
      is_volume(catalog, earlier, volume.series, number)
        and (reader.marks.get(earlier)?.is_read == true or is_left)
    }
  }
}

// The player has some of a later volume that's wished for or kept, and that isn't asked for.
pub spec fn is_depended_on(reader: Reader, catalog: Catalog, volume: Volume) -> Bool {
  any id: Text {
    catalog.titles.row(id)?.volume is some(later)
      and later.series == volume.series
      and later.number > volume.number
      and awaits_turn(reader, id)
  }
}

pub spec fn awaits_turn(reader: Reader, id: Str) -> Bool {
  last_report(reader, id) is not none
    and (reader.wishes.has(id) or reader.marks.get(id)?.storage == :keep)
    and not has_asked_for(reader, id)
}

// The reader has read some edition of this volume, or has one at hand that these removals leave.
pub spec fn outlasts(
  reader: Reader,
  catalog: Catalog,
  volume: Volume,
  removals: [Bookmark],
) -> Bool {
  any id: Text {
    catalog.titles.row(id)?.volume == volume
      and (is_read_or_at_hand(reader, catalog, id) or is_only_unwanted(reader, catalog, id))
      and (reader.marks.get(id)?.is_read == true
        or every removal in removals { removal.title != id })
  }
}

// These removals take away no volume that a later one on the player depends on. One that's marked
// to be removed isn't at hand, so it may go.
pub spec fn strands_no_volume(reader: Reader, catalog: Catalog, removals: [Bookmark]) -> Bool {
  every volume: Volume {
    if is_depended_on(reader, catalog, volume)
        and has_volume(reader, catalog, volume.series, volume.number) {
      outlasts(reader, catalog, volume, removals)
    }
  }
}

// ## A download has its true size, and starts at the reader's place

pub spec fn has_true_size(reader: Reader, catalog: Catalog, fetch: Fetch) -> Bool {
  if reader.player is some(player) and player.downloads.get(fetch.title) is some(download) {
    return download.recording == fetch.recording and download.missing_bytes == fetch.bytes
  }

  title = catalog.titles.row(fetch.title) else return false
  any recording in title.recordings {
    recording.id == fetch.recording and recording.bytes == fetch.bytes
  }
}

// That's if the recording that they began is still in the catalog, and the player doesn't have a
// piece of another.
pub spec fn resumes(reader: Reader, catalog: Catalog, fetch: Fetch) -> Bool {
  place = reader.places.get(fetch.title) else return true
  title = catalog.titles.row(fetch.title) else return false
  has_other = reader.player is some(player)
    and player.downloads.get(fetch.title) is some(download)
    and download.recording != place.recording
  is_withdrawn = every recording in title.recordings { recording.id != place.recording }
  place.is_finished
    or has_other
    or is_withdrawn
    or (fetch.recording == place.recording and fetch.position == place.position)
}

// ## An avoided narrator isn't sent

// That's unless the reader has a place in this recording, or in a title that it's a piece of.
pub spec fn suits_reader(reader: Reader, catalog: Catalog, fetch: Fetch) -> Bool {
  title = catalog.titles.row(fetch.title) else return false
  is_under_way = reader.places.get(fetch.title) is some(place)
    and (place.recording == fetch.recording or last_report(reader, fetch.title) is not none)
  is_under_way or any recording in title.recordings {
    recording.id == fetch.recording and not is_avoided(reader.preferences, recording.narrator)
  }
}

// ## A title is finished only at its end

// The player says that it's finished, within two minutes of the end of that recording.
pub spec fn is_heard_to_end(catalog: Catalog, reported: Reported) -> Bool {
  title = catalog.titles.row(reported.title) else return false
  length = title.recordings.first_where(each => each.id == reported.recording)?.seconds
    else catalog.withdrawn.row((reported.title, reported.recording))?.seconds
  reported.finished
    and reported.position > 0
    and length is some(end)
    and -120 <= end - reported.position <= 120
}

pub spec fn reports_end(catalog: Catalog, report: Report, id: Str) -> Bool {
  any reported in report.downloads { reported.title == id and is_heard_to_end(catalog, reported) }
}

// The player repeats a bookmark that counted as finished at its last check-in.
pub spec fn repeats_end(before: Player, reported: Reported) -> Bool {
  before.downloads.get(reported.title) is some(last)
    and last.is_finished
    and reported.finished
    and reported.recording == last.recording
    and reported.position == last.position
    and reported.position > 0
}

// It's finished, and isn't a repeat of that kind.
pub spec fn is_new_end(previous: Download?, download: Download?) -> Bool {
  download?.is_finished == true
    and (previous?.is_finished != true
      or previous?.recording != download?.recording
      or previous?.position != download?.position)
}

// The bookmark still counts as finished, and the place in it is as old as it was.
pub spec fn is_still_finished(before: Reader, after: Reader, id: Str) -> Bool {
  last_report(after, id)?.is_finished == true
    and after.places.get(id) == before.places.get(id)
    and is_left_alone(before, after, id)
}

// A title has come to count as read, or as finished, only if it's at its end. One that
// was read still is.
pub spec fn is_fairly_read(before: Reader, after: Reader, id: Str, is_at_end: Bool) -> Bool {
  was_read = before.marks.get(id)?.is_read == true
  is_read = after.marks.get(id)?.is_read == true
  is_newly_finished =
    after.places.get(id)?.is_finished == true and before.places.get(id)?.is_finished != true
  (is_read or not was_read) and (is_at_end or (is_read == was_read and not is_newly_finished))
}

// The player reports a book's end. At its last check-in it had the reader's place in that
// recording, if the book was begun, and otherwise no bookmark in it.
pub spec fn is_heard_through(before: Reader, catalog: Catalog, reported: Reported) -> Bool {
  last = last_report(before, reported.title)
  was_on_the_way = if before.places.get(reported.title) is some(place) and not place.is_finished {
    last is some(was)
      and was.recording == place.recording
      and was.recording == reported.recording
      and was.position == place.position
      and was.position > 0
      and not was.is_finished
  } else {
    (last?.position else 0) == 0
  }

  before.player?.checked_in_at is not none
    and catalog.titles.row(reported.title)?.issue is none
    and not has_inherited(before, reported.title)
    and was_on_the_way
    and is_heard_to_end(catalog, reported)
}

pub spec fn is_done_with(reader: Reader, id: Str) -> Bool {
  reader.marks.get(id)?.is_read == true and not reader.wishes.has(id)
}

// Going only by what was known before the check-in and what the player sent, the reader is in the
// middle of this book, and hasn't asked to have it removed.
pub spec fn is_in_the_middle(before: Reader, catalog: Catalog, report: Report, id: Str) -> Bool {
  player = before.player else return false
  has_unfinished_bookmark = any reported in report.downloads {
    reported.title == id and reported.position > 0 and not repeats_end(player, reported)
  }

  catalog.titles.row(id) is some(title)
    and title.issue is none
    and before.marks.get(id)?.storage != :remove
    and (before.places.get(id)?.is_finished == false or has_unfinished_bookmark)
    and not reports_end(catalog, report, id)
}

// ## A report is taken in faithfully

spec fn agrees(download: Download, before: Player, catalog: Catalog, reported: Reported) -> Bool {
  download.recording == reported.recording
    and download.position == reported.position
    and download.missing_bytes == reported.missing_bytes
    and download.is_finished
      == (is_heard_to_end(catalog, reported) or repeats_end(before, reported))
}

// `downloads` has each listed title that's in the catalog, as it's listed, and no others.
pub spec fn lists_the_same(
  downloads: Map<Text, Download>,
  before: Player,
  catalog: Catalog,
  listed: [Reported],
) -> Bool {
  (every reported in listed {
    catalog.titles.row(reported.title) is none
      or (downloads.get(reported.title) is some(download)
        and agrees(download, before, catalog, reported))
  })
    and (every id, _ in downloads {
      catalog.titles.row(id) is not none and any reported in listed { reported.title == id }
    })
}

pub spec fn is_as_reported(
  before: Reader,
  after: Reader,
  catalog: Catalog,
  report: Report,
) -> Bool {
  was = before.player else return false
  player = after.player else return false
  player.free_bytes == report.free_bytes
    and lists_the_same(player.downloads, was, catalog, report.downloads)
}

pub spec fn is_reported(report: Report, bookmark: Bookmark) -> Bool {
  any reported in report.downloads {
    reported.title == bookmark.title
      and reported.recording == bookmark.recording
      and reported.position == bookmark.position
  }
}

pub spec fn is_on_player(reader: Reader, bookmark: Bookmark) -> Bool {
  reader.player is some(player)
    and player.downloads.get(bookmark.title) is some(download)
    and download.recording == bookmark.recording
    and download.position == bookmark.position
}

// Nothing has changed in what the reader has asked to keep, to remove or to have out of order.
pub spec fn asks_the_same(before: Reader, after: Reader, id: Str) -> Bool {
  (before.marks.get(id)?.storage else :automatic) == (after.marks.get(id)?.storage else :automatic)
    and (before.marks.get(id)?.out_of_order else false)
      == (after.marks.get(id)?.out_of_order else false)
}

// ## A place isn't lost

pub spec fn is_begun_book(reader: Reader, catalog: Catalog, id: Str) -> Bool {
  reader.places.get(id) is some(place)
    and not place.is_finished
    and catalog.titles.row(id) is some(title)
    and title.issue is none
}

pub spec fn has_bookmark(report: Report, id: Str) -> Bool {
  any reported in report.downloads { reported.title == id and reported.position > 0 }
}

// What the reader's player said of this title at its last check-in.
spec fn last_report(reader: Reader, id: Str) -> Download? {
  player = reader.player else return none
  player.downloads.get(id)
}

// Whether a bookmark shows where the reader is now. It does if it has moved since the player last
// reported it, unless it was wrong then and still hasn't passed the place. One that's reported for
// the first time does unless it would lose a place.
pub spec fn is_fresh(
  saved: Place?,
  previous: Download?,
  download: Download,
  title: Title,
  is_read: Bool,
) -> Bool {
  was_reported = previous?.recording == download.recording and previous?.position != 0
  has_moved =
    previous?.position != download.position or previous?.is_finished != download.is_finished
  place = saved else return download.position > 0 and (has_moved or not was_reported)
  is_catching_up = not place.is_finished
    and place.recording == download.recording
    and ((download.position < place.position and previous?.position != place.position)
      or (download.position == place.position and not download.is_finished))
  is_withdrawn = every recording in title.recordings { recording.id != place.recording }
  may_be_earlier_hearing = is_read and download.is_finished
  is_no_loss = not may_be_earlier_hearing
    and if place.recording == download.recording {
      download.position > place.position
    } else {
      is_withdrawn or previous is not none
    }

  download.position > 0
    and if was_reported {
      has_moved and not is_catching_up
    } else {
      place.is_finished or is_no_loss
    }
}

spec fn is_fresh_for(before: Reader, after: Reader, id: Str, title: Title) -> Bool {
  download = last_report(after, id) else return false
  is_read = before.marks.get(id)?.is_read == true
  not has_inherited(after, id)
    and is_fresh(before.places.get(id), last_report(before, id), download, title, is_read)
}

pub spec fn is_at(place: Place?, download: Download, now: Moment) -> Bool {
  place is some(saved)
    and saved.recording == download.recording
    and saved.position == download.position
    and saved.is_finished == download.is_finished
    and saved.heard_at == now
}

// Whether a fresh bookmark ends a hearing. It doesn't if it has only moved to the end of a title
// that already counts as finished.
pub spec fn ends_hearing(saved: Place?, previous: Download?, download: Download) -> Bool {
  download.is_finished and (saved?.is_finished != true or (previous?.position else 0) == 0)
}

// A fresh bookmark has become the reader's place. A book that it finishes is marked as read, and
// has left the wish list.
pub spec fn saves_bookmark(
  before: Reader,
  after: Reader,
  catalog: Catalog,
  id: Str,
  now: Moment,
) -> Bool {
  download = last_report(after, id) else return true
  title = catalog.titles.row(id) else return false
  finishes_book =
    title.issue is none and ends_hearing(before.places.get(id), last_report(before, id), download)
  not is_fresh_for(before, after, id, title)
    or (is_at(after.places.get(id), download, now)
      and (not finishes_book or is_done_with(after, id)))
}

// Nothing but a fresh bookmark has changed the reader's place in a begun book.
pub spec fn keeps_place(before: Reader, after: Reader, catalog: Catalog, id: Str) -> Bool {
  title = catalog.titles.row(id) else return true
  not is_begun_book(before, catalog, id)
    or after.places.get(id) == before.places.get(id)
    or is_fresh_for(before, after, id, title)
}

// The place has gone back in its recording only if the reader took it there: the player had it
// right at its last check-in, and now has another bookmark. So a new or repaired player, or one
// with a lost or wrong bookmark, can't set them back.
pub spec fn is_not_set_back(before: Reader, after: Reader, catalog: Catalog, id: Str) -> Bool {
  was = before.places.get(id) else return true
  place = after.places.get(id) else return not is_begun_book(before, catalog, id)
  was.is_finished
    or place.recording != was.recording
    or place.position >= was.position
    or (last_report(before, id) is some(last)
      and last.recording == was.recording
      and last.position == was.position
      and last_report(after, id) != last)
}

// A begun book counts as newly heard only if the place in it is somewhere else.
pub spec fn is_heard_only_if_moved(before: Reader, after: Reader, id: Str) -> Bool {
  was = before.places.get(id) else return true
  place = after.places.get(id) else return true
  was.is_finished or place == was or place != Place { ..was, heard_at: place.heard_at }
}

// `resume` has the reader's place in each unfinished title whose bookmark on the player is
// somewhere else, and no other bookmarks.
pub spec fn puts_bookmarks_right(reader: Reader, resume: [Bookmark]) -> Bool {
  player = reader.player else return false
  (every bookmark in resume {
    reader.places.get(bookmark.title) is some(place)
      and not place.is_finished
      and place.recording == bookmark.recording
      and place.position == bookmark.position
      and player.downloads.get(bookmark.title)?.recording == bookmark.recording
  })
    and (every id, download in player.downloads {
      if reader.places.get(id) is some(place)
          and not place.is_finished
          and place.recording == download.recording
          and place.position != download.position {
        any bookmark in resume { bookmark.title == id }
      }
    })
}

// ## What came with a player isn't the reader's listening

// A player's first check-in may have anyone's bookmarks, so it leaves every book as it was.
pub spec fn distrusts_new_player(before: Reader, after: Reader, catalog: Catalog, id: Str) -> Bool {
  before.player?.checked_in_at is not none
    or catalog.titles.row(id)?.issue is not none
    or is_left_alone(before, after, id)
}

// The reader has the same wish for this title, mark of having read it and place in it. But a
// finished title's place may have been forgotten.
pub spec fn is_left_alone(before: Reader, after: Reader, id: Str) -> Bool {
  is_forgotten = before.places.get(id)?.is_finished == true and not after.places.has(id)
  (after.wishes.has(id) or not before.wishes.has(id))
    and (after.marks.get(id)?.is_read else false) == (before.marks.get(id)?.is_read else false)
    and (after.places.get(id) == before.places.get(id) or is_forgotten)
}

// It's a bookmark in anything but an issue, and this is the player's first check-in, or it has been
// the same ever since.
spec fn came_with_player(before: Player, catalog: Catalog, reported: Reported) -> Bool {
  reported.position > 0
    and catalog.titles.row(reported.title)?.issue is none
    and (before.checked_in_at is none or is_among(before.inherited, reported))
}

spec fn is_among(inherited: Map<Text, Inherited>, reported: Reported) -> Bool {
  inherited.get(reported.title) is some(bookmark)
    and bookmark.recording == reported.recording
    and bookmark.position == reported.position
    and bookmark.says_finished == reported.finished
}

// `inherited` has each listed bookmark that came with the player, and no others.
pub spec fn lists_inherited(
  inherited: Map<Text, Inherited>,
  before: Player,
  catalog: Catalog,
  listed: [Reported],
) -> Bool {
  (every reported in listed {
    if came_with_player(before, catalog, reported) { is_among(inherited, reported) }
  })
    and (every id, _ in inherited {
      any reported in listed {
        reported.title == id and came_with_player(before, catalog, reported)
      }
    })
}

pub spec fn has_inherited(reader: Reader, id: Str) -> Bool {
  reader.player is some(player) and player.inherited.has(id)
}

// ## A reader isn't left short

pub spec fn seconds_in(
  reader: Reader,
  catalog: Catalog,
  id: Str,
  download: Download,
  now: Moment,
) -> Int {
  title = catalog.titles.row(id) else return 0
  recording = title.recordings.first_where(each => each.id == download.recording) else return 0
  if title.issue is not none or download.missing_bytes > 0 or download.is_finished { return 0 }
  if reader.marks.get(id)?.storage == :remove { return 0 }
  if stall_of(reader, catalog, id) is not none { return 0 }
  if reader.places.get(id) is some(place)
      and place.recording == recording.id
      and not place.is_finished {
    return if now - place.heard_at > 24h * 30 {
      0
    } else {
      max(recording.seconds - place.position, 0)
    }
  }

  is_welcome = reader.wishes.has(id) and not is_avoided(reader.preferences, recording.narrator)
  if is_welcome { recording.seconds } else { 0 }
}

// The seconds that are left of the whole books on the player that are being heard, or are wished
// for and by a narrator who isn't avoided. Stalled ones don't count.
pub spec fn stock_of(reader: Reader, catalog: Catalog, now: Moment) -> Int {
  player = reader.player else return 0
  player.downloads.entry_list()
    .sum(entry => seconds_in(reader, catalog, entry.key, entry.value, now))
}

// At the estimated pace, this much won't last until three days after the next connection.
spec fn is_short(reader: Reader, stock: Int) -> Bool {
  stock * 86_400 < reader.pace.per_day() * (reader.pace.expected_gap() + 3 * 86_400)
}

// It's wished for, begun or kept.
pub spec fn is_wanted(reader: Reader, catalog: Catalog, id: Str) -> Bool {
  storage = reader.marks.get(id)?.storage
  is_wished_book =
    reader.wishes.has(id) and catalog.titles.row(id) is some(title) and title.issue is none
  storage != :remove and (is_wished_book or is_begun_book(reader, catalog, id) or storage == :keep)
}

// It's a wish that has been neither started on, skipped nor partly downloaded.
pub spec fn is_new_wish(reader: Reader, id: Str) -> Bool {
  reader.wishes.has(id)
    and not reader.places.has(id)
    and not reader.skipped.has(id)
    and last_report(reader, id) is none
}

// The player lacks some of this title, its turn in its series has come, and it has a recording that
// the reader will accept.
pub spec fn may_be_sent(reader: Reader, catalog: Catalog, id: Str) -> Bool {
  title = catalog.titles.row(id) else return false
  if not is_in_order(reader, catalog, id) { return false }
  if last_report(reader, id) is some(download) {
    recording =
      title.recordings.first_where(each => each.id == download.recording) else return false
    return download.missing_bytes > 0
      and (reader.places.has(id) or not is_avoided(reader.preferences, recording.narrator))
  }

  any recording in title.recordings {
    reader.places.get(id)?.recording == recording.id
      or not is_avoided(reader.preferences, recording.narrator)
  }
}

pub spec fn is_avoided(preferences: Preferences, narrator: Str) -> Bool {
  any name in preferences.avoided_narrators { unicode.name_key(name) == unicode.name_key(narrator) }
}

// What's missing of it fits in the free space, whichever recording is chosen. A title that's
// partly on the player is already one of its thousand.
pub spec fn has_room(reader: Reader, catalog: Catalog, id: Str) -> Bool {
  player = reader.player else return false
  title = catalog.titles.row(id) else return false
  match player.downloads.get(id) {
    some(download) => download.missing_bytes <= player.free_bytes
    none => player.downloads.size < 1000
      and every recording in title.recordings { recording.bytes <= player.free_bytes }
  }
}

// The player shouldn't be told that it's done while it lacks this title.
pub spec fn is_owed(reader: Reader, catalog: Catalog, id: Str, now: Moment) -> Bool {
  is_wanted(reader, catalog, id)
    and (is_short(reader, stock_of(reader, catalog, now)) or not is_new_wish(reader, id))
    and may_be_sent(reader, catalog, id)
    and has_room(reader, catalog, id)
}

// The reader is partway through this book, and the player has none of it, but has room for it.
// Their recording is still in the catalog. Its series and its narrator don't come into it.
pub spec fn is_due_back(reader: Reader, catalog: Catalog, id: Str) -> Bool {
  title = catalog.titles.row(id) else return false
  is_begun_book(reader, catalog, id)
    and reader.marks.get(id)?.storage != :remove
    and last_report(reader, id) is none
    and has_room(reader, catalog, id)
    and any recording in title.recordings { reader.places.get(id)?.recording == recording.id }
}

// ## A reader with a reserve can give up any one book or series

pub spec fn is_part_of(catalog: Catalog, id: Str, story: Story) -> Bool {
  volume = catalog.titles.row(id)?.volume
  match story {
    :series(series) => volume?.series == series
    :book(book) => volume is none and book == id
  }
}

pub spec fn stock_in(reader: Reader, catalog: Catalog, story: Story, now: Moment) -> Int {
  player = reader.player else return 0
  player.downloads.entry_list().sum(entry => {
    if is_part_of(catalog, entry.key, story) {
      seconds_in(reader, catalog, entry.key, entry.value, now)
    } else {
      0
    }
  })
}

// The reader would be short without some book or series, and this title is outside that.
pub spec fn is_owed_as_reserve(reader: Reader, catalog: Catalog, id: Str, now: Moment) -> Bool {
  reader.preferences.reserve
    and is_wanted(reader, catalog, id)
    and may_be_sent(reader, catalog, id)
    and has_room(reader, catalog, id)
    and any story: Story {
      not is_part_of(catalog, id, story)
        and is_short(reader, stock_of(reader, catalog, now) - stock_in(reader, catalog, story, now))
    }
}
