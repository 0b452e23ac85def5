// What a player reports, what the library learns from it, and the answer.
import json { Json }
import ./catalog { ByteCount, Catalog, Id, Length, Seconds, Title }
import ./newspapers
import ./outlook
import ./planner { Plan }
import ./promises {
  asks_the_same, distrusts_new_player, ends_hearing, has_bookmark, has_inherited, has_true_size,
  is_as_reported, is_at, is_begun_book, is_done_with, is_due_back, is_fairly_read, is_fresh,
  is_heard_only_if_moved, is_heard_through, is_in_order, is_in_the_middle, is_issue_in_use,
  is_left_alone, is_new_end, is_not_set_back, is_owed, is_owed_as_reserve, is_protected,
  is_reported, is_stalled_on_player, is_still_finished, keeps_place, lists_inherited,
  lists_the_same, puts_bookmarks_right, repeats_end, reports_end, resumes, saves_bookmark,
  stays_in_order, stock_of, strands_no_volume, suits_reader,
}
import ./reader { Download, Inherited, Marks, Outcome, Place, Player, Reader, Sequence }
import ./stalls
import ./stock

const max_downloads = 2000
const max_places = 10_000

// Readers often stop during the closing announcement.
const closing_seconds = 120

pub data Reported is Json {
  title: Id,
  recording: Id,
  position: Seconds = 0,
  finished: Bool = false,
  missing_bytes: ByteCount = 0,
}

pub type AllReported = List<Reported>
  where it.size <= max_downloads and Set.of(it.map(each => each.title)).size == it.size,
    "must be at most 2000, with no title twice"

pub data Report is Json { sequence: Sequence, free_bytes: ByteCount, downloads: AllReported }

pub type Refusal = out_of_date(latest: Int) | too_many_places

// Takes in a report from the reader's present player, and returns what it's to do. It's safe to
// repeat, as a player does when the answer is lost.
pub fn answer(edit reader: Reader, catalog: Catalog, report: Report, now: Moment) -> Plan {
  claim if succeeds {
    every removal in result.remove { not is_protected(reader, catalog, removal.title) }
  }

  claim if succeeds {
    every removal in result.remove {
      not is_in_the_middle(old reader, catalog, report, removal.title)
    }
  }

  claim if succeeds {
    every removal in result.remove { not is_issue_in_use(reader, catalog, removal.title, now) }
  }

  // Stalling never costs the reader a book.
  claim if succeeds {
    every removal in result.remove { not is_stalled_on_player(reader, catalog, removal.title) }
  }

  // The player leaves a title alone if it has moved from this bookmark, as when it's started again.
  claim if succeeds {
    every removal in result.remove { is_reported(report, removal) }
  }

  claim if succeeds { result.fetch.sum(each => each.bytes) <= report.free_bytes }
  claim if succeeds {
    every each in result.fetch { has_true_size(reader, catalog, each) }
  }

  claim if succeeds {
    every each in result.fetch { is_in_order(reader, catalog, each.title) }
  }

  claim if succeeds {
    every each in result.fetch { stays_in_order(reader, catalog, result.remove, each.title) }
  }

  claim if succeeds { strands_no_volume(reader, catalog, result.remove) }
  claim if succeeds {
    every each in result.fetch { resumes(reader, catalog, each) }
  }

  claim if succeeds {
    every each in result.fetch { suits_reader(reader, catalog, each) }
  }

  claim if succeeds { puts_bookmarks_right(reader, result.resume) }

  // An answer can't meet those by doing nothing. While a title is owed, the player is given a real
  // download or a removal, and so checks in again.
  claim if succeeds {
    every each in result.fetch { each.bytes > 0 }
  }

  claim if succeeds {
    every id: Text {
      if is_owed(reader, catalog, id, now) { result.has_work() }
    }
  }

  claim if succeeds {
    every id: Text {
      if is_due_back(reader, catalog, id) { result.has_work() }
    }
  }

  claim if succeeds {
    every id: Text {
      if is_owed_as_reserve(reader, catalog, id, now) { result.has_work() }
    }
  }

  // Nor can it by refusing, unless the report is out of date or could pass the limit on places.
  claim if report.sequence >= ((old reader).player?.sequence else 0)
      and (old reader).places.size + report.downloads.size <= 10_000 {
    succeeds
  }

  // The running-low list goes by this.
  claim if succeeds {
    reader.player?.outcome.stock_seconds == stock_of(reader, catalog, now)
  }

  // The claims above depend on the reader's record, so these say what a report does to that.
  claim if succeeds { is_as_reported(old reader, reader, catalog, report) }
  claim if succeeds { reader.player?.checked_in_at == now }
  claim every id: Text { asks_the_same(old reader, reader, id) }
  claim every id in (old reader).wishes {
    reader.wishes.has(id) or reports_end(catalog, report, id)
  }

  claim reader.preferences == (old reader).preferences
  claim every id: Text {
    is_fairly_read(old reader, reader, id, reports_end(catalog, report, id))
  }

  claim every id: Text {
    if is_begun_book(old reader, catalog, id) and not has_bookmark(report, id) {
      reader.places.get(id) == (old reader).places.get(id)
    }
  }

  claim if succeeds {
    every id: Text { saves_bookmark(old reader, reader, catalog, id, now) }
  }

  claim if succeeds {
    every id: Text { keeps_place(old reader, reader, catalog, id) }
  }

  claim if succeeds {
    every each in report.downloads {
      if is_heard_through(old reader, catalog, each) { is_done_with(reader, each.title) }
    }
  }

  // This holds whatever the catalog now says of the title.
  claim if succeeds and (old reader).player is some(was) {
    every each in report.downloads {
      if repeats_end(was, each) and catalog.titles.row(each.title) is not none {
        is_still_finished(old reader, reader, each.title)
      }
    }
  }

  claim if succeeds {
    every id: Text { is_not_set_back(old reader, reader, catalog, id) }
  }

  claim if succeeds {
    every id: Text {
      if is_begun_book(old reader, catalog, id) { is_heard_only_if_moved(old reader, reader, id) }
    }
  }

  claim every id: Text { distrusts_new_player(old reader, reader, catalog, id) }
  claim if succeeds {
    (old reader).player is some(was)
      and reader.player is some(player)
      and lists_inherited(player.inherited, was, catalog, report.downloads)
  }

  claim if succeeds {
    every id: Text {
      if has_inherited(reader, id) { is_left_alone(old reader, reader, id) }
    }
  }

  was_idle_since = outlook.idle_since(reader.present_player())
  heard = record(edit reader, catalog, report, now)
  stalled = stalls.find(reader, catalog)
  stock_seconds = stock.on_player(reader, catalog, stalled, now)
  reader.pace.observe(heard.seconds, stock_seconds == 0, now)
  plan = planner.plan(reader, catalog, stalled, now)
  outcome = Outcome {
    stock_seconds,
    has_work: plan.has_work(),
    lacks_space: plan.lacks_space,
    lacks_paper: newspapers.are_missing(reader, catalog, now),
  }

  idle_since = outlook.next_idle_since(was_idle_since, stock_seconds > 0, heard.has_moved, now)
  reader.player = Player { ..reader.present_player(), outcome, idle_since }
  plan
}

fn record(edit reader: Reader, catalog: Catalog, report: Report, now: Moment) -> Heard {
  claim if succeeds { is_as_reported(old reader, reader, catalog, report) }
  claim if succeeds { reader.player?.checked_in_at == now }
  claim every id: Text { asks_the_same(old reader, reader, id) }
  claim every id in (old reader).wishes {
    reader.wishes.has(id) or reports_end(catalog, report, id)
  }

  claim reader.preferences == (old reader).preferences
  claim every id: Text {
    is_fairly_read(old reader, reader, id, reports_end(catalog, report, id))
  }

  claim every id: Text {
    if is_begun_book(old reader, catalog, id) and not has_bookmark(report, id) {
      reader.places.get(id) == (old reader).places.get(id)
    }
  }

  claim if succeeds {
    every id: Text { saves_bookmark(old reader, reader, catalog, id, now) }
  }

  claim if succeeds {
    every id: Text { keeps_place(old reader, reader, catalog, id) }
  }

  claim if succeeds and (old reader).player is some(was) {
    every each in report.downloads {
      if repeats_end(was, each) and catalog.titles.row(each.title) is not none {
        is_still_finished(old reader, reader, each.title)
      }
    }
  }

  claim if report.sequence >= ((old reader).player?.sequence else 0)
      and (old reader).places.size + report.downloads.size <= 10_000 {
    succeeds
  }

  claim every id: Text { distrusts_new_player(old reader, reader, catalog, id) }
  claim if succeeds {
    (old reader).player is some(was)
      and reader.player is some(player)
      and lists_inherited(player.inherited, was, catalog, report.downloads)
  }

  claim if succeeds {
    every id: Text {
      if has_inherited(reader, id) { is_left_alone(old reader, reader, id) }
    }
  }

  before = copy reader.present_player()

  // A request that was held up on its way mustn't put the reader back at an earlier place.
  if report.sequence < before.sequence { fail Refusal.out_of_date(before.sequence) }

  downloads = downloads_in(report, catalog, before)
  inherited = inherited_in(report, catalog, before, now)
  wishes = copy reader.wishes  // A book that's heard right through is about to leave the list.
  heard = move_places(edit reader, catalog, before, downloads, inherited, now)
  reader.skipped = stalls.skipped_after(reader, catalog, wishes, before, heard.started)
  reader.player = Player {
    ..before,
    sequence: report.sequence,
    checked_in_at: now,
    free_bytes: report.free_bytes,
    downloads,
    inherited,
    first_checked_in_at: if before.checked_in_at is none {
      now
    } else {
      before.first_checked_in_at
    },
  }

  forget_spent_places(edit reader, catalog, now)
  if reader.places.size > max_places { fail Refusal.too_many_places }
  heard
}

fn downloads_in(report: Report, catalog: Catalog, before: Player) -> Map<Text, Download> {
  claim lists_the_same(result, before, catalog, report.downloads)
  claim result.size <= report.downloads.size

  var downloads = Map<Text, Download>()
  for done, reported in report.downloads {
    invariant lists_the_same(downloads, before, catalog, report.downloads[..done])

    title = catalog.get(reported.title) else continue  // It's none of the library's business.
    length = catalog.known_recording(reported.title, title, reported.recording)?.seconds
    downloads[reported.title] = download_of(reported, before.downloads.get(reported.title), length)
  }

  downloads
}

// Returns the bookmarks that haven't moved since the player's first check-in, other than those in
// issues. A title that isn't in the catalog yet may turn out to be a book.
fn inherited_in(
  report: Report,
  catalog: Catalog,
  before: Player,
  now: Moment,
) -> Map<Text, Inherited> {
  claim lists_inherited(result, before, catalog, report.downloads)

  var inherited = Map<Text, Inherited>()
  for done, reported in report.downloads {
    invariant lists_inherited(inherited, before, catalog, report.downloads[..done])

    Reported { title, recording, position, finished, .. } = reported
    last = before.inherited.get(title)
    bookmark = Inherited {
      recording,
      position,
      says_finished: finished,
      found_at: last?.found_at else now,
    }

    is_unmoved = before.checked_in_at is none or last == bookmark
    if is_unmoved and position > 0 and catalog.get(title)?.issue is none {
      inherited[title] = bookmark
    }
  }

  inherited
}

// What a check-in shows of the reader's listening to books.
data Heard {
  has_moved: Bool = false,  // A place can move back, which adds no seconds.
  seconds: Int = 0,
  started: Set<Text> = Set(),  // newly begun, or heard right through
}

fn move_places(
  edit reader: Reader,
  catalog: Catalog,
  before: Player,
  downloads: Map<Text, Download>,
  inherited: Map<Text, Inherited>,
  now: Moment,
) -> Heard {
  claim every id: Text { asks_the_same(old reader, reader, id) }
  claim every id in (old reader).wishes {
    reader.wishes.has(id) or is_new_end(before.downloads.get(id), downloads.get(id))
  }

  claim every id: Text {
    is_fairly_read(old reader, reader, id, is_new_end(before.downloads.get(id), downloads.get(id)))
  }

  claim every id: Text {
    if downloads.get(id) is some(download)
        and catalog.titles.row(id) is some(title)
        and not inherited.has(id)
        and is_fresh(
          (old reader).places.get(id),
          before.downloads.get(id),
          download,
          title,
          (old reader).marks.get(id)?.is_read == true,
        ) {
      is_at(reader.places.get(id), download, now)
        and (title.issue is not none
          or not ends_hearing((old reader).places.get(id), before.downloads.get(id), download)
          or is_done_with(reader, id))
    } else {
      reader.places.get(id) == (old reader).places.get(id)
    }
  }

  claim reader.places.size <= (old reader).places.size + downloads.size
  claim every id in (old reader).wishes { reader.wishes.has(id) or not inherited.has(id) }
  claim every id: Text {
    if inherited.has(id) { reader.marks.get(id) == (old reader).marks.get(id) }
  }

  var heard = Heard {}
  for id, download in downloads {
    if inherited.has(id) { continue }
    title = catalog.at(id)
    (saved, previous) = (reader.places.get(id), before.downloads.get(id))
    if moves_place(saved, previous, download, title, reader.marks_on(id).is_read) {
      from = place_in_this_hearing(saved, previous)
      if title.is_book() {
        heard.has_moved = true
        heard.seconds += own_progress(before, id, from, download, now)
        if starts_book(from, download) { heard.started.add(id) }
      }

      move_place(edit reader, id, title, from, download, now)
    }
  }

  heard
}

// Some players go on saying `finished` when a book is heard again, so the position has to agree.
// One that counted as the end last time still does, whatever the length is now.
fn download_of(reported: Reported, previous: Download?, length: Length?) -> Download {
  was_at_end = previous is some(last)
    and last.is_finished
    and last.recording == reported.recording
    and last.position == reported.position
  is_at_end = length is some(end) and (reported.position - end).abs() <= closing_seconds
  Download {
    recording: reported.recording,
    position: reported.position,
    is_finished: reported.finished and reported.position > 0 and (is_at_end or was_at_end),
    missing_bytes: reported.missing_bytes,
  }
}

// Whether a download's position is news. `previous` is what the same player last said of it.
fn moves_place(
  saved: Place?,
  previous: Download?,
  download: Download,
  title: Title,
  is_read: Bool,
) -> Bool {
  // A player with no bookmark can't wipe out the reader's.
  claim if download.position == 0 { not result }
  claim result == is_fresh(saved, previous, download, title, is_read)

  if download.position == 0 { return false }
  if previous is some(last) and last.recording == download.recording and last.position > 0 {
    if (last.position, last.is_finished) == (download.position, download.is_finished) {
      return false
    }

    place = saved else return true
    if place.is_finished or place.recording != download.recording { return true }

    // Listening on from a wrong bookmark isn't going back from the place.
    if download.position < place.position { return last.position == place.position }
    return download.position > place.position or download.is_finished
  }

  // The bookmark is new to us. A player that's back from repair may have it from long ago, and one
  // that has lost the real one starts at the beginning.
  place = saved else return true
  if place.is_finished { return true }
  if is_read and download.is_finished { return false }  // That may be from an earlier hearing.
  if place.recording == download.recording { return place.position < download.position }

  // Positions in two recordings can't be compared. This one counts if it has been started since the
  // last check-in, or if it's what was sent in place of a withdrawn one.
  previous is not none or title.recording(place.recording) is none
}

// Once the player has had no bookmark in a finished title, the next is from a new hearing.
fn place_in_this_hearing(saved: Place?, previous: Download?) -> Place? {
  had_bookmark = previous is some(last) and last.position > 0
  if saved?.is_finished == true and not had_bookmark { none } else { saved }
}

// Whether moving the place to this bookmark begins a book, or shows that it was heard right
// through.
fn starts_book(saved: Place?, download: Download) -> Bool {
  place = saved else return true
  place.is_finished and not download.is_finished
}

// Returns the seconds that were heard between a place and a download's position.
fn progress(saved: Place?, download: Download) -> Int {
  place = saved else return download.position
  is_fresh_start =
    place.recording != download.recording or (place.is_finished and not download.is_finished)
  if is_fresh_start { download.position } else { max(download.position - place.position, 0) }
}

// The same, but leaving out whatever came before an inherited bookmark.
fn own_progress(before: Player, id: Str, saved: Place?, download: Download, now: Moment) -> Int {
  heard = progress(saved, download)
  if before.inherited.has(id) and before.downloads.get(id) is some(previous) {
    return min(heard, progress(place_at(previous, now), download))
  }

  heard
}

fn place_at(download: Download, now: Moment) -> Place {
  Download { recording, position, is_finished, .. } = download
  Place { recording, position, is_finished, heard_at: now }
}

fn move_place(
  edit reader: Reader,
  id: Str,
  title: Title,
  from: Place?,
  download: Download,
  now: Moment,
) {
  claim every other: Text {
    (other == id and download.is_finished)
      or reader.marks.get(other) == (old reader).marks.get(other)
  }

  claim every other: Text { asks_the_same(old reader, reader, other) }
  claim every other in (old reader).wishes {
    reader.wishes.has(other) or (other == id and download.is_finished)
  }

  claim every other: Text {
    other == id or reader.places.get(other) == (old reader).places.get(other)
  }

  claim every other in reader.wishes { (old reader).wishes.has(other) }
  claim is_at(reader.places.get(id), download, now)
  claim reader.places.size <= (old reader).places.size + 1
  claim if title.issue is none and download.is_finished and from?.is_finished != true {
    is_done_with(reader, id)
  }

  reader.places[id] = place_at(download, now)
  if title.is_book() and download.is_finished and from?.is_finished != true {
    reader.drop_wish(id)
    reader.set_marks(id, Marks { ..reader.marks_on(id), is_read: true })
  }
}

// Once a finished book has left the player, `is_read` is all that has to be remembered. If the
// reader wishes for it again, it then arrives as an unheard book. An issue's place is what keeps it
// from being sent again, so that's kept until the issue is too old to send.
fn forget_spent_places(edit reader: Reader, catalog: Catalog, now: Moment) {
  claim identical(reader, Reader { ..old reader, places: reader.places })
  claim reader.places.size <= (old reader).places.size
  claim every id: Text {
    if ((old reader).has_begun(id) and catalog.titles.row(id)?.issue is none)
        or reader.download(id) is not none
        or reader.places.has(id) {
      reader.places.get(id) == (old reader).places.get(id)
    }
  }

  var places = Map<Text, Place>()
  for id, place in reader.places {
    is_spent = match catalog.at(id).issue {
      some(issue) => newspapers.is_stale(issue, place.heard_at, now)
      none => place.is_finished
    }

    if not is_spent or reader.download(id) is not none or reader.is_kept(id) { places[id] = place }
  }

  reader.places = places
}
