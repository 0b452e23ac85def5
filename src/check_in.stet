// A check-in from start to end, and what's promised of it. reports.stet reads the player's report,
// listening.stet moves the reader's places, and planner.stet decides what the player is to do.
import ./catalog { Catalog }
import ./listening { Heard }
import ./newspapers
import ./outlook
import ./planner { Plan }
import ./promises {
  asks_the_same, distrusts_new_player, has_bookmark, has_inherited, has_true_size, is_as_reported,
  is_begun_book, is_done_with, is_due_back, is_fairly_read, is_heard_only_if_moved,
  is_heard_through, is_in_order, is_in_the_middle, is_issue_in_use, is_left_alone, is_not_set_back,
  is_owed, is_owed_as_reserve, is_protected, is_reported, is_stalled_on_player, is_still_finished,
  keeps_place, lists_inherited, lists_the_same, puts_bookmarks_right, repeats_end, reports_end,
  resumes, saves_bookmark, stays_in_order, stock_of, strands_no_volume, suits_reader,
}
import ./reader { Outcome, Player, Reader }
import ./reports { Report }
import ./stalls
import ./stock

const max_places = 10_000

pub type Refusal = out_of_date(latest: Int) | too_many_places

// Takes in a report from the reader's present player, and returns what it's to do. It's safe to
// repeat, as a player does when the answer is lost.
//
// The first four groups of claims say what the report does to the reader's record, and the last
// four judge the answer by that record. promises.stet defines their terms.
pub fn answer(edit reader: Reader, catalog: Catalog, report: Report, now: Moment) -> Plan {
  // ## A report is taken in faithfully
  // It's refused only if it's out of date, or could pass the limit on places.
  claim if report.sequence >= ((old reader).player?.sequence else 0)
      and (old reader).places.size + report.downloads.size <= 10_000 {
    succeeds
  }

  claim if succeeds { is_as_reported(old reader, reader, catalog, report) }
  claim if succeeds { reader.player?.checked_in_at == now }
  claim every id: Text { asks_the_same(old reader, reader, id) }
  claim reader.preferences == (old reader).preferences

  // The running-low list goes by this.
  claim if succeeds {
    reader.player?.outcome.stock_seconds == stock_of(reader, catalog, now)
  }

  // ## A place isn't lost
  claim if succeeds {
    every id: Text { saves_bookmark(old reader, reader, catalog, id, now) }
  }

  claim if succeeds {
    every id: Text { keeps_place(old reader, reader, catalog, id) }
  }

  claim every id: Text {
    if is_begun_book(old reader, catalog, id) and not has_bookmark(report, id) {
      reader.places.get(id) == (old reader).places.get(id)
    }
  }

  claim if succeeds {
    every id: Text { is_not_set_back(old reader, reader, catalog, id) }
  }

  claim if succeeds {
    every id: Text {
      if is_begun_book(old reader, catalog, id) { is_heard_only_if_moved(old reader, reader, id) }
    }
  }

  // ## A title is finished only at its end
  claim every id: Text {
    is_fairly_read(old reader, reader, id, reports_end(catalog, report, id))
  }

  claim every id in (old reader).wishes {
    reader.wishes.has(id) or reports_end(catalog, report, id)
  }

  claim if succeeds {
    every each in report.downloads {
      if is_heard_through(old reader, catalog, each) { is_done_with(reader, each.title) }
    }
  }

  // This holds whatever the catalog now says of the title.
  claim if succeeds and (old reader).player is some(was) {
    every each in report.downloads {
      if repeats_end(was, each) and catalog.titles.row(each.title) is not none {
        is_still_finished(old reader, reader, each.title)
      }
    }
  }

  // ## What came with a player isn't the reader's listening
  claim every id: Text { distrusts_new_player(old reader, reader, catalog, id) }
  claim if succeeds {
    (old reader).player is some(was)
      and reader.player is some(player)
      and lists_inherited(player.inherited, was, catalog, report.downloads)
  }

  claim if succeeds {
    every id: Text {
      if has_inherited(reader, id) { is_left_alone(old reader, reader, id) }
    }
  }

  // ## Nothing that the reader still needs is removed
  claim if succeeds {
    every removal in result.remove { not is_protected(reader, catalog, removal.title) }
  }

  claim if succeeds {
    every removal in result.remove {
      not is_in_the_middle(old reader, catalog, report, removal.title)
    }
  }

  claim if succeeds {
    every removal in result.remove { not is_issue_in_use(reader, catalog, removal.title, now) }
  }

  // Stalling never costs the reader a book.
  claim if succeeds {
    every removal in result.remove { not is_stalled_on_player(reader, catalog, removal.title) }
  }

  // The player leaves a title alone if it has moved from this bookmark, as when it's started again.
  claim if succeeds {
    every removal in result.remove { is_reported(report, removal) }
  }

  // ## A series comes in order
  claim if succeeds {
    every each in result.fetch { is_in_order(reader, catalog, each.title) }
  }

  claim if succeeds {
    every each in result.fetch { stays_in_order(reader, catalog, result.remove, each.title) }
  }

  claim if succeeds { strands_no_volume(reader, catalog, result.remove) }

  // ## Downloads fit, suit the reader and go on from their place
  claim if succeeds { result.fetch.sum(each => each.bytes) <= report.free_bytes }
  claim if succeeds {
    every each in result.fetch { has_true_size(reader, catalog, each) }
  }

  claim if succeeds {
    every each in result.fetch { suits_reader(reader, catalog, each) }
  }

  claim if succeeds {
    every each in result.fetch { resumes(reader, catalog, each) }
  }

  claim if succeeds { puts_bookmarks_right(reader, result.resume) }

  // ## A reader isn't left short
  // An answer can't meet the claims above by doing nothing. While a title is owed, the player is
  // given a real download or a removal, and so checks in again.
  claim if succeeds {
    every each in result.fetch { each.bytes > 0 }
  }

  claim if succeeds {
    every id: Text {
      if is_owed(reader, catalog, id, now) { result.has_work() }
    }
  }

  claim if succeeds {
    every id: Text {
      if is_due_back(reader, catalog, id) { result.has_work() }
    }
  }

  claim if succeeds {
    every id: Text {
      if is_owed_as_reserve(reader, catalog, id, now) { result.has_work() }
    }
  }

  was_idle_since = outlook.idle_since(reader.present_player())
  heard = record(edit reader, catalog, report, now)
  stalled = stalls.find(reader, catalog)
  stock_seconds = stock.on_player(reader, catalog, stalled, now)
  reader.pace.observe(heard.seconds, stock_seconds == 0, now)
  plan = planner.plan(reader, catalog, stalled, now)
  outcome = Outcome {
    stock_seconds,
    has_work: plan.has_work(),
    lacks_space: plan.lacks_space,
    lacks_paper: newspapers.are_missing(reader, catalog, now),
  }

  idle_since = outlook.next_idle_since(was_idle_since, stock_seconds > 0, heard.has_moved, now)
  reader.player = Player { ..reader.present_player(), outcome, idle_since }
  plan
}

// Brings the reader's record up to date with the report.
fn record(edit reader: Reader, catalog: Catalog, report: Report, now: Moment) -> Heard {
  // `answer` builds on these, which are in the order of its own.
  claim if report.sequence >= ((old reader).player?.sequence else 0)
      and (old reader).places.size + report.downloads.size <= 10_000 {
    succeeds
  }

  claim if succeeds { is_as_reported(old reader, reader, catalog, report) }
  claim if succeeds { reader.player?.checked_in_at == now }
  claim every id: Text { asks_the_same(old reader, reader, id) }
  claim reader.preferences == (old reader).preferences
  claim if succeeds {
    every id: Text { saves_bookmark(old reader, reader, catalog, id, now) }
  }

  claim if succeeds {
    every id: Text { keeps_place(old reader, reader, catalog, id) }
  }

  claim every id: Text {
    if is_begun_book(old reader, catalog, id) and not has_bookmark(report, id) {
      reader.places.get(id) == (old reader).places.get(id)
    }
  }

  claim every id: Text {
    is_fairly_read(old reader, reader, id, reports_end(catalog, report, id))
  }

  claim every id in (old reader).wishes {
    reader.wishes.has(id) or reports_end(catalog, report, id)
  }

  claim if succeeds and (old reader).player is some(was) {
    every each in report.downloads {
      if repeats_end(was, each) and catalog.titles.row(each.title) is not none {
        is_still_finished(old reader, reader, each.title)
      }
    }
  }

  claim every id: Text { distrusts_new_player(old reader, reader, catalog, id) }
  claim if succeeds {
    (old reader).player is some(was)
      and reader.player is some(player)
      and lists_inherited(player.inherited, was, catalog, report.downloads)
  }

  claim if succeeds {
    every id: Text {
      if has_inherited(reader, id) { is_left_alone(old reader, reader, id) }
    }
  }

  before = copy reader.present_player()

  // A request that was held up on its way mustn't put the reader back at an earlier place.
  if report.sequence < before.sequence { fail Refusal.out_of_date(before.sequence) }

  downloads = reports.downloads_in(report, catalog, before)
  inherited = reports.inherited_in(report, catalog, before, now)
  wishes = copy reader.wishes  // A book that's heard right through is about to leave the list.
  heard = listening.follow_bookmarks(edit reader, catalog, before, downloads, inherited, now)
  reader.skipped = stalls.skipped_after(reader, catalog, wishes, before, heard.started)
  reader.player = Player {
    ..before,
    sequence: report.sequence,
    checked_in_at: now,
    free_bytes: report.free_bytes,
    downloads,
    inherited,
    first_checked_in_at: if before.checked_in_at is none {
      now
    } else {
      before.first_checked_in_at
    },
  }

  listening.forget_spent_places(edit reader, catalog, now)
  if reader.places.size > max_places { fail Refusal.too_many_places }
  heard
}
