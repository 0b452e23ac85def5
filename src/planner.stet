// Decides what a player is to do after a check-in.
import ./catalog { ByteCount, Catalog }
import ./clearing { Removables }
import ./offers { Fetch, Offer }
import ./promises {
  has_true_size, is_in_order, is_issue_in_use, is_on_player, is_owed, is_protected, lists_stalls,
  puts_bookmarks_right, resumes, suits_reader,
}
import ./reader { Bookmark, Player, Reader }
import ./stalls { Stalled }
import ./stock

// Half of what a check-in can list, which leaves room for what's copied to a player by hand.
const max_titles = 1000

pub data Plan {
  remove: List<Bookmark> = [],
  fetch: List<Fetch> = [],
  resume: List<Bookmark> = [],
  lacks_space: Bool = false,  // Something wouldn't fit, even after all that may be removed.
}

pub fn plan(reader: Reader, catalog: Catalog, stalled: Stalled, now: Moment) -> Plan {
  proved require lists_stalls(stalled, reader, catalog)
  claim every removal in result.remove { not is_protected(reader, catalog, removal.title) }
  claim every removal in result.remove { not is_issue_in_use(reader, catalog, removal.title, now) }
  claim every removal in result.remove { is_on_player(reader, removal) }
  claim every each in result.fetch { is_in_order(reader, catalog, each.title) }
  claim every each in result.fetch {
    has_true_size(reader, catalog, each) and resumes(reader, catalog, each)
  }

  claim every each in result.fetch { suits_reader(reader, catalog, each) }
  claim puts_bookmarks_right(reader, result.resume)
  claim reader.player is some(present)
    and result.fetch.sum(each => each.bytes) <= present.free_bytes

  claim every each in result.fetch { each.bytes > 0 }
  claim every id: Text {
    if is_owed(reader, catalog, id, now) { result.fetch.size + result.remove.size > 0 }
  }

  player = reader.present_player()
  var chosen = fit(
    offers.in_order(reader, catalog, stalled, now),
    clearing.removables(reader, catalog, now),
    shortfall: reader.pace.needed() - stock.on_player(reader, catalog, stalled, now),
    free_bytes: player.free_bytes,
    slots: max_titles - player.downloads.size,
  )

  chosen.resume = lost_bookmarks(reader, player)
  chosen
}

// Takes the offers in order, and passes over any that can't be made to fit. One that needs a
// removal isn't sent yet: its space is set aside, and it's sent when the player has checked in
// again and reported that space as free.
fn fit(
  wanted: [Offer],
  removables: Removables,
  shortfall: Int,
  free_bytes: ByteCount,
  slots: Int,
) -> Plan {
  claim result.fetch.sum(each => each.bytes) <= free_bytes
  claim every each in result.fetch {
    any offer in wanted { offer.fetch == each }
  }

  claim every removal in result.remove {
    (any each in removables.due { each.bookmark == removal })
      or (any each in removables.finished { each.bookmark == removal })
      or (any each in removables.back_issues { each.bookmark == removal })
  }

  claim every offer in wanted {
    if is_due(offer, shortfall, free_bytes, slots) { result.fetch.size + result.remove.size > 0 }
  }

  // No removal holds back an offer that's due and fits even if all those before it are sent.
  claim every at in 0..wanted.size {
    if is_due_after(wanted[..at], wanted[at], shortfall, free_bytes, slots) {
      result.fetch.has(wanted[at].fetch)
    }
  }

  Removables { due, finished, back_issues } = removables
  spare = finished + back_issues  // in the order that they give way
  var remove = due.map(removable => removable.bookmark), fetch = List<Fetch>()
  var room = free_bytes  // what's free now
  var expected = free_bytes + due.sum(removable => removable.bytes)  // and after the removals
  var open_slots = slots, expected_slots = slots + due.size  // the same for the number of titles

  // These are what the spare titles that are left would free.
  var finished_bytes = finished.sum(removable => removable.bytes)
  var back_issue_bytes = back_issues.sum(removable => removable.bytes)
  var spare_used = 0, displaced = Set<Text>()
  var still_short = shortfall, lacks_space = false
  for done, offer in wanted {
    // Until there's some work, nothing has been set aside, and no offer has been due and fitted.
    invariant fetch.size + remove.size > 0
      or (room == free_bytes
        and expected == free_bytes
        and finished_bytes >= 0
        and back_issue_bytes >= 0
        and still_short == shortfall
        and open_slots == slots
        and expected_slots == slots
        and spare_used == 0
        and displaced.is_empty()
        and every passed in wanted[..done] { not is_due(passed, shortfall, free_bytes, slots) })

    // No more has been used up than the offers so far would take.
    invariant room >= free_bytes - bytes_of(wanted[..done])
    invariant expected >= free_bytes - bytes_of(wanted[..done])
    invariant still_short >= shortfall - seconds_of(wanted[..done])
    invariant open_slots >= slots - done and expected_slots >= slots - done
    invariant if bytes_of(wanted[..done]) <= free_bytes and done <= slots {
      displaced.is_empty() and finished_bytes >= 0 and back_issue_bytes >= 0
    }

    invariant every at in 0..done {
      if is_due_after(wanted[..at], wanted[at], shortfall, free_bytes, slots) {
        fetch.has(wanted[at].fetch)
      }
    }

    // Such an offer passes each test below. Without this, the proof takes a long search.
    prove if is_due_after(wanted[..done], offer, shortfall, free_bytes, slots) {
      (still_short > 0 or not offer.is_only_if_short)
        and displaced.is_empty()
        and finished_bytes >= 0
        and back_issue_bytes >= 0
        and offer.fetch.bytes <= min(room, expected)
        and min(open_slots, expected_slots) > 0
    }

    if offer.is_only_if_short and still_short <= 0 { continue }
    if displaced.has(offer.fetch.title) { continue }  // It's a piece that's being removed.
    bytes = offer.fetch.bytes
    (spare_bytes, spare_slots) = if offer.is_pressing {
      (finished_bytes + back_issue_bytes, spare.size - spare_used)
    } else {
      (finished_bytes, max(finished.size - spare_used, 0))
    }

    if bytes > expected + spare_bytes or (offer.takes_slot and expected_slots + spare_slots <= 0) {
      lacks_space = true
      continue
    }

    while expected < bytes or (offer.takes_slot and expected_slots <= 0) {
      invariant fetch.size + remove.size > 0 or (expected == free_bytes and expected_slots == slots)

      next = spare[spare_used]
      remove.push(next.bookmark)
      displaced.add(next.bookmark.title)
      if spare_used < finished.size {
        finished_bytes -= next.bytes
      } else {
        back_issue_bytes -= next.bytes
      }

      expected += next.bytes
      expected_slots += 1
      spare_used += 1
    }

    expected -= bytes
    still_short -= offer.seconds
    if offer.takes_slot { expected_slots -= 1 }
    if bytes <= room and (open_slots > 0 or not offer.takes_slot) {
      room -= bytes
      if offer.takes_slot { open_slots -= 1 }
      fetch.push(offer.fetch)
    }
  }

  Plan { remove, fetch, lacks_space }
}

spec fn is_due(offer: Offer, shortfall: Int, free_bytes: Int, slots: Int) -> Bool {
  offer.fetch.bytes <= free_bytes
    and (slots > 0 or not offer.takes_slot)
    and (shortfall > 0 or not offer.is_only_if_short)
}

spec fn is_due_after(
  earlier: [Offer],
  offer: Offer,
  shortfall: Int,
  free_bytes: Int,
  slots: Int,
) -> Bool {
  bytes_of(earlier) + offer.fetch.bytes <= free_bytes
    and earlier.size < slots
    and (seconds_of(earlier) < shortfall or not offer.is_only_if_short)
}

spec fn bytes_of(wanted: [Offer]) -> Int { wanted.sum(offer => offer.fetch.bytes) }
spec fn seconds_of(wanted: [Offer]) -> Int { wanted.sum(offer => offer.seconds) }

pub fn Plan.has_work(self) -> Bool { not @remove.is_empty() or not @fetch.is_empty() }

// A bookmark that was put right has to be reported too, or the reader couldn't go back from it.
pub fn Plan.needs_report(self) -> Bool { @has_work() or not @resume.is_empty() }

// Returns the reader's places that the player doesn't have right.
fn lost_bookmarks(reader: Reader, player: Player) -> List<Bookmark> {
  player.downloads.filter_map((title, download) => {
    position = try reader.position_in(title, download.recording)
    if position == download.position { return none }
    Bookmark { title, recording: download.recording, position }
  })
}
