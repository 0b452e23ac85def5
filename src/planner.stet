// Decides what a player is to do after a check-in.
import ./catalog { Catalog }
import ./clearing { Removables }
import ./draft { Draft }
import ./links
import ./offers { Fetch, Offer }
import ./promises {
  has_asked_for, has_true_size, is_depended_on, is_in_order, is_issue_in_use, is_on_player, is_owed,
  is_owed_as_reserve, is_protected, lists_stalls, puts_bookmarks_right, resumes, stays_in_order,
  strands_no_volume, suits_reader,
}
import ./reader { Bookmark, Player, Reader }
import ./series { Story }
import ./space { Space, fits }
import ./stalls { Stalled }
import ./stock

// Half of what a check-in can list, which leaves room for what's copied to a player by hand.
const max_titles = 1000

pub data Plan {
  remove: List<Bookmark> = [],
  fetch: List<Fetch> = [],
  resume: List<Bookmark> = [],
  lacks_space: Bool = false,  // Something wouldn't fit, even after all that may be removed.
}

pub fn plan(reader: Reader, catalog: Catalog, stalled: Stalled, now: Moment) -> Plan {
  proved require lists_stalls(stalled, reader, catalog)
  claim every removal in result.remove { not is_protected(reader, catalog, removal.title) }
  claim every removal in result.remove { not is_issue_in_use(reader, catalog, removal.title, now) }
  claim every removal in result.remove { is_on_player(reader, removal) }
  claim every each in result.fetch { is_in_order(reader, catalog, each.title) }
  claim every each in result.fetch { stays_in_order(reader, catalog, result.remove, each.title) }
  claim strands_no_volume(reader, catalog, result.remove)
  claim every each in result.fetch {
    has_true_size(reader, catalog, each) and resumes(reader, catalog, each)
  }

  claim every each in result.fetch { suits_reader(reader, catalog, each) }
  claim puts_bookmarks_right(reader, result.resume)
  claim reader.player is some(present)
    and result.fetch.sum(each => each.bytes) <= present.free_bytes

  claim every each in result.fetch { each.bytes > 0 }
  claim every id: Text {
    if is_owed(reader, catalog, id, now) { result.fetch.size + result.remove.size > 0 }
  }

  claim every id: Text {
    if is_owed_as_reserve(reader, catalog, id, now) { result.fetch.size + result.remove.size > 0 }
  }

  player = reader.present_player()
  in_hand = stock.by_story(reader, catalog, stalled, now)
  passed = series.passed_volumes(reader, catalog, stalled)
  wanted = offers.by_importance(reader, catalog, stalled, passed, now)
  var draft = fit(
    wanted,
    clearing.removables(reader, catalog, passed, now),
    in_hand,
    shortfall: reader.pace.needed() - in_hand.values().sum(),
    free: Space { bytes: player.free_bytes, slots: max_titles - player.downloads.size },
  )

  if reader.preferences.reserve { add_reserve(edit draft) }
  prove every each in draft.fetch {
    any offer in wanted { offer.fetch == each and draft.links.are_held_for(offer) }
  }

  prove every offer in wanted {
    if draft.links.are_held_for(offer) {
      stays_in_order(reader, catalog, draft.remove, offer.fetch.title)
    }
  } by {
    links.held_links_keep_order(reader, catalog, draft, offer)
  }

  proof links.held_links_strand_no_volume(reader, catalog, draft)
  Draft { remove, fetch, lacks_space, .. } = draft
  Plan { remove, fetch, resume: lost_bookmarks(reader, player), lacks_space }
}

// Takes the offers in order, and passes over any that can't be made to fit.
fn fit(
  wanted: [Offer],
  removables: Removables,
  in_hand: Map<Story, Int>,
  shortfall: Int,
  free: Space,
) -> Draft {
  proved require free.bytes >= 0
  claim result.fetch.sum(each => each.bytes) <= free.bytes
  claim every each in result.fetch {
    any offer in wanted { offer.fetch == each and result.links.are_held_for(offer) }
  }

  claim identical(result.links.by_volume, removables.links.by_volume)
  claim every title in removables.links.held { result.links.held.has(title) }
  claim if has_no_link_due(removables) { result.removes_no_held_link() }

  claim every removal in result.remove {
    (any each in removables.due { each.bookmark == removal })
      or (any each in removables.finished { each.bookmark == removal })
      or (any each in removables.unwanted { each.bookmark == removal })
      or (any each in removables.back_issues { each.bookmark == removal })
  }

  claim every offer in wanted {
    if is_due(offer, shortfall, free) { result.fetch.size + result.remove.size > 0 }
  }

  // No removal holds back an offer that's due and fits even if all those before it are sent.
  claim every at in 0..wanted.size {
    if is_due_after(wanted[..at], wanted[at], shortfall, free) {
      result.fetch.has(wanted[at].fetch)
    }
  }

  // The reserve goes on from here.
  claim result.free_now.bytes >= 0 and result.free_now.bytes + result.fetched_bytes() <= free.bytes
  claim result.spare == removables.finished + removables.unwanted + removables.back_issues
  claim every offer in result.not_yet_needed { wanted.has(offer) }
  claim result.has_work() or is_untouched(result, in_hand, shortfall, free)
  claim result.has_work() or shortfall > 0 or every offer in wanted {
    if offer.is_only_if_short { result.not_yet_needed.has(offer) }
  }

  var draft = Draft(removables, in_hand, shortfall, free)
  for done, offer in wanted {
    // Until there's some work, nothing has been set aside, and no offer has been due and fitted.
    invariant draft.has_work()
      or (is_untouched(draft, in_hand, shortfall, free)
        and every passed in wanted[..done] { not is_due(passed, shortfall, free) })

    invariant draft.has_work() or shortfall > 0 or every passed in wanted[..done] {
      if passed.is_only_if_short { draft.not_yet_needed.has(passed) }
    }

    invariant draft.free_now.bytes >= 0
      and draft.free_now.bytes + draft.fetched_bytes() <= free.bytes

    // No more has been used up than the offers so far would take.
    invariant draft.free_now.is_down_by_at_most(free, bytes_of(wanted[..done]), done)
    invariant draft.free_later.is_down_by_at_most(free, bytes_of(wanted[..done]), done)
    invariant draft.shortfall >= shortfall - seconds_of(wanted[..done])
    invariant if bytes_of(wanted[..done]) <= free.bytes and done <= free.slots {
      draft.has_all_spares()
    }

    // So each offer that fits along with all those before it has been sent.
    invariant every at in 0..done {
      if is_due_after(wanted[..at], wanted[at], shortfall, free) {
        draft.fetch.has(wanted[at].fetch)
      }
    }

    // Such an offer passes each test below. Without this, the proof takes a long search.
    prove if is_due_after(wanted[..done], offer, shortfall, free) {
      (draft.shortfall > 0 or not offer.is_only_if_short) and draft.has_room_for(offer)
    }

    if offer.is_only_if_short and draft.shortfall <= 0 {
      draft.not_yet_needed.push(offer)
      continue
    }

    if draft.displaced.has(offer.fetch.title) { continue }  // It's a piece that's being removed.
    if not draft.add(offer) { draft.lacks_space = true }
  }

  draft
}

// Adds the wishes that let the reader give up a book or a series, as far as there's room.
fn add_reserve(edit draft: Draft) {
  // A reserve takes nothing from the answer, and lack of room for it isn't a full player.
  claim (old draft).fetch.is_prefix_of(draft.fetch)
  claim draft.lacks_space == (old draft).lacks_space

  claim draft.free_now.bytes + draft.fetched_bytes()
    <= (old draft).free_now.bytes + (old draft).fetched_bytes()
  claim draft.free_now.bytes >= min((old draft).free_now.bytes, 0)
  claim draft.has_only_added_spares_to((old draft).remove)
  claim every each in draft.fetch {
    (old draft).fetch.has(each) or any offer in (old draft).not_yet_needed {
      offer.fetch == each and draft.links.are_held_for(offer)
    }
  }

  claim every title in (old draft).links.held { draft.links.held.has(title) }
  claim if (old draft).removes_no_held_link() { draft.removes_no_held_link() }

  claim draft.has_work()
    or every offer in (old draft).not_yet_needed { not is_due_as_reserve(old draft, offer) }

  wishes = copy draft.not_yet_needed
  for done, offer in wishes {
    invariant if (old draft).is_blank() { draft.has_work() or identical(draft, old draft) }
    invariant draft.has_work()
      or every passed in wishes[..done] { not is_due_as_reserve(old draft, passed) }

    if draft.relies_on_another(offer.story) { _ = draft.add(Offer { ..offer, is_pressing: false }) }
  }
}

spec fn has_no_link_due(removables: Removables) -> Bool {
  every each in removables.due {
    every _, link in removables.links.by_volume { link.bookmark.title != each.bookmark.title }
  }
}

spec fn is_untouched(draft: Draft, in_hand: Map<Story, Int>, shortfall: Int, free: Space) -> Bool {
  draft.is_blank()
    and identical(draft.stock, in_hand)
    and draft.shortfall == shortfall
    and draft.free_now == free
}

spec fn is_due_as_reserve(draft: Draft, offer: Offer) -> Bool {
  draft.is_blank()
    and draft.has_room_for(offer)
    and any story, seconds in draft.stock { story != offer.story and draft.shortfall + seconds > 0 }
}

spec fn is_due(offer: Offer, shortfall: Int, free: Space) -> Bool {
  fits(offer, free) and (shortfall > 0 or not offer.is_only_if_short)
}

spec fn is_due_after(earlier: [Offer], offer: Offer, shortfall: Int, free: Space) -> Bool {
  bytes_of(earlier) + offer.fetch.bytes <= free.bytes
    and earlier.size < free.slots
    and (seconds_of(earlier) < shortfall or not offer.is_only_if_short)
}

spec fn bytes_of(wanted: [Offer]) -> Int { wanted.sum(offer => offer.fetch.bytes) }
spec fn seconds_of(wanted: [Offer]) -> Int { wanted.sum(offer => offer.seconds) }

pub fn Plan.has_work(self) -> Bool { not @remove.is_empty() or not @fetch.is_empty() }

// A bookmark that was put right has to be reported too, or the reader couldn't go back from it.
pub fn Plan.needs_report(self) -> Bool { @has_work() or not @resume.is_empty() }

// Returns the reader's places that the player doesn't have right.
fn lost_bookmarks(reader: Reader, player: Player) -> List<Bookmark> {
  player.downloads.filter_map((title, download) => {
    position = try reader.position_in(title, download.recording)
    if position == download.position { return none }
    Bookmark { title, recording: download.recording, position }
  })
}
