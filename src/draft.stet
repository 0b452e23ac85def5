// An answer that's being put together, and the space that's left for it.
import ./catalog { ByteCount }
import ./clearing { Removable, Removables }
import ./offers { Fetch, Offer }
import ./reader { Bookmark }
import ./series { Story }

pub data Draft {
  remove: List<Bookmark>,
  fetch: List<Fetch> = [],
  lacks_space: Bool = false,
  waiting: List<Offer> = [],  // the wishes that were left only because the reader wasn't short

  // These count what's been added, even if it has to wait for a removal.
  stock: Map<Story, Int>,
  shortfall: Int,

  room: Int,      // what's free now
  expected: Int,  // and after the removals
  // The same for the number of titles.
  open_slots: Int,
  expected_slots: Int,

  // The finished titles and then the back issues, in the order that they give way.
  spare: List<Removable>,
  finished_count: Int,
  spare_used: Int = 0,
  displaced: Set<Text> = Set(),

  // These are what the spare titles that are left would free.
  finished_bytes: Int,
  back_issue_bytes: Int,
}

pub fn Draft.new(
  removables: Removables,
  stock: Map<Story, Int>,
  shortfall: Int,
  free_bytes: ByteCount,
  slots: Int,
) -> Draft {
  Removables { due, finished, back_issues } = removables
  Draft {
    remove: due.map(removable => removable.bookmark),
    stock,
    shortfall,
    room: free_bytes,
    expected: free_bytes + due.sum(removable => removable.bytes),
    open_slots: slots,
    expected_slots: slots + due.size,
    spare: finished + back_issues,
    finished_count: finished.size,
    finished_bytes: finished.sum(removable => removable.bytes),
    back_issue_bytes: back_issues.sum(removable => removable.bytes),
  }
}

// Returns false if the offer can't be made to fit. One that needs a removal isn't sent yet: its
// space is set aside, and it's sent when the player has checked in again and reported that space as
// free.
pub fn Draft.add(edit self, offer: Offer) -> Bool {
  claim @fetch == old @fetch or @fetch == old @fetch + [offer.fetch]
  claim @room + @fetched_bytes() == old @room + (old self).fetched_bytes()
  claim @room >= min(old @room, 0)
  claim @has_only_added_spares_to(old @remove)
  claim if (old self).has_room_for(offer) { @fetch == old @fetch + [offer.fetch] }
  claim if (old self).is_blank() { @has_work() or identical(self, old self) }

  // It uses up no more than the offer takes.
  claim @room >= old @room - offer.fetch.bytes and @expected >= old @expected - offer.fetch.bytes
  claim @open_slots >= old @open_slots - 1 and @expected_slots >= old @expected_slots - 1
  claim @shortfall >= old @shortfall - offer.seconds
  claim if (old self).has_room_for(offer) { @has_all_spares() }

  if not @can_make_room(offer) { return false }
  bytes = offer.fetch.bytes
  while @expected < bytes or (offer.takes_slot and @expected_slots <= 0) { @remove_next_spare() }

  @expected -= bytes
  if offer.takes_slot { @expected_slots -= 1 }
  if bytes <= @room and (@open_slots > 0 or not offer.takes_slot) {
    @room -= bytes
    if offer.takes_slot { @open_slots -= 1 }
    @fetch.push(offer.fetch)
  }

  @stock.get_or_insert(offer.story, 0) += offer.seconds
  @shortfall -= offer.seconds
  true
}

// Whether giving up some other book or series would leave the reader short.
pub fn Draft.relies_on_another(self, own: Story) -> Bool {
  @stock.any((story, seconds) => @shortfall + seconds > 0 and story != own)
}

fn Draft.can_make_room(self, offer: Offer) -> Bool {
  (spare_bytes, spare_slots) = if offer.is_pressing {
    (@finished_bytes + @back_issue_bytes, @spare.size - @spare_used)
  } else {
    (@finished_bytes, max(@finished_count - @spare_used, 0))
  }

  offer.fetch.bytes <= @expected + spare_bytes
    and (@expected_slots + spare_slots > 0 or not offer.takes_slot)
}

fn Draft.remove_next_spare(edit self) {
  next = @spare[@spare_used]
  @remove.push(next.bookmark)
  @displaced.add(next.bookmark.title)
  if @spare_used < @finished_count {
    @finished_bytes -= next.bytes
  } else {
    @back_issue_bytes -= next.bytes
  }

  @expected += next.bytes
  @expected_slots += 1
  @spare_used += 1
}

// ## Terms for claims

pub spec fn Draft.has_work(self) -> Bool { @fetch.size + @remove.size > 0 }
pub spec fn Draft.fetched_bytes(self) -> Int { @fetch.sum(each => each.bytes) }

// No spare title has given way yet.
pub spec fn Draft.has_all_spares(self) -> Bool {
  @spare_used == 0 and @displaced.is_empty() and @finished_bytes >= 0 and @back_issue_bytes >= 0
}

// Nor is any other space still to be freed, or set aside.
pub spec fn Draft.is_blank(self) -> Bool {
  @has_all_spares() and @expected == @room and @expected_slots == @open_slots
}

pub spec fn Draft.has_room_for(self, offer: Offer) -> Bool {
  @has_all_spares()
    and offer.fetch.bytes <= min(@room, @expected)
    and (min(@open_slots, @expected_slots) > 0 or not offer.takes_slot)
}

pub spec fn Draft.has_only_added_spares_to(self, earlier: [Bookmark]) -> Bool {
  @remove.size >= earlier.size and every removal in @remove {
    earlier.has(removal) or any each in @spare { each.bookmark == removal }
  }
}
