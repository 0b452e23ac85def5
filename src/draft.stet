// An answer that's being put together, and the space that's left for it.
import ./catalog { ByteCount }
import ./clearing { Removable, Removables }
import ./offers { Fetch, Offer }
import ./reader { Bookmark }
import ./series { Story }

pub data Draft {
  remove: List<Bookmark>,
  fetch: List<Fetch> = [],
  lacks_space: Bool = false,
  waiting: List<Offer> = [],  // the wishes that were left only because the reader wasn't short

  // These count what's been added, even if it has to wait for a removal.
  stock: Map<Story, Int>,
  shortfall: Int,

  room: Int,      // what's free now
  expected: Int,  // and after the removals
  // The same for the number of titles.
  open_slots: Int,
  expected_slots: Int,

  // The finished titles and then the back issues, in the order that they give way.
  spare: List<Removable>,
  finished_count: Int,
  spare_used: Int = 0,
  displaced: Set<Text> = Set(),

  // These are what the spare titles that are left would free.
  finished_bytes: Int,
  back_issue_bytes: Int,
}

pub fn Draft.new(
  removables: Removables,
  stock: Map<Story, Int>,
  shortfall: Int,
  free_bytes: ByteCount,
  slots: Int,
) -> Draft {
  Removables { due, finished, back_issues } = removables
  Draft {
    remove: due.map(removable => removable.bookmark),
    stock,
    shortfall,
    room: free_bytes,
    expected: free_bytes + due.sum(removable => removable.bytes),
    open_slots: slots,
    expected_slots: slots + due.size,
    spare: finished + back_issues,
    finished_count: finished.size,
    finished_bytes: finished.sum(removable => removable.bytes),
    back_issue_bytes: back_issues.sum(removable => removable.bytes),
  }
}

// Returns false if the offer can't be made to fit. One that needs a removal isn't sent yet: its
// space is set aside, and it's sent when the player has checked in again and reported that space as
// free.
pub fn Draft.add(edit self, offer: Offer) -> Bool {
  if not @can_make_room(offer) { return false }
  bytes = offer.fetch.bytes
  while @expected < bytes or (offer.takes_slot and @expected_slots <= 0) { @remove_next_spare() }

  @expected -= bytes
  if offer.takes_slot { @expected_slots -= 1 }
  if bytes <= @room and (@open_slots > 0 or not offer.takes_slot) {
    @room -= bytes
    if offer.takes_slot { @open_slots -= 1 }
    @fetch.push(offer.fetch)
  }

  @stock.get_or_insert(offer.story, 0) += offer.seconds
  @shortfall -= offer.seconds
  true
}

// Whether giving up some other book or series would leave the reader short.
pub fn Draft.relies_on_another(self, own: Story) -> Bool {
  @stock.any((story, seconds) => @shortfall + seconds > 0 and story != own)
}

fn Draft.can_make_room(self, offer: Offer) -> Bool {
  (spare_bytes, spare_slots) = if offer.is_pressing {
    (@finished_bytes + @back_issue_bytes, @spare.size - @spare_used)
  } else {
    (@finished_bytes, max(@finished_count - @spare_used, 0))
  }

  offer.fetch.bytes <= @expected + spare_bytes
    and (@expected_slots + spare_slots > 0 or not offer.takes_slot)
}

fn Draft.remove_next_spare(edit self) {
  next = @spare[@spare_used]
  @remove.push(next.bookmark)
  @displaced.add(next.bookmark.title)
  if @spare_used < @finished_count {
    @finished_bytes -= next.bytes
  } else {
    @back_issue_bytes -= next.bytes
  }

  @expected += next.bytes
  @expected_slots += 1
  @spare_used += 1
}
