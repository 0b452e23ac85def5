// An answer that's being put together, and the space that's left for it.
import ./clearing { Removable, Removables }
import ./links { Links }
import ./offers { Fetch, Offer }
import ./reader { Bookmark }
import ./series { Story }
import ./space { Space, fits, least }

pub data Draft {
  remove: List<Bookmark>,
  fetch: List<Fetch> = [],
  lacks_space: Bool = false,
  not_yet_needed: List<Offer> = [],  // the wishes that were left because the reader wasn't short

  // These count what's been added, even if it has to wait for a removal.
  stock: Map<Story, Int>,
  shortfall: Int,

  free_now: Space,    // what's free, and isn't set aside for a title that's waiting for a removal
  free_later: Space,  // what will be left once the removals are made, and all that's added has come

  // The finished titles, the unwanted books and the back issues, in the order that they give way.
  spare: List<Removable>,
  spare_used: Int = 0,
  displaced: Set<Text> = Set(),
  links: Links,  // Those that are held are passed over.

  // These are what the spare titles that are neither gone nor held would free.
  for_anything: Space,  // the finished titles and unwanted books
  for_pressing: Space,  // the back issues
}

fn space_of(removables: [Removable]) -> Space {
  Space { bytes: removables.sum(removable => removable.bytes), slots: removables.size }
}

pub fn Draft.new(
  removables: Removables,
  stock: Map<Story, Int>,
  shortfall: Int,
  free: Space,
) -> Draft {
  Removables { due, finished, unwanted, back_issues, links } = removables
  Draft {
    remove: due.map(removable => removable.bookmark),
    stock,
    shortfall,
    free_now: free,
    free_later: free.plus(space_of(due)),
    spare: finished + unwanted + back_issues,
    for_anything: space_of(finished + unwanted.filter(book => not links.is_held(book))),
    for_pressing: space_of(back_issues),
    links,
  }
}

// Returns false if the offer can't be made to fit along with the volumes that it follows. One that
// needs a removal isn't sent yet: its space is set aside, and it's sent when the player has checked
// in again and reported that space as free.
pub fn Draft.add(edit self, offer: Offer) -> Bool {
  claim @fetch == old @fetch or @fetch == old @fetch + [offer.fetch]
  claim @free_now.bytes + @fetched_bytes() <= (old @free_now).bytes + (old self).fetched_bytes()
  claim @free_now.bytes >= min((old @free_now).bytes, 0)
  claim @has_only_added_spares_to(old @remove)
  claim if (old self).has_room_for(offer) { @fetch == old @fetch + [offer.fetch] }
  claim if (old self).is_blank() { @has_work() or identical(self, old self) }

  // Later downloads can take no more than is left once this one has arrived, whatever goes for
  // them.
  claim if result { @free_now.is_within(@free_later) }
  claim @free_now.is_within(old @free_now)

  // Nothing gives way to an offer that already fits, or that still wouldn't. The last title to go
  // was needed.
  claim if not result { identical(self, old self) }
  claim if fits(offer, old @free_later) { @remove == old @remove }
  claim @remove == old @remove
    or (offer.takes_slot and @free_later.slots <= 0)
    or any last in @spare {
      @remove.last() == last.bookmark and @free_later.bytes < last.bytes
    }

  // Nor does a link that this offer or an earlier one depends on.
  claim if result { @links.are_held_for(offer) }
  claim every title in (old @links).held { @links.held.has(title) }
  claim if (old self).removes_no_held_link() { @removes_no_held_link() }

  // It uses up no more than the offer takes.
  claim @free_now.is_down_by_at_most(least(old @free_now, old @free_later), offer.fetch.bytes, 1)
  claim @free_later.is_down_by_at_most(old @free_later, offer.fetch.bytes, 1)
  claim @shortfall >= old @shortfall - offer.seconds
  claim if (old self).has_room_for(offer) { @has_all_spares() }

  needed = @links.needed_by(offer)
  if needed.any(link => @displaced.has(link.bookmark.title)) { return false }
  if not @can_make_room(offer, needed) { return false }
  for link in needed {
    @links.hold(link)
    @for_anything = @for_anything.minus(link.space())
  }

  // Without this, the proof takes a long search.
  prove @links.are_held_for(offer)
  while not @free_later.has_room_for(offer) {
    invariant @has_work() or @free_later == old @free_later

    @remove_next_spare()
  }

  @free_later = @free_later.minus(offer.space())
  if @free_now.has_room_for(offer) {
    @free_now = @free_now.minus(offer.space())
    @fetch.push(offer.fetch)
  }

  // An offer that waits keeps the free space that it needs, whatever goes for later ones.
  @free_now = @free_now.at_most(@free_later)

  @stock.get_or_insert(offer.story, 0) += offer.seconds
  @shortfall -= offer.seconds
  true
}

// Whether giving up some other book or series would leave the reader short.
pub fn Draft.relies_on_another(self, own: Story) -> Bool {
  @stock.any((story, seconds) => @shortfall + seconds > 0 and story != own)
}

fn Draft.can_make_room(self, offer: Offer, needed: [Removable]) -> Bool {
  if @free_later.has_room_for(offer) { return true }
  var most = @free_later.plus(@for_anything).minus(space_of(needed))
  if offer.is_pressing { most = most.plus(@for_pressing) }
  most.has_room_for(offer)
}

fn Draft.remove_next_spare(edit self) {
  next = @spare[@spare_used]
  @spare_used += 1
  if @links.is_held(next) { return }
  @remove.push(next.bookmark)
  @displaced.add(next.bookmark.title)
  @free_later = @free_later.plus(next.space())
  if next.fate is :spare(:back_issue) {
    @for_pressing = @for_pressing.minus(next.space())
  } else {
    @for_anything = @for_anything.minus(next.space())
  }
}

// ## Terms for claims

pub spec fn Draft.has_work(self) -> Bool { @fetch.size + @remove.size > 0 }
pub spec fn Draft.fetched_bytes(self) -> Int { @fetch.sum(each => each.bytes) }

// No spare title has given way yet.
pub spec fn Draft.has_all_spares(self) -> Bool { @spare_used == 0 and @displaced.is_empty() }

// Nor is any other space still to be freed, or set aside.
pub spec fn Draft.is_blank(self) -> Bool { @has_all_spares() and @free_later == @free_now }

pub spec fn Draft.has_room_for(self, offer: Offer) -> Bool {
  @has_all_spares() and fits(offer, least(@free_now, @free_later))
}

// A link is removed only by being displaced, and none that's held has been.
pub spec fn Draft.removes_no_held_link(self) -> Bool {
  (every title in @links.held { not @displaced.has(title) })
    and (every removal in @remove {
      @displaced.has(removal.title)
        or every _, link in @links.by_volume { link.bookmark.title != removal.title }
    })
}

pub spec fn Draft.has_only_added_spares_to(self, earlier: [Bookmark]) -> Bool {
  @remove.size >= earlier.size and every removal in @remove {
    earlier.has(removal) or any each in @spare { each.bookmark == removal }
  }
}
