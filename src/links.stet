// The rule that an unwanted volume stays for a later one.
//
// A volume may be sent while an earlier one is unread, if that's whole on the player (series.stet).
// But the earlier one may be unwanted, and unwanted books give way (clearing.stet), which would
// leave the reader with the later volume alone. So:
// - A *link* is an unwanted book without which the reader would lack its volume. Of several
//   editions, it's the last to give way.
// - A *dependent* volume is one that the reader hasn't asked for, so it needs the earlier ones.
// - A link is *held* once a later dependent volume is wanted and on the player (`Links.new`), or is
//   added to the answer (`Links.needed_by`). Until then it gives way like any unwanted book.
//
// `Draft.add` passes over the held links as it makes room, and refuses a volume if a link that it
// needs has already given way.
import ./catalog { Catalog, Volume }
import ./clearing { Removable }
import ./draft { Draft }
import ./offers { Offer }
import ./promises {
  awaits_turn, has_asked_for, has_for_good, has_volume, is_depended_on, is_in_order,
  is_only_unwanted, is_protected, lists_passed, stays_in_order, strands_no_volume,
}
import ./reader { Reader }
import ./series { Passed }

pub data Links { by_volume: Map<Volume, Removable>, held: Set<Text> }

// `unwanted` is all the unwanted books, in the order that they give way.
pub fn Links.new(unwanted: [Removable], reader: Reader, catalog: Catalog, passed: Passed) -> Links {
  proved require lists_passed(passed, reader, catalog)
  proved require every each in unwanted { is_only_unwanted(reader, catalog, each.bookmark.title) }
  proved require every book: Text {
    if is_only_unwanted(reader, catalog, book) {
      any each in unwanted { each.bookmark.title == book }
    }
  }

  claim lists_links(result.by_volume, reader, catalog)
  claim result.are_held_for_player(reader, catalog)

  by_volume = links_among(unwanted, catalog, passed)
  held = held_among(by_volume, reader, catalog)
  Links { by_volume, held }
}

pub fn Links.is_held(self, book: Removable) -> Bool { @held.has(book.bookmark.title) }
pub fn Links.hold(edit self, link: Removable) { @held.add(link.bookmark.title) }

// Returns the links that have to be held for this offer, other than those that already are.
pub fn Links.needed_by(self, offer: Offer) -> List<Removable> {
  claim every volume, link in @by_volume {
    if depends_on(offer, volume) { @held.has(link.bookmark.title) or result.has(link) }
  }

  own = offer.dependent_volume else return []
  if @by_volume.is_empty() { return [] }
  var found = List<Removable>()
  for number in 1..own.number {
    invariant every volume, link in @by_volume {
      if volume.series == own.series and volume.number < number {
        @held.has(link.bookmark.title) or found.has(link)
      }
    }

    link = @by_volume.get(Volume { series: own.series, number }) else continue
    if not @is_held(link) { found.push(link) }
  }

  found
}

fn links_among(unwanted: [Removable], catalog: Catalog, passed: Passed) -> Map<Volume, Removable> {
  claim every volume, link in result {
    unwanted.has(link) and catalog.titles.row(link.bookmark.title)?.volume == volume
  }

  claim every book in unwanted {
    if catalog.titles.row(book.bookmark.title)?.volume is some(volume) {
      passed.for_good.has(volume) or result.has(volume)
    }
  }

  var links = Map<Volume, Removable>()
  for book in unwanted {
    volume = catalog.at(book.bookmark.title).volume else continue
    if not passed.for_good.has(volume) { links[volume] = book }
  }

  links
}

fn held_among(links: Map<Volume, Removable>, reader: Reader, catalog: Catalog) -> Set<Text> {
  claim every volume, link in links {
    if is_depended_on(reader, catalog, volume) { result.has(link.bookmark.title) }
  }

  if links.is_empty() { return Set() }
  highest = highest_dependent_volumes(reader, catalog)
  var held = Set<Text>()
  for volume, link in links {
    if highest.get(volume.series) is some(later) and volume.number < later {
      held.add(link.bookmark.title)
    }
  }

  held
}

// Returns the number of each series' last dependent volume that's wanted and on the player.
fn highest_dependent_volumes(reader: Reader, catalog: Catalog) -> Map<Text, Int> {
  claim every id: Text {
    if awaits_turn(reader, id) and catalog.titles.row(id)?.volume is some(volume) {
      result.get(volume.series) is some(number) and number >= volume.number
    }
  }

  var highest = Map<Text, Int>()
  ids = reader.downloaded_titles()
  for done, id in ids {
    invariant every earlier in ids[..done] {
      if awaits_turn(reader, earlier) and catalog.titles.row(earlier)?.volume is some(own) {
        highest.get(own.series) is some(number) and number >= own.number
      }
    }

    volume = series.dependent_volume(reader, id, catalog.at(id)) else continue
    if reader.is_kept(id) or reader.wishes.has(id) {
      highest[volume.series] = max(volume.number, highest.get(volume.series) else volume.number)
    }
  }

  highest
}

// ## Terms and lemmas for claims

// Each volume that the reader has only as unwanted books has one of those as its link.
pub spec fn lists_links(links: Map<Volume, Removable>, reader: Reader, catalog: Catalog) -> Bool {
  (every volume, link in links {
    catalog.titles.row(link.bookmark.title)?.volume == volume
      and is_only_unwanted(reader, catalog, link.bookmark.title)
  })
    and (every volume: Volume {
      if has_volume(reader, catalog, volume.series, volume.number) {
        links.has(volume) or has_for_good(reader, catalog, volume)
      }
    })
}

spec fn depends_on(offer: Offer, volume: Volume) -> Bool {
  offer.dependent_volume is some(own) and volume.series == own.series and volume.number < own.number
}

pub spec fn Links.are_held_for(self, offer: Offer) -> Bool {
  every volume, link in @by_volume {
    if depends_on(offer, volume) { @held.has(link.bookmark.title) }
  }
}

pub spec fn Links.are_held_for_player(self, reader: Reader, catalog: Catalog) -> Bool {
  every volume, link in @by_volume {
    if is_depended_on(reader, catalog, volume) { @held.has(link.bookmark.title) }
  }
}

// Each earlier volume is read, or is protected, or has a link that's held.
pub proof fn held_links_keep_order(reader: Reader, catalog: Catalog, draft: Draft, offer: Offer) {
  spec id = offer.fetch.title

  require reader.player is not none
  require lists_links(draft.links.by_volume, reader, catalog), draft.removes_no_held_link()
  require every removal in draft.remove { not is_protected(reader, catalog, removal.title) }
  require is_in_order(reader, catalog, id)
  require has_asked_for(reader, id) or offer.dependent_volume == catalog.titles.row(id)?.volume

  claim if draft.links.are_held_for(offer) { stays_in_order(reader, catalog, draft.remove, id) }
}

// The same goes for the volumes before one that's on the player.
pub proof fn held_links_strand_no_volume(reader: Reader, catalog: Catalog, draft: Draft) {
  require lists_links(draft.links.by_volume, reader, catalog), draft.removes_no_held_link()
  require every removal in draft.remove { not is_protected(reader, catalog, removal.title) }
  require draft.links.are_held_for_player(reader, catalog)

  claim strands_no_volume(reader, catalog, draft.remove)
}
