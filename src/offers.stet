// What a reader could be sent, in order of importance, before space is considered.
import json { Json }
import ./catalog { ByteCount, Catalog, Id, Recording, Seconds, Title, Volume }
import ./newspapers
import ./preferences { Taste }
import ./promises {
  has_asked_for, has_true_size, is_begun_book, is_in_order, is_new_wish, is_part_of, is_wanted,
  lists_passed, lists_stalls, may_be_sent, resumes, suits_reader,
}
import ./reader { Place, Reader }
import ./series { Passed, Story }
import ./space { Space }
import ./stalls { Stalled }
import ./stock

// A download for the player to start or continue. `bytes` is how much is still to come.
pub data Fetch is Json { title: Text, recording: Id, bytes: ByteCount, position: Seconds }

pub data Offer {
  fetch: Fetch,
  story: Story,
  dependent_volume: Volume?,  // It's this volume, and is sent only after the earlier ones.
  seconds: Seconds,           // what it adds to the reader's stock
  is_only_if_short: Bool,     // It can wait until the reader needs more.
  is_pressing: Bool,          // Back issues give way to it.
  takes_slot: Bool,           // The player has none of it, so it would be one more title.
}

pub fn Offer.space(self) -> Space {
  Space { bytes: @fetch.bytes, slots: if @takes_slot { 1 } else { 0 } }
}

pub type Availability =
  | ready(Recording)
  | on_player
  | after_volume(Int)
  | no_recording
  | avoided_narrator

// Returns the availability of each of the reader's wishes, in order.
pub fn of_wishes(reader: Reader, catalog: Catalog) -> List<Availability> {
  passed = series.passed_volumes(reader, catalog, stalls.find(reader, catalog)).volumes
  taste = reader.preferences.taste()
  reader.wishes.map(id => availability(reader, passed, taste, id, catalog.at(id)))
}

// Whether a title can be sent, and in which recording.
fn availability(
  reader: Reader,
  passed: Set<Volume>,
  taste: Taste,
  id: Str,
  title: Title,
) -> Availability {
  download = reader.download(id)
  if download?.missing_bytes == 0 { return :on_player }
  if series.first_awaited(reader, passed, id, title) is some(number) {
    return :after_volume(number)
  }

  // A download goes on in its own recording, and a place is no use in any other.
  if download is some(begun) {
    recording = title.recording(begun.recording) else return :no_recording
    if taste.avoids(recording) and not reader.places.has(id) { return :avoided_narrator }
    return :ready(recording)
  }

  if reader.places.get(id) is some(place) and title.recording(place.recording) is some(same) {
    return :ready(same)
  }

  if title.recordings.is_empty() { return :no_recording }
  :ready(taste.choose(title.recordings) else return :avoided_narrator)
}

pub fn by_importance(
  reader: Reader,
  catalog: Catalog,
  stalled: Stalled,
  passed: Passed,
  now: Moment,
) -> List<Offer> {
  proved require lists_stalls(stalled, reader, catalog)
  proved require lists_passed(passed, reader, catalog)
  claim every offer in result { is_in_order(reader, catalog, offer.fetch.title) }
  claim every offer in result {
    has_true_size(reader, catalog, offer.fetch) and resumes(reader, catalog, offer.fetch)
  }

  claim every offer in result {
    has_asked_for(reader, offer.fetch.title)
      or offer.dependent_volume == catalog.titles.row(offer.fetch.title)?.volume
  }

  claim every offer in result { suits_reader(reader, catalog, offer.fetch) }
  claim every offer in result { offer.fetch.bytes > 0 }
  claim every offer in result { is_part_of(catalog, offer.fetch.title, offer.story) }
  claim every offer in result {
    offer.is_only_if_short == is_new_wish(reader, offer.fetch.title)
      and offer.takes_slot == (reader.download(offer.fetch.title) is none)
  }

  claim every id: Text {
    if is_wanted(reader, catalog, id) and may_be_sent(reader, catalog, id) {
      any offer in result { offer.fetch.title == id }
    }
  }

  taste = reader.preferences.taste()
  var offers = List<Offer>()
  WantedTitles { titles: wanted, pressing } = wanted_titles(reader, catalog, now)
  for done, id in wanted {
    invariant every earlier in wanted[..done] {
      if may_be_sent(reader, catalog, earlier) {
        any offer in offers { offer.fetch.title == earlier }
      }
    }

    prove if is_in_order(reader, catalog, id) {
      series.first_awaited(reader, passed.volumes, id, catalog.at(id)) is none
    }

    title = catalog.at(id)
    :ready(recording) = availability(reader, passed.volumes, taste, id, title) else continue
    fetch = fetch_of(reader, id, recording)

    // Without these, the proof takes a long search.
    prove is_in_order(reader, catalog, id)
    prove suits_reader(reader, catalog, fetch)
    offers.push(Offer {
      fetch,
      story: series.story_of(id, title),
      dependent_volume: series.dependent_volume(reader, id, title),
      seconds: stock.left_to_hear(reader, taste, stalled, id, title, recording, now),
      is_only_if_short: can_wait(reader, id),
      is_pressing: pressing.has(id),
      takes_slot: reader.download(id) is none,
    })
  }

  offers
}

// The pressing titles come first. They're what's being heard, the latest issues and the wishes.
data WantedTitles { titles: List<Text>, pressing: Set<Text> }

// Returns all that belongs on the player, whether or not it's there. So a replacement needs no
// steps of its own: it's restored by checking in empty.
fn wanted_titles(reader: Reader, catalog: Catalog, now: Moment) -> WantedTitles {
  claim every id: Text {
    if is_wanted(reader, catalog, id) { result.titles.has(id) }
  }

  var begun = List<MapEntry<Text, Place>>()
  for id, place in reader.places {
    is_stale =
      catalog.at(id).issue is some(issue) and newspapers.is_stale(issue, place.heard_at, now)
    if not place.is_finished and not is_stale { begun.push(MapEntry { key: id, value: place }) }
  }

  begun.sort_by(entry => now - entry.value.heard_at)
  issues = newspapers.current(reader, catalog, now)
  skipped = Set.of(reader.wishes.filter(id => reader.skipped.has(id)))  // in the wishes' order
  var wanted = Set<Text>()  // in the order that they're added
  for entry in begun {
    if not stock.is_laid_aside(entry.value, now) { wanted.add(entry.key) }
  }

  wanted.extend(issues.latest)
  wanted.extend(reader.wishes.filter(id => not reader.has_begun(id) and not skipped.has(id)))
  pressing = copy wanted
  wanted.extend(issues.earlier)
  wanted.extend(reader.marks.keys().filter(id => reader.is_kept(id) and not skipped.has(id)))
  wanted.extend(begun.map(entry => entry.key))
  wanted.add_all(skipped)
  prove every id in reader.wishes {
    wanted.has(id) or (reader.places.get(id)?.is_finished == false)
  }

  prove every id: Text {
    if reader.marks.get(id)?.storage == :keep { wanted.has(id) }
  }

  prove every id: Text {
    if is_begun_book(reader, catalog, id) {
      any entry in begun { entry.key == id }
    }
  }

  prove every entry in begun { wanted.has(entry.key) }
  titles = wanted.keys().filter(id => reader.marks_on(id).storage is not :remove)
  WantedTitles { titles, pressing }
}

// Only a wish that has been neither downloaded, heard nor skipped can wait until the reader needs
// more.
fn can_wait(reader: Reader, id: Str) -> Bool {
  reader.wishes.has(id)
    and reader.download(id) is none
    and not reader.places.has(id)
    and not reader.skipped.has(id)
}

fn fetch_of(reader: Reader, id: Str, recording: Recording) -> Fetch {
  Fetch {
    title: id,
    recording: recording.id,
    bytes: reader.download(id)?.missing_bytes else recording.bytes,
    position: reader.position_in(id, recording.id) else 0,
  }
}
