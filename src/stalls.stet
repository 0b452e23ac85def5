// The books that a reader seems to have given up on.
import ./catalog { Catalog }
import ./promises { follows_stalled_volume, is_skipped, is_stopped, lists_stalls, stall_of }
import ./reader { Place, Player, Reader }
import ./series { Story }

const longest_pause = 24h * 6

pub type Reason = stopped | skipped | after_volume
pub type Stalled = Map<Text, Reason>  // by book

pub fn find(reader: Reader, catalog: Catalog) -> Stalled {
  claim lists_stalls(result, reader, catalog)

  var stalled = given_up(reader, catalog)
  lowest = lowest_unread_volumes(reader, catalog, stalled)
  spec own = stalled
  for done, id in reader.wishes {
    invariant every book: Text {
      stalled.get(book)
        == if reader.wishes[..done].has(book) {
          stall_of(reader, catalog, book)
        } else {
          own.get(book)
        }
    }

    if stalled.has(id) or reader.marks_on(id).storage is :remove { continue }
    if series.is_asked_for(reader, id) { continue }  // That includes having begun it.
    volume = catalog.at(id).volume else continue
    prove follows_stalled_volume(reader, catalog, id)
      == (lowest.get(volume.series) is some(first) and first < volume.number)
    if lowest.get(volume.series) is some(number) and number < volume.number {
      stalled[id] = :after_volume
    }
  }

  stalled
}

// Returns the books that are stalled on their own account.
fn given_up(reader: Reader, catalog: Catalog) -> Stalled {
  claim every id: Text {
    result.get(id)
      == if is_stopped(reader, catalog, id) {
        some(Reason.stopped)
      } else if is_skipped(reader, id) {
        some(Reason.skipped)
      } else {
        none
      }
  }

  var stalled: Stalled = Map()
  for id, place in reader.places {
    if reader.marks_on(id).storage is :remove { continue }
    if has_stopped(reader, place) and catalog.at(id).is_book() { stalled[id] = :stopped }
  }

  prove every id: Text {
    stalled.get(id) == if is_stopped(reader, catalog, id) { some(Reason.stopped) } else { none }
  }

  spec stopped = stalled
  for done, id in reader.wishes {
    invariant every book: Text {
      stalled.get(book)
        == if reader.wishes[..done].has(book) and is_skipped(reader, book) {
          some(Reason.skipped)
        } else {
          stopped.get(book)
        }
    }

    if reader.marks_on(id).storage is :remove { continue }
    if reader.skipped.has(id) and not reader.has_begun(id) { stalled[id] = :skipped }
  }

  stalled
}

// Only a check-in can show that a place hasn't moved, and the wait for a new player doesn't count.
fn has_stopped(reader: Reader, place: Place) -> Bool {
  player = reader.player else return false
  checked_in_at = player.checked_in_at else return false
  since = max(place.heard_at, player.first_checked_in_at else place.heard_at)
  not place.is_finished and checked_in_at - since > longest_pause
}

// Returns the number of each series' first volume that's stalled and unread.
fn lowest_unread_volumes(reader: Reader, catalog: Catalog, stalled: Stalled) -> Map<Text, Int> {
  claim every id, _ in stalled {
    if reader.marks.get(id)?.is_read != true and catalog.titles.row(id)?.volume is some(volume) {
      result.get(volume.series) is some(number) and number <= volume.number
    }
  }

  claim every name, number in result {
    any id: Text {
      stalled.has(id)
        and reader.marks.get(id)?.is_read != true
        and catalog.titles.row(id)?.volume is some(volume)
        and volume.series == name
        and volume.number == number
    }
  }

  var lowest = Map<Text, Int>()
  for id, _ in stalled {
    if reader.marks_on(id).is_read { continue }
    volume = catalog.at(id).volume else continue
    lowest[volume.series] = min(volume.number, lowest.get(volume.series) else volume.number)
  }

  lowest
}

// Returns what's skipped once a check-in has moved the reader's places. `wishes` and `before` are
// as it found them, and `started` is the books that it showed to be newly begun, or heard right
// through.
pub fn skipped_after(
  reader: Reader,
  catalog: Catalog,
  wishes: [Text],
  before: Player,
  started: Set<Text>,
) -> Set<Text> {
  var skipped = reader.skipped.difference(started), started_later = Set<Story>()
  for id in reverse wishes {
    if started.has(id) {
      started_later.add(series.story_of(id, catalog.at(id)))
    } else if before.downloads.get(id)?.missing_bytes == 0 and not reader.has_begun(id) {
      if started_later.any(story => story != series.story_of(id, catalog.at(id))) {
        skipped.add(id)
      }
    }
  }

  skipped
}
