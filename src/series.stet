// Keeps a series in order.
import ./catalog { Catalog, Title, Volume }
import ./promises { awaits_turn, has_asked_for, is_read_or_at_hand, lists_passed, lists_stalls }
import ./reader { Reader }
import ./stalls { Stalled }

// What a reader takes up or gives up as one: a whole series, or a book that isn't in any.
pub type Story = series(Text) | book(Text)

pub fn story_of(id: Str, title: Title) -> Story {
  if title.volume is some(volume) { :series(volume.series) } else { :book(id) }
}

// The volumes that no longer hold back later ones.
pub data Passed {
  volumes: Set<Volume> = Set(),
  for_good: Set<Volume> = Set(),  // those that are passed even if every unwanted book goes
}

// Whether a book no longer holds back later volumes: the reader has read it, or all of it is on
// their player, will stay there and isn't stalled. One that's only on its way might never arrive.
// An unwanted one counts as staying, since it's held for any volume that needs it (links.stet).
fn is_passed(reader: Reader, stalled: Stalled, id: Str) -> Bool {
  marks = reader.marks_on(id)
  is_staying = marks.storage is not :remove
    and not reader.has_finished(id)
    and reader.leftover_since(id) is none
  marks.is_read or (reader.download(id)?.missing_bytes == 0 and is_staying and not stalled.has(id))
}

pub fn passed_volumes(reader: Reader, catalog: Catalog, stalled: Stalled) -> Passed {
  proved require lists_stalls(stalled, reader, catalog)
  claim lists_passed(result, reader, catalog)

  var passed = Passed {}
  ids = reader.marks.keys() + reader.downloaded_titles()
  for done, id in ids {
    invariant every earlier in ids[..done] {
      if is_read_or_at_hand(reader, catalog, earlier)
          and catalog.titles.row(earlier)?.volume is some(volume) {
        passed.volumes.has(volume)
      }
    }

    if is_passed(reader, stalled, id) and catalog.at(id).volume is some(volume) {
      passed.volumes.add(volume)
      if reader.marks_on(id).is_read or not reader.is_unwanted(id) { passed.for_good.add(volume) }
    }
  }

  passed
}

// Whether a volume needn't wait for earlier ones. Keeping one that's unheard isn't asking for it.
pub fn is_asked_for(reader: Reader, id: Str) -> Bool {
  marks = reader.marks_on(id)
  is_heard = marks.is_read or reader.has_finished(id)
  marks.out_of_order or reader.has_begun(id) or (is_heard and reader.is_kept(id))
}

// Returns the title's volume, if it has to wait for the earlier ones.
pub fn dependent_volume(reader: Reader, id: Str, title: Title) -> Volume? {
  volume = try title.volume
  if is_asked_for(reader, id) { none } else { volume }
}

// Returns the number of the first volume that has to come before this title. A volume that the
// library doesn't have yet holds it back too.
pub fn first_awaited(reader: Reader, passed: Set<Volume>, id: Str, title: Title) -> Int? {
  claim if result is none and title.volume is some(own) and not has_asked_for(reader, id) {
    every number in 1..own.number { passed.has(Volume { series: own.series, number }) }
  }

  claim if result is some(number) {
    title.volume is some(own)
      and not has_asked_for(reader, id)
      and 1 <= number < own.number
      and not passed.has(Volume { series: own.series, number })
  }

  volume = try dependent_volume(reader, id, title)
  for number in 1..volume.number {
    if not passed.has(Volume { series: volume.series, number }) { return number }
  }

  none
}
