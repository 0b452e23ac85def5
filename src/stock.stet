// How much listening a reader has in hand. Newspapers don't count, since people skip most of each.
import ./catalog { Catalog, Recording, Title }
import ./preferences { Taste }
import ./promises { is_part_of, lists_stalls, seconds_in, stock_in, stock_of }
import ./reader { Place, Reader }
import ./series { Story }
import ./stalls { Stalled }

pub fn is_laid_aside(place: Place, now: Moment) -> Bool { now - place.heard_at > 24h * 30 }

// Returns the seconds of unheard books on the player.
pub fn on_player(reader: Reader, catalog: Catalog, stalled: Stalled, now: Moment) -> Int {
  proved require lists_stalls(stalled, reader, catalog)
  claim result == stock_of(reader, catalog, now)

  by_story(reader, catalog, stalled, now).values().sum()
}

pub fn by_story(
  reader: Reader,
  catalog: Catalog,
  stalled: Stalled,
  now: Moment,
) -> Map<Story, Int> {
  proved require lists_stalls(stalled, reader, catalog)
  claim result.values().sum() == stock_of(reader, catalog, now)
  claim every story: Story {
    (result.get(story) else 0) == stock_in(reader, catalog, story, now)
  }

  player = reader.player else return Map()
  taste = reader.preferences.taste()
  var stock = Map<Story, Int>()
  for id, download in player.downloads {
    spec done = player.downloads.entry_list()[..player.downloads.size - _rest.size()]

    invariant stock.values().sum()
      == done.sum(each => seconds_in(reader, catalog, each.key, each.value, now))
    invariant every story: Story {
      (stock.get(story) else 0) == done.sum(each => {
        if is_part_of(catalog, each.key, story) {
          seconds_in(reader, catalog, each.key, each.value, now)
        } else {
          0
        }
      })
    }

    if download.missing_bytes > 0 or download.is_finished { continue }
    title = catalog.at(id)
    recording = title.recording(download.recording) else continue
    seconds = left_to_hear(reader, taste, stalled, id, title, recording, now)
    prove seconds == seconds_in(reader, catalog, id, download, now)
    stock.get_or_insert(series.story_of(id, title), 0) += seconds
  }

  stock
}

// Returns the seconds of a recording that the reader can be expected to hear. Books that are
// stalled or laid aside count for nothing, or a few of those would keep all new ones away. Nor do
// unheard ones by a narrator whom they avoid.
pub fn left_to_hear(
  reader: Reader,
  taste: Taste,
  stalled: Stalled,
  id: Str,
  title: Title,
  recording: Recording,
  now: Moment,
) -> Int {
  if not title.is_book() or stalled.has(id) or reader.marks_on(id).storage is :remove { return 0 }
  if reader.places.get(id) is some(place)
      and place.recording == recording.id
      and not place.is_finished {
    return if is_laid_aside(place, now) { 0 } else { max(recording.seconds - place.position, 0) }
  }

  if reader.wishes.has(id) and not taste.avoids(recording) { recording.seconds } else { 0 }
}
