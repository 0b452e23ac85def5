// What may be taken off a player.
import ./catalog { ByteCount, Catalog, Title }
import ./links { Links, lists_links }
import ./newspapers
import ./preferences { Taste }
import ./promises { is_issue_in_use, is_on_player, is_only_unwanted, is_protected, lists_passed }
import ./reader { Bookmark, Download, Reader }
import ./series { Passed }
import ./space { Space }

// A finished book stays this long unless its space is needed, since the reader may have fallen
// asleep while it played.
const grace = 24h * 14

// A spare title goes only if its room is needed. The kinds give way in this order.
pub type Spare = finished | unwanted | back_issue

pub type Fate = stays | goes | spare(Spare)

// Something that may be removed, and about how much that would free.
pub data Removable {
  bookmark: Bookmark,
  fate: Fate,
  bytes: ByteCount,
  heard_at: Moment?,
  issued_at: Moment?,
}

pub fn Removable.space(self) -> Space { Space { bytes: @bytes, slots: 1 } }

pub data Removables {
  due: List<Removable>,          // These go tonight.
  finished: List<Removable>,     // These give way to anything, the longest finished first.
  unwanted: List<Removable>,     // So do these, the largest first.
  back_issues: List<Removable>,  // These then give way to what's pressing, the oldest first.
  links: Links,                  // the unwanted books that may have to stay for a later volume
}

// The reader's mark comes first, then an issue's age, and then how much of the title is heard.
// `superseded` is the issues whose paper has a newer one out.
fn fate(
  reader: Reader,
  taste: Taste,
  superseded: Set<Text>,
  id: Str,
  title: Title,
  download: Download,
  now: Moment,
) -> Fate {
  match reader.marks_on(id).storage {
    :keep => return :stays
    :remove => return :goes
    :automatic => {}
  }

  if title.issue is some(issue)
      and newspapers.is_stale(issue, reader.places.get(id)?.heard_at, now) {
    return :goes
  }

  if download.position > 0 or reader.places.has(id) {
    fate_if_heard(reader, id, download, now)
  } else {
    fate_if_unheard(reader, taste, superseded, id, title, download)
  }
}

// A title with a bookmark or a saved place stays until it's finished.
fn fate_if_heard(reader: Reader, id: Str, download: Download, now: Moment) -> Fate {
  since = finished_since(reader, id, download) else return :stays
  if now - since > grace { :goes } else { :spare(:finished) }
}

// Returns when this copy was finished, by the reader or before the player was theirs, unless
// they've started it again or wish for it.
fn finished_since(reader: Reader, id: Str, download: Download) -> Moment? {
  if reader.leftover_since(id) is some(found_at) { return found_at }
  if download.position > 0 and not download.is_finished { return none }
  place = try reader.places.get(id)
  is_finished = place.is_finished and place.recording == download.recording
  if is_finished and not reader.wishes.has(id) { place.heard_at } else { none }
}

fn fate_if_unheard(
  reader: Reader,
  taste: Taste,
  superseded: Set<Text>,
  id: Str,
  title: Title,
  download: Download,
) -> Fate {
  // A piece that will never be completed would hold back the title's other recordings.
  is_piece = download.missing_bytes > 0
  if is_piece {
    recording = title.recording(download.recording) else return :goes
    if taste.avoids(recording) { return :goes }
  }

  if not title.is_book() {
    if superseded.has(id) { :spare(:back_issue) } else { :stays }
  } else if is_piece {
    if reader.wishes.has(id) { :stays } else { :goes }
  } else {
    if reader.is_unwanted(id) { :spare(:unwanted) } else { :stays }
  }
}

spec fn may_go(reader: Reader, catalog: Catalog, removable: Removable, now: Moment) -> Bool {
  is_on_player(reader, removable.bookmark)
    and not is_protected(reader, catalog, removable.bookmark.title)
    and not is_issue_in_use(reader, catalog, removable.bookmark.title, now)
}

pub fn removables(reader: Reader, catalog: Catalog, passed: Passed, now: Moment) -> Removables {
  proved require lists_passed(passed, reader, catalog)
  claim every each in result.due { may_go(reader, catalog, each, now) }
  claim every each in result.finished { may_go(reader, catalog, each, now) }
  claim every each in result.unwanted { may_go(reader, catalog, each, now) }
  claim every each in result.back_issues { may_go(reader, catalog, each, now) }
  claim lists_links(result.links.by_volume, reader, catalog)
  claim result.links.are_held_for_player(reader, catalog)

  // Time alone never makes an unwanted book go, but each one is there to give way.
  claim every each in result.due { not is_only_unwanted(reader, catalog, each.bookmark.title) }
  claim every each in result.unwanted { is_only_unwanted(reader, catalog, each.bookmark.title) }
  claim every id: Text {
    if is_only_unwanted(reader, catalog, id) {
      any each in result.unwanted { each.bookmark.title == id }
    }
  }

  taste = reader.preferences.taste()
  superseded = newspapers.superseded(reader, catalog, now)
  var due = List<Removable>(), finished = List<Removable>()
  var unwanted = List<Removable>(), back_issues = List<Removable>()
  player = reader.present_player()
  for id, download in player.downloads {
    invariant every each in due { may_go(reader, catalog, each, now) }
    invariant every each in finished { may_go(reader, catalog, each, now) }
    invariant every each in unwanted { may_go(reader, catalog, each, now) }
    invariant every each in back_issues { may_go(reader, catalog, each, now) }
    invariant every each in unwanted { is_only_unwanted(reader, catalog, each.bookmark.title) }
    invariant every book: Text {
      if is_only_unwanted(reader, catalog, book) and not _rest.has(book) {
        any each in unwanted { each.bookmark.title == book }
      }
    }

    title = catalog.at(id)

    // The size isn't known of a recording that the library has never had.
    whole = catalog.known_recording(id, title, download.recording)?.bytes else 0
    removable = Removable {
      bookmark: Bookmark { title: id, recording: download.recording, position: download.position },
      fate: fate(reader, taste, superseded, id, title, download, now),
      bytes: max(whole - download.missing_bytes, 0),
      heard_at: reader.leftover_since(id) else reader.places.get(id)?.heard_at,
      issued_at: title.issue?.date.start_of_day(),
    }

    match removable.fate {
      :stays => {}
      :goes => due.push(removable)
      :spare(:finished) => finished.push(removable)
      :spare(:unwanted) => unwanted.push(removable)
      :spare(:back_issue) => back_issues.push(removable)
    }
  }

  finished.sort_by(removable => removable.heard_at else now)
  unwanted.sort_by(removable => (-removable.bytes, removable.bookmark.title[..]))
  back_issues.sort_by(removable => (removable.issued_at else now, removable.bookmark.title[..]))
  links = Links(unwanted, reader, catalog, passed)
  Removables { due, finished, unwanted, back_issues, links }
}
