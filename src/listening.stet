// What a player's bookmarks show of its reader's listening, and how that moves their places.
import ./catalog { Catalog, Title }
import ./newspapers
import ./promises {
  asks_the_same, ends_hearing, is_at, is_done_with, is_fairly_read, is_fresh, is_new_end,
}
import ./reader { Download, Inherited, Marks, Place, Player, Reader }

// What a check-in shows of the reader's listening to books.
pub data Heard {
  has_moved: Bool = false,  // A place can move back, which adds no seconds.
  seconds: Int = 0,
  started: Set<Text> = Set(),  // newly begun, or heard right through
}

// Saves each of the reader's own bookmarks that's news as their place. `before` is the player as it
// was at its last check-in.
pub fn follow_bookmarks(
  edit reader: Reader,
  catalog: Catalog,
  before: Player,
  downloads: Map<Text, Download>,
  inherited: Map<Text, Inherited>,
  now: Moment,
) -> Heard {
  claim every id: Text { asks_the_same(old reader, reader, id) }
  claim every id in (old reader).wishes {
    reader.wishes.has(id) or is_new_end(before.downloads.get(id), downloads.get(id))
  }

  claim every id: Text {
    is_fairly_read(old reader, reader, id, is_new_end(before.downloads.get(id), downloads.get(id)))
  }

  claim every id: Text {
    if downloads.get(id) is some(download)
        and catalog.titles.row(id) is some(title)
        and not inherited.has(id)
        and is_fresh(
          (old reader).places.get(id),
          before.downloads.get(id),
          download,
          title,
          (old reader).marks.get(id)?.is_read == true,
        ) {
      is_at(reader.places.get(id), download, now)
        and (title.issue is not none
          or not ends_hearing((old reader).places.get(id), before.downloads.get(id), download)
          or is_done_with(reader, id))
    } else {
      reader.places.get(id) == (old reader).places.get(id)
    }
  }

  claim reader.places.size <= (old reader).places.size + downloads.size
  claim every id in (old reader).wishes { reader.wishes.has(id) or not inherited.has(id) }
  claim every id: Text {
    if inherited.has(id) { reader.marks.get(id) == (old reader).marks.get(id) }
  }

  var heard = Heard {}
  for id, download in downloads {
    if inherited.has(id) { continue }
    title = catalog.at(id)
    (saved, previous) = (reader.places.get(id), before.downloads.get(id))
    if not is_news(saved, previous, download, title, reader.marks_on(id).is_read) { continue }

    progress = progress_to(download, saved, previous)
    if title.is_book() {
      heard.has_moved = true
      heard.seconds += own_seconds(progress, before, id, download, now)
      if progress.starts_hearing { heard.started.add(id) }
    }

    save_place(
      edit reader,
      id,
      download,
      finishes_book: title.is_book() and progress.ends_hearing,
      now: now,
    )
  }

  heard
}

// Whether a download's bookmark shows where the reader is now. `previous` is what the same player
// last said of it.
fn is_news(
  saved: Place?,
  previous: Download?,
  download: Download,
  title: Title,
  is_read: Bool,
) -> Bool {
  // A player with no bookmark can't wipe out the reader's.
  claim if download.position == 0 { not result }
  claim result == is_fresh(saved, previous, download, title, is_read)

  if download.position == 0 { return false }
  if previous is some(last) and last.recording == download.recording and last.position > 0 {
    if (last.position, last.is_finished) == (download.position, download.is_finished) {
      return false
    }

    place = saved else return true
    if place.is_finished or place.recording != download.recording { return true }

    // Listening on from a wrong bookmark isn't going back from the place.
    if download.position < place.position { return last.position == place.position }
    return download.position > place.position or download.is_finished
  }

  // The bookmark is new to us. A player that's back from repair may have it from long ago, and one
  // that has lost the real one starts at the beginning.
  place = saved else return true
  if place.is_finished { return true }
  if is_read and download.is_finished { return false }  // That may be from an earlier hearing.
  if place.recording == download.recording { return place.position < download.position }

  // Positions in two recordings can't be compared. This one counts if it has been started since the
  // last check-in, or if it's what was sent in place of a withdrawn one.
  previous is not none or title.recording(place.recording) is none
}

// What the move from a place to a bookmark amounts to. A hearing is one time through a title, so
// hearing it right through between two check-ins both starts and ends one.
data Progress { starts_hearing: Bool, ends_hearing: Bool, seconds: Int }

fn progress_to(download: Download, saved: Place?, previous: Download?) -> Progress {
  claim result.ends_hearing == ends_hearing(saved, previous, download)

  new_hearing = Progress {
    starts_hearing: true,
    ends_hearing: download.is_finished,
    seconds: download.position,
  }

  place = saved else return new_hearing

  // A finished title is being heard again once its bookmark has left the end, or has been missing.
  had_bookmark = previous is some(last) and last.position > 0
  if place.is_finished and (not download.is_finished or not had_bookmark) { return new_hearing }

  from = if place.recording == download.recording { place.position } else { 0 }
  Progress {
    starts_hearing: false,
    ends_hearing: download.is_finished and not place.is_finished,
    seconds: max(download.position - from, 0),
  }
}

// Returns the seconds of that progress, less whatever came before an inherited bookmark.
fn own_seconds(
  progress: Progress,
  before: Player,
  id: Str,
  download: Download,
  now: Moment,
) -> Int {
  if before.inherited.has(id) and before.downloads.get(id) is some(previous) {
    return min(progress.seconds, progress_to(download, place_at(previous, now), previous).seconds)
  }

  progress.seconds
}

fn place_at(download: Download, now: Moment) -> Place {
  Download { recording, position, is_finished, .. } = download
  Place { recording, position, is_finished, heard_at: now }
}

fn save_place(edit reader: Reader, id: Str, download: Download, finishes_book: Bool, now: Moment) {
  claim every other: Text {
    (other == id and finishes_book) or reader.marks.get(other) == (old reader).marks.get(other)
  }

  claim every other: Text { asks_the_same(old reader, reader, other) }
  claim every other in (old reader).wishes {
    reader.wishes.has(other) or (other == id and finishes_book)
  }

  claim every other: Text {
    other == id or reader.places.get(other) == (old reader).places.get(other)
  }

  claim every other in reader.wishes { (old reader).wishes.has(other) }
  claim is_at(reader.places.get(id), download, now)
  claim reader.places.size <= (old reader).places.size + 1
  claim if finishes_book { is_done_with(reader, id) }

  reader.places[id] = place_at(download, now)
  if finishes_book {
    reader.drop_wish(id)
    reader.set_marks(id, Marks { ..reader.marks_on(id), is_read: true })
  }
}

// Once a finished book has left the player, `is_read` is all that has to be remembered. If the
// reader wishes for it again, it then arrives as an unheard book. An issue's place is what keeps it
// from being sent again, so that's kept until the issue is too old to send.
pub fn forget_spent_places(edit reader: Reader, catalog: Catalog, now: Moment) {
  claim identical(reader, Reader { ..old reader, places: reader.places })
  claim reader.places.size <= (old reader).places.size
  claim every id: Text {
    if ((old reader).has_begun(id) and catalog.titles.row(id)?.issue is none)
        or reader.download(id) is not none
        or reader.places.has(id) {
      reader.places.get(id) == (old reader).places.get(id)
    }
  }

  var places = Map<Text, Place>()
  for id, place in reader.places {
    is_spent = match catalog.at(id).issue {
      some(issue) => newspapers.is_stale(issue, place.heard_at, now)
      none => place.is_finished
    }

    if not is_spent or reader.download(id) is not none or reader.is_kept(id) { places[id] = place }
  }

  reader.places = places
}
