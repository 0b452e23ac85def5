// The rules in NOTES.md, for claims to use. They read the stored fields directly, and call none of
// the code that they judge.
import ./catalog { Catalog }
import ./check_in { Report, Reported }
import ./reader { Download, Reader }

// ## Nothing that's partly heard or kept is removed

pub spec fn is_partly_heard(reader: Reader, id: Str) -> Bool {
  (reader.places.get(id) is some(place) and not place.is_finished)
    or (reader.player is some(player)
      and player.downloads.get(id) is some(download)
      and download.position > 0
      and not download.is_finished)
}

pub spec fn is_protected(reader: Reader, catalog: Catalog, id: Str) -> Bool {
  storage = reader.marks.get(id)?.storage
  is_issue = catalog.titles.row(id) is some(title) and title.issue is not none
  storage == :keep or (storage != :remove and not is_issue and is_partly_heard(reader, id))
}

// ## A report is taken in faithfully

spec fn agrees(download: Download, reported: Reported) -> Bool {
  download.recording == reported.recording
    and download.position == reported.position
    and download.missing_bytes == reported.missing_bytes
    and (reported.finished or not download.is_finished)
}

// The reader's record has the report's free space, its titles that are in the catalog, and no
// others.
pub spec fn is_as_reported(reader: Reader, catalog: Catalog, report: Report) -> Bool {
  player = reader.player else return false
  player.free_bytes == report.free_bytes
    and (every reported in report.downloads {
      catalog.titles.row(reported.title) is none or player.downloads.has(reported.title)
    })
    and (every id, download in player.downloads {
      any reported in report.downloads { reported.title == id and agrees(download, reported) }
    })
}

// Nothing has changed in what the reader has asked to keep, to remove or to have out of order.
pub spec fn asks_the_same(before: Reader, after: Reader, id: Str) -> Bool {
  (before.marks.get(id)?.storage else :automatic) == (after.marks.get(id)?.storage else :automatic)
    and (before.marks.get(id)?.out_of_order else false)
      == (after.marks.get(id)?.out_of_order else false)
}

// ## A place isn't lost

pub spec fn is_begun_book(reader: Reader, catalog: Catalog, id: Str) -> Bool {
  reader.places.get(id) is some(place)
    and not place.is_finished
    and catalog.titles.row(id) is some(title)
    and title.issue is none
}

pub spec fn has_bookmark(report: Report, id: Str) -> Bool {
  any reported in report.downloads { reported.title == id and reported.position > 0 }
}
