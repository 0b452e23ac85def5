// What a player reports, and what that shows to be on it.
import json { Json }
import ./catalog { ByteCount, Catalog, Id, Length, Seconds }
import ./promises { lists_inherited, lists_the_same }
import ./reader { Download, Inherited, Player, Sequence }

const max_downloads = 2000

// Readers often stop during the closing announcement.
const closing_seconds = 120

pub data Reported is Json {
  title: Id,
  recording: Id,
  position: Seconds = 0,
  finished: Bool = false,
  missing_bytes: ByteCount = 0,
}

pub type AllReported = List<Reported>
  where it.size <= max_downloads and Set.of(it.map(each => each.title)).size == it.size,
    "must be at most 2000, with no title twice"

pub data Report is Json { sequence: Sequence, free_bytes: ByteCount, downloads: AllReported }

pub fn downloads_in(report: Report, catalog: Catalog, before: Player) -> Map<Text, Download> {
  claim lists_the_same(result, before, catalog, report.downloads)
  claim result.size <= report.downloads.size

  var downloads = Map<Text, Download>()
  for done, reported in report.downloads {
    invariant lists_the_same(downloads, before, catalog, report.downloads[..done])

    title = catalog.get(reported.title) else continue  // It's none of the library's business.
    length = catalog.known_recording(reported.title, title, reported.recording)?.seconds
    downloads[reported.title] = download_of(reported, before.downloads.get(reported.title), length)
  }

  downloads
}

// Some players go on saying `finished` when a book is heard again, so the position has to agree.
// One that counted as the end last time still does, whatever the length is now.
fn download_of(reported: Reported, previous: Download?, length: Length?) -> Download {
  was_at_end = previous is some(last)
    and last.is_finished
    and last.recording == reported.recording
    and last.position == reported.position
  is_at_end = length is some(end) and (reported.position - end).abs() <= closing_seconds
  Download {
    recording: reported.recording,
    position: reported.position,
    is_finished: reported.finished and reported.position > 0 and (is_at_end or was_at_end),
    missing_bytes: reported.missing_bytes,
  }
}

// Returns the bookmarks that haven't moved since the player's first check-in, other than those in
// issues. A title that isn't in the catalog yet may turn out to be a book.
pub fn inherited_in(
  report: Report,
  catalog: Catalog,
  before: Player,
  now: Moment,
) -> Map<Text, Inherited> {
  claim lists_inherited(result, before, catalog, report.downloads)

  var inherited = Map<Text, Inherited>()
  for done, reported in report.downloads {
    invariant lists_inherited(inherited, before, catalog, report.downloads[..done])

    Reported { title, recording, position, finished, .. } = reported
    last = before.inherited.get(title)
    bookmark = Inherited {
      recording,
      position,
      says_finished: finished,
      found_at: last?.found_at else now,
    }

    is_unmoved = before.checked_in_at is none or last == bookmark
    if is_unmoved and position > 0 and catalog.get(title)?.issue is none {
      inherited[title] = bookmark
    }
  }

  inherited
}
