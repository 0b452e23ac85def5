// Decides what a player is to do after a check-in.
import json { Json }
import ./catalog { ByteCount, Catalog, Id, Seconds }
import ./offers { Fetch, Offer }
import ./reader { Player, Reader }
import ./stock

// Half of what a check-in can list, which leaves room for what's copied to a player by hand.
const max_titles = 1000

// A position in something that's on the player.
pub data Bookmark is Json { title: Text, recording: Id, position: Seconds }

pub data Plan { fetch: List<Fetch> = [], resume: List<Bookmark> = [], lacks_space: Bool = false }

pub fn plan(reader: Reader, catalog: Catalog, now: Moment) -> Plan {
  player = reader.player else panic("only a reader with a player is planned for")
  shortfall = reader.pace.needed() - stock.on_player(reader, catalog, now)
  slots = max_titles - player.downloads.size
  var chosen = fit(offers.in_order(reader, catalog, now), shortfall, player.free_bytes, slots)
  chosen.resume = lost_bookmarks(reader, player)
  chosen
}

// Takes the offers in order, and passes over any that's too large.
fn fit(wanted: [Offer], shortfall: Int, free_bytes: ByteCount, slots: Int) -> Plan {
  var chosen = Plan {}, still_short = shortfall, room = free_bytes
  for offer in wanted {
    if offer.is_only_if_short and still_short <= 0 { continue }
    if offer.fetch.bytes > room or chosen.fetch.size >= slots {
      chosen.lacks_space = true
      continue
    }

    room -= offer.fetch.bytes
    still_short -= offer.seconds
    chosen.fetch.push(offer.fetch)
  }

  chosen
}

// Returns the reader's places that the player doesn't have right.
fn lost_bookmarks(reader: Reader, player: Player) -> List<Bookmark> {
  player.downloads.filter_map((title, download) => {
    position = try reader.position_in(title, download.recording)
    if position == download.position { return none }
    Bookmark { title, recording: download.recording, position }
  })
}
