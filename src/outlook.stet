// When a reader will run out, and why.
import ./catalog { Catalog }
import ./offers
import ./pace { day }
import ./reader { Player, Reader }

// A player that's this much later than usual may be broken or unplugged.
const lateness = 24h

const longest_idle = 24h * 6

// A player that was saved without a count goes by its last check-in.
pub fn idle_since(player: Player) -> Moment? {
  if player.outcome.stock_seconds > 0 { player.idle_since else player.checked_in_at } else { none }
}

// Returns what that becomes at a check-in.
pub fn next_idle_since(before: Moment?, has_stock: Bool, has_moved: Bool, now: Moment) -> Moment? {
  if not has_stock { return none }
  if has_moved { now } else { before else now }
}

// Returns when the reader stopped listening, if they've had books and played none for too long.
fn not_listening_since(reader: Reader) -> Moment? {
  player = try reader.player
  (first, latest) = (try player.idle_since, try player.checked_in_at)
  if latest - first > longest_idle and not reader.preferences.newspapers_only {
    first
  } else {
    none
  }
}

// Returns none if no player has reported anything for them to hear.
pub fn runs_out_at(reader: Reader) -> Moment? {
  // The date is never later than the stock will last, at the estimated pace.
  claim if result is some(date) and not reader.preferences.newspapers_only {
    reader.player is some(present)
      and present.checked_in_at is some(then)
      and (present.outcome.stock_seconds < 0
        or (date - then).seconds() * reader.pace.per_day()
          <= present.outcome.stock_seconds * 86_400)
  }

  player = try reader.player
  checked_in_at = try player.checked_in_at
  if not_listening_since(reader) is some(since) { return since }

  // Someone who takes only newspapers has what they want for as long as those keep arriving.
  if reader.preferences.newspapers_only {
    if reader.preferences.newspapers.is_empty() or player.outcome.lacks_paper {
      return checked_in_at
    }

    return try next_check_in(reader) + lateness + 24h * 2
  }

  checked_in_at + Duration.from_seconds(player.outcome.stock_seconds * day / reader.pace.per_day())
}

pub fn next_check_in(reader: Reader) -> Moment? {
  player = try reader.player
  try player.checked_in_at + Duration.from_seconds(reader.pace.expected_gap())
}

// The first thing for a librarian to look into.
pub type Cause =
  | no_player
  | not_checking_in
  | not_listening
  | orders_not_confirmed  // The player was given work, and hasn't reported back.
  | player_full
  | refill_due   // Nothing is wrong. There's more to send when the player next connects.
  | wishes_held  // They all wait for a volume, an issue, a recording or another narrator.
  | no_wishes_left

pub fn cause(reader: Reader, catalog: Catalog, now: Moment) -> Cause {
  player = reader.player else return :no_player
  expected = next_check_in(reader) else return :not_checking_in
  if now > expected + lateness { return :not_checking_in }
  if not_listening_since(reader) is not none { return :not_listening }
  if player.outcome.has_work { return :orders_not_confirmed }
  if player.outcome.lacks_space { return :player_full }
  if reader.preferences.newspapers_only {
    if reader.preferences.newspapers.is_empty() { return :no_wishes_left }
    return if player.outcome.lacks_paper { :wishes_held } else { :refill_due }
  }

  wishes = offers.of_wishes(reader, catalog)
  if wishes.any(wish => wish is :ready(_)) { return :refill_due }
  if wishes.all(wish => wish is :on_player) { :no_wishes_left } else { :wishes_held }
}
