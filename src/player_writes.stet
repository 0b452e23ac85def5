// What applies to every write that a player may make.
import server/http { SignedIn }
import server/rate
import server/rules { Actor }
import ./state { database, librarian_role }

// A write saves the reader's whole record, so it counts once for each thousand entries in that.
// Otherwise a player that had gone wrong could fill the disk. The burst covers a full wish list.
const writes = rate.Rate { name: "player_writes", n: 1, per: 1s, burst: 2000 }
const entries_per_write = 1000

// Returns who to make the change as, or fails with 429. A player's writes are all safe to repeat,
// so its idempotency keys are ignored. A stored reply may be out of date, or be one to an earlier
// player.
pub fn admit(caller: SignedIn<Text>) -> Actor<Text> {
  author = rules.caller(caller)
  if caller.role >= librarian_role { return author }
  entries = database.state().own_entry_count(caller)
  rate.enforce(writes, caller.id, max(entries.ceil_div(entries_per_write), 1))
  author.ignore_idempotency_key()
}
