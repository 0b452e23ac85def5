// What applies to every write that a player may make.
import server/http { SignedIn }
import server/rules { Actor }
import ./state { librarian_role }

// Returns who to make the change as. A player's writes are all safe to repeat, so its idempotency
// keys are ignored. A stored reply may be out of date, or be one to the player that it replaced.
pub fn admit(caller: SignedIn<Text>) -> Actor<Text> {
  author = rules.caller(caller)
  if caller.role >= librarian_role { return author }
  author.ignore_idempotency_key()
}
