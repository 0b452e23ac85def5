// A service that keeps talking book players stocked from their readers' wish lists. A night's
// work starts at `check_in.answer`.
//
// What must never happen, and what stops it:
// - A partly heard or kept book is removed, a volume is sent out of order, or downloads don't fit.
//   The claims on `check_in.answer` rule those out.
// - A begun or kept issue is removed to make room before it's finished. They rule that out too.
// - An unwanted book goes without need, takes a mark or a wish with it, or lets a later volume be
//   sent ahead. `clearing.removables` and `Draft.add` are proved to remove it only for room, and
//   the claims on `check_in.answer` rule out the rest.
// - An unread volume gives way while a later one on the player depends on it. Those claims rule
//   that out too.
// - A book that's heard right through stays on the wish list, or an edit to the catalog makes a
//   finished book begun. They say that it leaves, and that a repeated end is still the end.
// - A reader loses their place. Those claims cover a check-in, and `State.rules` is proved of every
//   other change.
// - Someone else's bookmarks cost a reader a place, a wish or a book. The same claims say that a
//   bookmark that came with the player changes nothing until it moves. But a copy in another
//   recording holds back the reader's own, which is a known limit in README.md.
// - A player sees or changes another reader. access.stet and `State.rules` refuse that, and
//   privacy.stet proves that no reply gives one away.
// - A replaced player is still listened to. `sign_in` and `State.check_caller` refuse its key.
// - One player fills the disk. player_writes.stet limits how much each may save.
// - A reader is left short without need. `check_in.answer` is proved not to leave a player idle
//   while a book that's begun or needed fits. household.tests checks the pace, and clearing.tests
//   making room.
// - A stalled book counts as stock, or stalling costs the reader a book, a place, a mark or a wish.
//   The claims on `check_in.answer` rule those out. stalls.tests checks what gets skipped.
// - Giving up one book or series leaves a reader with a reserve short. `check_in.answer` is proved
//   not to leave a player idle while a wish that would prevent that fits.
// - A reserve takes another download's turn. `planner.add_reserve` is proved only to add to them.
// - A failing removal holds back a download that already fits. `planner.fit` is proved to send it.
// - A later download takes the space that's set aside for a title. `Draft.add` is proved to leave
//   later ones only the rest, and clearing.tests checks what's sent against a slow model.
// - A reader runs out, or stops listening, unseen. household.tests looks for that too.

import codec
import cores
import settings
import system
import server/auth
import server/config
import server/http
import server/members
import server/saved_state
import ./accounts
import ./catalog_routes
import ./outlook_routes
import ./player_routes
import ./privacy
import ./reader_routes
import ./state { admin_role, database, librarian_role, player_id }

fn add_routes(edit router: http.Router<Text>) {
  accounts.add_routes(edit router)
  catalog_routes.add_routes(edit router)
  reader_routes.add_routes(edit router)
  player_routes.add_routes(edit router)
  outlook_routes.add_routes(edit router)
  router.health("/healthz", () => true)
}

// A bearer token is either a player's key or a librarian's session.
fn sign_in(request: http.SignInRequest) -> auth.SignIn<Text> {
  as_player = auth.by_hash(request.bearer(), hash => {
    reader_id = database.state().reader_with_key(codec.hex(hash)) else return :unknown
    :found(player_id(reader_id), 0)
  })

  if as_player is :unknown {
    members.identify_caller(request, database.members())
  } else {
    as_player
  }
}

fn main() {
  system.private_file_modes()  // so that this machine's other users can't read what it saves
  host = settings.host("HOST") else "127.0.0.1"
  port = settings.port("PORT") else 8080
  http_config = http.Config { max_body: 256 << 10, staff_role: librarian_role }

  // Check the settings first, since opening the data may upgrade it, and that can't be undone.
  http_config.validate(host)
  with saved_state.Store = database.open() {
    members.add_admin_from_env("ADMIN_NAME", "ADMIN_PASSWORD", database, role: admin_role)
    cores.each(config.core_count(port), _ => {
      http.serve(
        host,
        port,
        http_config,
        sign_in,
        http.coded_errors,
        add_routes,
        store: database.upkeep(),
      )
    })
  }
}
