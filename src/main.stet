// A service that keeps talking book players stocked from their readers' wish lists. A night's
// work starts at `check_in.answer`.
//
// What must never happen, and what stops it. The numbers are those of the rules in NOTES.md, and
// "the claims" are those on `check_in.answer`. README.md has the known limits.
// - A title that the reader still needs is removed, or one goes without need (1, 10, 11). The
//   claims protect what's begun, kept or stalled. `Draft.add` is proved to remove only for room.
// - A series comes out of order (2). series.stet holds later volumes back, and links.stet keeps
//   earlier ones on the player. The claims cover both.
// - A download takes space that isn't free for it (3, 8). The claims say that the downloads fit,
//   and `Draft.add` is proved to leave later ones only what isn't set aside.
// - A reader's record goes wrong, by a lost place, someone else's bookmark or a missed ending (4,
//   7, 12). The claims cover a check-in, and `State.rules` guards the places in every other change.
// - A reader is left short without need, or unseen (6, 9, 10). The claims say that stalled books
//   aren't stock, and that a player isn't idle while a book that's needed fits. planner.stet proves
//   that neither a failing removal nor a reserve holds such a book back, and household.tests checks
//   the pace and the running-low list.
// - A player sees or changes another reader, or is listened to once it's replaced (5). `sign_in`,
//   access.stet and state.stet refuse that, and privacy.stet proves that no reply gives one away.
// - One player fills the disk. player_writes.stet limits how much each may save.

import codec
import cores
import settings
import system
import server/auth
import server/config
import server/http
import server/members
import server/saved_state
import ./accounts
import ./catalog_routes
import ./outlook_routes
import ./player_routes
import ./privacy
import ./reader_routes
import ./state { admin_role, database, librarian_role, player_id }

fn add_routes(edit router: http.Router<Text>) {
  accounts.add_routes(edit router)
  catalog_routes.add_routes(edit router)
  reader_routes.add_routes(edit router)
  player_routes.add_routes(edit router)
  outlook_routes.add_routes(edit router)
  router.health("/healthz", () => true)
}

// A bearer token is either a player's key or a librarian's session.
fn sign_in(request: http.SignInRequest) -> auth.SignIn<Text> {
  as_player = auth.by_hash(request.bearer(), hash => {
    reader_id = database.state().reader_with_key(codec.hex(hash)) else return :unknown
    :found(player_id(reader_id), 0)
  })

  if as_player is :unknown {
    members.identify_caller(request, database.members())
  } else {
    as_player
  }
}

fn main() {
  system.private_file_modes()  // so that this machine's other users can't read what it saves
  host = settings.host("HOST") else "127.0.0.1"
  port = settings.port("PORT") else 8080
  http_config = http.Config { max_body: 256 << 10, staff_role: librarian_role }

  // Check the settings first, since opening the data may upgrade it, and that can't be undone.
  http_config.validate(host)
  with saved_state.Store = database.open() {
    members.add_admin_from_env("ADMIN_NAME", "ADMIN_PASSWORD", database, role: admin_role)
    cores.each(config.core_count(port), _ => {
      http.serve(
        host,
        port,
        http_config,
        sign_in,
        http.coded_errors,
        add_routes,
        store: database.upkeep(),
      )
    })
  }
}
