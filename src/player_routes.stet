// The routes for giving out players, and taking them back.
import codec
import json { Json }
import server/auth
import server/http { Request, Response, Staff }
import server/verbs { Verbs }
import ./catalog { Name }
import ./state { database, player_id }

pub fn add_routes(edit router: http.Router<Text>) {
  router.write("POST /readers/:id/player", give_player)
  router.write("DELETE /readers/:id/player", retire_player)
}

data NewPlayer is Json { serial: Name }

// This is for the reader's first player and for a replacement. The key is shown only this once.
fn give_player(caller: Staff<Text>, request: Request, id: Str, new: NewPlayer) -> Response {
  key = auth.new_token()
  database
    .write(request, caller, (state, tx) => {
      var reader = state.reader_to_change(tx, id)
      reader.replace_player(new.serial, codec.hex(key.hash))
      state.save_reader(id, reader)

      // The new player has the old one's name, and may choose the same idempotency keys.
      _ = tx.remove_idempotency_keys(player_id(id))
      http.json(201, json.object().put("reader", id).finish())
    })
    .with_token("key", key)
}

fn retire_player(caller: Staff<Text>, request: Request, id: Str) -> Response {
  database.write(request, caller, (state, tx) => {
    var reader = state.reader_to_change(tx, id)
    reader.player = none
    state.save_reader(id, reader)
    http.empty(204)
  })
}
