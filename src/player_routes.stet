// The routes for giving out players, and the one that they check in by.
import codec
import json { Json }
import server/auth
import server/http { Request, Response, SignedIn, Staff }
import server/verbs { Verbs }
import ./catalog { Name }
import ./player_writes
import ./replies
import ./reports { Report }
import ./state { database }

pub fn add_routes(edit router: http.Router<Text>) {
  router.write("POST /readers/:id/player", give_player)
  router.write("DELETE /readers/:id/player", retire_player)
  router.with(
    http.Options { max_body: 1 << 20, cpu: 1s },
    group => group.write("POST /check-ins", take_report),
  )
}

data NewPlayer is Json { serial: Name }

// This is for the reader's first player and for a replacement. The key is shown only this once.
fn give_player(caller: Staff<Text>, request: Request, id: Str, new: NewPlayer) -> Response {
  key = auth.new_token()
  database
    .write(request, caller, (state, tx) => {
      var reader = state.reader_to_change(tx, id)
      reader.replace_player(new.serial, codec.hex(key.hash))
      state.save_reader(id, reader)
      http.json(201, json.object().put("reader", id).finish())
    })
    .with_token("key", key)
}

fn retire_player(caller: Staff<Text>, request: Request, id: Str) -> Response {
  database.write(request, caller, (state, tx) => {
    var reader = state.reader_to_change(tx, id)
    reader.player = none
    state.save_reader(id, reader)
    http.empty(204)
  })
}

fn take_report(caller: SignedIn<Text>, request: Request, report: Report) -> Response {
  author = player_writes.admit(caller)
  database.write(request, author, (state, tx) => replies.take_report(edit state, tx, report))
}
