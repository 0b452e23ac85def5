// The routes by which librarians keep the catalog.
import error
import json { Json }
import server/http { Request, Response, Staff }
import server/verbs { Verbs }
import ./catalog { Id, Name, Recordings, Title, Volume }
import ./state { database }

pub fn add_routes(edit router: http.Router<Text>) {
  router.write("PUT /books/:title", put_book)
  router.read("GET /titles/:title", show)
}

data NewBook is Json { name: Name, volume: Volume?, recordings: Recordings }

fn put_book(caller: Staff<Text>, request: Request, title: Id, new: NewBook) -> Response {
  database.write(request, caller, (state, _) => {
    state.catalog.put(title, Title {
      name: new.name,
      volume: new.volume,
      recordings: new.recordings,
    })

    http.empty(204)
  })
}

fn show(_: Staff<Text>, request: Request, title: Id) -> Title {
  database.read(request, state => error.found(state.catalog.get(title)))
}
