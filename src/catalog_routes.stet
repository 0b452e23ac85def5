// The routes by which librarians keep the catalog.
import error
import json { Json }
import server/http { Request, Response, Staff }
import server/verbs { Verbs }
import ./catalog { Id, Issue, Name, Recordings, Title, Volume }
import ./state { database }

pub fn add_routes(edit router: http.Router<Text>) {
  // allow(mass-assignment): A librarian sets every field of a recording.
  router.write("PUT /books/:title", put_book)

  // allow(mass-assignment): The same goes for an issue's.
  router.write("PUT /issues/:title", put_issue)
  router.read("GET /titles/:title", show)
}

data NewBook is Json { name: Name, volume: Volume?, recordings: Recordings }

fn put_book(caller: Staff<Text>, request: Request, title: Id, new: NewBook) -> Response {
  put(caller, request, title, Title {
    name: new.name,
    volume: new.volume,
    recordings: new.recordings,
  })
}

data NewIssue is Json { name: Name, issue: Issue, recordings: Recordings }

fn put_issue(caller: Staff<Text>, request: Request, title: Id, new: NewIssue) -> Response {
  put(caller, request, title, Title {
    name: new.name,
    issue: new.issue,
    recordings: new.recordings,
  })
}

fn put(caller: Staff<Text>, request: Request, id: Id, title: Title) -> Response {
  database.write(request, caller, (state, _) => {
    if state.catalog.get(id) is some(present) and present.is_book() != title.is_book() {
      fail error.conflict("A book and an issue can't have the same id.", code: "wrong_kind")
    }

    state.catalog.put(id, title)
    http.empty(204)
  })
}

fn show(_: Staff<Text>, request: Request, title: Id) -> Title {
  database.read(request, state => error.found(state.catalog.get(title)))
}
