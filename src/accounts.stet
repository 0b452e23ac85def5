// The librarians' accounts. Nobody can sign up: the admin adds them.
import error
import json { Json }
import server/account
import server/http { Anyone, Created, NoLimit, Reply, Request, Response, Staff }
import server/members
import server/verbs { Verbs }
import ./state { admin_role, database, librarian_role }

pub fn add_routes(edit router: http.Router<Text>) {
  router.write("POST /logout", log_out)
  router.read("GET /librarians", list)
  router.write("DELETE /librarians/:librarian", remove)

  // These hash a password, so they get a longer time limit.
  router.with(members.slow, group => {
    group.write("POST /login", log_in)
    group.write("PUT /password", change_password)
    group.write("POST /librarians", add)
  })
}

// server/members limits guessing itself.
fn log_in(_: Anyone<NoLimit>, request: Request) -> Response {
  members.log_in_by_name(request, database)
}

fn log_out(caller: Staff<Text>, request: Request) -> Response {
  members.log_out(request, http.caller_of_staff(caller), database)
}

data NewPassword is Json { old_password: account.Password, new_password: account.Password }

fn change_password(caller: Staff<Text>, request: Request, sent: NewPassword) -> Response {
  members.new_password(
    request,
    http.caller_of_staff(caller),
    sent.old_password,
    sent.new_password,
    database,
    (_, _) => http.json(200, `{}`),
  )
}

data Librarian is Json { id: Text, name: Text }
data Librarians is Json { librarians: List<Librarian> }

fn list(_: Staff<Text>) -> Librarians {
  everyone = database.members().list().items
  Librarians { librarians: everyone.map(member => Librarian { id: member.id, name: member.name }) }
}

data NewLibrarian is Json { name: Text, password: Text }

fn add(caller: Staff<Text>, request: Request, new: NewLibrarian) -> Response {
  check_is_admin(caller)
  password = members.hash_password(new.password, database)
  database.write(request, caller, (_, tx) => {
    member = members.add_account(edit tx, new.name, password, database)
    members.set_role(edit tx, member.id, librarian_role, members.as_staff(caller), database)
    Created(Librarian { id: member.id, name: member.name }).respond()
  })
}

fn remove(caller: Staff<Text>, request: Request, librarian: Str) -> Response {
  check_is_admin(caller)
  database.write(request, caller, (_, tx) => {
    members.remove_account(edit tx, librarian, members.as_staff(caller), database)
    http.empty(204)
  })
}

fn check_is_admin(caller: Staff<Text>) {
  if caller.role < admin_role { fail error.forbidden() }
}
