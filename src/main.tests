// These tests run the real server on a simulated network, disk and clock.
import json
import tasks
import server/access_test { Customer }
import server/request_search
import server/scenarios { Reply, TestClient, anonymous, as_user, kill, move_clock, start, wait }
import server/two_worlds
import ./helpers { at, finished }
import ./preferences { Preferences }
import ./reports { Report, Reported }

with scenarios

fn with_server(scene: fn()) {
  scenarios.run(main, settings: ["ADMIN_NAME=admin", "ADMIN_PASSWORD=admin password"], scene)
}

fn log_in(name: Str) -> TestClient {
  as_user(name)
    .with_login(anonymous().post("/login", "name={name}&password={name}+password", :form))
}

// A book of ten hours and 100 bytes, in one recording. `more` is any other fields.
fn book_json(name: Str, more: Str = "") -> Text {
  recording = `{"id":"r","narrator":"Eva","bytes":100,"seconds":36000}`
  "\{\"name\":{json.quote(name)},\"recordings\":[{recording}]{more}}"
}

// An issue of "dn", from the day that a scene begins.
fn issue_json() -> Text {
  book_json("DN", `,"issue":{"newspaper":"dn","date":"2027-03-01"}`)
}

fn add_librarian(admin: TestClient, name: Str) -> Reply {
  admin.post(
    "/librarians",
    json.object().put("name", name).put("password", "{name} password").finish(),
  )
}

// Returns the new reader's path.
fn enroll(librarian: TestClient, name: Str) -> Text {
  "/readers/" + librarian.post("/readers", json.object().put("name", name).finish()).text_at("id")
}

fn give_player(librarian: TestClient, reader: Str, serial: Str = "P1") -> TestClient {
  reply = librarian.post("{reader}/player", json.object().put("serial", serial).finish())
  as_user(serial).with_login(reply, token_at: "key")
}

fn check_in(player: TestClient, sequence: Int, free_bytes: Int, downloads: [Reported]) -> Reply {
  player.post("/check-ins", json.encode(Report { sequence, free_bytes, downloads }))
}

// ## Librarians

test "only the admin adds and removes librarians, and one who is removed is shut out" {
  with_server(() => {
    admin = log_in("admin")
    id = add_librarian(admin, "lena").text_at("id")
    lena = log_in("lena")
    expect lena.get("/librarians").int_at("librarians.size") == 2
    expect lena.put("/books/b1", book_json("Kallocain")).status() == 204
    expect add_librarian(lena, "mats").status() == 403
    expect lena.delete("/librarians/{id}").status() == 403

    expect admin.delete("/librarians/{id}").status() == 204
    expect lena.get("/titles/b1").status() == 401
  })
}

test "a new password and logging out each end a session" {
  with_server(() => {
    admin = log_in("admin")
    reply =
      admin.put("/password", `{"old_password":"admin password","new_password":"a longer one"}`)
    renewed = as_user("admin").with_login(reply)
    expect admin.get("/librarians").status() == 401
    expect renewed.post("/logout", "").status() == 204
    expect renewed.get("/librarians").status() == 401
  })
}

// ## The catalog

test "a book is saved, survives a crash, and can be corrected" {
  with_server(() => {
    admin = log_in("admin")
    expect admin.put("/books/b1", book_json("Röda rumet")).status() == 204
    kill()
    start([])
    expect admin.get("/titles/b1").text_at("name") == "Röda rumet"
    expect admin.put("/books/b1", book_json("Röda rummet")).status() == 204
    expect admin.get("/titles/b1").text_at("name") == "Röda rummet"
    expect admin.get("/titles/b2").status() == 404
    expect anonymous().put("/books/b1", book_json("Spam")).status() == 401
  })
}

test "a book that makes no sense is refused" {
  with_server(() => {
    admin = log_in("admin")
    good = book_json("Kallocain")
    twin = `[{"id":"r","narrator":"Per","bytes":1,"seconds":1},`
    for bad in [
      book_json(" "),
      book_json("Kallocain", `,"volume":{"series":"s","number":0}`),
      good.replace(":100,", ":0,"),
      good.replace("36000", "-1"),
      good.replace("[", twin),
    ] {
      expect admin.put("/books/b1", bad).status() == 400
    }
  })
}

// ## Readers

test "a librarian enrolls a reader, keeps their wish list and marks, and erases them" {
  with_server(() => {
    admin = log_in("admin")
    astrid = enroll(admin, "Astrid")
    for id in ["a", "b", "c"] {
      _ = admin.put("/books/{id}", book_json("Book {id}"))
      expect admin.put("{astrid}/wishes/{id}", `{"first":true}`).status() == 204
    }

    expect admin.put("{astrid}/wishes/unknown", `{}`).status() == 404
    expect admin.delete("{astrid}/wishes/b").status() == 204
    wishes = admin.get("{astrid}/wishes")
    expect wishes.int_at("wishes.size") == 2 and wishes.text_at("wishes.0.name") == "Book c"

    // A change leaves alone the marks that it doesn't name.
    _ = admin.patch("{astrid}/marks/a", `{"storage":"keep"}`)
    _ = admin.patch("{astrid}/marks/a", `{"is_read":true}`)
    expect admin.get("{astrid}/marks/a").body
      == `{"storage":"keep","is_read":true,"out_of_order":false}`

    expect admin.put("{astrid}/contact", `{"name":"Astrid L","phone":"08-123"}`).status() == 204
    expect admin.get("/readers").text_at("readers.0.contact.phone") == "08-123"
    expect admin.delete(astrid).status() == 204
    expect admin.get("{astrid}/wishes").status() == 404
  })
}

test "wishes that are added at the same time are all kept" {
  with_server(() => {
    admin = log_in("admin")
    astrid = enroll(admin, "Astrid")
    for i in 0..3 { _ = admin.put("/books/b{i}", book_json("Book {i}")) }
    _ = simulate(only: [], () => tasks.map_index(3, i => admin.put("{astrid}/wishes/b{i}", `{}`)))
    expect admin.get("{astrid}/wishes").int_at("wishes.size") == 3
  })
}

// ## Check-ins

test "a check-in is taken from a player alone, and only if it's up to date and makes sense" {
  with_server(() => {
    admin = log_in("admin")
    _ = admin.put("/books/a", book_json("Kallocain"))
    astrid = enroll(admin, "Astrid")
    player = give_player(admin, astrid)
    expect check_in(admin, 1, 0, []).status() == 403
    for _ in 0..2 { expect check_in(player, 7, 0, [at("a", 60)]).status() == 200 }
    expect check_in(player, 6, 0, [finished("a")]).text_at("message") == "The latest sequence is 7."
    expect admin.get("{astrid}/marks/a").json_at("is_read") == "false"

    twice = json.encode([at("a", 1), at("a", 2)])
    for bad in [
      `{"sequence":8,"free_bytes":-1,"downloads":[]}`,
      `{"sequence":8,"free_bytes":0}`,
      `{"sequence":8,"free_bytes":0,"downloads":` + twice + "}",
    ] {
      expect player.post("/check-ins", bad).status() == 400
    }
  })
}

test "a wish is sent once its narrator is no longer avoided" {
  with_server(() => {
    admin = log_in("admin")
    _ = admin.put("/books/a", book_json("Kallocain"))
    astrid = enroll(admin, "Astrid")
    player = give_player(admin, astrid)
    _ = admin.put("{astrid}/wishes/a", `{}`)
    expect player.put("{astrid}/preferences", `{"avoided_narrators":["eva"]}`).status() == 204
    expect admin.get("{astrid}/preferences").text_at("avoided_narrators.0") == "eva"
    expect admin.get("{astrid}/wishes").text_at("wishes.0.status") == "avoided_narrator"
    expect check_in(player, 1, 100, []).json_at("fetch") == "[]"

    _ = player.put("{astrid}/preferences", `{}`)
    expect admin.get("{astrid}/wishes").text_at("wishes.0.status") == "ready"
    orders = check_in(player, 2, 100, [])
    expect orders.json_at("fetch") == `[{"title":"a","recording":"r","bytes":100,"position":0}]`
    expect orders.json_at("check_in_again") == "true"

    expect check_in(player, 3, 0, [at("a", 0)]).json_at("check_in_again") == "false"
    expect admin.get("{astrid}/wishes").text_at("wishes.0.status") == "on_player"
  })
}

test "a reader has a reserve unless their preferences say otherwise" {
  with_server(() => {
    admin = log_in("admin")
    path = enroll(admin, "Astrid") + "/preferences"
    expect admin.get(path).json_at("reserve") == "true"
    _ = admin.put(path, `{"reserve":false}`)
    expect admin.get(path).json_at("reserve") == "false"
    _ = admin.put(path, `{}`)
    expect admin.get(path).json_at("reserve") == "true"
  })
}

test "a book can be wished for before it has been recorded" {
  with_server(() => {
    admin = log_in("admin")
    _ = admin.put("/books/a", `{"name":"Kallocain","recordings":[]}`)
    astrid = enroll(admin, "Astrid")
    player = give_player(admin, astrid)
    _ = player.put("{astrid}/wishes/a", `{}`)
    expect player.get("{astrid}/wishes").text_at("wishes.0.status") == "no_recording"
    expect check_in(player, 1, 100, []).json_at("fetch") == "[]"
    _ = admin.put("/books/a", book_json("Kallocain"))
    expect check_in(player, 2, 100, []).text_at("fetch.0.title") == "a"
  })
}

test "the wish list says which volume a book waits for, and the reader can ask for it anyway" {
  with_server(() => {
    admin = log_in("admin")
    _ = admin.put("/books/v2", book_json("Invandrarna", `,"volume":{"series":"s","number":2}`))
    astrid = enroll(admin, "Astrid")
    player = give_player(admin, astrid)
    _ = player.put("{astrid}/wishes/v2", `{}`)
    expect player.get("{astrid}/wishes").json_at("wishes.0")
      == `{"title":"v2","name":"Invandrarna","status":"after_volume","awaited_volume":1}`
    expect check_in(player, 1, 100, []).json_at("fetch") == "[]"
    _ = player.patch("{astrid}/marks/v2", `{"out_of_order":true}`)
    expect check_in(player, 2, 100, []).text_at("fetch.0.title") == "v2"
  })
}

test "a subscriber is sent the day's paper" {
  with_server(() => {
    admin = log_in("admin")
    astrid = enroll(admin, "Astrid")
    subscription = `{"newspapers":["dn"]}`
    expect admin.put("{astrid}/preferences", subscription).text_at("error") == "unknown_newspaper"
    expect admin.put("/issues/dn-1", issue_json()).status() == 204
    expect admin.put("{astrid}/preferences", subscription).status() == 204
    expect check_in(give_player(admin, astrid), 1, 100, []).text_at("fetch.0.title") == "dn-1"

    expect admin.put("/books/dn-1", book_json("DN")).text_at("error") == "wrong_kind"
    expect admin.put("{astrid}/wishes/dn-1", `{}`).text_at("error") == "wrong_kind"
  })
}

test "a player is told what to remove and resume, even of recordings withdrawn before a crash" {
  with_server(() => {
    admin = log_in("admin")
    (astrid, player) = one_minute_in(admin)
    for id in ["done", "kept", "again", "new"] { _ = admin.put("/books/{id}", book_json(id)) }
    for id in ["done", "again"] {
      _ = admin.put("/books/{id}", `{"name":"Gone","recordings":[]}`)
    }

    _ = player.patch("{astrid}/marks/kept", `{"storage":"keep"}`)
    kill()
    start([])

    // Neither of these takes the mark away.
    for id in ["kept", "new"] { _ = player.put("{astrid}/wishes/{id}", `{}`) }
    _ = player.delete("{astrid}/wishes/kept")

    heard_again = Reported { ..at("again", 60), finished: true }
    orders = check_in(player, 2, 0, [at("a", 0), finished("kept"), heard_again, finished("done")])
    expect orders.json_at("remove") == `[{"title":"done","recording":"r","position":36000}]`
    expect orders.json_at("resume") == `[{"title":"a","recording":"r","position":60}]`
    expect orders.json_at("fetch") == "[]" and orders.json_at("check_in_again") == "true"
  })
}

test "a player is asked to report back when all it has to do is put a bookmark right" {
  with_server(() => {
    (_, player) = one_minute_in(log_in("admin"))
    expect check_in(player, 2, 0, [at("a", 0)]).json_at("check_in_again") == "true"
    expect check_in(player, 3, 0, [at("a", 60)]).json_at("check_in_again") == "false"
  })
}

test "a reader with centuries of listening can still be shown" {
  with_server(() => {
    admin = log_in("admin")
    (astrid, player) = one_minute_in(admin)
    longest = book_json("Long").replace("36000", "36000000")
    for i in 0..600 { _ = admin.put("/books/b{i}", longest) }
    expect check_in(player, 2, 0, List.filled_by(600, i => at("b{i}", 1))).status() == 200
    expect admin.get(astrid).status() == 200
    expect admin.get("/running-low?days=365").int_at("readers.size") == 0
  })
}

// ## Replacing a player

// Returns Astrid's path and her player, which has reported a minute of the book "a".
fn one_minute_in(admin: TestClient) -> (Text, TestClient) {
  _ = admin.put("/books/a", book_json("Kallocain"))
  astrid = enroll(admin, "Astrid")
  player = give_player(admin, astrid)
  _ = check_in(player, 0, 0, [])
  expect check_in(player, 1, 0, [at("a", 60)]).status() == 200
  (astrid, player)
}

// This runs many times, each with a different crash, power loss or disk fault.
test "whatever fails, a replacement gets the last place that was acknowledged" {
  with_server(() => {
    admin = log_in("admin")
    (astrid, broken) = one_minute_in(admin)
    reply = simulate(() => check_in(broken, 2, 0, [at("a", 900)]))
    position = check_in(give_player(admin, astrid, "P2"), 0, 100, []).int_at("fetch.0.position")
    expect position == 900 or (position == 60 and reply.end is not :status(200))
  })
}

test "a second-hand player's bookmark isn't taken for the reader's, even after a crash" {
  with_server(() => {
    admin = log_in("admin")
    (astrid, _) = one_minute_in(admin)
    second_hand = give_player(admin, astrid)  // It has the same serial.
    for sequence in 1..=2 {
      orders = check_in(second_hand, sequence, 0, [finished("a")])
      expect orders.json_at("resume") == `[{"title":"a","recording":"r","position":60}]`
      kill()
      start([])
    }

    expect admin.get("{astrid}/marks/a").json_at("is_read") == "false"
  })
}

test "a check-in that races with a replacement counts in full or not at all" {
  with_server(() => {
    admin = log_in("admin")
    (astrid, broken) = one_minute_in(admin)
    (reply, replacement) = simulate(only: [], () => {
      tasks.all(
        () => check_in(broken, 2, 0, [at("a", 900)]),
        () => give_player(admin, astrid, "P2"),
      )
    })

    position = check_in(replacement, 0, 100, []).int_at("fetch.0.position")
    expect (reply.status(), position) is (200, 900) | (401, 60)
  })
}

test "a replacement's requests aren't taken for repeats of the old player's" {
  with_server(() => {
    admin = log_in("admin")
    (astrid, broken) = one_minute_in(admin)
    keep = `{"storage":"keep"}`
    for i in 0..300 {
      _ = broken.with_header("idempotency-key", "{i}").patch("{astrid}/marks/a", keep)
    }

    replacement = give_player(admin, astrid, "P2")
    for i in 0..300 {
      _ = admin.patch("{astrid}/marks/a", `{"storage":"automatic"}`)
      _ = replacement.with_header("idempotency-key", "{i}").patch("{astrid}/marks/a", keep)
      expect admin.get("{astrid}/marks/a").text_at("storage") == "keep"
    }
  })
}

test "check-ins that overtake each other leave the later place" {
  with_server(() => {
    admin = log_in("admin")
    (astrid, player) = one_minute_in(admin)
    _ = simulate(only: [], () => tasks.map_index(2, i => check_in(player, 2 + i, 0, [
      at("a", 100 + i),
    ])))
    expect check_in(give_player(admin, astrid, "P2"), 0, 100, []).int_at("fetch.0.position") == 101
  })
}

// ## Stalled books

test "the stalled list has what's whole on the player, the largest first and then by id" {
  with_server(() => {
    admin = log_in("admin")
    (astrid, player) = one_minute_in(admin)
    for id in ["piece", "gone", "odd"] { _ = admin.put("/books/{id}", book_json(id)) }
    _ = admin.put("/books/withdrawn", book_json("Large").replace(":100,", ":500,"))
    _ = admin.put("/books/withdrawn", `{"name":"Large","recordings":[]}`)
    for number in 1..=2 {
      volume = ",\"volume\":\{\"series\":\"s\",\"number\":{number}}"
      _ = admin.put("/books/v{number}", book_json("Volume {number}", volume))
      _ = admin.put("{astrid}/wishes/v{number}", `{}`)
    }

    downloads: List<Reported> = [
      Reported { ..at("odd", 60), recording: "home-made" },
      Reported { ..at("piece", 60), missing_bytes: 1 },
      at("v2", 0),
      at("v1", 60),
      at("a", 60),
      at("withdrawn", 60),
    ]
    _ = check_in(player, 2, 0, downloads + [at("gone", 60)])
    move_clock(24h * 7)
    expect player.get("{astrid}/stalled").body == `{"books":[]}`

    _ = check_in(player, 3, 0, downloads)
    list = player.get("{astrid}/stalled")
    rows = List.filled_by(list.int_at("books.size"), i => {
      (list.text_at("books.{i}.title"), list.int_at("books.{i}.bytes"))
    })

    expect rows == [("withdrawn", 500), ("a", 100), ("v1", 100), ("v2", 100), ("odd", 0)]
    expect list.text_at("books.1.reason") == "stopped"
    expect list.text_at("books.1.heard_at").starts_with("2027-03-01T09:00")
    expect list.json_at("books.3")
      == `{"title":"v2","name":"Volume 2","reason":"after_volume","bytes":100}`
  })
}

test "a skipped book survives a crash, and only librarians and the reader's own player see it" {
  with_server(() => {
    admin = log_in("admin")
    astrid = enroll(admin, "Astrid")
    player = give_player(admin, astrid)
    for id in ["a", "b"] {
      _ = admin.put("/books/{id}", book_json(id))
      _ = player.put("{astrid}/wishes/{id}", `{}`)
    }

    for i, position in [0, 600] { _ = check_in(player, i, 0, [at("a", 0), at("b", position)]) }
    kill()
    start([])
    for client in [admin, player] {
      expect client.get("{astrid}/stalled").json_at("books")
        == `[{"title":"a","name":"a","reason":"skipped","bytes":100}]`
    }

    expect give_player(admin, enroll(admin, "Bertil"), "P2").get("{astrid}/stalled").status() == 404
    expect anonymous().get("{astrid}/stalled").status() == 401
    _ = player.put("{astrid}/wishes/a", `{}`)
    expect player.get("{astrid}/stalled").json_at("books") == "[]"
  })
}

// ## Unwanted books

test "dropping a wish lets its book make room, and it can be wished for again" {
  with_server(() => {
    admin = log_in("admin")
    astrid = enroll(admin, "Astrid")
    player = give_player(admin, astrid)
    for id in ["a", "b"] {
      _ = admin.put("/books/{id}", book_json(id))
      _ = player.put("{astrid}/wishes/{id}", `{}`)
    }

    expect check_in(player, 1, 0, [at("a", 0)]).json_at("check_in_again") == "false"
    expect admin.get("/running-low?days=5").text_at("readers.0.cause") == "player_full"
    _ = player.delete("{astrid}/wishes/a")
    expect check_in(player, 2, 0, [at("a", 0)]).json_at("remove")
      == `[{"title":"a","recording":"r","position":0}]`
    expect check_in(player, 3, 100, []).text_at("fetch.0.title") == "b"
    expect player.get("{astrid}/marks/a").text_at("storage") == "automatic"
    _ = player.put("{astrid}/wishes/a", `{"first":true}`)
    expect check_in(player, 4, 100, []).text_at("fetch.0.title") == "a"
  })
}

// ## Running low

test "librarians see who is about to run out, the soonest first" {
  with_server(() => {
    admin = log_in("admin")
    (astrid, _) = one_minute_in(admin)  // Just under ten hours lasts her just under five days.
    _ = enroll(admin, "Bertil")
    low = admin.get("/running-low")
    expect low.int_at("readers.size") == 1 and low.text_at("readers.0.cause") == "no_player"
    expect admin.get("/running-low?days=5").int_at("readers.size") == 2

    view = admin.get(astrid)
    expect view.int_at("player.stock_seconds") == 35_940 and view.int_at("needed_seconds") == 72_000
    expect view.json_at("titles")
      == `[{"title":"a","name":"Kallocain","is_on_player":true,"position":60,"is_finished":false}]`

    move_clock(24h * 3)
    later = admin.get("/running-low")
    expect later.text_at("readers.1.contact.name") == "Astrid"
    expect later.text_at("readers.1.cause") == "no_wishes_left"
    expect later.text_at("readers.1.runs_out_at").starts_with("2027-03-06T08:4")
  })
}

test "a reader of papers alone is listed once none of theirs has had an issue for over a week" {
  with_server(() => {
    admin = log_in("admin")
    for (paper, date) in [("gp", "2027-02-21"), ("svd", "2027-02-22")] {
      issue = issue_json().replace("dn", paper).replace("2027-03-01", date)
      _ = admin.put("/issues/{paper}-1", issue.replace(":100,", ":50,").replace("36000", "5400"))
    }

    (astrid, bertil) = (enroll(admin, "Astrid"), enroll(admin, "Bertil"))
    (hers, his) = (give_player(admin, astrid), give_player(admin, bertil, "P2"))
    for player in [hers, his] { _ = check_in(player, 0, 0, []) }
    _ = hers.put("{astrid}/preferences", `{"newspapers":["gp"],"newspapers_only":true}`)
    _ = his.put("{bertil}/preferences", `{"newspapers":["gp","svd"],"newspapers_only":true}`)
    wait(1m)
    _ = check_in(hers, 1, 1000, [])
    for file in [at("svd-1", 0), Reported { ..at("svd-1", 5400), finished: true }] {
      _ = check_in(his, 1, 0, [file])
      low = admin.get("/running-low")
      expect low.int_at("readers.size") == 1 and low.text_at("readers.0.contact.name") == "Astrid"
      expect low.text_at("readers.0.cause") == "wishes_held"
      expect low.text_at("readers.0.runs_out_at")
        == admin.get(astrid).text_at("player.checked_in_at")
    }
  })
}

test "the days that a reader hasn't listened for are still counted after a crash" {
  with_server(() => {
    admin = log_in("admin")
    _ = admin.put("/books/a", book_json("Kallocain"))
    astrid = enroll(admin, "Astrid")
    player = give_player(admin, astrid)
    _ = player.put("{astrid}/wishes/a", `{}`)
    for sequence, days in [0, 5, 2] {
      move_clock(24h * days)
      _ = check_in(player, sequence, 0, [at("a", 0)])
      kill()
      start([])
      listed = log_in("admin").get("/running-low").int_at("readers.size")
      expect listed == if sequence == 2 { 1 } else { 0 }
    }

    low = log_in("admin").get("/running-low")
    expect low.text_at("readers.0.cause") == "not_listening"
    expect low.text_at("readers.0.runs_out_at").starts_with("2027-03-01T09:00")
    _ = check_in(player, 3, 0, [at("a", 60)])
    expect log_in("admin").get("/running-low").int_at("readers.size") == 0
  })
}

// ## Who may do what

test "a player acts for its own reader alone, until it's replaced or retired" {
  with_server(() => {
    admin = log_in("admin")
    _ = admin.put("/books/a", book_json("Kallocain"))
    (astrid, bertil) = (enroll(admin, "Astrid"), enroll(admin, "Bertil"))
    first = give_player(admin, astrid)
    expect first.put("{astrid}/wishes/a", `{}`).status() == 204
    expect first.put("{bertil}/wishes/a", `{}`).status() == 404
    expect first.get("{bertil}/wishes").status() == 404
    expect first.get("/readers").status() == 403
    expect first.post("{astrid}/player", `{"serial":"X"}`).status() == 403

    second = give_player(admin, astrid, "P2")
    expect first.get("{astrid}/wishes").status() == 401
    expect second.get("{astrid}/wishes").int_at("wishes.size") == 1
    expect admin.delete("{astrid}/player").status() == 204
    expect second.get("{astrid}/wishes").status() == 401
  })
}

test "a player may send a whole wish list at once, but can't write without limit by any route" {
  with_server(() => {
    admin = log_in("admin")
    (astrid, player) = one_minute_in(admin)
    for _ in 0..1000 { expect player.put("{astrid}/wishes/a", `{}`).status() == 204 }
    expect any _ in 0..1500 { player.put("{astrid}/wishes/a", `{}`).status() == 429 }
    for reply in [
      player.delete("{astrid}/wishes/a"),
      player.put("{astrid}/preferences", `{}`),
      player.patch("{astrid}/marks/a", `{}`),
      check_in(player, 2, 0, []),
    ] {
      expect reply.status() == 429
    }

    // Nobody else is held up, and the player isn't for long.
    expect admin.put("{astrid}/wishes/a", `{}`).status() == 204
    expect check_in(give_player(admin, enroll(admin, "Bertil"), "P2"), 1, 0, []).status() == 200
    wait(2s)
    expect check_in(player, 2, 0, []).status() == 200
  })
}

test "a player can't tell what another reader does" {
  set_time_limit(5m)
  secret = each(0..4)
  two_worlds.run(with_server, worlds => {
    admin = log_in("admin")
    (astrid, player) = one_minute_in(admin)
    _ = admin.put("/books/b", book_json("Aniara"))
    bertil = enroll(admin, "Bertil")
    outsider = give_player(admin, bertil, "P2")
    _ = outsider.put("{bertil}/wishes/b", `{}`)
    _ = worlds.secretly(owner: player, outsiders: [outsider, anonymous()], () => match secret {
      0 => player.put("{astrid}/wishes/b", `{}`)
      1 => player.patch("{astrid}/marks/b", `{"storage":"keep"}`)
      2 => player.put("{astrid}/preferences", `{"avoided_narrators":["Eva"]}`)
      else => check_in(player, 2, 0, [finished("a"), at("b", 900)])
    })

    expect check_in(outsider, 1, 100, []).text_at("fetch.0.title") == "b"
    expect outsider.put("{astrid}/wishes/b", `{}`).status() == 404
  })
}

// A customer is one reader, who acts through their player. The next two tests find each route by
// themselves.
fn set_up_customer(name: Str) -> Customer {
  admin = log_in("admin")
  _ = admin.put("/books/a", book_json("Kallocain"))
  _ = admin.put("/issues/dn-1", issue_json())
  _ = admin.put("/issues/svd-1", issue_json().replace("dn", "svd"))
  reader = enroll(admin, name)
  player = give_player(admin, reader, name)
  preferences = Preferences { preferred_narrators: [name], newspapers: ["dn", "svd"] }
  _ = player.put("{reader}/preferences", json.encode(preferences))
  skipped = "skipped-by-{name}"
  _ = admin.put("/books/{skipped}", book_json(skipped))
  for id in [skipped[..], "a"] { _ = player.put("{reader}/wishes/{id}", `{}`) }
  _ = player.patch("{reader}/marks/a", `{"storage":"keep"}`)
  _ = check_in(player, 0, 1000, [at(skipped, 0)])
  _ = check_in(player, 1, 1000, [at(skipped, 0), at("a", 60)])
  Customer {
    people: [player],
    staff: [admin],
    staff_only: [
      "/books/*",
      "/issues/*",
      "/titles/*",
      "/librarians/*",
      "/logout",
      "/password",
      "/readers",
      "DELETE /readers/:id",
      "/running-low",
      "/readers/:id/contact",
      "POST DELETE /readers/:id/player",
    ],
  }
}

test "each route keeps readers apart" {
  set_time_limit(5m)
  access_test.run(with_server, set_up_customer, [
    :shared_input("/readers/*", "title"),
    :untested("PUT /password"),  // It needs the old password, so a scene above tests it.
  ])
}

test "no sequence of requests breaks a rule" (seed: request_search.Seed) {
  set_time_limit(5m)
  request_search.run(with_server, seed, set_up_customer, except: ["PUT /password"])
}
