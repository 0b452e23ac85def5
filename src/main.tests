// These tests run the real server on a simulated network, disk and clock.
import json
import server/scenarios { TestClient, anonymous, as_user, kill, start }

with scenarios

fn with_server(scene: fn()) {
  scenarios.run(main, settings: ["ADMIN_NAME=admin", "ADMIN_PASSWORD=admin password"], scene)
}

fn log_in(name: Str) -> TestClient {
  as_user(name)
    .with_login(anonymous().post("/login", "name={name}&password={name}+password", :form))
}

// A book of ten hours and 100 bytes, in one recording. `more` is any other fields.
fn book_json(name: Str, more: Str = "") -> Text {
  recording = `{"id":"r","narrator":"Eva","bytes":100,"seconds":36000}`
  "\{\"name\":{json.quote(name)},\"recordings\":[{recording}]{more}}"
}

// ## The catalog

test "a book is saved, survives a crash, and can be corrected" {
  with_server(() => {
    admin = log_in("admin")
    expect admin.put("/books/b1", book_json("Röda rumet")).status() == 204
    kill()
    start([])
    expect admin.get("/titles/b1").text_at("name") == "Röda rumet"
    expect admin.put("/books/b1", book_json("Röda rummet")).status() == 204
    expect admin.get("/titles/b1").text_at("name") == "Röda rummet"
    expect admin.get("/titles/b2").status() == 404
    expect anonymous().put("/books/b1", book_json("Spam")).status() == 401
  })
}

test "a book that makes no sense is refused" {
  with_server(() => {
    admin = log_in("admin")
    good = book_json("Kallocain")
    twin = `[{"id":"r","narrator":"Per","bytes":1,"seconds":1},`
    for bad in [
      book_json(" "),
      book_json("Kallocain", `,"volume":{"series":"s","number":0}`),
      good.replace(":100,", ":0,"),
      good.replace("36000", "-1"),
      good.replace("[", twin),
    ] {
      expect admin.put("/books/b1", bad).status() == 400
    }
  })
}
