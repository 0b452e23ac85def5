# Talking book player refills

A talking book library lends simple players to people who can't read print. This HTTP service keeps
those players stocked. A player checks in overnight, and reports its free space, its titles and its
bookmarks. The service estimates how much its reader will hear before the next connection, and tells the
player which books from their wish list and which newspaper issues to fetch, and which to remove. It
saves the reader's place in each book, so that a replacement player can carry on from there.

Librarians keep the catalog, give out players, and see who is about to run out or has given up on a
book. Readers have no passwords, and ask for things through their player or a librarian. The audio is
kept elsewhere, so this service deals only in ids, sizes and positions. NOTES.md has the exact rules.

## Running it

Build and start the server. It listens on `HOST`:`PORT` (127.0.0.1:8080), and saves its data in the
folder `DATA` (./data).

```sh
stet build
ADMIN_NAME=admin ADMIN_PASSWORD='a long password' tmp/main
```

Then run this in another shell, with curl and python3. A librarian adds a book, enrolls a reader who
wishes for it, and gives her a player. The player checks in empty, and again once it has the book.

```sh
field() { python3 -c "import json, sys; print(json.load(sys.stdin)['$1'])"; }
api() {
  curl -s -X "$2" "127.0.0.1:8080$3" -H "Authorization: Bearer $1" \
    -H Content-Type:application/json -d "$4"
}

admin=$(curl -s 127.0.0.1:8080/login -d 'name=admin&password=a long password' | field token)
api $admin PUT /books/kallocain '{"name": "Kallocain",
  "recordings": [{"id": "r1", "narrator": "Eva Ek", "bytes": 200000000, "seconds": 25200}]}'
reader=$(api $admin POST /readers '{"name": "Astrid", "phone": "08-123 45"}' | field id)
api $admin PUT /readers/$reader/wishes/kallocain '{}'
player=$(api $admin POST /readers/$reader/player '{"serial": "P-1001"}' | field key)

api $player POST /check-ins '{"sequence": 1, "free_bytes": 900000000, "downloads": []}'; echo
api $player POST /check-ins '{"sequence": 2, "free_bytes": 700000000,
  "downloads": [{"title": "kallocain", "recording": "r1"}]}'; echo
```

It prints the two answers. The first sends the book, and the second says that there's no more to do.

```json
{"remove":[],"fetch":[{"title":"kallocain","recording":"r1","bytes":200000000,"position":0}],"resume":[],"check_in_again":true}
{"remove":[],"fetch":[],"resume":[],"check_in_again":false}
```

## Routes

A librarian's token or a player's key goes in the header `Authorization: Bearer`. Bodies are JSON, sizes
are in bytes, and positions and lengths are in seconds. A `?` marks a field that may be left out. A
list that has `next` goes on at `?from=NEXT`.

| For librarians | Body | What it does |
|-|-|-|
| `POST /login` | `name, password` | Returns a `token`. `POST /logout` ends it |
| `PUT /password` | `old_password, new_password` | Returns a new `token` |
| `POST /librarians` | `name, password` | Only the admin may do this, or `DELETE /librarians/:id`. `GET` lists them |
| `PUT /books/:title` | `name, volume?: {series, number}, recordings: [{id, narrator, bytes, seconds}]` | Adds or corrects a book |
| `PUT /issues/:title` | `name, issue: {newspaper, date}, recordings` | The same for an issue |
| `GET /titles/:title` | | Shows either |
| `POST /readers` | `name, phone?` | Enrolls a reader. `GET` lists them, and `PUT /readers/:id/contact` corrects one |
| `DELETE /readers/:id` | | Erases a reader |
| `POST /readers/:id/player` | `serial` | Returns the `key` of a first or replacement player, and shuts out the old one. `DELETE` only shuts it out |
| `GET /running-low?days=2` | | Who runs out within that many days, the soonest first |

Each reader who is running low has a `cause`: `no_player`, `not_checking_in`, `not_listening` (they've
had books and played none for over 6 days), `orders_not_confirmed`, `player_full`, `refill_due`
(nothing is wrong), `wishes_held` or `no_wishes_left`. For a `newspapers_only` reader, the last two
are about their papers, and `wishes_held` includes papers that have had no recorded issue for over a
week.

| For librarians, and the reader's own player | Body | What it does |
|-|-|-|
| `GET /readers/:id` | | Shows their pace, need, player and places |
| `GET /readers/:id/wishes` | | Each has a `status`: `ready`, `on_player`, `after_volume`, `no_recording` or `avoided_narrator` |
| `PUT /readers/:id/wishes/:title` | `first?` | Adds a wish, last or first. `DELETE` drops it |
| `GET /readers/:id/stalled` | | The `books` to ask the reader about: those that they seem to have given up on, and that are whole on the player, the largest first. Each has `title`, `name`, `reason` (`stopped`, `skipped` or `after_volume`), `bytes` (0 if unknown) and, if it's begun, `heard_at` |
| `PATCH /readers/:id/marks/:title` | `storage?, is_read?, out_of_order?` | `storage` is `keep`, `remove` or `automatic`. `out_of_order` asks for a volume without the earlier ones. `GET` shows them |
| `PUT /readers/:id/preferences` | `preferred_narrators?, avoided_narrators?, newspapers?, newspapers_only?, reserve?` | Replaces them all. `reserve`, which is true unless it's set, sends enough that the reader can give up a book or a series. `GET` shows them |

## What a player does

It sends `POST /check-ins` with its key, listing every library title that it has, whole or in part:

    {"sequence": 8, "free_bytes": 150000000, "downloads": [
      {"title": "kallocain", "recording": "r1", "position": 25200, "finished": true},
      {"title": "gosta-berling", "recording": "r2", "missing_bytes": 90000000}]}

`sequence` goes up with each check-in, and a lower one gets 409. A position of 0 means no bookmark,
and a finished title's position stays at its end. The answer replaces all earlier ones:

- `remove`: delete each of these, unless its position has moved from the one given.
- `fetch`: download these in order, and set each one's bookmark to `position`. They fit in
  `free_bytes` even if every removal fails. Go on with no other download.
- `resume`: set these bookmarks, which the player has lost or has wrong.
- `check_in_again`: report back when all that's done. The space that was freed is filled then, and
  the reader can go back from a resumed bookmark. If something keeps failing, leave it until the next
  night.

A replacement is restored by checking in empty. After a 429, a player waits as long as `Retry-After`
says.

## Known limits

A report can't say whose a bookmark is, so wipe a player before it goes to another reader.

1. A second-hand player's copy of a begun book, in another recording, stays and holds back the reader's
   own. A partial copy is completed, even if they avoid its narrator. Their place is saved, but playing
   that copy replaces it. So mark the book `remove` before it's played, and wish for it again once a
   check-in shows that it's gone. Such a copy of a book that they've finished may never go either.
2. Someone else's bookmark in an issue counts as the reader's at once. In a book, it can count once it
   moves, once its `finished` changes, or after a report has left it out. It may then replace their
   place or end the title. A wished-for book isn't set back from it to its start. If the catalog gains
   the book just before it moves, all that's before it adds to the pace.
3. A repaired player with a new key is set back to the saved place, even if the reader had got further.
4. A second hearing is known only by the bookmarks. One between two finished reports isn't seen, and a
   finished bookmark that one report leaves out looks like a new hearing when it's back. A wish to hear
   a book again stands if it's partway at a player's first check-in and finished at the next. If a
   second hearing is under way, and a player's first report of the book says `finished`, it's set back
   to the place. Nor does a second hearing end until a mistyped length is corrected.
5. A book whose saved place is at its very end, without `finished`, may never count as finished on a
   replacement, and so keeps its room.
6. An unheard book that's both kept and wished for is restored only when it's needed, as any wish is.
7. A volume on the player that was played to its end, and then marked as unread, holds back the next
   until it's begun again.
8. A partial copy of a begun book in a withdrawn recording stays, even with no bookmark, and holds back
   every other recording. The way round is as in limit 1.
9. A whole, unheard copy of a wish counts for nothing if it's withdrawn or its narrator is avoided, yet
   no other recording is sent.
10. Room is planned for one answer at a time. A removal that keeps failing is never swapped for another,
    and a book can go for a wish that the next answer no longer needs. A large partial copy can block a
    player, and a kept book can take the next volume's room. A reserve leaves no room for tomorrow's
    paper, so a subscriber with a small player may want `reserve` off.

## What's proved, and what's only tested

`stet prove --thorough` proves these for every input, in calls that return. The proofs trust the store
and the other libraries. Most of the claims are in src/check_in.stet.

- An answer never removes a title that's marked `keep`, and removes a partly heard book only if it's
  marked `remove`.
- A volume is sent only if each earlier one is read, or is whole on the player and isn't being removed.
  The exception is a volume that the reader has asked for out of order, begun, or finished and kept.
- An answer's downloads fit in the free space that the player has just reported.
- The saved place in an unfinished book changes only to a bookmark that the reader's own player has
  just reported, and never at that player's first check-in. A player that has the wrong bookmark in
  that recording is told the right one.
- A check-in marks a book as read only if the player says that it's finished, within two minutes of its
  end.
- A player is given a download or a removal while its reader has too little to hear, by the service's
  estimate, and it lacks a wished-for book that may be sent and would fit whichever recording is chosen.
  That doesn't prove that the book arrives.
- Only librarians change the catalog, and only they or a reader's own player change that reader.
- What a player is told by a check-in or a reader's routes doesn't depend on another reader's record.
  This trusts each route to pass on the real caller, and doesn't cover timing, the limit on writes, or
  readers' ids, which hint at the order of enrollment.

`stet test --thorough --scripts` runs the tests, many of which play out random households or compare
answers with a slow model. These things are only tested:

- The estimates of a reader's pace and next connection are right, and so is the running-low list.
- The right narrator and newspaper issues are chosen, and titles are sent in the right order.
- Finished and unwanted titles go when they should and in the right order, and their room is then used.
- The service notices a wish that the reader has passed over, and a reserve is no larger than needed.
- Signing in works, and the routes save what they're sent and send the answer that was worked out, even
  when requests race or the server crashes.
