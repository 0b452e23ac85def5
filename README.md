# Talking book player refills

An HTTP service that keeps blind readers' home players stocked from their wish lists. Players check
in overnight, and are told which books and newspaper issues to fetch and which to remove. Librarians
see who is about to run out, and can restore a replacement player. The audio is kept elsewhere:
this service deals in ids, sizes and positions. NOTES.md has the rules and the open questions.

## Running it

    stet build
    ADMIN_NAME=admin ADMIN_PASSWORD='a long password' tmp/main

It listens on `HOST`:`PORT` (127.0.0.1:8080), and saves its data in the folder `DATA` (./data). Then,
in another shell:

    field() { python3 -c "import json, sys; print(json.load(sys.stdin)['$1'])"; }
    api() { curl -s -X "$2" "127.0.0.1:8080$3" -H "Authorization: Bearer $1" \
      ${4:+-H Content-Type:application/json -d "$4"}; }

    admin=$(curl -s 127.0.0.1:8080/login -d 'name=admin&password=a long password' | field token)
    api $admin PUT /books/utvandrarna '{"name": "Utvandrarna",
      "volume": {"series": "utvandrarna", "number": 1},
      "recordings": [{"id": "r1", "narrator": "Eva Ek", "bytes": 400000000, "seconds": 72000}]}'
    reader=$(api $admin POST /readers '{"name": "Astrid", "phone": "08-123 45"}' | field id)
    api $admin PUT /readers/$reader/wishes/utvandrarna '{}'
    player=$(api $admin POST /readers/$reader/player '{"serial": "P-1001"}' | field key)

    api $player POST /check-ins '{"sequence": 1, "free_bytes": 2000000000, "downloads": []}'
    api $admin GET /running-low

## Routes

Bodies are JSON, sizes are in bytes, and positions and lengths are in seconds. A `?` marks a field
that may be left out. A list that has `next` goes on at `?from=NEXT`.

| For librarians | Body | What it does |
|-|-|-|
| `POST /login` | `name, password` | Returns a `token`. `POST /logout` ends it |
| `PUT /password` | `old_password, new_password` | Returns a new `token` |
| `POST /librarians` | `name, password` | Only the admin may do this, or `DELETE /librarians/:id`. `GET` lists them |
| `PUT /books/:title` | `name, volume?: {series, number}, recordings: [{id, narrator, bytes, seconds}]` | Adds or corrects a book |
| `PUT /issues/:title` | `name, issue: {newspaper, date}, recordings` | The same for an issue |
| `GET /titles/:title` | | Shows either |
| `POST /readers` | `name, phone?` | Enrolls a reader. `GET` lists them, and `PUT /readers/:id/contact` corrects one |
| `DELETE /readers/:id` | | Erases a reader |
| `POST /readers/:id/player` | `serial` | Returns the `key` of a first or replacement player, and shuts out the old one. `DELETE` only shuts it out |
| `GET /running-low?days=2` | | Who runs out within that many days, the soonest first |

Each reader who is running low has a `cause`: `no_player`, `not_checking_in`, `orders_not_confirmed`,
`player_full`, `refill_due` (nothing is wrong), `wishes_held` or `no_wishes_left`.

| For librarians, and the reader's own player | Body | What it does |
|-|-|-|
| `GET /readers/:id` | | Shows their pace, need, player and places |
| `GET /readers/:id/wishes` | | Each has a `status`: `ready`, `on_player`, `after_volume`, `no_recording` or `avoided_narrator` |
| `PUT /readers/:id/wishes/:title` | `first?` | Adds a wish, last or first. `DELETE` drops it |
| `PATCH /readers/:id/marks/:title` | `storage?, is_read?, out_of_order?` | `storage` is `keep`, `remove` or `automatic`. `out_of_order` asks for a volume without the earlier ones. `GET` shows them |
| `PUT /readers/:id/preferences` | `preferred_narrators?, avoided_narrators?, newspapers?, newspapers_only?` | Replaces them all. `GET` shows them |

## What a player does

It sends `POST /check-ins`, listing every library title that it has, whole or in part:

    {"sequence": 8, "free_bytes": 150000000, "downloads": [
      {"title": "kallocain", "recording": "r1", "position": 25200, "finished": true},
      {"title": "gosta-berling", "recording": "r2", "missing_bytes": 90000000}]}

`sequence` goes up with each check-in, and a lower one gets 409. A position of 0 means no bookmark,
and a finished title's position stays at its end. The answer replaces all earlier ones:

- `remove`: delete each of these, unless its position has moved from the one given.
- `fetch`: download these in order, and set each one's bookmark to `position`. They fit in
  `free_bytes` even if every removal fails. Go on with no other download.
- `resume`: set these bookmarks, which the player has lost.
- `check_in_again`: report back when that's done. The space that was freed is filled then. If
  something keeps failing, leave it until the next night.

A replacement is restored by checking in empty.

## What's proved, and what's tested

These are proved for every reader, catalog and report (`answer` in src/check_in.stet, with its terms
in src/promises.stet):

- An answer never removes a title that's marked to keep, nor a partly heard book unless it's marked
  to be removed. That covers a book that's partly heard by its saved place or by the report, and a
  check-in doesn't change those marks. Doubting a player that says "finished" is only tested.
- A volume is sent only if each earlier one is read or is whole on the player, or if the reader has
  asked for it out of order. A check-in marks a book as read only if the player says it's finished.
- The downloads' sizes, by the catalog or by what the player says is missing, add up to no more than
  the free space that it has just reported.
- A report with no bookmark for a begun book leaves the reader's place in it alone. The book is sent
  in the same recording and at that place, unless that recording has been withdrawn or the player
  has a piece of another. That a new bookmark is saved is only tested.

An answer that sent nothing would meet those. That readers are kept stocked is only tested, by
playing out households over many nights (src/household.tests). So are the pace, narrators,
newspapers, `resume`, the running-low list, signing in, who may see a reader, the routes, and what
survives a crash.

Every change is checked at run time too: only librarians change the catalog, a player changes only
its own reader, no title leaves the catalog, and no place in an unfinished book is dropped.
