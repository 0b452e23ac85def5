# Talking book player refills

An HTTP service that keeps blind readers' home players stocked from their wish lists. Players check
in overnight, and are told which books and newspaper issues to fetch and which to remove. Librarians
see who is about to run out or has given up on a book, and can restore a replacement player. The audio
is kept elsewhere: this service deals in ids, sizes and positions. Readers have no passwords, and ask
through their player or a librarian. NOTES.md has the rules.

## Running it

    stet build
    ADMIN_NAME=admin ADMIN_PASSWORD='a long password' tmp/main

It listens on `HOST`:`PORT` (127.0.0.1:8080), and saves its data in the folder `DATA` (./data). Then,
in another shell:

    field() { python3 -c "import json, sys; print(json.load(sys.stdin)['$1'])"; }
    api() { curl -s -X "$2" "127.0.0.1:8080$3" -H "Authorization: Bearer $1" \
      ${4:+-H Content-Type:application/json -d "$4"}; }

    admin=$(curl -s 127.0.0.1:8080/login -d 'name=admin&password=a long password' | field token)
    api $admin PUT /books/utvandrarna '{"name": "Utvandrarna",
      "volume": {"series": "utvandrarna", "number": 1},
      "recordings": [{"id": "r1", "narrator": "Eva Ek", "bytes": 400000000, "seconds": 72000}]}'
    reader=$(api $admin POST /readers '{"name": "Astrid", "phone": "08-123 45"}' | field id)
    api $admin PUT /readers/$reader/wishes/utvandrarna '{}'
    player=$(api $admin POST /readers/$reader/player '{"serial": "P-1001"}' | field key)

    api $player POST /check-ins '{"sequence": 1, "free_bytes": 2000000000, "downloads": []}'
    api $admin GET /running-low

## Routes

Bodies are JSON, sizes are in bytes, and positions and lengths are in seconds. A `?` marks a field
that may be left out. A list that has `next` goes on at `?from=NEXT`.

| For librarians | Body | What it does |
|-|-|-|
| `POST /login` | `name, password` | Returns a `token`. `POST /logout` ends it |
| `PUT /password` | `old_password, new_password` | Returns a new `token` |
| `POST /librarians` | `name, password` | Only the admin may do this, or `DELETE /librarians/:id`. `GET` lists them |
| `PUT /books/:title` | `name, volume?: {series, number}, recordings: [{id, narrator, bytes, seconds}]` | Adds or corrects a book |
| `PUT /issues/:title` | `name, issue: {newspaper, date}, recordings` | The same for an issue |
| `GET /titles/:title` | | Shows either |
| `POST /readers` | `name, phone?` | Enrolls a reader. `GET` lists them, and `PUT /readers/:id/contact` corrects one |
| `DELETE /readers/:id` | | Erases a reader |
| `POST /readers/:id/player` | `serial` | Returns the `key` of a first or replacement player, and shuts out the old one. `DELETE` only shuts it out |
| `GET /running-low?days=2` | | Who runs out within that many days, the soonest first |

Each reader who is running low has a `cause`: `no_player`, `not_checking_in`, `not_listening` (they've
had books and played none for over 6 days), `orders_not_confirmed`, `player_full`, `refill_due`
(nothing is wrong), `wishes_held` or `no_wishes_left`. For a `newspapers_only` reader, the last two
are about their papers, and `wishes_held` includes papers that have had no recorded issue for over a
week.

| For librarians, and the reader's own player | Body | What it does |
|-|-|-|
| `GET /readers/:id` | | Shows their pace, need, player and places |
| `GET /readers/:id/wishes` | | Each has a `status`: `ready`, `on_player`, `after_volume`, `no_recording` or `avoided_narrator` |
| `PUT /readers/:id/wishes/:title` | `first?` | Adds a wish, last or first. `DELETE` drops it |
| `GET /readers/:id/stalled` | | The `books` to ask the reader about: those that are stalled and whole on the player, the largest first. Each has `title`, `name`, `reason` (`stopped`, `skipped` or `after_volume`), `bytes` (0 if unknown) and, if it's begun, `heard_at` |
| `PATCH /readers/:id/marks/:title` | `storage?, is_read?, out_of_order?` | `storage` is `keep`, `remove` or `automatic`. `out_of_order` asks for a volume without the earlier ones. `GET` shows them |
| `PUT /readers/:id/preferences` | `preferred_narrators?, avoided_narrators?, newspapers?, newspapers_only?, reserve?` | Replaces them all. `reserve`, which is true unless it's set, sends enough that the reader can give up a book or a series. `GET` shows them |

## What a player does

It sends `POST /check-ins`, listing every library title that it has, whole or in part:

    {"sequence": 8, "free_bytes": 150000000, "downloads": [
      {"title": "kallocain", "recording": "r1", "position": 25200, "finished": true},
      {"title": "gosta-berling", "recording": "r2", "missing_bytes": 90000000}]}

`sequence` goes up with each check-in, and a lower one gets 409. A position of 0 means no bookmark,
and a finished title's position stays at its end. The answer replaces all earlier ones:

- `remove`: delete each of these, unless its position has moved from the one given.
- `fetch`: download these in order, and set each one's bookmark to `position`. They fit in
  `free_bytes` even if every removal fails. Go on with no other download. Space that's set aside for an
  earlier title isn't free for a later one, which waits even if the removal keeps failing.
- `resume`: set these bookmarks, which the player has lost or has wrong.
- `check_in_again`: report back when all that's done. The space that was freed is filled then, and
  the reader can go back from a resumed bookmark. If something keeps failing, leave it until the next
  night.

A replacement is restored by checking in empty. After a 429, a player waits as long as `Retry-After`
says.

## Known limits

A report can't say whose a bookmark is, so wipe a player before it goes to another reader.

1. A second-hand player's copy of a begun book, in another recording, stays and holds back the reader's
   own. A piece of one is completed, whoever reads it. Their place is saved, but playing that copy
   replaces it. So mark the book `remove` before it's played, and wish for it again once a check-in shows
   that it's gone. Such a copy of a book that they've just finished never gives way either.
2. Someone else's bookmark in an issue counts as the reader's at once. In a book, it can count once it
   moves, once its `finished` changes, or after a report has left it out. It may then replace their
   place or end the title. A wished-for book isn't set back from it to its start. If the catalog gains
   the book just before it moves, all that's before it adds to the pace.
3. A repaired player with a new key is set back to the saved place, even if the reader had got further.
4. A second hearing is known only by the bookmarks. One between two finished reports isn't seen, and a
   finished bookmark that one report leaves out looks like a new hearing when it's back. A wish to hear
   a book again stands if it's partway at a player's first check-in and finished at the next. If a
   second hearing is under way, and a player's first report of the book says `finished`, it's set back
   to the place. Nor does a second hearing end until a mistyped length is corrected.
5. A book whose saved place is at its very end, without `finished`, may never count as finished on a
   replacement, and so keeps its room.
6. An unheard book that's both kept and wished for is restored only when it's needed, as any wish is.
7. A volume on the player that was played to its end, and then marked as unread, holds back the next
   until it's begun again.
8. A piece of a withdrawn recording of a begun book stays, even with no bookmark, and holds back every
   other recording. The way round is as in limit 1.
9. A whole, unheard copy of a wish counts for nothing if it's withdrawn or its narrator is avoided, yet
   no other recording is sent.
10. Room is planned for one answer at a time. A removal that keeps failing is never swapped for another,
    and a book can go for a wish that the next answer no longer needs. A large piece can block a player,
    and a kept book can take the next volume's room. A reserve leaves no room for tomorrow's paper, so a
    subscriber with a small player may want `reserve` off.

## What's proved, and what's tested

The proofs are about calls that return. They take the store and the other libraries on trust.

**Of every check-in,** for any reader, catalog and report (`answer` in src/check_in.stet, with its
terms in src/promises.stet). Each rule is about one answer. That a title is sent once its space is
free is only tested. The next answer is worked out afresh, and leaves a wish that's no longer needed.

- An answer never removes a title that's marked to keep. A removal names the bookmark that the player
  reported.
- Unless it's marked to be removed, a partly heard book stays. So does a whole book that's stalled, is
  wished for, or has a bookmark but no saved place. But a book that was already finished at the
  player's first check-in may go, if it's neither begun nor wished for.
- Every unwanted book is on the list of what can make room, though a volume that a later one depends on
  is then passed over. None goes just because time has passed.
  Room is made only for a download that needs it and would then fit, and no more goes once it does.
  Space that's set aside for earlier titles counts as taken. That's proved of `removables` in
  src/clearing.stet and `Draft.add` in src/draft.stet. That an unwanted book does go when it should,
  and at no other time, is only tested.
- An issue that's partly heard is removed only if it's marked to be, or if it's over 14 days old and
  hasn't been played for 14 days.
- A title comes to count as finished or read only if the player says so within two minutes of the
  recording's end. That the catalog remembers a withdrawn recording's length is only tested.
- A bookmark that counted as finished still does while the player repeats it, whatever its length is
  now. The place in it, when that was heard, `is_read` and any wish for it stay as they were. That it
  adds nothing to the pace, and skips no wish, is only tested.
- A book whose end is reported is marked as read and leaves the wish list, even if it was finished
  before. That's if the player's last check-in had the reader's own bookmark at their place in that
  recording, or no bookmark in a book that wasn't begun. Its effect on the pace and on skipped wishes
  is only tested.
- A volume is sent only if each earlier one is read, or is whole on the player and is neither stalled
  nor removed by the same answer, or if the reader has asked for it out of order, begun it, or
  finished and kept it. In those last three cases its turn has come, whatever the earlier ones' state.
- While the player has any of a volume that's wished for or kept, and isn't asked for in one of those
  three ways, each unwanted, unread volume before it stays, in at least one edition, unless it's marked
  to be removed.
- No recording by an avoided narrator is sent, unless the reader has a saved place in it, or in a
  title that the player has a piece of.
- The downloads' sizes, by the catalog or by what the player says is missing, add up to no more than
  the free space that it has just reported.
- A bookmark is saved if NOTES.md says that it counts, and nothing else changes the place in a begun
  book. The place moves backward in a recording only if the player had the right bookmark at its last
  check-in. The book counts as newly heard only if the place has changed.
- A bookmark that a player has in a book at its first check-in doesn't begin the book, change the
  place in it, mark it as read or drop its wish. Nor does it while every check-in repeats it, with the
  same `position` and `finished`. That it adds nothing to the pace isn't proved.
- `resume` has the reader's place in every unfinished title whose bookmark in that recording is
  wrong, and no other position. A begun book is sent in the same recording and at that place, unless
  that recording has been withdrawn or the player has a piece of another.
- The player is given a download or a removal as long as it lacks a book that's begun, kept or wished
  for, and that fits the free space in whichever recording is chosen. That's if its turn in its
  series has come, it has a recording that the reader accepts, any piece of it on the player can be
  completed, and it isn't marked to be removed. A new wish counts only while the stock won't last
  until three days after the next connection, and a player with 1,000 titles has room only to
  complete those. The pace and the time between connections are taken as estimated. A removal counts
  even if it keeps failing, so this doesn't prove that the book arrives.
- With a reserve, the same goes for a new wish while the reader would be short if they gave up some
  other book or series. A skipped wish counts whether or not they're short.
- Adding the reserve leaves what's already in `fetch`, in its order, and doesn't make the player count
  as full. That's proved of `add_reserve` in src/planner.stet, and doesn't cover a title that's waiting
  for a removal. That the preference changes nothing else in an answer is only tested.
- No removal holds back a download that's due, if there's room and need for it even with all those
  that come before it. That's proved of `fit` in src/planner.stet. That the answer passes it on is only
  tested.
- Once a title has been given room, later downloads can take no more space, or places among the 1,000
  titles, than is reckoned to be left after it and the removals so far. That's proved of `Draft.add`.
  The reckoning, and just which downloads are sent at once, are only tested (src/clearing.tests).
- A well-formed report is accepted unless it's out of date, or its titles and the saved places are over
  10,000 together. It leaves alone the reader's preferences, what they've asked to keep, remove or have
  out of order, and their wishes for books whose end it doesn't report.
- The stock that's saved is what NOTES.md defines, so it has no stalled book. Which books are stalled
  is proved from the reader's record. That the record has the right skipped wishes, and the time of the
  player's first check-in, is only tested.
- The date on which a reader of books runs out is no later than that stock lasts at the estimated pace
  (src/outlook.stet).

**Of every change, by any route** (`State.rules` in src/state.stet, which also checks them as it runs):

- A place in an unfinished book changes only to the bookmark that the reader's own player has just
  reported, and is dropped only if the reader is erased.
- Only librarians change the catalog, and a title stays in it, as a book or as an issue.
- Only a librarian or their own player changes a reader.

**Of every request that a player may make about a reader, and its check-ins** (src/privacy.stet):
neither the reply, nor a refusal, nor what's saved for its own reader depends on another reader's
record. The proof covers the ten routes that are listed there, and trusts each handler to pass on
the real caller. It says nothing of timing, of the limit on a player's writes, or of the ids that
readers are given, which hint at the order of enrollment. A key is proved to find only the reader
whose present player has it. The rest of signing in is only tested.

**Only tested:**

- The pace and the time between connections, the choice among accepted narrators, making room by
  removing finished and unwanted books, and who is on the running-low list and why. Drawn households are played
  out over many nights, and judged by a diary that works all of those out for itself
  (src/household.tests).
- Which issues are sent, the order in which titles are sent, and how soon finished ones go.
- That a reserve is no larger than it has to be, and what the list of stalled books shows.
- Which unwanted books and back issues give way, to what and in which order, and that an unwanted
  volume is held no more than its series needs (src/clearing.tests).
- That the routes save the wishes and marks that they're sent, and send the answer that was worked
  out. So are who may call each route, requests that race, and what survives a crash. A test also
  compares all that a player is sent in two worlds that differ in what another reader did.

The limits on a reader's marks and on a player's writes are checked at run time. Either can refuse a
check-in that `answer` would accept.
