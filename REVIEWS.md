# Reviews

## 2027-01-08, of d609d0d

**Tried** on the built server: unwanted books with series, papers, pieces and the reserve; failing
removals; second hearings; second-hand players; catalog corrections; odd dates and ids; strangers,
replaced keys and repeats; racing writes and then a kill; and `/running-low` for 100 readers with 1,000
wishes each (0.5 s). I also played out one night for 3,000 drawn households. All of them settled, with
no download that didn't fit, and no begun, kept or wished-for book removed. Cases in which days pass
were run through `check_in.answer`, in tests that aren't committed.

Below, a book has one recording of 100 bytes and 72,000 seconds, and "finished" is at its end. Each
reader is new, has `reserve` false, and their player has first checked in empty. Reported titles are
whole and have no bookmark, and a report has 0 free. All of that holds unless the case says otherwise.

### Bugs, worst first

**1. A book that's heard right through a second time stays wished for, and blocks a full player.**
- Input: the reader wishes for a, and the player reports it finished. They wish for a again, and for b.
  The player reports a with no bookmark, and at its next check-in, a finished.
- Right: a "leaves the wish list" (NOTES.md), and is removed to make room for b. That's what happens if
  the report in between has a at 1 second.
- Seen: a stays on the wish list, and nothing is removed or sent, even 60 days later. The stock is 0,
  the cause is `player_full`, and the stalled list is empty. An empty replacement with 100 free is sent
  a for a third hearing, in place of b.
- The same happens to a finished, kept book that's wished for again and restored to a replacement from
  its start. If the report that finishes it also has b at 600, a is listed as `skipped`. If `is_read`
  had been set to false, it stays false.

**2. A later download takes the space that's set aside for an earlier one, and unwanted books go for
nothing.**
- Input: the reader wishes for short (200 bytes, 36,000 seconds) and then b. The player reports the
  unwanted a and c, with 100 free. It does as it's told, and reports b with 200 free.
- Right: the 100 free bytes are set aside for short, so b waits, and short is sent once the room is
  made. "Space that's set aside for an earlier title isn't free for a later one" (README.md and
  NOTES.md), and an unwanted book "goes only when its room is needed" (rule 13).
- Seen: the first answer removes a and c, and sends b at once. The second has nothing to do. So both
  books are gone, their room isn't used, and the first wish isn't sent.
- A reserve does it too. With `reserve` true and wishes for big (200 bytes) and b, the same first report
  gets the same answer. If c's removal then keeps failing, so that the player reports b and c with 100
  free, big is never sent. With `reserve` false, only a is removed, and big is sent at the next check-in.

**3. An unheard copy of a finished book, in another recording, never gives way.**
- Input: a has the recordings r and p. The reader wishes for a and b, and the player reports a finished
  in r. Its second-hand replacement reports a in p, with no bookmark.
- Right: a is removed to make room for b, as it is if the copy is in r. "A finished title goes after 14
  days, or sooner if its space is needed" (NOTES.md). The second-hand limit is about a copy that holds
  back the reader's own, and here they have no place to lose and no wish for it.
- Seen: there's nothing to do, even 60 days later. The stock is 0, the cause is `player_full`, and the
  stalled list is empty. That's the complaint in the ticket on unwanted books.

**4. Someone else's bookmark adds to the pace if the catalog gains the book later.**
- Input: a player's very first check-in reports x at 60,000, while x isn't in the catalog. A librarian
  adds x. A day later the player reports x at 60,060.
- Right: 6,307 seconds a day, as when x is in the catalog all along. "The pace gains no more than how
  far it has moved on" (NOTES.md).
- Seen: 13,807 seconds a day, after one minute's listening.

### For the owner to decide

Each of these was seen, and is allowed by the rules or could fairly be meant.

- **Volume 2 can be left alone on the player.** With a reserve, wishes for v2 and b, an unwanted, unread
  v1 and 100 free, v2 is sent. The next check-in removes v1 for b, which is only a reserve. This is the
  open question in NOTES.md.
- **An unwanted book can go for a wish that the next answer no longer needs,** even without bug 2. The
  wishes are big and b. The player has the unwanted a, b with 10 bytes missing, and 110 free. a is
  removed for big, and b is completed. The reader then isn't short, so big isn't sent.
- **Someone else's bookmark can replace a place without moving.** The reader is at 9,000 in a. A
  replacement reports a finished, and doesn't carry out `resume`. If it next reports a at 72,000 without
  `finished`, the place becomes 72,000. If it instead leaves a out once and then reports it finished
  again, a also loses its wish, and is removed for the next one.
- **A wished-for book with someone else's bookmark isn't set back to its start.** A first check-in has a
  at 71,000. It counts as 72,000 seconds of stock, so the next wish isn't sent. Playing the last 1,000
  seconds marks it as read, and drops the wish. README.md gives this limit.
- **A removal that keeps failing is never swapped for another.** With a wish for b and the unwanted a, c
  and d, each answer removes only a. The reader has nothing to hear, though c or d could go. They're
  listed with `orders_not_confirmed`.
- **The end of a second hearing can be undone.** a is marked as read, and is restored to a replacement
  at 9,000. If the player's next report has it finished, it's told to resume at 9,000.
- **A wish can be `on_player` and yet count for nothing,** if its whole, unheard copy is withdrawn or by
  an avoided narrator. Another recording isn't sent, though there's room, and the cause is
  `no_wishes_left`.
- **One odd title refuses a whole check-in.** A report that lists a hand-copied `Min bok.mp3` gets 400.

## 2027-01-08, a second look, of 48197cd

**Tried** where the review above didn't look, on the built server: marks that meet wishes; a length
that's edited after a book is finished; pieces of withdrawn recordings; narrators' names; librarians'
accounts; misspelled fields; and erasing a reader. These all went right:

- Upgrading data that 33fc231 saved. Going back to that build is refused, and so is a second server on
  the same folder.
- Paging through 450 readers while one is erased, and `/running-low` for 100 readers who have each read
  6,000 books (0.15 s).
- 25,000 drawn reports, among changes to marks, players and the catalog, each sent twice. None was
  refused, each repeat got the same answer, and no answer both removed and sent a title.

Cases in which days pass went through the routes on a simulated clock, in tests that aren't committed.
The cases use the same terms as those above, and the bugs' numbers go on from there.

### Bugs, worst first

**5. Editing a finished book's length counts as hearing it again, and can cost a wish.**
- Input: the reader wishes for a, and finishes it. They wish for b, and then for a again. The player
  reports a finished, and b, at every check-in from then on. After the first of those, a librarian
  mistypes a's length as 72,300. After the second, they put it back to 72,000.
- Right: no bookmark has moved, so both wishes stand, nothing is skipped, and the stock ends at 72,000,
  as it does without the edits. A book is skipped only if the reader has "newly begun, or heard right
  through, a later wish" (NOTES.md).
- Seen: the second check-in takes a for newly begun, and b for `skipped`. The third drops the wish for a.
  b stays skipped, the stock is 0, and the reader is listed with `no_wishes_left`.
- It also adds the whole book to the pace. A reader hears a at 7,200 seconds a day for ten days. A day
  after the first edit, the unchanged report makes their pace 15,300. Without the edit it stays 7,200.

**6. A kept book isn't restored to a replacement if it's also wished for.**
- Input: the reader wishes for a and b, and marks b `keep`. The player reports both. Its replacement
  checks in empty with 1,000 free, and then with a and 900 free.
- Right: b is sent too. "A begun or kept title that's missing from the player is sent again" (NOTES.md),
  and wishing for a kept book shouldn't hold it back.
- Seen: only a is sent. Once the wish for b is dropped, the same report is sent b. With a reserve it's
  the same, if b is the third wish.

**7. An unread volume that's whole on the player holds back the next, if it was once played to its end.**
- Input: v1 lasts 36,000 seconds. The reader falls asleep, and the player reports it finished. They set
  its `is_read` to false, and wish for v1 and v2. The player reports v1, finished or with no bookmark,
  and 900 free.
- Right: v2 is sent, since the reader is short (rule 6). "A volume may follow an unread one once the
  player has confirmed all of that, and it's staying there and isn't stalled" (NOTES.md).
- Seen: nothing is sent, and v2's status is `after_volume`. It's sent once v1 is reported at 1 second.

**8. A piece that has no bookmark, and can never be completed, keeps a begun book from coming back.**
- Input: the reader wishes for a, and is at 9,000 in its recording r. The catalog replaces r with p, and
  an empty replacement player is sent p. The catalog replaces p with q. The player reports p with 50
  bytes missing, and 950 free.
- Right: the piece goes, and q is sent (rule 8). "An unheard piece of a book or an issue goes if its
  recording is withdrawn" (NOTES.md). The exception there is for a piece of the begun recording.
- Seen: there's nothing to do. The stock is 0, and the wish's status is `no_recording`, though q is in
  the catalog. Whoever mends this has to square it with rule 1, since the book is partly heard in r.

**9. A book whose saved place is already at its end may never count as finished on a replacement.**
- Input: the reader wishes for a and b. The player reports a at 72,000, without `finished`. An empty
  replacement with 100 free is sent a at 72,000. Its next two reports have a finished.
- Right: a is read, leaves the wish list and makes room for b. "A title is finished when the player says
  so within two minutes of its end" (NOTES.md). It's removed if a report without `finished` comes first.
- Seen: there's nothing to do. a is still begun and wished for, the stock is 0, and the cause is
  `player_full`.

### For the owner to decide

Each of these was seen, and is allowed by the rules or could fairly be meant.

- **A reader who has tried a narrator can't change to another.** After 30 seconds of Eva's recording,
  they avoid Eva, prefer Per, have the book removed and wish for it again. They're sent Eva's, at 30.
- **A repaired player is set back to an older place.** The saved place is 9,000, and the reader gets to
  50,000 before the player is given a new key. Its first check-in is told to resume at 9,000. README.md
  says that such listening counts once its bookmark moves, but `resume` wipes it out first.
- **Someone else's bookmark can end an issue that the reader has begun.** They're at 600 in today's
  paper, and a second-hand replacement reports it finished. The place is lost, and the issue is removed
  for a wish and isn't sent again. The first ticket on second-hand players allows that, but rules 7 and 9
  give no such exception.
- **A second-hand piece in the wrong recording is completed,** even if the reader avoids its narrator.
  They're at 9,000 in r, and the player has 1 byte of p. It's told to fetch the other 99, and not r.
- **A reader of papers alone isn't listed if their paper stops coming.** With no new issue for 30 days,
  and an empty player that checks in nightly, they aren't on `/running-low`. With `days=10` they are, as
  `refill_due` ("nothing is wrong").
- **A large piece can block a player.** A wished-for book of 300 bytes lacks 60, and 60 are free. Today's
  paper takes 50. The piece is then neither completed nor removed, so the next wish doesn't fit. The
  cause is `player_full`, and the stalled list is empty.
- **A kept book can take the next volume's room on a replacement.** The wishes are v1, at 70,000, and v2,
  and c is finished and kept. With 200 free, v1 and c are sent, which leaves 2,000 seconds to hear.
- **Going back in a finished book counts as hearing it all.** Rewinding ten minutes, the day after it's
  finished, takes the pace from 7,200 to 15,225 seconds a day.
- **A finished book that one report leaves out counts as heard again when it's back.** The pace goes from
  7,200 to 15,300, and a wish to hear it again is dropped.
- **Marking a wish as read doesn't drop it.** The book is still sent and counts as stock, so the next
  wish waits.
- **A finished book that's wished for again isn't stock** while its bookmark is at the end. The reader is
  listed with `no_wishes_left`. NOTES.md gives no such exception.
- **A space can get round an avoided narrator.** Avoiding "Åsa Öberg" does nothing if it's typed with two
  spaces, or a no-break one. Case, and how an accent is typed, don't matter.
