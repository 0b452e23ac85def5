# Reviews

## 2027-01-08, of d609d0d

**Tried** on the built server: unwanted books with series, papers, pieces and the reserve; failing
removals; second hearings; second-hand players; catalog corrections; odd dates and ids; strangers,
replaced keys and repeats; racing writes and then a kill; and `/running-low` for 100 readers with 1,000
wishes each (0.5 s). I also played out one night for 3,000 drawn households. All of them settled, with
no download that didn't fit, and no begun, kept or wished-for book removed. Cases in which days pass
were run through `check_in.answer`, in tests that aren't committed.

Below, a book has one recording of 100 bytes and 72,000 seconds, and "finished" is at its end. Each
reader is new, has `reserve` false, and their player has first checked in empty. Reported titles are
whole and have no bookmark, and a report has 0 free. All of that holds unless the case says otherwise.

### Bugs, worst first

**1. A book that's heard right through a second time stays wished for, and blocks a full player.**
- Input: the reader wishes for a, and the player reports it finished. They wish for a again, and for b.
  The player reports a with no bookmark, and at its next check-in, a finished.
- Right: a "leaves the wish list" (NOTES.md), and is removed to make room for b. That's what happens if
  the report in between has a at 1 second.
- Seen: a stays on the wish list, and nothing is removed or sent, even 60 days later. The stock is 0,
  the cause is `player_full`, and the stalled list is empty. An empty replacement with 100 free is sent
  a for a third hearing, in place of b.
- The same happens to a finished, kept book that's wished for again and restored to a replacement from
  its start. If the report that finishes it also has b at 600, a is listed as `skipped`. If `is_read`
  had been set to false, it stays false.

**2. A later download takes the space that's set aside for an earlier one, and unwanted books go for
nothing.**
- Input: the reader wishes for short (200 bytes, 36,000 seconds) and then b. The player reports the
  unwanted a and c, with 100 free. It does as it's told, and reports b with 200 free.
- Right: the 100 free bytes are set aside for short, so b waits, and short is sent once the room is
  made. "Space that's set aside for an earlier title isn't free for a later one" (README.md and
  NOTES.md), and an unwanted book "goes only when its room is needed" (rule 13).
- Seen: the first answer removes a and c, and sends b at once. The second has nothing to do. So both
  books are gone, their room isn't used, and the first wish isn't sent.
- A reserve does it too. With `reserve` true and wishes for big (200 bytes) and b, the same first report
  gets the same answer. If c's removal then keeps failing, so that the player reports b and c with 100
  free, big is never sent. With `reserve` false, only a is removed, and big is sent at the next check-in.

**3. An unheard copy of a finished book, in another recording, never gives way.**
- Input: a has the recordings r and p. The reader wishes for a and b, and the player reports a finished
  in r. Its second-hand replacement reports a in p, with no bookmark.
- Right: a is removed to make room for b, as it is if the copy is in r. "A finished title goes after 14
  days, or sooner if its space is needed" (NOTES.md). The second-hand limit is about a copy that holds
  back the reader's own, and here they have no place to lose and no wish for it.
- Seen: there's nothing to do, even 60 days later. The stock is 0, the cause is `player_full`, and the
  stalled list is empty. That's the complaint in the ticket on unwanted books.

**4. Someone else's bookmark adds to the pace if the catalog gains the book later.**
- Input: a player's very first check-in reports x at 60,000, while x isn't in the catalog. A librarian
  adds x. A day later the player reports x at 60,060.
- Right: 6,307 seconds a day, as when x is in the catalog all along. "The pace gains no more than how
  far it has moved on" (NOTES.md).
- Seen: 13,807 seconds a day, after one minute's listening.

### For the owner to decide

Each of these was seen, and is allowed by the rules or could fairly be meant.

- **Volume 2 can be left alone on the player.** With a reserve, wishes for v2 and b, an unwanted, unread
  v1 and 100 free, v2 is sent. The next check-in removes v1 for b, which is only a reserve. This is the
  open question in NOTES.md.
- **An unwanted book can go for a wish that the next answer no longer needs,** even without bug 2. The
  wishes are big and b. The player has the unwanted a, b with 10 bytes missing, and 110 free. a is
  removed for big, and b is completed. The reader then isn't short, so big isn't sent.
- **Someone else's bookmark can replace a place without moving.** The reader is at 9,000 in a. A
  replacement reports a finished, and doesn't carry out `resume`. If it next reports a at 72,000 without
  `finished`, the place becomes 72,000. If it instead leaves a out once and then reports it finished
  again, a also loses its wish, and is removed for the next one.
- **A wished-for book with someone else's bookmark isn't set back to its start.** A first check-in has a
  at 71,000. It counts as 72,000 seconds of stock, so the next wish isn't sent. Playing the last 1,000
  seconds marks it as read, and drops the wish. README.md gives this limit.
- **A removal that keeps failing is never swapped for another.** With a wish for b and the unwanted a, c
  and d, each answer removes only a. The reader has nothing to hear, though c or d could go. They're
  listed with `orders_not_confirmed`.
- **The end of a second hearing can be undone.** a is marked as read, and is restored to a replacement
  at 9,000. If the player's next report has it finished, it's told to resume at 9,000.
- **A wish can be `on_player` and yet count for nothing,** if its whole, unheard copy is withdrawn or by
  an avoided narrator. Another recording isn't sent, though there's room, and the cause is
  `no_wishes_left`.
- **One odd title refuses a whole check-in.** A report that lists a hand-copied `Min bok.mp3` gets 400.
