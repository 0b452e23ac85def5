# Notes

There are no open questions.

## Rules that must always hold
The known limits in README.md are the exceptions to the rules on this page, and are cited by number.

1. A book that I've partly heard, or anything that I've marked to keep, is never taken off my player
   unless I ask. Nor is an issue that I've begun removed to make room before I've finished it.
2. Unless I ask, I'm never sent a later volume ahead of an earlier one that I haven't read, even on a
   replacement, and an unread volume never gives way as unwanted while a later one depends on it.
3. What my player is told to download always fits. Space counts only once the player has said that
   it's free.
4. I never lose my place in a book, and one that I've begun comes back on my replacement when it fits
   (limits 1 to 3, and 8).
5. Only I and the librarians can see or change what I read. A player that was replaced is shut out.
6. If there's a book on my wish list that I may be sent, and room for it under rule 8, I'm not left
   short (limits 7 to 10). If I am about to run out, a librarian can see it.
7. What was on a player before it became mine never costs me my place, a wish or a book that I've
   partly heard. A bookmark is mine once it moves (limits 1 and 2).
8. Space that's set aside for a title is never taken by a later one, however long a removal fails. A
   title that's waiting for a removal keeps as much of the free space as it needs, counting only the
   removals that are due anyway, or are made for it or for earlier titles. A later download, even a
   reserve, is sent at once if it fits in the rest. Otherwise it waits too, and room is still made for
   it. The same goes for the limit of 1,000 titles.
9. With a reserve, I can give up any one book or series and still not be short, if I have other wishes
   that may be sent and there's room. An answer fetches all that it would have fetched without one.
10. A stalled book is never counted as something for me to hear, and stalling never costs me the book,
    my place, a mark or a wish.
11. An unwanted book goes only when its room is needed (limit 10), or when I ask. That changes none of
    my marks or wishes, and I can wish for it again.
12. A book that I'm seen to hear right through leaves my wish list, and no edit to the catalog makes a
    finished book begun (limits 4 and 5).

## Other rules
**Pace and stock**
- A reader needs their daily pace for the longest of their last five gaps between connections (at
  most 60 days), and three days more. They're short if their stock is less. A new reader is taken to
  hear two hours a day and connect weekly.
- The pace is an average in which the past counts as one week. It's at least half an hour a day, and
  doesn't fall while the reader has nothing to hear. Check-ins within 12 hours are one connection.
- Only books count, toward both pace and stock. Going back in a finished book adds all that's before
  the new bookmark to the pace.
- The stock is what's left to hear of the whole books on the player that are wished for or begun. It
  leaves out one that has been laid aside for over 30 days, is stalled or marked `remove`, has a
  withdrawn recording or a finished bookmark, or is unheard and by an avoided narrator.

**Places and finishing**
- A bookmark that has moved since the last check-in is saved as the reader's place. One that's lost
  and then played from, all between two check-ins, looks like going back on purpose, and is believed.
- But one that a player reports for the first time, or after it had none, doesn't replace a later
  place in an unfinished title, and nor does listening on from it. One in another recording replaces
  the place if the player had the title at its last check-in, or if the place's recording is withdrawn.
- No bookmark in a book at a player's first check-in is the reader's listening, whatever the serial.
  Nor is it while each check-in repeats it, even if the catalog gains or corrects the book. Once it
  moves, the rules above apply, and the pace gains no more than how far it has moved on (limit 2).
- A title is finished when the player says so within two minutes of its end, either way, by the
  catalog's length. That goes for a withdrawn recording too, but not for one that the library has
  never had. A book is then marked as read. Starting it again makes it partly heard again.
- A bookmark that counted as finished stays finished while the player repeats it, whatever the
  catalog now says of its length. Its 14 days don't start again.
- If a player reports an already finished book as finished, and its last check-in had no bookmark in it
  or didn't list it, the book has been heard right through. That counts as a first hearing does: for the
  wish, `is_read`, the pace and skipped wishes.
- The place in a finished book, or in an old issue, is forgotten once that has left the player, unless
  it's kept.

**Stalled books**
- A book is stalled for the first of these reasons that applies, unless it's marked `remove`.
  "Unstarted" means wished for and not begun, so it includes a finished book that's wished for again.
  - `stopped`: it's begun, and at this player's latest check-in its place hadn't moved for over 6 days.
    That counts from no earlier than the player's first check-in, where that was recorded.
  - `skipped`: it's unstarted, and was whole on the player at one check-in, and the next showed that the
    reader had newly begun, or heard right through, a later wish outside its series. "Later" goes by the
    wish list as that next check-in finds it. That lasts, on any player, until it's begun, or its wish
    is dropped or made again. It applies even to the next volume of what's being heard.
  - `after_volume`: it's unstarted, isn't asked for, and follows an unread, stalled volume. That's any
    earlier one in its series, on the player or not, even if another edition of it is read.

**Series**
- A volume may follow an unread one once the player has confirmed all of that, and it's staying there
  and isn't stalled (limit 7). Wishing for a volume doesn't wish for the earlier ones.
- Having begun a volume, or having finished and kept it, is asking for that volume alone. One that's
  marked as read counts as finished. Keeping an unheard one isn't asking.
- A volume that the library lacks holds back later ones. The reader can ask for the later one, or a
  librarian can add the missing one with no recordings and mark it as read.
- In rule 2, a volume that isn't asked for depends on each earlier one that it couldn't be sent without,
  even if a volume between them is missing. That's while it's wished for or kept and the player has any
  of it, and in an answer that sends it or has it wait for a removal. Of several unwanted editions, only
  the last to go has to stay. If that has already given way to a title that comes sooner in the order of
  sending, the later volume isn't sent.

**Sending**
- The order is: what's being heard, the latest issues, wishes, earlier issues, what's kept, what's laid
  aside, what's skipped (even if it's kept), and the reserve. New wishes are sent only while the reader
  is short or as a reserve, and the rest whenever they fit.
- With `reserve`, each wish that was left only because the reader wasn't short is sent, in order, if
  they'd be short without whichever book or whole series, other than the wish's own, holds most of their
  stock. That includes what the same answer sends, or has wait for a removal. Lack of room for a reserve
  isn't `player_full`.
- A wish that's too large, or is held back by a volume, is passed over for the next. Marking a wish as
  read doesn't drop it.
- A begun, kept or wished-for title that's missing from the player is sent again, even if the reader
  deleted it there (limit 6). Marking it `remove` stops that.
- Subscribers are sent only the issues dated from a week ago through tomorrow, in UTC. The latest is the
  newest that has a recording.
- The best-liked narrator is chosen, or else the first who isn't avoided. Names ignore case, but not
  the spaces inside them. An avoided narrator isn't sent, unless the reader has begun that title, or has
  finished and kept it. A begun book comes back in its own recording, whoever they now prefer. A book
  waits for room for the chosen recording, even if a less-liked narrator's would fit.
- If a begun recording is withdrawn from the catalog and isn't on the player, another is sent from its
  start, since positions don't carry over (limit 8).

**Removing**
- A finished title goes after 14 days, unless it's wished for again. An unfinished issue goes once it's
  over 14 days old and hasn't been played for 14 days.
- When a download needs space, or the player has 1,000 titles, these give way in turn. That stops once
  there's room, and none goes for a title that still wouldn't fit.
  - Finished titles that aren't wished for again, the longest finished first.
  - Unwanted books, the largest first and then by id. An unknown size counts as 0. A book is unwanted if
    it's whole on the player, however it got there, has no bookmark or saved place, and is neither
    wished for nor kept.
  - Back issues that aren't begun, whole or in part, the oldest first and then by id. A back issue is
    one whose paper has a newer issue with a recording, dated no later than tomorrow. It gives way only
    to what's being heard, a latest issue or a wish that's due, and so not to a reserve, or to a
    laid-aside or skipped book. It may be sent again, but never displaces another.
- A whole, unheard book that's wished for stays. An unheard piece of a book goes if it's no longer
  wished for. An unheard piece of a book or an issue goes if its recording is withdrawn or its narrator
  is avoided (limit 8).
- Marking a book `remove` drops its wish and keeps its place. Wishing for it takes that mark back.
- A book that came with the player with a bookmark partway through stays. One that came finished goes
  as if finished at the player's first check-in, unless the reader has begun, kept or wished for it.
- A title that isn't in the catalog is left alone.

**Running low**
- A reader whose player has never checked in, or who has none, is listed first, with no date.
- The date goes by the stock at the last check-in, whatever has been marked or wished for since.
- Any player is `not_checking_in` once it's a day late.
- A reader is `not_listening`, however large their stock, once check-ins spanning over 6 days have each
  shown some stock, and none after the first has moved a place in a book. Their date is the first of
  those. Only `no_player` and `not_checking_in` come before that cause. A moved place in a book, a
  check-in with no stock or a new player starts the count again.
- That doesn't apply while a reader is `newspapers_only`, though the days are still counted. For a
  player that was saved with no count, it starts at the last check-in, if that showed some stock.
- A `newspapers_only` reader runs out three days after their player was due. They've run out already
  if they have no subscription (`no_wishes_left`), or if their last check-in had none of the latest
  issues that they're waiting for. If a narrator held those back, the cause is `wishes_held`.
- They've also run out if, at their last check-in, none of their papers had an issue with a recording,
  dated from a week ago through tomorrow. Their date is that check-in's, and the cause is `wishes_held`
  unless one that outranks it applies. That goes by the papers that they took then, if they took any.
  Having finished the latest issue, or marked it `remove`, isn't running out.

**Sizes and rates**
- Ids are up to 64 ASCII letters, digits, hyphens or underscores, and names are up to 300 bytes. A
  series has up to 999 volumes, and a title up to 20 recordings.
- A player may make 2,000 writes at once and then one a second, and otherwise gets 429. A write counts
  once for each 1,000 wishes, marks, places and downloads that its reader has, where a bookmark that
  came with the player counts as a place. A replacement takes over what's left of that allowance.
- A player's `idempotency-key` header is ignored, so a repeat is done again.
- A reader has up to 1,000 wishes, 20 newspapers, 50 preferred and 50 avoided narrators, 10,000 places
  and marks on 50,000 titles. A player is filled to 1,000 titles, and may report 2,000.
