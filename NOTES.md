# Notes

## Rules that must always hold
1. A book that I've partly heard, or anything that I've marked to keep, is never taken off my player
   unless I ask.
2. I'm never sent a later volume ahead of an earlier one that I haven't read, unless I ask.
3. What my player is told to download always fits. Space counts only once the player has said that
   it's free.
4. I never lose my place in a book, even if my player is replaced.
5. Only I and the librarians can see or change what I read. A player that was replaced is shut out.
6. If there's a book on my wish list that I may be sent, and room for it, I'm not left short. If I am
   about to run out, a librarian can see it.
