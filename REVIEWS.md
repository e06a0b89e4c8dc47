# Reviews

## 2027-01-09, at 4b9e0f9
Two small bugs. Neither changes which orders win, or costs a star.

### What I tried
- The built program on a terminal: u on seams, pockets and straps, twice, while carrying, after a
  hint, after a win and under each sheet, and the mouse and Ctrl-Z. After each of 42 runs of 600
  random keys, quitting and starting again showed the same table.
- u on every done seam at every step of 20,000 orders of each project, with the refusals sorted by
  cause. None was in the sachet, the apron or the laundry bag, or only for how a pile lay on the table.
- The layers and openings of every winning work. Hints after 400 random orders of each project, of
  which the slowest took 0.1 s.
- The book by odd names and homes, through links, as a pipe, folder, empty file or text, replaced
  while in use, and with its lock removed and a second game started. SIGKILL, SIGTERM and a closed
  terminal after u lost nothing. I couldn't try a file or folder that the player may not write.

### Bugs
Each begins with no book. Do each named instruction by selecting it and pressing Enter.

1. **A pocket changes which layers the free arm sews somewhere else, and u then won't take it off.**
   - Tote: Sew a pocket on the outer; Fold the outer; Fold the lining; Put outer inside lining; Sew
     the lining's sides, which is stray; Turn the lining; Close the gap. Select step 1, and press u.
   - Right: the last seam catches the same layers with or without the pocket, which is sewn to the
     outer front alone and has no cloth at the gap. The outer's mouth is open, and the help says that
     the arm "spares the far wall of an open bag". So the seam takes the outer front alone, as it
     does if the first step is left out, and u takes the pocket off, as the ticket asks.
   - It said "The gap seam joined the lining back, outer back and outer front", and showed "2 stray".
     u said "Later steps depend on this, so it won't come out alone."
   - With "Sew mouth, leaving a gap" as the last step, the pocket likewise gets the outer's front
     sewn to its back. I saw this only in work that already had a stray seam.
2. **A refused step takes away the hint, and getting the same hint back counts another.**
   - Sachet: Fold, right sides in; Close the gap; Sew the sides; Sew the top, leaving a gap. Press h,
     then →, which is refused, and then h.
   - Right: "hints 1". NOTES.md says that a hint "shows until the order or the work changes, or the
     player rewinds or leaves the table", and that h counts nothing while one shows. None of those
     happened. A refused u does leave the hint showing.
   - "Stuck." took the hint's place. The second h gave the same words, and it showed "hints 2".

### For the owner to decide
- **u is refused for some seams, though the ticket makes no exception.** This is the open question in
  NOTES.md. It includes the mouth of a finished shoe bag, and mistakes of the kind that u is for.
  Satchel: Fold the outer; Stitch strap on the back, which goes through both walls; Sew round the
  mouth. u won't take off the strap, since the mouth would have been sewn another way without it.
- **u after a hint can take out a good seam.** After bug 2's four steps, h says "I'd unpick step 2,
  and try 'Sew the sides' there", but selects step 3. Pressing u then unpicks the sides, counts one,
  and leaves the gap closed. Enter would unpick step 3 too, so the player has to select step 2 first.
- **A book that's put back while the game runs is overwritten without a word.** Start with no book,
  copy one that has ★★★ over the new file, and press q at the list. It exits with 0, and the stars
  are gone. Rule 12 allows that, but a player who restores a backup or syncs a home folder loses it.

## 2027-01-09, second review, at 2f936ce
One small bug, in what's printed on quitting. It loses nothing. The code hasn't changed since the
review above, so its two bugs stand.

### What I tried
- A book, lock or folder that the player may not write or read, and one that's mended during play.
  I ran the built program without root's right to ignore file modes.
- Writes that fail part of the way through, and a disk whose syncs are held for 0.3 to 4 s, each
  ended by a key or a signal. No key waited for the disk, no book was spoiled, and q lost nothing on
  the slow disk. Ctrl-Z straight after a step, and then closing the terminal, lost nothing either.
- Pasted text, modified keys, the keypad, three projects typed ahead in one burst, and the wheel and
  clicks while carrying or under a sheet or d's question. Terminals from 1 by 1 to 1,000 by 500, odd
  TERM and locale settings, and piped input. 35 runs of 300 random keys and mouse events, with resizes.
- Every step from every work that has no stray seam, in all seven projects. I read an example of each
  kind of refusal, and of many turnings, against the layers, and compared "Facing out" with the walls.

### Bugs
1. **Quitting says that a save was denied, even when everything has been saved since.**
   - As a user who isn't root, run `tmp/main --book DIR/book` and press q. Run `chmod 555 DIR`, start
     again, and press ↓, so that "Not saved" shows. Run `chmod 755 DIR` in another terminal, and press
     ↓, so that it goes. Press q.
   - Right: it prints nothing. NOTES.md has the game report a failed write on quitting only if the
     last try fails, and then "in one line". The folder is writable, and the book is up to date.
   - It exited with 0, but printed "A save was denied, because the file's folder isn't writable. The
     new contents have to be written there before they replace the old. (said once an hour)".
   - If the folder stays unwritable, it prints that line and then "sewn: couldn't save the book: …",
     which makes two lines.

### For the owner to decide
- **A lock that the player may not write stops every save, in every run, until it's removed or
  mended.** README.md says that it "never needs removing". The game makes it for its owner alone, so
  a second user of a shared book would meet this. With `chmod 000` on the lock, and the book and its
  folder writable, a ★★★ win was lost in each of two runs, and kept once the lock was removed. The
  game does show "Not saved", and names the lock on quitting.
- **On a very slow disk, a kill loses more than NOTES.md's "last second's play", with no warning.**
  With each sync held for 2 s, I won the sachet in a first run, waited 3 s and sent SIGKILL. "Not
  saved" never showed, and the win was gone. With syncs of 0.3 s, a kill after 1.1 s lost nothing.
