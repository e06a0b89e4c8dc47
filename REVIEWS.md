# Reviews

## 2027-01-09, at 4b9e0f9
Two small bugs. Neither changes which orders win, or costs a star.

### What I tried
- The built program on a terminal: u on seams, pockets and straps, twice, while carrying, after a
  hint, after a win and under each sheet, and the mouse and Ctrl-Z. After each of 42 runs of 600
  random keys, quitting and starting again showed the same table.
- u on every done seam at every step of 20,000 orders of each project, with the refusals sorted by
  cause. None was in the sachet, the apron or the laundry bag, or only for how a pile lay on the table.
- The layers and openings of every winning work. Hints after 400 random orders of each project, of
  which the slowest took 0.1 s.
- The book by odd names and homes, through links, as a pipe, folder, empty file or text, replaced
  while in use, and with its lock removed and a second game started. SIGKILL, SIGTERM and a closed
  terminal after u lost nothing. I couldn't try a file or folder that the player may not write.

### Bugs
Each begins with no book. Do each named instruction by selecting it and pressing Enter.

1. **A pocket changes which layers the free arm sews somewhere else, and u then won't take it off.**
   - Tote: Sew a pocket on the outer; Fold the outer; Fold the lining; Put outer inside lining; Sew
     the lining's sides, which is stray; Turn the lining; Close the gap. Select step 1, and press u.
   - Right: the last seam catches the same layers with or without the pocket, which is sewn to the
     outer front alone and has no cloth at the gap. The outer's mouth is open, and the help says that
     the arm "spares the far wall of an open bag". So the seam takes the outer front alone, as it
     does if the first step is left out, and u takes the pocket off, as the ticket asks.
   - It said "The gap seam joined the lining back, outer back and outer front", and showed "2 stray".
     u said "Later steps depend on this, so it won't come out alone."
   - With "Sew mouth, leaving a gap" as the last step, the pocket likewise gets the outer's front
     sewn to its back. I saw this only in work that already had a stray seam.
2. **A refused step takes away the hint, and getting the same hint back counts another.**
   - Sachet: Fold, right sides in; Close the gap; Sew the sides; Sew the top, leaving a gap. Press h,
     then →, which is refused, and then h.
   - Right: "hints 1". NOTES.md says that a hint "shows until the order or the work changes, or the
     player rewinds or leaves the table", and that h counts nothing while one shows. None of those
     happened. A refused u does leave the hint showing.
   - "Stuck." took the hint's place. The second h gave the same words, and it showed "hints 2".

### For the owner to decide
- **u is refused for some seams, though the ticket makes no exception.** This is the open question in
  NOTES.md. It includes the mouth of a finished shoe bag, and mistakes of the kind that u is for.
  Satchel: Fold the outer; Stitch strap on the back, which goes through both walls; Sew round the
  mouth. u won't take off the strap, since the mouth would have been sewn another way without it.
- **u after a hint can take out a good seam.** After bug 2's four steps, h says "I'd unpick step 2,
  and try 'Sew the sides' there", but selects step 3. Pressing u then unpicks the sides, counts one,
  and leaves the gap closed. Enter would unpick step 3 too, so the player has to select step 2 first.
- **A book that's put back while the game runs is overwritten without a word.** Start with no book,
  copy one that has ★★★ over the new file, and press q at the list. It exits with 0, and the stars
  are gone. Rule 12 allows that, but a player who restores a backup or syncs a home folder loses it.
