# Notes

## Rules that must always hold
1. A seam joins every layer that's under the needle at that step, and no other. The free arm never
   sews the named bag's front to its back while the mouth that it goes into is open, unless that pile
   is sewn to another.
2. The Openings pane lists every real opening, and nothing else. The work is turned only through one
   that it listed just before, and no message says that none is left while it lists one.
3. Any order that makes just the required joins, with every raw edge hidden, wins. No other does.
4. Every project can be won, and none is dealt already solved.
5. What I see always follows from my order. Rewinding puts the work back exactly as it was, and
   resizing the terminal never changes my order or my work.
6. No instruction and no piece of cloth is ever lost or doubled, by any key.
7. A hint never tells me to unpick work that can still win, and never nods at work that can't.
   Pressing h and then Enter, over and over, wins from any start.
8. A project's best stars are the most that one of my own wins has earned, and never go down.
9. When I quit and start again, every project is exactly as I left it, unless the game told me that
   it couldn't save, or the book is from before the free arm kept to the named bag (see The book).
10. The game never overwrites a book that something else has changed, unless that change comes in the
    very instant of a save.

## Other rules

### Seams and steps
- A step that can't be done, such as a turning with no opening, stops the work there. A stray seam is
  sewn and marked, and the player can carry on.
- Stitches in a single layer do no harm. A required join counts only if one seam goes through all of
  its pieces, whichever instruction sewed it.
- The stitches that hold a strap or ties run along the whole edge, except for a gap in it.
- A raw edge is hidden only when no opening leads to it, so one that's inside an open bag isn't.

### Openings
- A loose edge is listed wherever it lies, if it can be reached.
- A sewn edge is an opening only at the mouth of a tube, which is where cloth over it is sewn at the
  sides to cloth under it. It makes no difference what lies in the tube, such as a flap or a lining
  whose own sides are loose. It isn't one for as long as other cloth lies both over it and under it.
  A piece that stops short of the edge, or whose own edge is sewn to it, isn't other cloth.
- A closed gap along an open hem or mouth is just part of it, and isn't listed. A bag's closed gap is
  listed only if its mouth is shut, and there's a way in at the gap between other layers.
- If a turning is refused for want of an opening while the pane lists any, even in another pile, the
  message says that none leads to the hidden side of the piece that's being turned.

### Linings and flaps
- Turning two bags that lie one inside the other draws the lining out, unless they're sewn together
  away from the mouth.
- A lining rolls as it goes in, even if only a flap that lies on it is sewn to the outer. It's inside
  if both of its walls lie between those of the outer, in one pile.
- A flap stays with the outer, unless it's stitched down on the lining or a turning leaves it on the
  lining's far side.

### Hints
- The master nods if all that's done can win. Otherwise he keeps the longest part that can, from
  step 1, and names the step after it and an instruction to take its place. If several would do, he
  names the earliest in the project's working order. Where one appears twice there, a kept copy counts
  as the first of the two. He answers within about a second.
- A hint lasts until the order or the work changes, or the player rewinds or leaves the table. Until
  then h brings it back and counts nothing, even if "Stuck." has taken its place. Moving an
  instruction past one that's just like it doesn't change the order.

### Unpicking
- Each done instruction that sews counts one when it's unpicked, by any key and even after a win,
  however many seams it made. Folds, turnings and refused steps are free.
- u takes its trim out of any later seam that caught it, too. Its message names the instruction, and
  shows for as long as a hint would. If u is refused, the line that describes the instruction says so,
  until the player selects another, asks for a hint, steps, rewinds or leaves the table. A hint or a
  verdict stays below it.

### The screen
- The verdict gives the earned stars first, and then each reason that applies, in this order: "You
  took a hint." "You unpicked a seam." "The lining isn't inside."
- The list shows "13/16 done" for a project that has steps done and isn't won as it stands, even if
  it has its tick.
- A fresh deal doesn't show the pattern again. While d asks, q and Ctrl-C quit, any key but y only
  cancels, even Ctrl-Z, and the mouse does nothing.
- On a tall terminal the pattern stays on the screen, but is cut short if the layers need the room.
- On a terminal that's too small, every screen gives way to a notice with the real size. It wraps, and
  a tiny terminal shows what fits. q and Ctrl-C quit as usual, and other keys, even Ctrl-Z, do nothing,
  then or later. An Esc within 10 ms after the notice goes counts as pressed under it, since a key and
  a resize can be heard in either order. Everything then comes back as it was, including a carried
  instruction, an open pattern or help, and a hint.

### The book
- The game starts at the list. A hint, a carried instruction or an open sheet isn't kept.
- The game refuses a book that has no folder, can't be read, is damaged, holds an order or steps that
  its project doesn't allow, or is in use by another running game. It says why in one line, exits with
  1, and touches neither the book nor the screen. A killed game doesn't keep it in use. A book that can
  be read but not written isn't refused, so two games can both start in a folder that can't be written.
- A book from before the free arm kept to the named bag opens without a word. If the arm was used on
  two bags side by side, that seam is sewn by today's rule. Should a later step then be stuck, the
  work stops there, and nothing is counted as unpicked.
- Saving never holds up a key. Closing the terminal or killing the game never spoils the book, and
  loses at most the last second's play, and on a slow disk whatever was still being written.
- A save fails if the book can't be written, has changed, or can't be locked. A game that couldn't
  take the lock, or whose lock file was removed, tries for it at each write. "Not saved" then shows on
  the list and the table until a save works. The game tries again at each change, and on quitting. If
  that last try works, it prints nothing. If not, it says so in one line once the terminal is put back,
  and exits with 1, even after Ctrl-C, or ends by the signal that stopped it.
- The book has changed if it holds anything but what this game last read or wrote there, even a book
  from earlier in the run, or the very one that's being saved. Saves work again if it's removed or put
  back as it was. The book is whatever its name leads to at each save, so a file that takes the place
  of a link counts.
