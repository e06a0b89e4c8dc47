# Notes

## Rules that must always hold
1. A seam joins every layer that's under the needle at that step, and no other.
2. The work is turned only through an opening that's still there, which the pane listed just before.
3. Any order that makes just the required joins, with every raw edge hidden, wins. No other does.
4. Every project can be won, and none is dealt already solved.
5. Rewinding puts the work back exactly as it was, and what I see always follows from my order.
6. No instruction and no piece of cloth is ever lost or doubled, by u or by any other key.
7. What the Openings pane lists is really open, and it lists every real opening.
8. No message says that no opening is left while the pane lists one.
9. A hint never tells me to unpick work that can still win, and never nods at work that can't.
10. Pressing h and then Enter, over and over, wins from any start.
11. Resizing the terminal never changes my order or my work.
12. When I quit and start again, every project is exactly as I left it, unless the game told me that
    it couldn't save, or the book is from before the free arm kept to the named bag (see below).
13. A project's best stars are the most that one of my own wins has earned, and never go down.
14. The game never overwrites a book that something else has changed, unless that change comes in the
    very instant of a save, as README.md says.
15. The free arm never sews the named bag's front to its back while the mouth that it goes into is
    open, unless that pile is sewn to another.

## Other rules
- Every instruction has to be followed before the work is judged.
- An extra join loses, even if every required join is made too.
- A raw edge is hidden only when no opening leads to it, so one that's inside an open bag isn't.
- A step that can't be done, such as a turning with no opening, stops the work there. A seam that
  joins the wrong layers is sewn and marked, and the player can carry on.
- Stitches in a single layer do no harm. A required join counts only if one seam goes through all of
  its pieces, whichever instruction sewed it.
- The stitches that hold a strap or ties run along the whole edge, except for a gap in it.
- A sewn edge is an opening only at the mouth of a tube, which is where cloth over it is sewn at the
  sides to cloth under it. It makes no difference what lies in the tube, such as a flap or a lining
  whose own sides are loose.
- A closed gap along an open hem or mouth is just part of it, and isn't listed as an opening. A
  bag's closed gap is listed only if its mouth is shut, and there's a way in at the gap between
  other layers.
- A sewn edge isn't an opening while other cloth lies both over it and under it, and is one again
  once it's brought outside. A piece that stops short of the edge, or whose own edge is sewn to it,
  isn't other cloth. A loose edge is listed wherever it lies, if it can be reached.
- If a turning is refused for want of an opening while the pane lists any, even in another pile,
  the message says that none leads to the hidden side of the piece that's being turned.
- A short piece that lies on the outside of a full-length one, as a flap does, gives nothing to turn
  until the two are sewn together at the sides.
- Stitches through the middle of both walls stop a turning, even if there's an opening. They also
  keep another bag from going in, and keep a drawn-out bag from rolling back into the other.
- Turning two bags that lie one inside the other draws the lining out, unless they're sewn together
  away from the mouth.
- A drawn-out bag whose mouth is joined to the other can't be turned, or sewn one wall at a time.
- A lining rolls as it goes in, even if only a flap that lies on it is sewn to the outer.
- A flap stays with the outer, unless it's stitched down on the lining or a turning leaves it on the
  lining's far side.
- A bag can win with its lining outermost, or still drawn out.
- Carrying an instruction into or out of what's done unpicks the work back to that point.
- u takes out all the stitches of the selected instruction, if it's done and it sews. A pocket,
  strap, ties or handle that it put on comes off, even out of a later seam that caught it. The other
  steps stay done, in order, and the rest of the work is as it was. The instruction moves to just
  after them, and stays selected. A hint goes, and a carried instruction is put down. The message
  names the instruction, and shows for as long as a hint would. On any other row, u does nothing.
- u is refused if the other done steps, followed without that one, would get stuck or leave any other
  difference in the layers or seams. That's free, and changes nothing. The line that describes the
  instruction says so, until the player selects another, asks for a hint, steps, rewinds or leaves
  the table. A hint or a verdict stays below it.
- A start can win if some order of the remaining instructions follows it to "Well sewn!". If all
  that's done can win, the master nods, and names an instruction that can come next in such an
  order. Otherwise he keeps the longest part that can, from step 1. He names the step after that
  part as the one to unpick, and an instruction that can take its place in a winning order.
- If several instructions would do, a hint names the earliest in the project's working order. Where
  one appears twice there, a kept copy counts as the first of the two.
- A hint only selects a row, and does nothing after a win. It appears within about a second, on any
  start of any project, and doesn't slow the start of the game or the other keys.
- While the terminal has fewer than 80 columns or 24 rows, every screen gives way to a notice with
  the real size. It wraps, and a tiny terminal shows what fits. q and Ctrl-C quit as usual, and
  other keys, even Ctrl-Z, do nothing, then or later. Once the terminal is large enough, everything
  is back as it was, including a carried instruction, an open pattern or help, and a hint.
- An Esc within 10 ms after the notice goes counts as pressed under it, since a key and a resize
  can be heard in either order.
- On a tall terminal the pattern stays on the screen, but is cut short if the layers need the room.
- Each h that gives a new hint counts one. A hint shows until the order or the work changes, or the
  player rewinds or leaves the table. If "Stuck." takes its place before any of those, h brings it
  back, and counts nothing. Moving an instruction past one that's just like it doesn't change the
  order.
- Each done instruction that sews counts one when it's unpicked, by any key and even after a win,
  however many seams it made. Folds, turnings and refused steps are free. Only a fresh deal lowers
  the counts.
- The verdict gives the earned stars first, and then each reason that applies, in this order: "You
  took a hint." "You unpicked a seam." "The lining isn't inside."
- A lining is inside if both of its walls lie between those of the outer, in one pile.
- The list shows "13/16 done" for a project that has steps done and isn't won as it stands, even if
  it has its tick.
- A fresh deal never repeats the order that it replaces, and doesn't show the pattern again. While d
  asks, q and Ctrl-C quit, any key but y only cancels, even Ctrl-Z, and the mouse does nothing.
- The book keeps each project's order, steps done, counts, tick and best stars, whether its pattern
  has been shown, and which project was selected last. A hint, a carried instruction or an open
  sheet isn't kept. The game starts at the list.
- Writing the book never holds up a key. Closing the terminal or killing the game loses at most the
  last second's play, and on a slow disk whatever was still being written. It never spoils the book.
- The game refuses a book that has no folder, can't be read, is damaged, holds an order or steps
  that its project doesn't allow, or is in use by another running game. It says why in one line,
  exits with 1, and touches neither the book nor the screen. A killed game doesn't keep it in use.
- A book from before the free arm kept to the named bag opens without a word. If the arm was used on
  two bags side by side, that seam is sewn by today's rule. Should a later step then be stuck, the
  work stops there, and nothing is counted as unpicked.
- A game that couldn't take the book's lock, or whose lock file was removed, tries for it at each
  write. If another game has it, the write counts as failed. So two games can both start on a book
  whose folder can't be written.
- The book has changed if it holds anything but what this game last read or wrote there, even a book
  from earlier in the run, or the very one that's being saved. Saves fail for as long as it does, and
  work again if it's removed or put back as it was. The book is whatever its name leads to at each
  save, so a file that takes the place of a link counts.
- A book that can be read but not written isn't refused. After a failed write, "Not saved" shows on
  the list and the table until one succeeds. The game tries again at each change, and on quitting.
  If that last try fails, it says so in one line once the terminal is put back, and exits with 1,
  even after Ctrl-C. If a signal stopped it, it says the same, and ends by that signal. If the last
  try works, it prints nothing, whatever failed before.
