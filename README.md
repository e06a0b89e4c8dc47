# Sewn Into a Corner

A terminal puzzle about ordering the seams of lined bags and garments. You get the pieces and a
shuffled set of instructions. Put them in order and step through, while panes show the layers, the
remaining openings and which side faces out. There are seven projects, from a lavender sachet to a
satchel with a flap.

    stet build
    tmp/main

It needs a UTF-8 terminal of at least 80 by 24. On a smaller one it says so, and waits until it's
enlarged.

It keeps your place in `.sewn-book` in your home folder, or in the file that follows `--book`, and
writes that as you play. An empty file beside it, whose name ends in `.lock`, keeps a second game
out while one is running. If you may not write that file, every save fails, so remove it. Otherwise
it never needs removing.

If something else changes the book while the game runs, as when you put a backup back, the game
leaves that file alone. It shows "Not saved" from your next change, and on quitting says that the
book was changed, and exits with 1. Start it again to play from that book. A book that's removed is
written again. The game looks at the book just before each save takes its place, so a change in the
instant between the two can still be lost. To be sure, quit before you put a backup back.

## How to play
A seam joins every layer under the needle, so a pocket that's sewn too late goes through both walls.
The work turns only through an opening, so closing the gap too early traps it inside out. Any order
wins that makes the pattern's joins and no others, and leaves every raw edge hidden. The game has no
list of what must come first. It follows the cloth, and most projects can be made in surprising ways.

| Key | What it does |
|-|-|
| ↑ ↓ | Select an instruction |
| Space | Pick it up, so that ↑ and ↓ move it, or put it down |
| Enter | Do it next, or unpick it if it's done |
| u | Unpick just that seam, and leave the other steps done |
| → ← | Do the next step, or unpick the last |
| a, r | Do the rest until something goes wrong, or rewind to the start |
| h, p, ? | Show a hint, the pattern or the help |
| d, then y | Deal the project afresh, keeping its tick and best stars |
| n | Go on to the next project, after a win |
| Esc, q | Go back to the projects, or quit |

u takes out one instruction's stitches, with any pocket, strap, ties or handle that it put on, and
makes that instruction the next. The work always follows from your order, so u is refused if the
later steps wouldn't have made the same work without that seam. A lining that rolled in because the
mouth was sewn is one such case.

A hint keeps as much of your work as can still win. If that's all of it, the hint selects an
instruction that can come next. Otherwise it selects the step that it says to unpick.

The table counts the hints and unpicked seams of each attempt. A win earns up to three stars: for no
hints, for no unpicked seams, and for being ready to use. A shoe bag or a satchel is ready only if
its lining ends inside its outer, and every other win is ready. The list shows each project's best.

This is a shoe bag with its outer inside its lining, just after the mouth is sewn. Each row is a
layer, and its arrow shows which way the right side faces. `┳` and `┻` are the ends of a seam, `╮`
and `╯` are a fold, and `≈` is a raw edge that can still be reached.

                  top  sides  base  gap  patch
    ┌lining front▼≈┳━━━≈━┳━━━━━━╮━━━≈━━━━━━━━━━━
    │outer front ▲≈┻━━━≈┳│━━━━━╮│━━━━━━━━━━━━━━━
    │outer back  ▼≈┳━━━≈┻│━━━━━╯│━━━━━━━━━━━━━━━
    │pocket      ▲ │     │      │        ━┳━━━━━
    └lining back ▲≈┻━━━≈━┻━━━━━━╯━━━≈━━━━━┻━━━━━

## What's proved
These rules are proved of the code that handles the cloth, the order and the book. The proofs say
nothing of a crash or a hang, and they leave three things to the tests:

- That each key, and each instruction to fold, turn or nest, does the job that it names.
- Finding the openings, the raw edges that show, and the sides that can be reached from outside. The
  rules below take those as they're found.
- What's drawn on the screen, and the wording of the messages.

The rules:

- **Seams.** A seam on the flat bed joins every layer of its pile that has cloth at that place, and
  no other. The free arm goes into the bag that the instruction names, or into the one inside that,
  and never into one that only lies beside it. It goes in just behind the front, and the seam joins
  only the layers on one side of the arm. So it never joins the front of either bag to its own back.
  The arm is a flat bed just if the named cloth isn't folded, the mouth that it would go into is sewn
  shut or the pile is sewn to another.
- **Instructions.** One that sews catches each piece that it names, at each place that it names where
  that piece has cloth, and sews no other seam. No instruction changes an earlier seam, and only
  sewing adds one.
- **Pieces.** No fold, turning, nesting or seam loses or doubles a piece. In any order, the table
  has just the pieces that were cut out, and the trims (pockets, straps, ties and handles) that have
  been put on. That each project calls for a piece only once, and folds no trim, is only tested. So
  are when a fold is refused, the order in which a fold or a nesting leaves the layers, and where a
  trim goes.
- **When a bag or a trim goes in.** One bag goes into another just when they lie apart, both have
  open mouths, and no stitches through the middle of a piece hold the outer one's walls together. If
  the two are sewn together, the inner one has to roll in, so its walls must be free too. A trim goes
  on just when its piece's right side can be reached.
- **When the work turns.** A turning goes through just when the piece has a hidden side that can be
  reached from outside, its pile has a listed opening and isn't sewn to another, and no stitches
  through the middle of a piece hold the walls together. A flap or other short piece on the outside
  hides nothing until it's sewn down at the sides.
- **What a turning does.** It cuts the pile like a pack of cards, so that the hidden side and its
  trims come to the outside, and moves no other pile. The pile then comes apart only where no seam
  but one along the top holds it, and a flap never falls off by itself. That a lining is drawn out
  when it should be is only tested. A refused turning changes nothing.
- **What a turning says.** Each opening that it reports going through was on the list of openings
  just before it. It's refused as having no opening left only if that list is empty.
- **Winning.** A game is won just when every instruction has been followed, every required join is
  made, no seam joins anything else and no raw edge shows. A won game's verdict begins "Well sewn!",
  and any other finished game's "It won't pass". In play, a project gets its tick just when it's won,
  and keeps it.
- **Counts and stars.** Taking steps back counts just those that sewed, and no count goes down in an
  attempt. Asking for a hint counts one just when the game isn't won and there's no hint to bring
  back. A refused step keeps that hint, and one that's done uses it up. A win earns a star each for
  no hints, no unpicked seams and being ready. In play, a project's best is at least the stars of
  each win, and changes only by going up to those of a win. A fresh deal has another order, nothing
  done and both counts at zero, and changes no best and no other project. What else keeps a hint or
  uses it up, and whether a bag is ready, are only tested.
- **The book.** The game accepts any book that it made, and each project comes back with the same
  order, work, counts, tick and best stars, and its pattern shown or not. The same one is selected.
  No book gives an order that loses or doubles an instruction, or steps that can't be followed.
  Opening an earlier version's book, getting the book to the disk and back, noticing damage, leaving
  a changed book alone and keeping a second game out are only tested.
- **The order.** No instruction is lost or doubled by a shuffle or a move. A move keeps the others
  in order, and unpicks only from the earlier of its two positions. A step is refused only if its
  instruction can't be followed. The work is always what comes of following the order as it now
  stands, and rewinding restores exactly the earlier work.
- **Unpicking one seam.** Unless it's refused, u takes out just the selected instruction's seams and
  trim, and the rest of the work is as it was. The other instructions keep their order, and those
  that were done stay done. The unpicked one is next, selected and not carried, it counts one, and
  any hint goes. On a step that isn't done or doesn't sew, u changes nothing.
- **When u is refused.** A seam is kept in only if the other done steps, followed without it, would
  get stuck or make different work. That the key refuses nothing else is only tested. A refusal
  changes no order, work, count or hint.
- **Hints.** The steps that a hint keeps, then the instruction that it picks, then some order of the
  rest, always win, even when the hint is brought back. It selects the first done step that it
  doesn't keep, or the instruction that it picks if it keeps them all. There's no hint once the game
  is won, and asking for one changes no order and no work. That a hint is always found is checked each
  time that you ask. That it keeps all that can win, and which instruction it picks, are only tested.

Each shuffle is checked as it's dealt, so that it doesn't already win.

## What's only tested
- Every project's working order wins. From drawn starts, each hint selects the step that its words
  name, and pressing h and then Enter, over and over, wins.
- Over thousands of drawn keys, h counts just when the order or the work has changed since the last
  hint, or the player has rewound or left the table.
- In all seven projects, a hint keeps every start that can win, and names the earliest instruction
  that can follow it. After any wrong step from such a start, it unpicks just that step. Each of
  those hints takes under a second. For the sachet and the laundry bag, the hint after every start,
  however wrong, agrees with a search that takes no short cuts.
- Every order of all seven projects is searched, and 2, 84, 56, 12, 65, 504 and 16,200 of them win.
  Every winner ends right side out with its pockets usable. The search drops an order once it can't
  win. Every order of the sachet and the apron wins just when a sewer would expect it to.
- Over thousands of orders, the game agrees with a separate, plain model, in test/model.stet, even
  where two piles are sewn together:
  - The same spaces can be reached.
  - The free arm catches the same walls, whichever wall of a bag it's given.
  - Each opening that's listed is open, and each that's open is listed. A mouth may be listed by the
    edge of another wall, and a closed gap by the hem or mouth that it's part of.
  - The same raw edges show. The model leaves out trims, and plain seams that meet a second seam at
    the same place, as in a French seam, or the middle of a piece. Those have only examples.
- Over the same orders, the work keeps the laws of cloth in test/laws.stet. Nothing comes between
  layers that are stitched through the middle, there's no way between walls that are sewn all round,
  and a lining that's free is drawn out. Nothing that's sewn into a tube is said to lie flat.
- Over the same orders, the pane has a line for each place that's open, and a gap that the pattern
  ticks is never listed, unless there's a stray seam.
- Over hundreds of orders, u agrees with a plain model at every step. In those, it's never refused
  for the last step that's done, or in the sachet, the apron or the laundry bag.
- The screens, the messages and the keys. Every layer is shown, at heights from 24 to 42 rows.
- Every screen gives way to the notice on a small terminal, takes no key but q and Ctrl-C under it,
  and comes back as it was.
- Every winning shoe bag and satchel is ready just when it lies in one pile, with its outer outside.
- A book that's cut short, added to or has a bit changed in any byte is refused. So is one that's in
  use, even if several games start at once.
- On a simulated machine, a kill, a power cut or a failing disk at any write leaves a good book, and
  an exit with 0 has lost nothing. "Not saved" comes and goes with failed writes. The built program
  is also killed and started again. That keys don't wait for a slow disk isn't tested.
- In drawn mixes of saves, failed writes, removals and other programs' writes, a save works just when
  the book holds what the game left there, or is gone. A backup is also put back, and the book
  removed, before each file operation of a save.
- After the folder, the book, its lock or its group has denied a save, the built program prints
  nothing on quitting if that's been mended, and one line if it hasn't. Under root, that script needs
  `setpriv`, to give up the right to ignore file modes.

A slower script checks the laws and the model after every step of every order. Past a satchel's
first stray seam, it follows only 400,000 shuffled orders. It takes a few minutes, and isn't part of
`stet test`:

    stet build slow/every_work.stet -o tmp/every_work && tmp/every_work
