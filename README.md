# Sewn Into a Corner

This is a terminal puzzle about the order in which things are sewn. You're a workshop's apprentice,
with the pieces of a bag or a garment and a shuffled set of instructions. You put those in order and
step through them, and each seam that you finish can put another out of the needle's reach. There are
seven projects, from a lavender sachet to a satchel with a flap.

## Make your first sachet
Build the game, and start it:

    stet build
    tmp/main

It needs a UTF-8 terminal of at least 80 columns by 24 rows. On a smaller one it says so, and waits
until it's enlarged.

The game opens at the list of projects, with the lavender sachet selected. Press Enter to see its
pattern, and Enter again to go to the table. Your shuffle is your own, so find each of these
instructions with ↑ and ↓, and press Enter to do it.

| Do this | The game says |
|-|-|
| Fold, right sides in | That makes a pile of 2 layers. |
| Sew the sides | The needle went through the front and back. |
| Sew the top, leaving a gap | The needle went through the front and back. |
| Turn the sachet | Turned through the opening at the gap. |
| Close the gap | Well sewn! Every join is made, and no raw edge shows. ★★★ |

Had you closed the gap before turning the sachet, it would have been trapped inside out. Press n for
the next project, or q to quit.

## How to play
Each project has a *pattern*, which lists the joins to make. You win if you follow every instruction,
make those joins and no others, and leave every *raw edge*, or cut edge, hidden. The game has no list
of what must come first. It follows the cloth, and most projects can be made in surprising ways.

- **Cloth lies in piles.** A *pile* is pieces that lie one on another. Each piece has a *right side*,
  which is meant to be seen, and a wrong side. Pockets, straps, ties and handles are *trims*, which go
  on the right side of a piece.
- **A seam joins every layer under the needle.** Most are sewn on the machine's *flat bed*, where the
  needle goes through the whole pile. So a pocket that's sewn too late goes through both walls of its
  bag. A seam that joins what the pattern doesn't is *stray*, and you can't win until it's unpicked.
- **Some seams use the free arm.** The *free arm* slides into a bag's open mouth, and keeps the far
  wall clear of the needle. The line under the panes says when an instruction uses it.
- **The work turns only through an opening.** A *turning* brings the hidden side of the cloth to the
  outside, by way of a gap or a mouth that hasn't been sewn shut.

### The keys
| Key | What it does |
|-|-|
| ↑ ↓ | Select an instruction |
| Space | Pick it up, so that ↑ and ↓ move it, or put it down |
| Enter | Do it next, or if it's done, unpick it and the steps after it |
| u | Unpick just that seam, and leave the other steps done |
| → ← | Do the next step, or unpick the last |
| a, r | Do the rest until something goes wrong, or rewind to the start |
| h, p, ? | Show a hint, the pattern or the help |
| d, then y | Deal the project afresh, keeping its tick and best stars |
| n | Go on to the next project, after a win |
| Esc, q | Go back to the projects, or quit |

u takes out one instruction's stitches, with any trim that it put on, and makes that instruction the
next. The work always follows from your order, so u is refused if the later steps wouldn't have made
the same work without that seam. A lining that rolled in because the mouth was sewn is one such case.

A hint keeps as much of your work as can still win. If that's all of it, the hint selects an
instruction that can come next. Otherwise it selects the step that it says to unpick.

### The panes
The Openings pane lists the ways into the work, and the Facing out pane shows the pile in hand from
above and below. The Layers pane is a section through the work. Here it shows a shoe bag with its
outer inside its lining, just after the mouth is sewn:

                  top  sides  base  gap  patch
    ┌lining front▼≈┳━━━≈━┳━━━━━━╮━━━≈━━━━━━━━━━━
    │outer front ▲≈┻━━━≈┳│━━━━━╮│━━━━━━━━━━━━━━━
    │outer back  ▼≈┳━━━≈┻│━━━━━╯│━━━━━━━━━━━━━━━
    │pocket      ▲ │     │      │        ━┳━━━━━
    └lining back ▲≈┻━━━≈━┻━━━━━━╯━━━≈━━━━━┻━━━━━

Each row is a layer, and its arrow shows which way the right side faces. `┳` and `┻` are the ends of
a seam, `╮` and `╯` are a fold, and `≈` is a raw edge that can still be reached.

### Stars
The table counts the hints and unpicked seams of each attempt. A win earns a tick and up to three
stars: one for no hints, one for no unpicked seams, and one for being ready to use. A shoe bag or a
satchel can win with its lining outermost or still drawn out, but is ready only if that ends inside.
Every other win is ready. The list shows each project's best.

## Your book
The game keeps your place in its *book*, which it writes as you play. That's `.sewn-book` in your home
folder, or the file that you name with `--book PATH`.

An empty file beside the book, whose name ends in `.lock`, keeps a second game out while one is
running. If you may not write that file, every save fails, so remove it. Otherwise it never needs
removing.

Quit before you put a backup back. If something else changes the book while the game runs, the game
leaves that file alone, and shows "Not saved" from your next change. On quitting it says that the book
was changed, and exits with 1. Start it again to play from that book. The game looks at the book just
before each save takes its place, so a change in the instant between the two can still be lost. A
book that's removed is written again.

## What's proved
`stet prove` proves these rules for every order. They take the openings, the raw edges and the sides
that can be reached as the game finds them, and they say nothing of a crash or a hang.

**Sewing**
- A seam on the flat bed joins every layer of its pile that has cloth at that place, and no other.
- The free arm goes in just behind the front of the named bag, or of the one inside that, and never
  into one beside it. Its seam joins only the layers on one side of the arm, so never the front of
  either bag to its own back. It acts as a flat bed just if the named cloth isn't folded, that mouth
  is sewn shut or the pile is sewn to another.
- An instruction that sews catches each piece that it names, at each place that it names where that
  piece has cloth, and sews no other seam. No instruction changes an earlier seam, and only sewing
  adds one.
- A trim goes on just when its piece's right side can be reached.
- No step loses or doubles a piece. The table always has just the pieces that were cut out, and the
  trims that have been put on.

**Turning and nesting**
- A turning goes through just when the piece has a hidden side that can be reached, its pile has a
  listed opening and isn't sewn to another, and it isn't *pinned*, with its walls held together by
  stitches through the middle of a piece. A flap or other short piece on the outside hides nothing
  until it's sewn down at the sides. A refused turning changes nothing.
- A turning cuts the pile like a pack of cards, so that the hidden side and its trims come outside,
  and moves no other pile. The pile then comes apart only where no seam but one along the top holds
  it, and a flap never falls off by itself.
- A turning names only openings that were listed just before it. It's refused as having no opening
  left only if that list is empty.
- One bag goes into another just when they lie apart, both mouths are open and the outer one isn't
  pinned. If the two are sewn together, the inner one has to roll in, so it can't be pinned either.

**Your order**
- No shuffle or move loses or doubles an instruction. A move keeps the others in order, and unpicks
  only from the earlier of its two positions.
- The work is always what comes of following your order as it now stands, and rewinding restores it
  exactly. A step is refused only if its instruction can't be followed.
- u takes out just the selected instruction's seams and trim. The other steps stay done, in order, and
  that one is next, selected and not carried. It counts one, and any hint goes.
- On a step that isn't done or doesn't sew, u changes nothing, and a refused u changes no order, work,
  count or hint. A seam is kept in only if the other done steps would get stuck or make different work
  without it.

**Winning, hints and stars**
- A game is won just when every instruction is followed, every required join is made, no seam is
  stray and no raw edge shows. Its verdict then begins "Well sewn!", and that of any other finished
  game begins "It won't pass".
- The steps that a hint keeps, then the instruction that it picks, then some order of the rest, always
  win. It selects the first done step that it doesn't keep, or else its pick, and changes no order or
  work. There's no hint after a win.
- Asking for a hint counts one just when the game isn't won and there's no hint to bring back. A
  refused step keeps that hint, and one that's done uses it up.
- Taking steps back counts just those that sewed, and no count goes down in an attempt.
- A win earns a star each for no hints, no unpicked seams and being ready. In play, a project gets its
  tick just when it's won, and keeps it. Its best is at least the stars of each win, and changes only
  by going up to those of a win.
- A fresh deal has another order, nothing done and both counts at zero. It changes no best and no
  other project.

**The book**
- The game accepts any book that it made. Each project comes back with the same order, work, counts,
  tick and best stars, and its pattern shown or not. The same one is selected.
- No book gives an order that loses or doubles an instruction, or steps that can't be followed.

Two more rules are checked as you play: that a shuffle doesn't already win, and that a hint is found.

## What's only tested
`stet test --scripts` tries the rest, on examples and on drawn or searched orders.

| What's only tested | How |
|-|-|
| Finding the openings, the raw edges and the sides that can be reached | Over thousands of orders, they agree with a separate, plain model. That leaves out the raw edges of trims, and of plain seams that meet a second seam or the middle of a piece, which have only examples. |
| That a fold, turning or nesting does the job that it names: when a fold is refused, how the layers and trims end up, and that a free lining is drawn out | There are examples of each, and over the same orders the work keeps some laws of real cloth. |
| That every project can be won, calls for each piece once and folds no trim | All orders are searched, until they can't win. From the sachet to the satchel, 2, 84, 56, 12, 65, 504 and 16,200 win. Each ends right side out, with usable pockets. |
| Whether a bag is ready | Every winning order is looked at. |
| That a hint keeps all that can win, which instruction it picks, and that it takes under a second | One is asked for after every start that can win, and after every wrong step from one. From drawn starts, pressing h and Enter over and over wins. |
| What else keeps a hint or uses it up | The count is followed through thousands of drawn keys. |
| That the u key refuses nothing else | The unpicking agrees with a plain model over hundreds of orders, and the key has examples. |
| What each key does, what's drawn, and the wording of the messages | Tests press keys and read the screen, on terminals that are small, tall or resized. |
| Getting the book to the disk and back | On a simulated machine, a kill, a power cut or a failing disk at any write leaves a good book, and an exit with 0 has lost nothing. The built program is also killed, and has saves denied. |
| Refusing a book that's damaged or in use, leaving a changed one alone, and opening an older one | Each byte is damaged in turn, several games start at once, and a backup is put back before each file operation of a save. Older books have examples. |

Nothing tests that keys don't wait for a slow disk. Under root, the script that has saves denied needs
`setpriv`.

A slower script checks the model and the laws after every step of every order. Past a satchel's first
stray seam, it follows only 400,000 shuffled orders. It takes a few minutes, and isn't part of
`stet test`:

    stet build slow/every_work.stet -o tmp/every_work && tmp/every_work
