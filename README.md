# Sewn Into a Corner

A terminal puzzle about ordering the seams of lined bags and garments. You get the pieces and a
shuffled set of instructions. Put them in order and step through, while panes show the layers, the
remaining openings and which side faces out. There are seven projects, from a lavender sachet to a
satchel with a flap.

    stet build
    tmp/main

It needs a UTF-8 terminal of at least 80 by 24, and saves nothing.

## How to play
A seam joins every layer under the needle, so a pocket that's sewn too late goes through both walls.
The work turns only through an opening, so closing the gap too early traps it inside out. Any order
wins that makes the pattern's joins and no others, and leaves every raw edge hidden. The game has no
list of what must come first. It follows the cloth, and most projects can be made in surprising ways.

| Key | What it does |
|-|-|
| ↑ ↓ | Select an instruction |
| Space | Pick it up, so that ↑ and ↓ move it, or put it down |
| Enter | Do it next, or unpick it if it's done |
| → ← | Do the next step, or unpick the last |
| a, r | Do all the rest, or rewind to the start |
| h, p, ? | Show a hint, the pattern or the help |
| n | Go on to the next project, after a win |
| Esc, q | Go back to the projects, or quit |

This is a shoe bag with its outer inside its lining, just after the mouth is sewn. Each row is a
layer, and its arrow shows which way the right side faces. `┳` and `┻` are the ends of a seam, `╮`
and `╯` are a fold, and `≈` is a raw edge that can still be reached.

                  top  sides  base  gap  patch
    ┌lining front▼≈┳━━━≈━┳━━━━━━╮━━━≈━━━━━━━━━━━
    │outer front ▲≈┻━━━≈┳│━━━━━╮│━━━━━━━━━━━━━━━
    │outer back  ▼≈┳━━━≈┻│━━━━━╯│━━━━━━━━━━━━━━━
    │pocket      ▲ │     │      │        ━┳━━━━━
    └lining back ▲≈┻━━━≈━┻━━━━━━╯━━━≈━━━━━┻━━━━━

## What's proved
- A seam on the flat bed joins every layer of its pile that has cloth at that place, and no other.
  The same goes for the layers on the free arm. Which layers those are, and which seams an
  instruction calls for, are only tested.
- A turning is refused unless its pile has an opening, and the side to be brought out can be reached
  from outside. Finding that side, the openings and the passages between layers is only tested. The
  search along those passages is proved to miss nothing, and never to get into a sealed space.
- Each opening that a turning reports going through was on the list of openings just before it. A
  turning is refused as having no opening left only if that list is empty. Putting the list and the
  refusal into words is only tested.
- The work has no faults just when every required join is made, no seam joins anything else and no
  raw edge is found. Finding the raw edges is only tested.
- No instruction is lost or doubled by a shuffle or a move. The work is always what comes of
  following the order as it now stands, and rewinding restores exactly the earlier work.

Each shuffle is checked as it's dealt, so that it doesn't already win.

## What's only tested
- Every project's working order wins, and following the hints wins.
- Folding, turning and nesting lose no piece, and what can be reached agrees with a separate, plain
  model, over thousands of orders.
- Over the same orders, that model finds a way in at each opening that's listed, in every pile that
  isn't sewn to another. A gap that the pattern ticks is never listed, unless there's a stray seam.
- Every order of the sachet and the apron wins just when a sewer would expect it to. Every winning
  order of the first five projects, and a sample for the other two, ends right side out with its
  pockets usable. Those five have a known number of winning orders.
- The screens, the messages and the keys.

A longer comparison with the model takes a few minutes, and isn't part of `stet test`:

    stet build slow/every_work.stet -o tmp/every_work && tmp/every_work
