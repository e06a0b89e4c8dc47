# Notes

## Open questions about the spec
- Does an order win if it makes the required joins and others too? Here it doesn't, since the spec
  counts a pocket that's stitched through both walls as a mistake.
- Is a raw edge hidden if it's inside an open bag? Here it isn't. It's hidden only when no opening
  leads to it, which is why bags are lined or have French seams.

## Rules that must always hold
1. A seam joins every layer that's under the needle at that step, and no other.
2. The work is turned only through an opening that's still there.
3. Any order that makes just the required joins, with every raw edge hidden, wins. No other does.
4. Every project can be won, and none is dealt already solved.
5. Rewinding puts the work back exactly as it was, and what I see always follows from my order.
6. No instruction and no piece of cloth is ever lost or doubled.
