// Making one pile of two, by laying one on the other or putting one bag into the other.
part of work

// Brings the pile that has `upper` down onto the one that has `lower`, so that the same `side` of
// those two pieces meets. That's a fold if they're one cloth.
pub fn Work.lay(edit self, upper: Piece, lower: Piece, side: Side) {
  claim @has_same_pieces(old self) and @seams == old @seams

  if @pile_of(upper).has(lower) { fail Snag.already_together(upper, lower) }
  moved = @with_face_on_top(Face { piece: upper, side }).flipped()
  under = @with_face_on_top(Face { piece: lower, side })
  @merge(upper, lower, moved.laid_on(under))
}

// Smaller pieces may lie on the face, and are then caught inside the fold.
fn Work.with_face_on_top(self, face: Face) -> Pile {
  claim if succeeds {
    every piece: Piece { result.copies(piece) == @pile_of(face.piece).copies(piece) }
  }

  pile = @pile_of(face.piece).facing_up(face)
  for layer in pile.above(pile.depth_of(face.piece)).layers {
    if layer.piece.hides(face.piece) { fail Snag.covered(face, by: layer.piece) }
  }

  pile
}

// Puts the bag that has `inner` into the one that has `outer`, front to front.
pub fn Work.tuck(edit self, inner: Piece, outer: Piece) {
  claim @has_same_pieces(old self) and @seams == old @seams
  claim succeeds == (old self).can_tuck(inner, outer)

  if @pile_of(inner).has(outer) { fail Snag.already_together(inner, outer) }
  bag = @bag_of(outer) else fail Snag.no_mouth(outer)
  inside = @bag_of(inner) else fail Snag.no_mouth(inner)
  if @pinned_at(bag.pile, bag.mouth) is some(place) { fail Snag.no_room(outer, place) }

  // If their mouths are joined, the inner one rolls through its own on the way in, like a sock.
  filling = if @seams.any(seam => seam.links(bag.pile, inside.pile)) {
    if @pinned_at(inside.pile, inside.mouth) is some(place) { fail Snag.pinned(place) }
    inside.pile.turned_at(inside.mouth).flipped()
  } else {
    inside.pile
  }

  @merge(inner, outer, bag.pile.filled_at(bag.mouth, filling))
}

// They're two bags with open mouths. No stitches hold the outer one's walls together, or the inner
// one's if it has to roll.
pub spec fn Work.can_tuck(self, inner: Piece, outer: Piece) -> Bool {
  bag = @bag_of(outer) else return false
  inside = @bag_of(inner) else return false
  has_to_roll = any seam in @seams { seam.joins(bag.pile.layers, inside.pile.layers) }
  not @pile_of(inner).has(outer)
    and not @is_pinned(bag.pile, bag.mouth)
    and not (has_to_roll and @is_pinned(inside.pile, inside.mouth))
}

// Puts `pile` in place of the two that hold these pieces.
fn Work.merge(edit self, one: Piece, other: Piece, take pile: Pile) {
  proved require not @pile_of(one).has(other)
  proved require every piece: Piece {
    pile.copies(piece) == @pile_of(one).copies(piece) + @pile_of(other).copies(piece)
  }

  claim @has_same_pieces(old self) and @seams == old @seams

  (a, b) = (@position_of(one), @position_of(other))
  @piles[min(a, b)] = pile
  _ = @piles.remove(max(a, b))
}
