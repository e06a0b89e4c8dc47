// Turning the work through an opening, and drawing a lining out.
part of work

// Brings the right side of `piece` to the outside, or its wrong side if the right is there already.
// Returns the openings that lead straight to that side. There may be none, if the way is by an
// opening in another layer.
pub fn Work.turn(edit self, piece: Piece) -> List<Edge> {
  // What's brought outside could already be reached from there, and no seam gives way.
  claim if succeeds {
    (old self).turning_cut(piece) is some(cut)
      and (old self).air().reaches((old self).pile_of(piece).layers[cut].upper())
  }

  // The pile had an opening, of those that the player is shown.
  claim if succeeds {
    any edge in (old self).openings() { (old self).pile_of(piece).has(edge.piece) }
  }

  // Each opening that it's said to go through was shown too.
  claim if succeeds {
    every edge in result { (old self).openings().has(edge) }
  }

  // It never says that no opening is left while the player is shown one.
  claim if fails Snag.no_opening { (old self).openings().is_empty() }

  // It goes through whenever it can, and a refusal changes nothing.
  claim succeeds == (old self).can_turn(piece)
  claim if fails { self == old self }

  claim if succeeds {
    (old self).turning_cut(piece) is some(cut)
      and @is_turned(old self, (old self).position_of(piece), cut)
  }

  claim @has_same_pieces(old self) and @seams == old @seams

  pile = @pile_of(piece)
  cut = @turning_cut(piece) else fail Snag.lies_flat(piece)
  if @seams.any(seam => seam.leaves(pile)) { fail Snag.spread_out(piece) }
  air = @air()
  listed = @openings()
  if listed.is_empty() { fail Snag.no_opening }
  has_opening = listed.any(edge => pile.has(edge.piece))
  if not (has_opening and air.reaches(pile.layers[cut].upper())) { fail Snag.no_way_in(piece) }
  if @pinned_at(pile, cut) is some(place) { fail Snag.pinned(place) }

  openings = @openings_at(air, pile, cut)
  at = @position_of(piece)
  turned = pile.turned_at(cut)
  if @parting(turned) is some(parting) {
    @piles[at] = turned.above(parting)
    @piles.insert(at + 1, turned.below(parting))
  } else {
    @piles[at] = turned
  }

  openings
}

// The piece has a hidden side that can be reached, and its pile has an opening. No seam joins that
// pile to another, or goes through the middle of a piece and across the cut.
pub spec fn Work.can_turn(self, piece: Piece) -> Bool {
  pile = @pile_of(piece)
  cut = @turning_cut(piece) else return false
  @air().reaches(pile.layers[cut].upper())
    and (any edge in @openings() { pile.has(edge.piece) })
    and not @is_joined(pile)
    and not @is_pinned(pile, cut)
}

// Whether this is `before` with the pile at `at` cut like a pack of cards, and no other moved. That
// pile may then lie in two parts, if nothing but seams at the top holds them together. Neither is
// just a flap or a trim.
spec fn Work.is_turned(self, before: Work, at: Int, cut: Int) -> Bool {
  if not (0 <= at < before.piles.size and 0 < cut < before.piles[at].layers.size) { return false }
  turned = before.piles[at].layers[cut..] + before.piles[at].layers[..cut]
  if @piles.size == before.piles.size {
    @piles[at].layers == turned and @piles.without(at) == before.piles.without(at)
  } else {
    @piles.size == before.piles.size + 1
      and @piles[..at] == before.piles[..at]
      and @piles[at + 2..] == before.piles[at + 1..]
      and @piles[at].layers + @piles[at + 1].layers == turned
      and @piles[at].has_full_piece()
      and @piles[at + 1].has_full_piece()
      and @holds_only_at_top(@piles[at].layers, @piles[at + 1].layers)
  }
}

fn Work.turning_cut(self, piece: Piece) -> Size? {
  spec right = @pile_of(piece).cut_beside(Face { piece, side: :right })
  spec wrong = @pile_of(piece).cut_beside(Face { piece, side: :wrong })
  claim if @is_between_walls(@pile_of(piece), right) {
    result == right
  } else if @is_between_walls(@pile_of(piece), wrong) {
    result == wrong
  } else {
    result is none
  }

  pile = @pile_of(piece)
  Side.all.map(side => pile.cut_beside(Face { piece, side })).first_where(cut => {
    // To swing a flap over from one side of a bag to the other wouldn't turn anything. A short
    // piece that's sewn down at the sides can't swing, and is one wall of a tube.
    is_flap = pile.above(cut).has_full_piece() != pile.below(cut).has_full_piece()
      and not @is_shut(pile, cut, :sides)
    not pile.is_outside(cut) and not is_flap
  })
}

// Whether the cut is inside a tube, or inside the pile with a full-length piece on both sides of it
// or on neither.
spec fn Work.is_between_walls(self, pile: Pile, cut: Int) -> Bool {
  @is_sewn_across(pile, cut, :sides)
    or 0 < cut < pile.layers.size
      and (any layer in pile.layers[..cut] { layer.piece.has_edge(:base) })
        == (any layer in pile.layers[cut..] { layer.piece.has_edge(:base) })
}

// Turning two bags that lie one inside the other draws the lining out. This returns the cut where
// it comes clear, if nothing but its top holds it to the rest.
fn Work.parting(self, pile: Pile) -> Size? {
  claim if result is some(cut) {
    0 < cut < pile.layers.size
      and pile.above(cut).has_full_piece()
      and pile.below(cut).has_full_piece()
      and @holds_only_at_top(pile.layers[..cut], pile.layers[cut..])
  }

  lining = try @folds_in(pile).first_where(fold => fold.front.part is :lining)
  span = lining.span_in(pile)

  // The cuts nearest the lining come first, so that it takes no more with it than it has to.
  var cuts = List<Size>()
  for cut in reverse 1..=pile.cut_beside(pile.layers[span.upper].upper()) { cuts.push(cut) }
  for cut in pile.cut_beside(pile.layers[span.lower].lower())..pile.layers.size { cuts.push(cut) }
  cuts.first_where(cut => {
    pile.above(cut).has_full_piece()
      and pile.below(cut).has_full_piece()
      and @seams.all(seam => seam.is_along_top() or not seam.spans(pile, cut))
  })
}

// Whether each seam between these layers is at the top, or closes a gap that's in the top.
spec fn Work.holds_only_at_top(self, upper: [Layer], lower: [Layer]) -> Bool {
  every seam in @seams {
    not seam.joins(upper, lower)
      or seam.place is :top
      or seam.place is :gap
        and every layer in seam.layers { layer.piece.shape.gap_along is some(:top) }
  }
}
