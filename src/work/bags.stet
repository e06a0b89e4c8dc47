// Finding the bag that a piece belongs to, and sending the free arm into it.
part of work

// On the `flat` bed, the needle goes through a whole pile. The machine's free `arm` slides into the
// open mouth of a bag and keeps the far wall clear. With no mouth to enter, it's just a flat bed.
pub type Bed = flat | arm

// A folded cloth that's open at the top, with all that lies in it or round it. Its front is above
// the cut at `mouth`, and its back is below.
data Bag { pile: Pile, mouth: Size }

// The layers that lie between the needle and the bed when `piece` is sewn.
fn Work.on_bed(self, piece: Piece, bed: Bed) -> Pile {
  claim result.has(piece)
  claim if bed is :flat { result == @pile_of(piece) }

  // The arm takes the wall that has the piece, with all that lies on that side of the mouth. With
  // no bag to go into, or one that's sewn to another pile, it's a flat bed.
  claim if bed is :arm {
    if not @is_joined(@pile_of(piece)) and @bag_of(piece) is some(bag) {
      result.layers == bag.pile.layers[..bag.mouth] or result.layers == bag.pile.layers[bag.mouth..]
    } else {
      result == @pile_of(piece)
    }
  }

  // So the arm never stitches the front of the bag that it's in to its back, or that of the piece's
  // own bag, while the mouth is open.
  claim if bed is :arm and @innermost_fold(piece) is some(entered) {
    whole = @pile_of(piece)
    if @bag_of(piece) is not none and not @is_joined(whole) and has_two_walls(whole, entered) {
      not (result.has(entered.front) and result.has(entered.back))
        and if @fold_of(piece) is some(named) and has_two_walls(whole, named) {
          not (result.has(named.front) and result.has(named.back))
        }
    }
  }

  pile = @pile_of(piece)
  if bed is :flat or @seams.any(seam => seam.leaves(pile)) { return pile }
  bag = @bag_of(piece) else return pile
  spec named = @fold_of(piece) else Fold { front: piece, back: piece }
  proof lies_at_one_depth(bag.pile, named.front)
  proof lies_at_one_depth(bag.pile, named.back)
  front = bag.pile.above(bag.mouth)
  if front.has(piece) { front } else { bag.pile.below(bag.mouth) }
}

// The mouth is that of the piece's own fold, or of the innermost one inside that.
fn Work.bag_of(self, piece: Piece) -> Bag? {
  claim if result is some(bag) {
    every other: Piece { bag.pile.copies(other) == @pile_of(piece).copies(other) }
  }

  // The pile is held front uppermost, and the mouth is just under that front. It's a bag unless a
  // seam at the top holds a wall above the mouth to one below.
  claim if @innermost_fold(piece) is some(entered) {
    lying = @pile_of(piece)
    held = if lying.depth_of(entered.front) < lying.depth_of(entered.back) {
      lying
    } else {
      lying.flipped()
    }

    cut = held.cut_beside(held.layers[held.depth_of(entered.front)].lower())
    if @is_sewn_across(held, cut, :top) {
      result is none
    } else {
      result is some(bag) and bag.pile == held and bag.mouth == cut
    }
  } else {
    result is none
  }

  claim if result is some(bag) and @innermost_fold(piece) is some(entered) {
    if has_two_walls(@pile_of(piece), entered) {
      every depth, layer in bag.pile.layers {
        (layer.piece != entered.front or depth < bag.mouth)
          and (layer.piece != entered.back or depth >= bag.mouth)
      }
    }
  }

  // The mouth parts the walls of the piece's own bag too.
  claim if result is some(bag) and @innermost_fold(piece) is some(entered) {
    lying = @pile_of(piece)
    if @fold_of(piece) is some(named)
        and has_two_walls(lying, entered)
        and has_two_walls(lying, named) {
      (bag.pile.depth_of(named.front) < bag.mouth) != (bag.pile.depth_of(named.back) < bag.mouth)
    }
  }

  found = @pile_of(piece)
  entered = try @innermost_fold(piece)
  pile = if found.depth_of(entered.front) < found.depth_of(entered.back) {
    found
  } else {
    found.flipped()
  }

  mouth = pile.cut_beside(pile.layers[pile.depth_of(entered.front)].lower())
  proof lies_at_one_depth(@pile_of(piece), entered.back)
  proof lies_at_one_depth(pile, entered.front)
  prove if has_two_walls(@pile_of(piece), entered) {
    pile.depth_of(entered.front) < pile.depth_of(entered.back)
  }

  prove if has_two_walls(@pile_of(piece), entered) {
    pile.depth_of(entered.front) < mouth <= pile.depth_of(entered.back)
  }

  if @is_shut(pile, mouth, :top) { none } else { Bag { pile, mouth } }
}

// The piece's own fold, or the innermost of those inside it. It's never one that lies beside it.
fn Work.innermost_fold(self, piece: Piece) -> Fold? {
  claim if @fold_of(piece) is some(named) {
    pile = @pile_of(piece)
    result is some(fold)
      and @folds_in(pile).has(fold)
      and lies_within(pile, fold, named)
      and every other in @folds_in(pile) {
        if lies_within(pile, other, named) { thickness(pile, fold) <= thickness(pile, other) }
      }
  } else {
    result is none
  }

  pile = @pile_of(piece)
  own = (try @fold_of(piece)).span_in(pile)
  @folds_in(pile)
    .filter(fold => own.encloses(fold.span_in(pile)))
    .min_by(fold => fold.span_in(pile).height())
}

// The cloth that the piece is a half of, if that's folded.
pub fn Work.fold_of(self, piece: Piece) -> Fold? {
  claim match result {
    some(fold) =>
      @folds_in(@pile_of(piece)).has(fold) and (fold.front == piece or fold.back == piece)
    none => every fold in @folds_in(@pile_of(piece)) { fold.front != piece and fold.back != piece }
  }

  @folds_in(@pile_of(piece)).first_where(fold => fold.front == piece or fold.back == piece)
}

// Each cloth that's folded in this pile.
pub fn Work.folds_in(self, pile: Pile) -> List<Fold> {
  claim every fold: Fold {
    result.has(fold) == any seam in @seams {
      seam.finish is :crease
        and seam.layers.size >= 2
        and seam.layers[0].piece == fold.front
        and seam.layers[1].piece == fold.back
        and every layer in seam.layers { pile.has(layer.piece) }
    }
  }

  @seams
    .filter(seam => seam.finish is :crease and seam.touches(pile) and not seam.leaves(pile))
    .map(seam => Fold { front: seam.layers[0].piece, back: seam.layers[1].piece })
}
