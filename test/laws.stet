// What's true of real cloth, whatever has been done to it. The model takes the layers and the seams
// as it finds them, so these ask whether they could have come to lie like that.
import /src/pieces { Piece }
import /src/pile { Pile }
import /src/seam { Seam }
import /src/work { Work }

// Says which law this work breaks, if any.
pub fn broken_by(work: Work) -> Text? {
  for seam in work.seams {
    is_mid_cloth = seam.layers.any(layer => layer.piece.shape.inner.has(seam.place))
    if is_mid_cloth and not work.piles.any(pile => lies_as_sewn(pile, seam)) {
      return "the layers have come apart at the stitches at the {seam.place}"
    }
  }

  air = work.air()
  for pile in work.piles {
    if has_bags_side_by_side(pile) and not work.seams.any(seam => holds_lining_in(seam)) {
      return "the lining is free, but hasn't been drawn out"
    }

    walls = pile.without_trims().layers
    for at in 1..walls.size {
      if are_sewn_all_round(work, walls[at - 1].piece, walls[at].piece)
          and air.reaches(walls[at].upper()) {
        return "there's a way in beside {walls[at].piece}, which is sewn all round"
      }
    }
  }

  none
}

// Cloth can fold back along a seam at its edge, but not along one through its middle. So there the
// layers stay face to face, with nothing between them.
fn lies_as_sewn(pile: Pile, seam: Seam) -> Bool {
  [pile, pile.flipped()].any(held => {
    here = held.layers.filter(layer => layer.piece.covers(seam.place))
    here.find(seam.layers[0]) is some(at)
      and here[at..].first_items(seam.layers.size) == seam.layers
  })
}

fn are_sewn_all_round(work: Work, one: Piece, other: Piece) -> Bool {
  (one.edges() + other.edges()).all(edge => {
    work.seams.any(seam => seam.place == edge.place and seam.has(one) and seam.has(other))
  })
}

// Whether the pile has two bags, of which neither is inside the other.
fn has_bags_side_by_side(pile: Pile) -> Bool {
  parts = pile.layers.map(layer => layer.piece.part).filter(part => part is :outer | :lining)
  parts.size == 4 and parts[0] == parts[1]
}

// Whether this holds a lining to its outer anywhere but round the mouth.
fn holds_lining_in(seam: Seam) -> Bool {
  pieces = seam.pieces()
  is_in_mouth =
    seam.place is :top or seam.place is :gap and pieces.all(piece => piece.shape is :top_gap_wall)
  pieces.any(piece => piece.part is :lining)
    and pieces.any(piece => piece.part is :outer)
    and not is_in_mouth
}
