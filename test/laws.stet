// What's true of real cloth, whatever has been done to it. The model takes the layers and the seams
// as it finds them, so these ask whether they could have come to lie like that.
import /src/pieces { Piece }
import /src/pile { Pile }
import /src/seam { Seam }
import /src/work { Work }

// Says which law this work breaks, if any.
pub fn broken_by(work: Work) -> Text? {
  for seam in work.seams {
    is_mid_cloth = seam.layers.any(layer => layer.piece.shape.inner.has(seam.place))
    if is_mid_cloth and not work.piles.any(pile => lies_as_sewn(pile, seam)) {
      return "the layers have come apart at the stitches at the {seam.place}"
    }
  }

  air = work.air()
  for pile in work.piles {
    walls = pile.without_trims().layers
    for at in 1..walls.size {
      if are_sewn_all_round(work, walls[at - 1].piece, walls[at].piece)
          and air.reaches(walls[at].upper()) {
        return "there's a way in beside {walls[at].piece}, which is sewn all round"
      }
    }
  }

  none
}

// Cloth can fold back along a seam at its edge, but not along one through its middle. So there the
// layers stay face to face, with nothing between them.
fn lies_as_sewn(pile: Pile, seam: Seam) -> Bool {
  [pile, pile.flipped()].any(held => {
    here = held.layers.filter(layer => layer.piece.covers(seam.place))
    here.find(seam.layers[0]) is some(at)
      and here[at..].first_items(seam.layers.size) == seam.layers
  })
}

fn are_sewn_all_round(work: Work, one: Piece, other: Piece) -> Bool {
  (one.edges() + other.edges()).all(edge => {
    work.seams.any(seam => seam.place == edge.place and seam.has(one) and seam.has(other))
  })
}
