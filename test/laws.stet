// What's true of real cloth, whatever has been done to it. The model takes the layers and the seams
// as it finds them, so these ask whether they could have come to lie like that.
import /src/pile { Pile }
import /src/seam { Seam }
import /src/work { Work }

// Says which law this work breaks, if any.
pub fn broken_by(work: Work) -> Text? {
  for seam in work.seams {
    is_mid_cloth = seam.layers.any(layer => layer.piece.shape.inner.has(seam.place))
    if is_mid_cloth and not work.piles.any(pile => lies_as_sewn(pile, seam)) {
      return "the layers have come apart at the stitches at the {seam.place}"
    }
  }

  none
}

// Cloth can fold back along a seam at its edge, but not along one through its middle. So there the
// layers stay face to face, with nothing between them.
fn lies_as_sewn(pile: Pile, seam: Seam) -> Bool {
  [pile, pile.flipped()].any(held => {
    here = held.layers.filter(layer => layer.piece.covers(seam.place))
    here.find(seam.layers[0]) is some(at)
      and here[at..].first_items(seam.layers.size) == seam.layers
  })
}
