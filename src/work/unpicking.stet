// Taking seams out again.
part of work

// The work with the seams in `first..end` taken out. The trim comes off its pile, and out of any
// other seam that caught it.
pub fn Work.unpicked(self, first: Size, end: Size, trim: Piece?) -> Work {
  require first <= end <= @seams.size

  claim result.piles.size == @piles.size and every at, pile in result.piles {
    pile.layers == @piles[at].layers.filter(layer => layer.piece != trim)
  }

  claim result.seams.size == @seams.size - (end - first) and every at, seam in result.seams {
    was = @seams[if at < first { at } else { at + (end - first) }]
    seam.place == was.place
      and seam.finish == was.finish
      and seam.layers == was.layers.filter(layer => layer.piece != trim)
  }

  kept = @seams[..first] + @seams[end..]
  Work {
    piles: @piles.map(pile => Pile { layers: all_but(pile.layers, trim) }),
    seams: kept.map(seam => Seam { ..seam, layers: all_but(seam.layers, trim) }),
  }
}

fn all_but(layers: [Layer], trim: Piece?) -> List<Layer> {
  layers.filter(layer => layer.piece != trim)
}
