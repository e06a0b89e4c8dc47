// A line of stitching through some layers, or the fold between two halves of one cloth.
import ./pieces { Piece, Place }
import ./pile { Layer, Pile }

// A `plain` seam leaves the cut edges sticking out beyond it. In one that's `turned_in`, as in a
// hem, they're folded under first. A `crease` has no cut edges at all.
pub type Finish = plain | turned_in | crease

// `layers` are as they lay under the needle, however the work has been moved since.
pub data Seam { place: Place, layers: List<Layer>, finish: Finish }

pub fn Seam.through(pile: Pile, place: Place, finish: Finish) -> Seam {
  // The needle catches every layer that has cloth at this place, and nothing else.
  claim result.place == place and result.finish == finish
  claim every layer: Layer {
    result.layers.has(layer) == (pile.layers.has(layer) and layer.piece.covers(place))
  }

  Seam { place, layers: pile.layers.filter(layer => layer.piece.covers(place)), finish }
}

pub fn Seam.crease(front: Piece, back: Piece) -> Seam {
  layers: List<Layer> = [Layer { piece: front, up: :wrong }, Layer { piece: back, up: :right }]
  Seam { place: :base, layers, finish: :crease }
}

pub fn Seam.has(self, piece: Piece) -> Bool { @layers.any(layer => layer.piece == piece) }

pub fn Seam.pieces(self) -> List<Piece> { @layers.map(layer => layer.piece) }

pub fn Seam.touches(self, pile: Pile) -> Bool { pile.layers.any(layer => @has(layer.piece)) }

pub fn Seam.links(self, one: Pile, other: Pile) -> Bool { @touches(one) and @touches(other) }

// Whether this holds layers above the cut to layers below it.
pub fn Seam.spans(self, pile: Pile, cut: Size) -> Bool {
  claim result == @joins(pile.layers[..cut], pile.layers[cut..])

  @links(pile.above(cut), pile.below(cut))
}

pub spec fn Seam.joins(self, some_layers: [Layer], others: [Layer]) -> Bool {
  (any layer in some_layers { @has(layer.piece) }) and (any layer in others { @has(layer.piece) })
}

// Whether this joins the pile to a piece that lies elsewhere.
pub fn Seam.leaves(self, pile: Pile) -> Bool {
  @touches(pile) and @layers.any(layer => not pile.has(layer.piece))
}

// A seam that closes a gap in the top counts too.
pub fn Seam.is_along_top(self) -> Bool {
  @place is :top
    or @place is :gap and @layers.all(layer => layer.piece.shape.gap_along is some(:top))
}

// Whether this passes through the middle of some piece, and not just along edges.
pub fn Seam.is_mid_cloth(self) -> Bool { @layers.any(layer => not layer.piece.has_edge(@place)) }
