// A pile is pieces that lie one on another. A *cut* is a position between two of its layers, as in
// a pack of cards, and is the number of layers above it.
import ./pieces { Face, Piece, Side }

pub data Layer { piece: Piece, up: Side }

pub fn Layer.upper(self) -> Face { Face { piece: @piece, side: @up } }

pub fn Layer.lower(self) -> Face { Face { piece: @piece, side: @up.other() } }

// The first layer is the uppermost.
pub data Pile { layers: List<Layer> }

pub fn Pile.of(piece: Piece) -> Pile { Pile { layers: [Layer { piece, up: :right }] } }

pub fn Pile.has(self, piece: Piece) -> Bool { @layers.any(layer => layer.piece == piece) }

pub spec fn Pile.copies(self, piece: Piece) -> Int { @layers.count(layer => layer.piece == piece) }

pub proof fn lies_at_one_depth(pile: Pile, piece: Piece) {
  claim if pile.copies(piece) <= 1 {
    every upper, one in pile.layers {
      every lower, other in pile.layers {
        if one.piece == piece and other.piece == piece { upper == lower }
      }
    }
  }
}

// Whether some piece runs the whole length of the work, as a flap or a trim doesn't.
pub fn Pile.has_full_piece(self) -> Bool { @layers.any(layer => layer.piece.has_edge(:base)) }

pub fn Pile.depth_of(self, piece: Piece) -> Size {
  @layers.find_where(layer => layer.piece == piece) else panic("the piece is in this pile")
}

pub fn Pile.above(self, cut: Size) -> Pile { Pile { layers: @layers[..cut] } }

pub fn Pile.below(self, cut: Size) -> Pile { Pile { layers: @layers[cut..] } }

pub fn Pile.without_trims(self) -> Pile {
  Pile { layers: @layers.filter(layer => not layer.piece.is_trim()) }
}

pub fn Pile.laid_on(self, under: Pile) -> Pile { Pile { layers: @layers + under.layers } }

pub fn Pile.flipped(self) -> Pile {
  claim result.layers.size == @layers.size
  claim every depth, layer in result.layers {
    was = @layers[@layers.size - 1 - depth]
    layer.piece == was.piece and layer.up != was.up
  }

  claim every piece: Piece { result.copies(piece) == @copies(piece) }

  Pile { layers: @layers.reversed().map(layer => Layer { ..layer, up: layer.up.other() }) }
}

// Returns the pile, flipped if need be so that `face` looks up.
pub fn Pile.facing_up(self, face: Face) -> Pile {
  if @layers[@depth_of(face.piece)].up == face.side { self } else { @flipped() }
}

// Turning is like cutting a pack of cards. The two faces that met at the cut come to the outside,
// and the two that were outside now meet in the middle.
pub fn Pile.turned_at(self, cut: Size) -> Pile {
  claim result.layers == @layers[cut..] + @layers[..cut]
  claim every piece: Piece { result.copies(piece) == @copies(piece) }

  @below(cut).laid_on(@above(cut))
}

// Returns the pile with `filling` slipped in at the cut.
pub fn Pile.filled_at(self, cut: Size, filling: Pile) -> Pile {
  claim every piece: Piece {
    result.copies(piece) == @copies(piece) + filling.copies(piece)
  }

  @above(cut).laid_on(filling).laid_on(@below(cut))
}

// Returns the cut that `face` looks into. That's past any trims, which stay with their piece.
pub fn Pile.cut_beside(self, face: Face) -> Size {
  claim @is_beside(face, result)

  depth = @depth_of(face.piece)
  up = @layers[depth].up
  var cut: Size = if up == face.side { depth } else { depth + 1 }
  if face.side is :wrong { return cut }

  if up is :right {
    while cut > 0 and is_trim_facing(@layers[cut - 1], up) { cut -= 1 }
  } else {
    while cut < @layers.size and is_trim_facing(@layers[cut], up) { cut += 1 }
  }

  cut
}

// Whether just the trims on `face` lie between it and the cut. A wrong side has none.
pub spec fn Pile.is_beside(self, face: Face, cut: Int) -> Bool {
  depth = @layers.find_where(layer => layer.piece == face.piece) else return false
  if @layers[depth].up == face.side {
    0 <= cut <= depth
      and (every at in cut..depth { @has_trim_at(at, face.side, :right) })
      and not @has_trim_at(cut - 1, face.side, :right)
  } else {
    depth < cut <= @layers.size
      and (every at in depth + 1..cut { @has_trim_at(at, face.side, :wrong) })
      and not @has_trim_at(cut, face.side, :wrong)
  }
}

spec fn Pile.has_trim_at(self, at: Int, on: Side, up: Side) -> Bool {
  on is :right and 0 <= at < @layers.size and @layers[at].piece.is_trim() and @layers[at].up == up
}

// A trim faces the same way as the piece that it's sewn to.
fn is_trim_facing(layer: Layer, up: Side) -> Bool { layer.piece.is_trim() and layer.up == up }

pub fn Pile.is_outside(self, cut: Size) -> Bool { cut == 0 or cut == @layers.size }

// Returns the pile with `trim` added on the right side of `host`.
pub fn Pile.with_trim(self, trim: Piece, host: Piece) -> Pile {
  claim every piece: Piece { result.copies(piece) == @copies(piece) + Int(piece == trim) }

  var layers = copy @layers
  layers.insert(@cut_beside(Face { piece: host, side: :right }), Layer {
    piece: trim,
    up: @layers[@depth_of(host)].up,
  })

  Pile { layers }
}
