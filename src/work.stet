// The work on the table. This file has what it's made of, and which layers its seams hold together.
// What hands and a needle can do to it is in the parts.
part work/bags, work/folding, work/openings, work/sewing, work/turning, work/unpicking

import ./air { Air }
import ./fold { Fold, has_two_walls, lies_within, thickness }
import ./pieces { Edge, Face, Piece, Place, Side }
import ./pile { Layer, Pile, lies_at_one_depth }
import ./seam { Finish, Seam }

// A piece that's cut by itself, or two that are halves of one cloth, with a fold at the base.
pub type Cloth = single(Piece) | halves(front: Piece, back: Piece)

pub spec fn Cloth.copies(self, piece: Piece) -> Int {
  match self {
    :single(whole) => Int(whole == piece)
    :halves(front, back) => Int(front == piece) + Int(back == piece)
  }
}

// Why something can't be done to the work as it lies.
pub type Snag =
  | already_together(Piece, Piece)
  | covered(Face, by: Piece)
  | out_of_reach(Piece)
  | lies_flat(Piece)
  | spread_out(Piece)
  | no_opening
  | no_way_in(Piece)
  | pinned(Place)
  | no_mouth(Piece)
  | no_room(Piece, Place)

// The seams are in the order that they were sewn.
pub type Work { pub readonly piles: List<Pile>, pub readonly seams: List<Seam> }

// How many times the piece is on the table.
pub spec fn Work.copies(self, piece: Piece) -> Int { @piles.sum(pile => pile.copies(piece)) }

pub spec fn Work.has_same_pieces(self, other: Work) -> Bool {
  every piece: Piece { @copies(piece) == other.copies(piece) }
}

// Lays each piece out by itself, with its right side up.
pub fn Work.new(cloths: [Cloth]) -> Work {
  claim every piece: Piece {
    result.copies(piece) == cloths.sum(cloth => cloth.copies(piece))
  }

  var work = Work { piles: [], seams: [] }
  for at, cloth in cloths {
    invariant every piece: Piece {
      work.copies(piece) == cloths[..at].sum(done => done.copies(piece))
    }

    match cloth {
      :single(piece) => work.piles.push(Pile.of(piece))
      :halves(front, back) => {
        work.piles.extend([Pile.of(front), Pile.of(back)])
        work.seams.push(Seam.crease(front, back))
      }
    }
  }

  work
}

fn Work.position_of(self, piece: Piece) -> Size {
  @piles.find_where(pile => pile.has(piece)) else panic("the piece is on the table")
}

pub fn Work.pile_of(self, piece: Piece) -> Pile { @piles[@position_of(piece)] }

pub fn Work.air(self) -> Air { Air.around(@piles, @seams) }

// The stitches that hold a trim to its own piece don't shut anything.
fn Work.is_shut(self, pile: Pile, cut: Size, place: Place) -> Bool {
  claim result == @is_sewn_across(pile, cut, place)

  (above, below) = (pile.above(cut).without_trims(), pile.below(cut).without_trims())
  @seams.any(seam => seam.place == place and seam.links(above, below))
}

spec fn Work.is_sewn_across(self, pile: Pile, cut: Int, place: Place) -> Bool {
  0 <= cut <= pile.layers.size and any seam in @seams {
    seam.place == place
      and (any layer in pile.layers[..cut] { not layer.piece.is_trim() and seam.has(layer.piece) })
      and (any layer in pile.layers[cut..] { not layer.piece.is_trim() and seam.has(layer.piece) })
  }
}

// Whether a seam holds this pile to a piece that lies elsewhere.
spec fn Work.is_joined(self, pile: Pile) -> Bool {
  any seam in @seams {
    (any layer in seam.layers { pile.has(layer.piece) })
      and (any layer in seam.layers { not pile.has(layer.piece) })
  }
}

// Where stitches through the middle of a piece keep the pile from opening at this cut.
fn Work.pinned_at(self, pile: Pile, cut: Size) -> Place? {
  claim (result is not none) == @is_pinned(pile, cut)

  @seams.first_where(seam => seam.is_mid_cloth() and seam.spans(pile, cut))?.place
}

spec fn Work.is_pinned(self, pile: Pile, cut: Int) -> Bool {
  any seam in @seams {
    is_mid_cloth = any layer in seam.layers { not layer.piece.has_edge(seam.place) }
    is_mid_cloth and seam.joins(pile.layers[..cut], pile.layers[cut..])
  }
}
