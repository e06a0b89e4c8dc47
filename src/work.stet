// The work on the table, and what hands and a needle can do to it.
import ./pieces { Face, Piece, Place, Side }
import ./pile { Pile }
import ./seam { Finish, Seam }

// A piece that's cut by itself, or two that are halves of one cloth, with a fold at the base.
pub type Cloth = single(Piece) | halves(front: Piece, back: Piece)

// Why something can't be done to the work as it lies.
pub type Snag = already_together(Piece, Piece) | covered(Face, by: Piece)

// The seams are in the order that they were sewn.
pub type Work { pub readonly piles: List<Pile>, pub readonly seams: List<Seam> }

// Lays each piece out by itself, with its right side up.
pub fn Work.new(cloths: [Cloth]) -> Work {
  var work = Work { piles: [], seams: [] }
  for cloth in cloths {
    match cloth {
      :single(piece) => work.piles.push(Pile.of(piece))
      :halves(front, back) => {
        work.piles.extend([Pile.of(front), Pile.of(back)])
        work.seams.push(Seam.crease(front, back))
      }
    }
  }

  work
}

fn Work.position_of(self, piece: Piece) -> Size {
  @piles.find_where(pile => pile.has(piece)) else panic("the piece is on the table")
}

pub fn Work.pile_of(self, piece: Piece) -> Pile { @piles[@position_of(piece)] }

// Sews through `piece`, and whatever lies above or below it.
pub fn Work.sew(edit self, piece: Piece, place: Place, finish: Finish) {
  @seams.push(Seam.through(@pile_of(piece), place, finish))
}

// Brings the pile that has `upper` down onto the one that has `lower`, so that the same `side` of
// those two pieces meets. That's a fold if they're one cloth.
pub fn Work.lay(edit self, upper: Piece, lower: Piece, side: Side) {
  if @pile_of(upper).has(lower) { fail Snag.already_together(upper, lower) }
  moved = @with_face_on_top(Face { piece: upper, side }).flipped()
  under = @with_face_on_top(Face { piece: lower, side })
  @merge(upper, lower, moved.laid_on(under))
}

// Smaller pieces may lie on the face, and are then caught inside the fold.
fn Work.with_face_on_top(self, face: Face) -> Pile {
  pile = @pile_of(face.piece).facing_up(face)
  for layer in pile.above(pile.depth_of(face.piece)).layers {
    if layer.piece.hides(face.piece) { fail Snag.covered(face, by: layer.piece) }
  }

  pile
}

// Puts `pile` in place of the two that hold these pieces.
fn Work.merge(edit self, one: Piece, other: Piece, take pile: Pile) {
  (a, b) = (@position_of(one), @position_of(other))
  @piles[min(a, b)] = pile
  _ = @piles.remove(max(a, b))
}
