// The work on the table, and what hands and a needle can do to it.
part work/bags, work/openings, work/turning

import ./air { Air }
import ./fold { Fold, has_two_walls, lies_within, thickness }
import ./pieces { Edge, Face, Piece, Place, Side }
import ./pile { Layer, Pile, lies_at_one_depth }
import ./seam { Finish, Seam }

// A piece that's cut by itself, or two that are halves of one cloth, with a fold at the base.
pub type Cloth = single(Piece) | halves(front: Piece, back: Piece)

pub spec fn Cloth.copies(self, piece: Piece) -> Int {
  match self {
    :single(whole) => Int(whole == piece)
    :halves(front, back) => Int(front == piece) + Int(back == piece)
  }
}

// Why something can't be done to the work as it lies.
pub type Snag =
  | already_together(Piece, Piece)
  | covered(Face, by: Piece)
  | out_of_reach(Piece)
  | lies_flat(Piece)
  | spread_out(Piece)
  | no_opening
  | no_way_in(Piece)
  | pinned(Place)
  | no_mouth(Piece)
  | no_room(Piece, Place)

// The seams are in the order that they were sewn.
pub type Work { pub readonly piles: List<Pile>, pub readonly seams: List<Seam> }

// How many times the piece is on the table.
pub spec fn Work.copies(self, piece: Piece) -> Int { @piles.sum(pile => pile.copies(piece)) }

pub spec fn Work.has_same_pieces(self, other: Work) -> Bool {
  every piece: Piece { @copies(piece) == other.copies(piece) }
}

// Lays each piece out by itself, with its right side up.
pub fn Work.new(cloths: [Cloth]) -> Work {
  claim every piece: Piece {
    result.copies(piece) == cloths.sum(cloth => cloth.copies(piece))
  }

  var work = Work { piles: [], seams: [] }
  for at, cloth in cloths {
    invariant every piece: Piece {
      work.copies(piece) == cloths[..at].sum(done => done.copies(piece))
    }

    match cloth {
      :single(piece) => work.piles.push(Pile.of(piece))
      :halves(front, back) => {
        work.piles.extend([Pile.of(front), Pile.of(back)])
        work.seams.push(Seam.crease(front, back))
      }
    }
  }

  work
}

fn Work.position_of(self, piece: Piece) -> Size {
  @piles.find_where(pile => pile.has(piece)) else panic("the piece is on the table")
}

pub fn Work.pile_of(self, piece: Piece) -> Pile { @piles[@position_of(piece)] }

pub fn Work.air(self) -> Air { Air.around(@piles, @seams) }

// The stitches that hold a trim to its own piece don't shut anything.
fn Work.is_shut(self, pile: Pile, cut: Size, place: Place) -> Bool {
  claim result == @is_sewn_across(pile, cut, place)

  (above, below) = (pile.above(cut).without_trims(), pile.below(cut).without_trims())
  @seams.any(seam => seam.place == place and seam.links(above, below))
}

spec fn Work.is_sewn_across(self, pile: Pile, cut: Int, place: Place) -> Bool {
  0 <= cut <= pile.layers.size and any seam in @seams {
    seam.place == place
      and (any layer in pile.layers[..cut] { not layer.piece.is_trim() and seam.has(layer.piece) })
      and (any layer in pile.layers[cut..] { not layer.piece.is_trim() and seam.has(layer.piece) })
  }
}

// Slips a trim onto the right side of `host`, ready to be sewn.
pub fn Work.add_trim(edit self, trim: Piece, host: Piece) {
  claim every piece: Piece {
    @copies(piece) == (old self).copies(piece) + Int(succeeds and piece == trim)
  }

  claim @seams == old @seams
  claim succeeds == (old self).air().reaches(Face { piece: host, side: :right })

  if not @air().reaches(Face { piece: host, side: :right }) { fail Snag.out_of_reach(host) }
  at = @position_of(host)
  @piles[at] = @piles[at].with_trim(trim, host)
}

// Sews through `piece`, and whatever else is under the needle.
pub fn Work.sew(edit self, piece: Piece, place: Place, finish: Finish, bed: Bed = :flat) -> Seam {
  // One seam is added, no earlier one is disturbed, and no cloth moves.
  claim @seams == old @seams + [result] and @piles == old @piles
  claim result.place == place and result.finish == finish
  claim result.layers == (old self).under_needle(piece, place, bed)
  claim if piece.covers(place) { result.has(piece) }
  claim every layer: Layer {
    result.layers.has(layer)
      == ((old self).on_bed(piece, bed).layers.has(layer) and layer.piece.covers(place))
  }

  seam = Seam.through(@on_bed(piece, bed), place, finish)
  @seams.push(seam)
  seam
}

// The work with the seams in `first..end` taken out. The trim comes off its pile, and out of any
// other seam that caught it.
pub fn Work.unpicked(self, first: Size, end: Size, trim: Piece?) -> Work {
  require first <= end <= @seams.size

  claim result.piles.size == @piles.size and every at, pile in result.piles {
    pile.layers == @piles[at].layers.filter(layer => layer.piece != trim)
  }

  claim result.seams.size == @seams.size - (end - first) and every at, seam in result.seams {
    was = @seams[if at < first { at } else { at + (end - first) }]
    seam.place == was.place
      and seam.finish == was.finish
      and seam.layers == was.layers.filter(layer => layer.piece != trim)
  }

  kept = @seams[..first] + @seams[end..]
  Work {
    piles: @piles.map(pile => Pile { layers: all_but(pile.layers, trim) }),
    seams: kept.map(seam => Seam { ..seam, layers: all_but(seam.layers, trim) }),
  }
}

fn all_but(layers: [Layer], trim: Piece?) -> List<Layer> {
  layers.filter(layer => layer.piece != trim)
}

pub spec fn Work.under_needle(self, piece: Piece, place: Place, bed: Bed) -> [Layer] {
  @on_bed(piece, bed).layers.filter(layer => layer.piece.covers(place))
}

// The work as it lies now, but with only its first `count` seams.
pub spec fn Work.with_first_seams(self, count: Int) -> Work {
  Work { piles: @piles, seams: @seams[..count.clamp(0, @seams.size)] }
}

// Whether a seam holds this pile to a piece that lies elsewhere.
spec fn Work.is_joined(self, pile: Pile) -> Bool {
  any seam in @seams {
    (any layer in seam.layers { pile.has(layer.piece) })
      and (any layer in seam.layers { not pile.has(layer.piece) })
  }
}

// Brings the pile that has `upper` down onto the one that has `lower`, so that the same `side` of
// those two pieces meets. That's a fold if they're one cloth.
pub fn Work.lay(edit self, upper: Piece, lower: Piece, side: Side) {
  claim @has_same_pieces(old self) and @seams == old @seams

  if @pile_of(upper).has(lower) { fail Snag.already_together(upper, lower) }
  moved = @with_face_on_top(Face { piece: upper, side }).flipped()
  under = @with_face_on_top(Face { piece: lower, side })
  @merge(upper, lower, moved.laid_on(under))
}

// Smaller pieces may lie on the face, and are then caught inside the fold.
fn Work.with_face_on_top(self, face: Face) -> Pile {
  claim if succeeds {
    every piece: Piece { result.copies(piece) == @pile_of(face.piece).copies(piece) }
  }

  pile = @pile_of(face.piece).facing_up(face)
  for layer in pile.above(pile.depth_of(face.piece)).layers {
    if layer.piece.hides(face.piece) { fail Snag.covered(face, by: layer.piece) }
  }

  pile
}

// Where stitches through the middle of a piece keep the pile from opening at this cut.
fn Work.pinned_at(self, pile: Pile, cut: Size) -> Place? {
  claim (result is not none) == @is_pinned(pile, cut)

  @seams.first_where(seam => seam.is_mid_cloth() and seam.spans(pile, cut))?.place
}

spec fn Work.is_pinned(self, pile: Pile, cut: Int) -> Bool {
  any seam in @seams {
    is_mid_cloth = any layer in seam.layers { not layer.piece.has_edge(seam.place) }
    is_mid_cloth and seam.joins(pile.layers[..cut], pile.layers[cut..])
  }
}

// Puts the bag that has `inner` into the one that has `outer`, front to front.
pub fn Work.tuck(edit self, inner: Piece, outer: Piece) {
  claim @has_same_pieces(old self) and @seams == old @seams
  claim succeeds == (old self).can_tuck(inner, outer)

  if @pile_of(inner).has(outer) { fail Snag.already_together(inner, outer) }
  bag = @bag_of(outer) else fail Snag.no_mouth(outer)
  inside = @bag_of(inner) else fail Snag.no_mouth(inner)
  if @pinned_at(bag.pile, bag.mouth) is some(place) { fail Snag.no_room(outer, place) }

  // If their mouths are joined, the inner one rolls through its own on the way in, like a sock.
  filling = if @seams.any(seam => seam.links(bag.pile, inside.pile)) {
    if @pinned_at(inside.pile, inside.mouth) is some(place) { fail Snag.pinned(place) }
    inside.pile.turned_at(inside.mouth).flipped()
  } else {
    inside.pile
  }

  @merge(inner, outer, bag.pile.filled_at(bag.mouth, filling))
}

// They're two bags with open mouths. No stitches hold the outer one's walls together, or the inner
// one's if it has to roll.
pub spec fn Work.can_tuck(self, inner: Piece, outer: Piece) -> Bool {
  bag = @bag_of(outer) else return false
  inside = @bag_of(inner) else return false
  has_to_roll = any seam in @seams { seam.joins(bag.pile.layers, inside.pile.layers) }
  not @pile_of(inner).has(outer)
    and not @is_pinned(bag.pile, bag.mouth)
    and not (has_to_roll and @is_pinned(inside.pile, inside.mouth))
}

// Puts `pile` in place of the two that hold these pieces.
fn Work.merge(edit self, one: Piece, other: Piece, take pile: Pile) {
  proved require not @pile_of(one).has(other)
  proved require every piece: Piece {
    pile.copies(piece) == @pile_of(one).copies(piece) + @pile_of(other).copies(piece)
  }

  claim @has_same_pieces(old self) and @seams == old @seams

  (a, b) = (@position_of(one), @position_of(other))
  @piles[min(a, b)] = pile
  _ = @piles.remove(max(a, b))
}
