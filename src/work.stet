// The work on the table, and what hands and a needle can do to it.
part work/openings, work/turning

import ./air { Air }
import ./fold { Fold, has_two_walls, lies_within, thickness }
import ./pieces { Edge, Face, Piece, Place, Side }
import ./pile { Layer, Pile, lies_at_one_depth }
import ./seam { Finish, Seam }

// A piece that's cut by itself, or two that are halves of one cloth, with a fold at the base.
pub type Cloth = single(Piece) | halves(front: Piece, back: Piece)

pub spec fn Cloth.copies(self, piece: Piece) -> Int {
  match self {
    :single(whole) => Int(whole == piece)
    :halves(front, back) => Int(front == piece) + Int(back == piece)
  }
}

// Why something can't be done to the work as it lies.
pub type Snag =
  | already_together(Piece, Piece)
  | covered(Face, by: Piece)
  | out_of_reach(Piece)
  | lies_flat(Piece)
  | spread_out(Piece)
  | no_opening
  | no_way_in(Piece)
  | pinned(Place)
  | no_mouth(Piece)
  | no_room(Piece, Place)

// On the `flat` bed, the needle goes through a whole pile. The machine's free `arm` slides into the
// open mouth of a bag and keeps the far wall clear. With no mouth to enter, it's just a flat bed.
pub type Bed = flat | arm

// A folded cloth that's open at the top, with all that lies in it or round it. Its front is above
// the cut at `mouth`, and its back is below.
data Bag { pile: Pile, mouth: Size }

// The seams are in the order that they were sewn.
pub type Work { pub readonly piles: List<Pile>, pub readonly seams: List<Seam> }

// How many times the piece is on the table.
pub spec fn Work.copies(self, piece: Piece) -> Int { @piles.sum(pile => pile.copies(piece)) }

pub spec fn Work.has_same_pieces(self, other: Work) -> Bool {
  every piece: Piece { @copies(piece) == other.copies(piece) }
}

// Lays each piece out by itself, with its right side up.
pub fn Work.new(cloths: [Cloth]) -> Work {
  claim every piece: Piece {
    result.copies(piece) == cloths.sum(cloth => cloth.copies(piece))
  }

  var work = Work { piles: [], seams: [] }
  for at, cloth in cloths {
    invariant every piece: Piece {
      work.copies(piece) == cloths[..at].sum(done => done.copies(piece))
    }

    match cloth {
      :single(piece) => work.piles.push(Pile.of(piece))
      :halves(front, back) => {
        work.piles.extend([Pile.of(front), Pile.of(back)])
        work.seams.push(Seam.crease(front, back))
      }
    }
  }

  work
}

fn Work.position_of(self, piece: Piece) -> Size {
  @piles.find_where(pile => pile.has(piece)) else panic("the piece is on the table")
}

pub fn Work.pile_of(self, piece: Piece) -> Pile { @piles[@position_of(piece)] }

pub fn Work.air(self) -> Air { Air.around(@piles, @seams) }

// The stitches that hold a trim to its own piece don't shut anything.
fn Work.is_shut(self, pile: Pile, cut: Size, place: Place) -> Bool {
  claim result == @is_sewn_across(pile, cut, place)

  (above, below) = (pile.above(cut).without_trims(), pile.below(cut).without_trims())
  @seams.any(seam => seam.place == place and seam.links(above, below))
}

spec fn Work.is_sewn_across(self, pile: Pile, cut: Int, place: Place) -> Bool {
  0 <= cut <= pile.layers.size and any seam in @seams {
    seam.place == place
      and (any layer in pile.layers[..cut] { not layer.piece.is_trim() and seam.has(layer.piece) })
      and (any layer in pile.layers[cut..] { not layer.piece.is_trim() and seam.has(layer.piece) })
  }
}

// Slips a trim onto the right side of `host`, ready to be sewn.
pub fn Work.add_trim(edit self, trim: Piece, host: Piece) {
  claim every piece: Piece {
    @copies(piece) == (old self).copies(piece) + Int(succeeds and piece == trim)
  }

  claim @seams == old @seams
  claim succeeds == (old self).air().reaches(Face { piece: host, side: :right })

  if not @air().reaches(Face { piece: host, side: :right }) { fail Snag.out_of_reach(host) }
  at = @position_of(host)
  @piles[at] = @piles[at].with_trim(trim, host)
}

// Sews through `piece`, and whatever else is under the needle.
pub fn Work.sew(edit self, piece: Piece, place: Place, finish: Finish, bed: Bed = :flat) -> Seam {
  // One seam is added, no earlier one is disturbed, and no cloth moves.
  claim @seams == old @seams + [result] and @piles == old @piles
  claim result.place == place and result.finish == finish
  claim result.layers == (old self).under_needle(piece, place, bed)
  claim if piece.covers(place) { result.has(piece) }
  claim every layer: Layer {
    result.layers.has(layer)
      == ((old self).on_bed(piece, bed).layers.has(layer) and layer.piece.covers(place))
  }

  seam = Seam.through(@on_bed(piece, bed), place, finish)
  @seams.push(seam)
  seam
}

// The work with the seams in `first..end` taken out. The trim comes off its pile, and out of any
// other seam that caught it.
pub fn Work.unpicked(self, first: Size, end: Size, trim: Piece?) -> Work {
  require first <= end <= @seams.size

  claim result.piles.size == @piles.size and every at, pile in result.piles {
    pile.layers == @piles[at].layers.filter(layer => layer.piece != trim)
  }

  claim result.seams.size == @seams.size - (end - first) and every at, seam in result.seams {
    was = @seams[if at < first { at } else { at + (end - first) }]
    seam.place == was.place
      and seam.finish == was.finish
      and seam.layers == was.layers.filter(layer => layer.piece != trim)
  }

  kept = @seams[..first] + @seams[end..]
  Work {
    piles: @piles.map(pile => Pile { layers: all_but(pile.layers, trim) }),
    seams: kept.map(seam => Seam { ..seam, layers: all_but(seam.layers, trim) }),
  }
}

fn all_but(layers: [Layer], trim: Piece?) -> List<Layer> {
  layers.filter(layer => layer.piece != trim)
}

pub spec fn Work.under_needle(self, piece: Piece, place: Place, bed: Bed) -> [Layer] {
  @on_bed(piece, bed).layers.filter(layer => layer.piece.covers(place))
}

// The work as it lies now, but with only its first `count` seams.
pub spec fn Work.with_first_seams(self, count: Int) -> Work {
  Work { piles: @piles, seams: @seams[..count.clamp(0, @seams.size)] }
}

// The layers that lie between the needle and the bed when `piece` is sewn.
fn Work.on_bed(self, piece: Piece, bed: Bed) -> Pile {
  claim result.has(piece)
  claim if bed is :flat { result == @pile_of(piece) }

  // The arm takes the wall that has the piece, with all that lies on that side of the mouth. With
  // no bag to go into, or one that's sewn to another pile, it's a flat bed.
  claim if bed is :arm {
    if not @is_joined(@pile_of(piece)) and @bag_of(piece) is some(bag) {
      result.layers == bag.pile.layers[..bag.mouth] or result.layers == bag.pile.layers[bag.mouth..]
    } else {
      result == @pile_of(piece)
    }
  }

  // So the arm never stitches the front of the bag that it's in to its back, or that of the piece's
  // own bag, while the mouth is open.
  claim if bed is :arm and @innermost_fold(piece) is some(entered) {
    whole = @pile_of(piece)
    if @bag_of(piece) is not none and not @is_joined(whole) and has_two_walls(whole, entered) {
      not (result.has(entered.front) and result.has(entered.back))
        and if @fold_of(piece) is some(named) and has_two_walls(whole, named) {
          not (result.has(named.front) and result.has(named.back))
        }
    }
  }

  pile = @pile_of(piece)
  if bed is :flat or @seams.any(seam => seam.leaves(pile)) { return pile }
  bag = @bag_of(piece) else return pile
  spec named = @fold_of(piece) else Fold { front: piece, back: piece }
  proof lies_at_one_depth(bag.pile, named.front)
  proof lies_at_one_depth(bag.pile, named.back)
  front = bag.pile.above(bag.mouth)
  if front.has(piece) { front } else { bag.pile.below(bag.mouth) }
}

// Whether a seam holds this pile to a piece that lies elsewhere.
spec fn Work.is_joined(self, pile: Pile) -> Bool {
  any seam in @seams {
    (any layer in seam.layers { pile.has(layer.piece) })
      and (any layer in seam.layers { not pile.has(layer.piece) })
  }
}

// Brings the pile that has `upper` down onto the one that has `lower`, so that the same `side` of
// those two pieces meets. That's a fold if they're one cloth.
pub fn Work.lay(edit self, upper: Piece, lower: Piece, side: Side) {
  claim @has_same_pieces(old self) and @seams == old @seams

  if @pile_of(upper).has(lower) { fail Snag.already_together(upper, lower) }
  moved = @with_face_on_top(Face { piece: upper, side }).flipped()
  under = @with_face_on_top(Face { piece: lower, side })
  @merge(upper, lower, moved.laid_on(under))
}

// Smaller pieces may lie on the face, and are then caught inside the fold.
fn Work.with_face_on_top(self, face: Face) -> Pile {
  claim if succeeds {
    every piece: Piece { result.copies(piece) == @pile_of(face.piece).copies(piece) }
  }

  pile = @pile_of(face.piece).facing_up(face)
  for layer in pile.above(pile.depth_of(face.piece)).layers {
    if layer.piece.hides(face.piece) { fail Snag.covered(face, by: layer.piece) }
  }

  pile
}

// Where stitches through the middle of a piece keep the pile from opening at this cut.
fn Work.pinned_at(self, pile: Pile, cut: Size) -> Place? {
  claim (result is not none) == @is_pinned(pile, cut)

  @seams.first_where(seam => seam.is_mid_cloth() and seam.spans(pile, cut))?.place
}

spec fn Work.is_pinned(self, pile: Pile, cut: Int) -> Bool {
  any seam in @seams {
    is_mid_cloth = any layer in seam.layers { not layer.piece.has_edge(seam.place) }
    is_mid_cloth and seam.joins(pile.layers[..cut], pile.layers[cut..])
  }
}

// Each cloth that's folded in this pile.
fn Work.folds_in(self, pile: Pile) -> List<Fold> {
  claim every fold: Fold {
    result.has(fold) == any seam in @seams {
      seam.finish is :crease
        and seam.layers.size >= 2
        and seam.layers[0].piece == fold.front
        and seam.layers[1].piece == fold.back
        and every layer in seam.layers { pile.has(layer.piece) }
    }
  }

  @seams
    .filter(seam => seam.finish is :crease and seam.touches(pile) and not seam.leaves(pile))
    .map(seam => Fold { front: seam.layers[0].piece, back: seam.layers[1].piece })
}

// The cloth that the piece is a half of, if that's folded.
fn Work.fold_of(self, piece: Piece) -> Fold? {
  claim match result {
    some(fold) =>
      @folds_in(@pile_of(piece)).has(fold) and (fold.front == piece or fold.back == piece)
    none => every fold in @folds_in(@pile_of(piece)) { fold.front != piece and fold.back != piece }
  }

  @folds_in(@pile_of(piece)).first_where(fold => fold.front == piece or fold.back == piece)
}

// The piece's own fold, or the innermost of those inside it. It's never one that lies beside it.
fn Work.innermost_fold(self, piece: Piece) -> Fold? {
  claim if @fold_of(piece) is some(named) {
    pile = @pile_of(piece)
    result is some(fold)
      and @folds_in(pile).has(fold)
      and lies_within(pile, fold, named)
      and every other in @folds_in(pile) {
        if lies_within(pile, other, named) { thickness(pile, fold) <= thickness(pile, other) }
      }
  } else {
    result is none
  }

  pile = @pile_of(piece)
  own = (try @fold_of(piece)).span_in(pile)
  @folds_in(pile)
    .filter(fold => own.encloses(fold.span_in(pile)))
    .min_by(fold => fold.span_in(pile).height())
}

// Whether the piece's bag shares its pile with one that's neither inside it nor round it.
pub fn Work.has_bag_beside(self, piece: Piece) -> Bool {
  pile = @pile_of(piece)
  own = (@fold_of(piece) else return false).span_in(pile)
  @folds_in(pile)
    .any(fold => fold.span_in(pile).lower < own.upper or own.lower < fold.span_in(pile).upper)
}

// The mouth is that of the piece's own fold, or of the innermost one inside that.
fn Work.bag_of(self, piece: Piece) -> Bag? {
  claim if result is some(bag) {
    every other: Piece { bag.pile.copies(other) == @pile_of(piece).copies(other) }
  }

  // The pile is held front uppermost, and the mouth is just under that front. It's a bag unless a
  // seam at the top holds a wall above the mouth to one below.
  claim if @innermost_fold(piece) is some(entered) {
    lying = @pile_of(piece)
    held = if lying.depth_of(entered.front) < lying.depth_of(entered.back) {
      lying
    } else {
      lying.flipped()
    }

    cut = held.cut_beside(held.layers[held.depth_of(entered.front)].lower())
    if @is_sewn_across(held, cut, :top) {
      result is none
    } else {
      result is some(bag) and bag.pile == held and bag.mouth == cut
    }
  } else {
    result is none
  }

  claim if result is some(bag) and @innermost_fold(piece) is some(entered) {
    if has_two_walls(@pile_of(piece), entered) {
      every depth, layer in bag.pile.layers {
        (layer.piece != entered.front or depth < bag.mouth)
          and (layer.piece != entered.back or depth >= bag.mouth)
      }
    }
  }

  // The mouth parts the walls of the piece's own bag too.
  claim if result is some(bag) and @innermost_fold(piece) is some(entered) {
    lying = @pile_of(piece)
    if @fold_of(piece) is some(named)
        and has_two_walls(lying, entered)
        and has_two_walls(lying, named) {
      (bag.pile.depth_of(named.front) < bag.mouth) != (bag.pile.depth_of(named.back) < bag.mouth)
    }
  }

  found = @pile_of(piece)
  entered = try @innermost_fold(piece)
  pile = if found.depth_of(entered.front) < found.depth_of(entered.back) {
    found
  } else {
    found.flipped()
  }

  mouth = pile.cut_beside(pile.layers[pile.depth_of(entered.front)].lower())
  proof lies_at_one_depth(@pile_of(piece), entered.back)
  proof lies_at_one_depth(pile, entered.front)
  prove if has_two_walls(@pile_of(piece), entered) {
    pile.depth_of(entered.front) < pile.depth_of(entered.back)
  }

  prove if has_two_walls(@pile_of(piece), entered) {
    pile.depth_of(entered.front) < mouth <= pile.depth_of(entered.back)
  }

  if @is_shut(pile, mouth, :top) { none } else { Bag { pile, mouth } }
}

// Puts the bag that has `inner` into the one that has `outer`, front to front.
pub fn Work.tuck(edit self, inner: Piece, outer: Piece) {
  claim @has_same_pieces(old self) and @seams == old @seams
  claim succeeds == (old self).can_tuck(inner, outer)

  if @pile_of(inner).has(outer) { fail Snag.already_together(inner, outer) }
  bag = @bag_of(outer) else fail Snag.no_mouth(outer)
  inside = @bag_of(inner) else fail Snag.no_mouth(inner)
  if @pinned_at(bag.pile, bag.mouth) is some(place) { fail Snag.no_room(outer, place) }

  // If their mouths are joined, the inner one rolls through its own on the way in, like a sock.
  filling = if @seams.any(seam => seam.links(bag.pile, inside.pile)) {
    if @pinned_at(inside.pile, inside.mouth) is some(place) { fail Snag.pinned(place) }
    inside.pile.turned_at(inside.mouth).flipped()
  } else {
    inside.pile
  }

  @merge(inner, outer, bag.pile.filled_at(bag.mouth, filling))
}

// They're two bags with open mouths. No stitches hold the outer one's walls together, or the inner
// one's if it has to roll.
pub spec fn Work.can_tuck(self, inner: Piece, outer: Piece) -> Bool {
  bag = @bag_of(outer) else return false
  inside = @bag_of(inner) else return false
  has_to_roll = any seam in @seams { seam.joins(bag.pile.layers, inside.pile.layers) }
  not @pile_of(inner).has(outer)
    and not @is_pinned(bag.pile, bag.mouth)
    and not (has_to_roll and @is_pinned(inside.pile, inside.mouth))
}

// Puts `pile` in place of the two that hold these pieces.
fn Work.merge(edit self, one: Piece, other: Piece, take pile: Pile) {
  proved require not @pile_of(one).has(other)
  proved require every piece: Piece {
    pile.copies(piece) == @pile_of(one).copies(piece) + @pile_of(other).copies(piece)
  }

  claim @has_same_pieces(old self) and @seams == old @seams

  (a, b) = (@position_of(one), @position_of(other))
  @piles[min(a, b)] = pile
  _ = @piles.remove(max(a, b))
}
