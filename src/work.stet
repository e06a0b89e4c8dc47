// The work on the table, and what hands and a needle can do to it.
import ./air { Air }
import ./fold { Fold, has_two_walls, lies_within, thickness }
import ./pieces { Edge, Face, Piece, Place, Side }
import ./pile { Layer, Pile, lies_at_one_depth }
import ./seam { Finish, Seam }

// A piece that's cut by itself, or two that are halves of one cloth, with a fold at the base.
pub type Cloth = single(Piece) | halves(front: Piece, back: Piece)

pub spec fn Cloth.copies(self, piece: Piece) -> Int {
  match self {
    :single(whole) => Int(whole == piece)
    :halves(front, back) => Int(front == piece) + Int(back == piece)
  }
}

// Why something can't be done to the work as it lies.
pub type Snag =
  | already_together(Piece, Piece)
  | covered(Face, by: Piece)
  | out_of_reach(Piece)
  | lies_flat(Piece)
  | spread_out(Piece)
  | no_opening
  | no_way_in(Piece)
  | pinned(Place)
  | no_mouth(Piece)
  | no_room(Piece, Place)

// On the `flat` bed, the needle goes through a whole pile. The machine's free `arm` slides into the
// open mouth of a bag and keeps the far wall clear. With no mouth to enter, it's just a flat bed.
pub type Bed = flat | arm

// A folded cloth that's open at the top, with all that lies in it or round it. Its front is above
// the cut at `mouth`, and its back is below.
data Bag { pile: Pile, mouth: Size }

// The seams are in the order that they were sewn.
pub type Work { pub readonly piles: List<Pile>, pub readonly seams: List<Seam> }

// How many times the piece is on the table.
pub spec fn Work.copies(self, piece: Piece) -> Int { @piles.sum(pile => pile.copies(piece)) }

pub spec fn Work.has_same_pieces(self, other: Work) -> Bool {
  every piece: Piece { @copies(piece) == other.copies(piece) }
}

// Lays each piece out by itself, with its right side up.
pub fn Work.new(cloths: [Cloth]) -> Work {
  claim every piece: Piece {
    result.copies(piece) == cloths.sum(cloth => cloth.copies(piece))
  }

  var work = Work { piles: [], seams: [] }
  for at, cloth in cloths {
    invariant every piece: Piece {
      work.copies(piece) == cloths[..at].sum(done => done.copies(piece))
    }

    match cloth {
      :single(piece) => work.piles.push(Pile.of(piece))
      :halves(front, back) => {
        work.piles.extend([Pile.of(front), Pile.of(back)])
        work.seams.push(Seam.crease(front, back))
      }
    }
  }

  work
}

fn Work.position_of(self, piece: Piece) -> Size {
  @piles.find_where(pile => pile.has(piece)) else panic("the piece is on the table")
}

pub fn Work.pile_of(self, piece: Piece) -> Pile { @piles[@position_of(piece)] }

pub fn Work.air(self) -> Air { Air.around(@piles, @seams) }

// The edges by which a hand can still get between two layers, anywhere in the work.
pub fn Work.openings(self) -> List<Edge> {
  claim every pile in @piles { @has_openings_of(result, pile, pile.layers.size) }

  air = @air()
  var edges = List<Edge>()
  for at, pile in @piles {
    for cut in 1..pile.layers.size {
      invariant every done in @piles[..at] { @has_openings_of(edges, done, done.layers.size) }

      edges.extend(@openings_at(air, pile, cut).filter(edge => not edges.has(edge)))
    }
  }

  edges
}

// Whether `edges` has the openings at each cut of the pile that's before `end`.
spec fn Work.has_openings_of(self, edges: [Edge], pile: Pile, end: Int) -> Bool {
  every cut in 1..end {
    every edge in @openings_at(@air(), pile, cut) { edges.has(edge) }
  }
}

fn Work.openings_at(self, air: Air, pile: Pile, cut: Size) -> List<Edge> {
  upper = pile.above(cut).layers.last_where(layer => not layer.piece.is_trim()) else return []
  lower = pile.below(cut).layers.first_where(layer => not layer.piece.is_trim()) else return []
  if not air.reaches(upper.lower()) { return [] }

  // A finished edge is an opening only if it's the mouth of a tube, as a bag's top is, whatever
  // lies in that tube. The edge of a flap that just lies on the bag isn't one.
  is_tube = @is_shut(pile, cut, :sides)
  (upper.piece.edges() + lower.piece.edges()).filter(edge => {
    if @is_loose(edge) { return true }

    // A gap that's been closed is just part of a garment's open hem, or of a bag's open mouth.
    rim: Place = if edge.piece.shape.gap_along is some(:base) { :base } else { :top }
    if edge.place is :gap and not @is_shut(pile, cut, rim) { return false }
    is_tube
      and not @is_shut(pile, cut, edge.place)
      and not @is_hinge(pile, edge)
      and not @is_buried(pile, edge)
  })
}

// Whether this edge is sewn to nothing but trims.
pub fn Work.is_loose(self, edge: Edge) -> Bool {
  not @seams.any(
    seam => seam.place == edge.place
      and seam.has(edge.piece)
      and seam.layers.any(layer => { layer.piece != edge.piece and not layer.piece.is_trim() })
  )
}

// The stitches that hold a trim to its own piece don't shut anything.
fn Work.is_shut(self, pile: Pile, cut: Size, place: Place) -> Bool {
  claim result == @is_sewn_across(pile, cut, place)

  (above, below) = (pile.above(cut).without_trims(), pile.below(cut).without_trims())
  @seams.any(seam => seam.place == place and seam.links(above, below))
}

spec fn Work.is_sewn_across(self, pile: Pile, cut: Int, place: Place) -> Bool {
  0 <= cut <= pile.layers.size and any seam in @seams {
    seam.place == place
      and (any layer in pile.layers[..cut] { not layer.piece.is_trim() and seam.has(layer.piece) })
      and (any layer in pile.layers[cut..] { not layer.piece.is_trim() and seam.has(layer.piece) })
  }
}

// Whether this edge of `pile` is joined to another pile.
fn Work.is_hinge(self, pile: Pile, edge: Edge) -> Bool {
  @seams.any(seam => seam.place == edge.place and seam.has(edge.piece) and seam.leaves(pile))
}

// Whether other cloth lies both over and under this sewn edge. A piece that stops short of the
// place doesn't count, and nor does one whose own edge is sewn to this.
fn Work.is_buried(self, pile: Pile, edge: Edge) -> Bool {
  seams = @seams.filter(seam => seam.place == edge.place and seam.has(edge.piece))
  here = pile.layers.map(layer => layer.piece).filter(piece => piece.covers(edge.place))
  [here[0], here[here.size - 1]].all(outermost => {
    not (outermost.has_edge(edge.place) and seams.any(seam => seam.has(outermost)))
  })
}

// Slips a trim onto the right side of `host`, ready to be sewn.
pub fn Work.add_trim(edit self, trim: Piece, host: Piece) {
  claim every piece: Piece {
    @copies(piece) == (old self).copies(piece) + Int(succeeds and piece == trim)
  }

  claim @seams == old @seams
  claim succeeds == (old self).air().reaches(Face { piece: host, side: :right })

  if not @air().reaches(Face { piece: host, side: :right }) { fail Snag.out_of_reach(host) }
  at = @position_of(host)
  @piles[at] = @piles[at].with_trim(trim, host)
}

// Sews through `piece`, and whatever else is under the needle.
pub fn Work.sew(edit self, piece: Piece, place: Place, finish: Finish, bed: Bed = :flat) -> Seam {
  // One seam is added, no earlier one is disturbed, and no cloth moves.
  claim @seams == old @seams + [result] and @piles == old @piles
  claim result.place == place and result.finish == finish
  claim result.layers == (old self).under_needle(piece, place, bed)
  claim if piece.covers(place) { result.has(piece) }
  claim every layer: Layer {
    result.layers.has(layer)
      == ((old self).on_bed(piece, bed).layers.has(layer) and layer.piece.covers(place))
  }

  seam = Seam.through(@on_bed(piece, bed), place, finish)
  @seams.push(seam)
  seam
}

// The work with the seams in `first..end` taken out. The trim comes off its pile, and out of any
// other seam that caught it.
pub fn Work.unpicked(self, first: Size, end: Size, trim: Piece?) -> Work {
  require first <= end <= @seams.size

  claim result.piles.size == @piles.size and every at, pile in result.piles {
    pile.layers == @piles[at].layers.filter(layer => layer.piece != trim)
  }

  claim result.seams.size == @seams.size - (end - first) and every at, seam in result.seams {
    was = @seams[if at < first { at } else { at + (end - first) }]
    seam.place == was.place
      and seam.finish == was.finish
      and seam.layers == was.layers.filter(layer => layer.piece != trim)
  }

  kept = @seams[..first] + @seams[end..]
  Work {
    piles: @piles.map(pile => Pile { layers: all_but(pile.layers, trim) }),
    seams: kept.map(seam => Seam { ..seam, layers: all_but(seam.layers, trim) }),
  }
}

fn all_but(layers: [Layer], trim: Piece?) -> List<Layer> {
  layers.filter(layer => layer.piece != trim)
}

pub spec fn Work.under_needle(self, piece: Piece, place: Place, bed: Bed) -> [Layer] {
  @on_bed(piece, bed).layers.filter(layer => layer.piece.covers(place))
}

// The work as it lies now, but with only its first `count` seams.
pub spec fn Work.with_first_seams(self, count: Int) -> Work {
  Work { piles: @piles, seams: @seams[..count.clamp(0, @seams.size)] }
}

// The layers that lie between the needle and the bed when `piece` is sewn.
fn Work.on_bed(self, piece: Piece, bed: Bed) -> Pile {
  claim result.has(piece)
  claim if bed is :flat { result == @pile_of(piece) }

  // The arm takes the wall that has the piece, with all that lies on that side of the mouth. With
  // no bag to go into, or one that's sewn to another pile, it's a flat bed.
  claim if bed is :arm {
    if not @is_joined(@pile_of(piece)) and @bag_of(piece) is some(bag) {
      result.layers == bag.pile.layers[..bag.mouth] or result.layers == bag.pile.layers[bag.mouth..]
    } else {
      result == @pile_of(piece)
    }
  }

  // So the arm never stitches the front of the bag that it's in to its back, or that of the piece's
  // own bag, while the mouth is open.
  claim if bed is :arm and @innermost_fold(piece) is some(entered) {
    whole = @pile_of(piece)
    if @bag_of(piece) is not none and not @is_joined(whole) and has_two_walls(whole, entered) {
      not (result.has(entered.front) and result.has(entered.back))
        and if @fold_of(piece) is some(named) and has_two_walls(whole, named) {
          not (result.has(named.front) and result.has(named.back))
        }
    }
  }

  pile = @pile_of(piece)
  if bed is :flat or @seams.any(seam => seam.leaves(pile)) { return pile }
  bag = @bag_of(piece) else return pile
  spec named = @fold_of(piece) else Fold { front: piece, back: piece }
  proof lies_at_one_depth(bag.pile, named.front)
  proof lies_at_one_depth(bag.pile, named.back)
  front = bag.pile.above(bag.mouth)
  if front.has(piece) { front } else { bag.pile.below(bag.mouth) }
}

// Whether a seam holds this pile to a piece that lies elsewhere.
spec fn Work.is_joined(self, pile: Pile) -> Bool {
  any seam in @seams {
    (any layer in seam.layers { pile.has(layer.piece) })
      and (any layer in seam.layers { not pile.has(layer.piece) })
  }
}

// Brings the pile that has `upper` down onto the one that has `lower`, so that the same `side` of
// those two pieces meets. That's a fold if they're one cloth.
pub fn Work.lay(edit self, upper: Piece, lower: Piece, side: Side) {
  claim @has_same_pieces(old self) and @seams == old @seams

  if @pile_of(upper).has(lower) { fail Snag.already_together(upper, lower) }
  moved = @with_face_on_top(Face { piece: upper, side }).flipped()
  under = @with_face_on_top(Face { piece: lower, side })
  @merge(upper, lower, moved.laid_on(under))
}

// Smaller pieces may lie on the face, and are then caught inside the fold.
fn Work.with_face_on_top(self, face: Face) -> Pile {
  claim if succeeds {
    every piece: Piece { result.copies(piece) == @pile_of(face.piece).copies(piece) }
  }

  pile = @pile_of(face.piece).facing_up(face)
  for layer in pile.above(pile.depth_of(face.piece)).layers {
    if layer.piece.hides(face.piece) { fail Snag.covered(face, by: layer.piece) }
  }

  pile
}

// Brings the right side of `piece` to the outside, or its wrong side if the right is there already.
// Returns the openings that lead straight to that side. There may be none, if the way is by an
// opening in another layer.
pub fn Work.turn(edit self, piece: Piece) -> List<Edge> {
  // What's brought outside could already be reached from there, and no seam gives way.
  claim if succeeds {
    (old self).turning_cut(piece) is some(cut)
      and (old self).air().reaches((old self).pile_of(piece).layers[cut].upper())
  }

  // The pile had an opening, of those that the player is shown.
  claim if succeeds {
    any edge in (old self).openings() { (old self).pile_of(piece).has(edge.piece) }
  }

  // Each opening that it's said to go through was shown too.
  claim if succeeds {
    every edge in result { (old self).openings().has(edge) }
  }

  // It never says that no opening is left while the player is shown one.
  claim if fails Snag.no_opening { (old self).openings().is_empty() }

  // It goes through whenever it can, and a refusal changes nothing.
  claim succeeds == (old self).can_turn(piece)
  claim if fails { self == old self }

  claim if succeeds {
    (old self).turning_cut(piece) is some(cut)
      and @is_turned(old self, (old self).position_of(piece), cut)
  }

  claim @has_same_pieces(old self) and @seams == old @seams

  pile = @pile_of(piece)
  cut = @turning_cut(piece) else fail Snag.lies_flat(piece)
  if @seams.any(seam => seam.leaves(pile)) { fail Snag.spread_out(piece) }
  air = @air()
  listed = @openings()
  if listed.is_empty() { fail Snag.no_opening }
  has_opening = listed.any(edge => pile.has(edge.piece))
  if not (has_opening and air.reaches(pile.layers[cut].upper())) { fail Snag.no_way_in(piece) }
  if @pinned_at(pile, cut) is some(place) { fail Snag.pinned(place) }

  openings = @openings_at(air, pile, cut)
  at = @position_of(piece)
  turned = pile.turned_at(cut)
  if @parting(turned) is some(parting) {
    @piles[at] = turned.above(parting)
    @piles.insert(at + 1, turned.below(parting))
  } else {
    @piles[at] = turned
  }

  openings
}

// The piece has a hidden side that can be reached, and its pile has an opening. No seam joins that
// pile to another, or goes through the middle of a piece and across the cut.
pub spec fn Work.can_turn(self, piece: Piece) -> Bool {
  pile = @pile_of(piece)
  cut = @turning_cut(piece) else return false
  @air().reaches(pile.layers[cut].upper())
    and (any edge in @openings() { pile.has(edge.piece) })
    and not @is_joined(pile)
    and not @is_pinned(pile, cut)
}

// Where stitches through the middle of a piece keep the pile from opening at this cut.
fn Work.pinned_at(self, pile: Pile, cut: Size) -> Place? {
  claim (result is not none) == @is_pinned(pile, cut)

  @seams.first_where(seam => seam.is_mid_cloth() and seam.spans(pile, cut))?.place
}

spec fn Work.is_pinned(self, pile: Pile, cut: Int) -> Bool {
  any seam in @seams {
    is_mid_cloth = any layer in seam.layers { not layer.piece.has_edge(seam.place) }
    is_mid_cloth and seam.joins(pile.layers[..cut], pile.layers[cut..])
  }
}

// Whether this is `before` with the pile at `at` cut like a pack of cards, and no other moved. That
// pile may then lie in two parts, if nothing but seams at the top holds them together. Neither is
// just a flap or a trim.
spec fn Work.is_turned(self, before: Work, at: Int, cut: Int) -> Bool {
  if not (0 <= at < before.piles.size and 0 < cut < before.piles[at].layers.size) { return false }
  turned = before.piles[at].layers[cut..] + before.piles[at].layers[..cut]
  if @piles.size == before.piles.size {
    @piles[at].layers == turned and @piles.without(at) == before.piles.without(at)
  } else {
    @piles.size == before.piles.size + 1
      and @piles[..at] == before.piles[..at]
      and @piles[at + 2..] == before.piles[at + 1..]
      and @piles[at].layers + @piles[at + 1].layers == turned
      and @piles[at].has_full_piece()
      and @piles[at + 1].has_full_piece()
      and @holds_only_at_top(@piles[at].layers, @piles[at + 1].layers)
  }
}

// Whether each seam between these layers is at the top, or closes a gap that's in the top.
spec fn Work.holds_only_at_top(self, upper: [Layer], lower: [Layer]) -> Bool {
  every seam in @seams {
    not seam.joins(upper, lower)
      or seam.place is :top
      or seam.place is :gap
        and every layer in seam.layers { layer.piece.shape.gap_along is some(:top) }
  }
}

// Whether the cut is inside a tube, or inside the pile with a full-length piece on both sides of it
// or on neither.
spec fn Work.is_between_walls(self, pile: Pile, cut: Int) -> Bool {
  @is_sewn_across(pile, cut, :sides)
    or 0 < cut < pile.layers.size
      and (any layer in pile.layers[..cut] { layer.piece.has_edge(:base) })
        == (any layer in pile.layers[cut..] { layer.piece.has_edge(:base) })
}

fn Work.turning_cut(self, piece: Piece) -> Size? {
  spec right = @pile_of(piece).cut_beside(Face { piece, side: :right })
  spec wrong = @pile_of(piece).cut_beside(Face { piece, side: :wrong })
  claim if @is_between_walls(@pile_of(piece), right) {
    result == right
  } else if @is_between_walls(@pile_of(piece), wrong) {
    result == wrong
  } else {
    result is none
  }

  pile = @pile_of(piece)
  Side.all.map(side => pile.cut_beside(Face { piece, side })).first_where(cut => {
    // To swing a flap over from one side of a bag to the other wouldn't turn anything. A short
    // piece that's sewn down at the sides can't swing, and is one wall of a tube.
    is_flap = pile.above(cut).has_full_piece() != pile.below(cut).has_full_piece()
      and not @is_shut(pile, cut, :sides)
    not pile.is_outside(cut) and not is_flap
  })
}

// Turning two bags that lie one inside the other draws the lining out. This returns the cut where
// it comes clear, if nothing but its top holds it to the rest.
fn Work.parting(self, pile: Pile) -> Size? {
  claim if result is some(cut) {
    0 < cut < pile.layers.size
      and pile.above(cut).has_full_piece()
      and pile.below(cut).has_full_piece()
      and @holds_only_at_top(pile.layers[..cut], pile.layers[cut..])
  }

  lining = try @folds_in(pile).first_where(fold => fold.front.part is :lining)
  span = lining.span_in(pile)

  // The cuts nearest the lining come first, so that it takes no more with it than it has to.
  var cuts = List<Size>()
  for cut in reverse 1..=pile.cut_beside(pile.layers[span.upper].upper()) { cuts.push(cut) }
  for cut in pile.cut_beside(pile.layers[span.lower].lower())..pile.layers.size { cuts.push(cut) }
  cuts.first_where(cut => {
    pile.above(cut).has_full_piece()
      and pile.below(cut).has_full_piece()
      and @seams.all(seam => seam.is_along_top() or not seam.spans(pile, cut))
  })
}

// Each cloth that's folded in this pile.
fn Work.folds_in(self, pile: Pile) -> List<Fold> {
  claim every fold: Fold {
    result.has(fold) == any seam in @seams {
      seam.finish is :crease
        and seam.layers.size >= 2
        and seam.layers[0].piece == fold.front
        and seam.layers[1].piece == fold.back
        and every layer in seam.layers { pile.has(layer.piece) }
    }
  }

  @seams
    .filter(seam => seam.finish is :crease and seam.touches(pile) and not seam.leaves(pile))
    .map(seam => Fold { front: seam.layers[0].piece, back: seam.layers[1].piece })
}

// The cloth that the piece is a half of, if that's folded.
fn Work.fold_of(self, piece: Piece) -> Fold? {
  claim match result {
    some(fold) =>
      @folds_in(@pile_of(piece)).has(fold) and (fold.front == piece or fold.back == piece)
    none => every fold in @folds_in(@pile_of(piece)) { fold.front != piece and fold.back != piece }
  }

  @folds_in(@pile_of(piece)).first_where(fold => fold.front == piece or fold.back == piece)
}

// The piece's own fold, or the innermost of those inside it. It's never one that lies beside it.
fn Work.innermost_fold(self, piece: Piece) -> Fold? {
  claim if @fold_of(piece) is some(named) {
    pile = @pile_of(piece)
    result is some(fold)
      and @folds_in(pile).has(fold)
      and lies_within(pile, fold, named)
      and every other in @folds_in(pile) {
        if lies_within(pile, other, named) { thickness(pile, fold) <= thickness(pile, other) }
      }
  } else {
    result is none
  }

  pile = @pile_of(piece)
  own = (try @fold_of(piece)).span_in(pile)
  @folds_in(pile)
    .filter(fold => own.encloses(fold.span_in(pile)))
    .min_by(fold => fold.span_in(pile).height())
}

// Whether the piece's bag shares its pile with one that's neither inside it nor round it.
pub fn Work.has_bag_beside(self, piece: Piece) -> Bool {
  pile = @pile_of(piece)
  own = (@fold_of(piece) else return false).span_in(pile)
  @folds_in(pile)
    .any(fold => fold.span_in(pile).lower < own.upper or own.lower < fold.span_in(pile).upper)
}

// The mouth is that of the piece's own fold, or of the innermost one inside that.
fn Work.bag_of(self, piece: Piece) -> Bag? {
  claim if result is some(bag) {
    every other: Piece { bag.pile.copies(other) == @pile_of(piece).copies(other) }
  }

  // The pile is held front uppermost, and the mouth is just under that front. It's a bag unless a
  // seam at the top holds a wall above the mouth to one below.
  claim if @innermost_fold(piece) is some(entered) {
    lying = @pile_of(piece)
    held = if lying.depth_of(entered.front) < lying.depth_of(entered.back) {
      lying
    } else {
      lying.flipped()
    }

    cut = held.cut_beside(held.layers[held.depth_of(entered.front)].lower())
    if @is_sewn_across(held, cut, :top) {
      result is none
    } else {
      result is some(bag) and bag.pile == held and bag.mouth == cut
    }
  } else {
    result is none
  }

  claim if result is some(bag) and @innermost_fold(piece) is some(entered) {
    if has_two_walls(@pile_of(piece), entered) {
      every depth, layer in bag.pile.layers {
        (layer.piece != entered.front or depth < bag.mouth)
          and (layer.piece != entered.back or depth >= bag.mouth)
      }
    }
  }

  // The mouth parts the walls of the piece's own bag too.
  claim if result is some(bag) and @innermost_fold(piece) is some(entered) {
    lying = @pile_of(piece)
    if @fold_of(piece) is some(named)
        and has_two_walls(lying, entered)
        and has_two_walls(lying, named) {
      (bag.pile.depth_of(named.front) < bag.mouth) != (bag.pile.depth_of(named.back) < bag.mouth)
    }
  }

  found = @pile_of(piece)
  entered = try @innermost_fold(piece)
  pile = if found.depth_of(entered.front) < found.depth_of(entered.back) {
    found
  } else {
    found.flipped()
  }

  mouth = pile.cut_beside(pile.layers[pile.depth_of(entered.front)].lower())
  proof lies_at_one_depth(@pile_of(piece), entered.back)
  proof lies_at_one_depth(pile, entered.front)
  prove if has_two_walls(@pile_of(piece), entered) {
    pile.depth_of(entered.front) < pile.depth_of(entered.back)
  }

  prove if has_two_walls(@pile_of(piece), entered) {
    pile.depth_of(entered.front) < mouth <= pile.depth_of(entered.back)
  }

  if @is_shut(pile, mouth, :top) { none } else { Bag { pile, mouth } }
}

// Puts the bag that has `inner` into the one that has `outer`, front to front.
pub fn Work.tuck(edit self, inner: Piece, outer: Piece) {
  claim @has_same_pieces(old self) and @seams == old @seams
  claim succeeds == (old self).can_tuck(inner, outer)

  if @pile_of(inner).has(outer) { fail Snag.already_together(inner, outer) }
  bag = @bag_of(outer) else fail Snag.no_mouth(outer)
  inside = @bag_of(inner) else fail Snag.no_mouth(inner)
  if @pinned_at(bag.pile, bag.mouth) is some(place) { fail Snag.no_room(outer, place) }

  // If their mouths are joined, the inner one rolls through its own on the way in, like a sock.
  filling = if @seams.any(seam => seam.links(bag.pile, inside.pile)) {
    if @pinned_at(inside.pile, inside.mouth) is some(place) { fail Snag.pinned(place) }
    inside.pile.turned_at(inside.mouth).flipped()
  } else {
    inside.pile
  }

  @merge(inner, outer, bag.pile.filled_at(bag.mouth, filling))
}

// They're two bags with open mouths. No stitches hold the outer one's walls together, or the inner
// one's if it has to roll.
pub spec fn Work.can_tuck(self, inner: Piece, outer: Piece) -> Bool {
  bag = @bag_of(outer) else return false
  inside = @bag_of(inner) else return false
  has_to_roll = any seam in @seams { seam.joins(bag.pile.layers, inside.pile.layers) }
  not @pile_of(inner).has(outer)
    and not @is_pinned(bag.pile, bag.mouth)
    and not (has_to_roll and @is_pinned(inside.pile, inside.mouth))
}

// Puts `pile` in place of the two that hold these pieces.
fn Work.merge(edit self, one: Piece, other: Piece, take pile: Pile) {
  proved require not @pile_of(one).has(other)
  proved require every piece: Piece {
    pile.copies(piece) == @pile_of(one).copies(piece) + @pile_of(other).copies(piece)
  }

  claim @has_same_pieces(old self) and @seams == old @seams

  (a, b) = (@position_of(one), @position_of(other))
  @piles[min(a, b)] = pile
  _ = @piles.remove(max(a, b))
}
