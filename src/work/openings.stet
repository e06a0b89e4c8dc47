// The edges by which a hand can get into the work.
part of work

// The edges by which a hand can still get between two layers, anywhere in the work.
pub fn Work.openings(self) -> List<Edge> {
  claim every pile in @piles { @has_openings_of(result, pile, pile.layers.size) }

  air = @air()
  var edges = List<Edge>()
  for at, pile in @piles {
    for cut in 1..pile.layers.size {
      invariant every done in @piles[..at] { @has_openings_of(edges, done, done.layers.size) }

      edges.extend(@openings_at(air, pile, cut).filter(edge => not edges.has(edge)))
    }
  }

  edges
}

// Whether `edges` has the openings at each cut of the pile that's before `end`.
spec fn Work.has_openings_of(self, edges: [Edge], pile: Pile, end: Int) -> Bool {
  every cut in 1..end {
    every edge in @openings_at(@air(), pile, cut) { edges.has(edge) }
  }
}

fn Work.openings_at(self, air: Air, pile: Pile, cut: Size) -> List<Edge> {
  upper = pile.above(cut).layers.last_where(layer => not layer.piece.is_trim()) else return []
  lower = pile.below(cut).layers.first_where(layer => not layer.piece.is_trim()) else return []
  if not air.reaches(upper.lower()) { return [] }

  // A finished edge is an opening only if it's the mouth of a tube, as a bag's top is, whatever
  // lies in that tube. The edge of a flap that just lies on the bag isn't one.
  is_tube = @is_shut(pile, cut, :sides)
  (upper.piece.edges() + lower.piece.edges()).filter(edge => {
    if @is_loose(edge) { return true }

    // A gap that's been closed is just part of a garment's open hem, or of a bag's open mouth.
    rim: Place = if edge.piece.shape.gap_along is some(:base) { :base } else { :top }
    if edge.place is :gap and not @is_shut(pile, cut, rim) { return false }
    is_tube
      and not @is_shut(pile, cut, edge.place)
      and not @is_hinge(pile, edge)
      and not @is_buried(pile, edge)
  })
}

// Whether this edge is sewn to nothing but trims.
pub fn Work.is_loose(self, edge: Edge) -> Bool {
  not @seams.any(
    seam => seam.place == edge.place
      and seam.has(edge.piece)
      and seam.layers.any(layer => { layer.piece != edge.piece and not layer.piece.is_trim() })
  )
}

// Whether this edge of `pile` is joined to another pile.
fn Work.is_hinge(self, pile: Pile, edge: Edge) -> Bool {
  @seams.any(seam => seam.place == edge.place and seam.has(edge.piece) and seam.leaves(pile))
}

// Whether other cloth lies both over and under this sewn edge. A piece that stops short of the
// place doesn't count, and nor does one whose own edge is sewn to this.
fn Work.is_buried(self, pile: Pile, edge: Edge) -> Bool {
  seams = @seams.filter(seam => seam.place == edge.place and seam.has(edge.piece))
  here = pile.layers.map(layer => layer.piece).filter(piece => piece.covers(edge.place))
  [here[0], here[here.size - 1]].all(outermost => {
    not (outermost.has_edge(edge.place) and seams.any(seam => seam.has(outermost)))
  })
}
