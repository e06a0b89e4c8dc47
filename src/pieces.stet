// The pieces that come off the cutting table, and where on them a needle can go.

// Pieces in a pile are always lined up, so a place means the same spot on each. The `gap` is the
// short stretch of an edge that's left for turning, the `curve` is the shaped edge of a flap or a
// waistcoat's front, and the `patch` is the outline of a pocket.
pub type Place = top | sides | base | gap | curve | patch

pub type Side = right | wrong

pub fn Side.other(self) -> Side {
  if self is :right { :wrong } else { :right }
}

// A piece is cut along its `edges`. At its `inner` places, a needle meets the middle of the cloth.
// A trim is a narrow piece that's sewn onto another's right side, and its other edges are finished.
pub table Shape | edges: List<Place>          | inner: List<Place>     | gap_along: Place? | is_trim: Bool {
  wall          | [:top, :sides, :base]       | [:gap, :curve, :patch] | none              | false
  top_gap_wall  | [:top, :sides, :base, :gap] | [:curve, :patch]       | :top              | false
  side_gap_wall | [:top, :sides, :base, :gap] | [:curve, :patch]       | :sides            | false
  apron         | [:top, :sides, :base, :gap] | [:curve, :patch]       | :base             | false
  coat_back     | [:top, :sides, :base, :gap] | [:curve, :patch]       | :base             | false
  coat_fronts   | [:top, :sides, :curve]      | [:patch]               | none              | false
  flap          | [:top, :curve]              | []                     | none              | false
  pocket        | []                          | [:patch]               | none              | true
  coat_pockets  | []                          | [:patch]               | none              | true
  strap         | [:top]                      | []                     | none              | true
  ties          | [:sides]                    | []                     | none              | true
}

// What a sewer calls a group of pieces, as in "the gap in the lining".
pub type Part = bag | outer | lining | flap | apron | fronts | back | trim

pub table Piece     | title: Str     | part: Part | shape: Shape {
  sachet_front      | "front"        | :bag       | :top_gap_wall
  sachet_back       | "back"         | :bag       | :top_gap_wall
  bag_front         | "front"        | :bag       | :wall
  bag_back          | "back"         | :bag       | :wall
  outer_front       | "outer front"  | :outer     | :wall
  outer_back        | "outer back"   | :outer     | :wall
  lining_front      | "lining front" | :lining    | :side_gap_wall
  lining_back       | "lining back"  | :lining    | :side_gap_wall
  tote_front        | "outer front"  | :outer     | :top_gap_wall
  tote_lining_front | "lining front" | :lining    | :top_gap_wall
  tote_lining_back  | "lining back"  | :lining    | :wall
  flap              | "flap"         | :flap      | :flap
  flap_lining       | "flap lining"  | :flap      | :flap
  apron             | "apron"        | :apron     | :apron
  apron_lining      | "lining"       | :lining    | :apron
  coat_fronts       | "fronts"       | :fronts    | :coat_fronts
  coat_front_lining | "front lining" | :lining    | :coat_fronts
  coat_back         | "back"         | :back      | :coat_back
  coat_back_lining  | "back lining"  | :lining    | :coat_back
  pocket            | "pocket"       | :trim      | :pocket
  coat_pockets      | "pockets"      | :trim      | :coat_pockets
  strap             | "strap"        | :trim      | :strap
  front_handle      | "front handle" | :trim      | :strap
  back_handle       | "back handle"  | :trim      | :strap
  ties              | "ties"         | :trim      | :ties
}

pub data Face { piece: Piece, side: Side }

pub data Edge { piece: Piece, place: Place }

pub fn Piece.edges(self) -> List<Edge> { @shape.edges.map(place => Edge { piece: self, place }) }

pub fn Piece.is_trim(self) -> Bool { @shape.is_trim }

pub fn Piece.has_edge(self, place: Place) -> Bool { @shape.edges.has(place) }

// Whether there's any of this piece under a needle at `place`.
pub fn Piece.covers(self, place: Place) -> Bool { @has_edge(place) or @shape.inner.has(place) }

// Whether nothing of `other` shows when this piece lies on it.
pub fn Piece.hides(self, other: Piece) -> Bool {
  not @is_trim() and Place.all.all(place => @covers(place) or not other.covers(place))
}

expect Piece.outer_front.covers(:gap) and not Piece.outer_front.has_edge(:gap)
expect not Piece.flap.covers(:sides)
expect Piece.flap_lining.hides(:flap) and not Piece.flap.hides(:outer_back)
