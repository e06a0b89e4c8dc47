// A plain model of the cloth, for the tests and the scripts to compare the game with. It knows
// nothing of faces or strips, and reads only the layers, the seams and the table of shapes.
//
// The layers of a pile are a ring, in which space 0 is the outside. You can get from one space to
// another if, at some place, the layers between them all end, and none of them is sewn there to any
// other layer.
import /src/pieces { Edge, Face, Piece, Place, Side }
import /src/pile { Layer, Pile }
import /src/seam { Seam }
import /src/work { Work }

// Space n is just above wall n. Two piles that are sewn together make one ring, as if one were
// folded onto the other, so the space between them is `outside` too.
data Ring { walls: List<Layer>, outside: List<Int>, seams: List<Seam> }

fn rings(work: Work) -> List<Ring> {
  var found = List<Ring>(), piles = work.piles.map(pile => walls_of(pile.layers))
  while piles.pop() is some(walls) {
    var ring = Ring { walls, outside: [0], seams: work.seams }
    if piles.find_where(other => hinge(work.seams, walls, other) is not none) is some(at) {
      other = piles.remove(at)
      (here, there) = hinge(work.seams, walls, other) else panic("it was just found")

      // Along the hinge, the two have to lie as they did when it was sewn.
      ring.outside.push(walls.size)
      ring.walls.extend(if walls.has(here) == other.has(there) { other } else { flipped(other) })
    }

    found.push(ring)
  }

  found
}

fn walls_of(layers: [Layer]) -> List<Layer> {
  layers.filter(layer => not layer.piece.shape.is_trim)
}

fn flipped(walls: [Layer]) -> List<Layer> {
  walls.reversed()
    .map(wall => Layer { ..wall, up: if wall.up is :right { :wrong } else { :right } })
}

// A layer from each pile, as they lay in a seam that holds both.
fn hinge(seams: [Seam], one: [Layer], other: [Layer]) -> (Layer, Layer)? {
  for seam in seams {
    here =
      seam.layers.first_where(layer => one.any(wall => wall.piece == layer.piece)) else continue
    there =
      seam.layers.first_where(layer => other.any(wall => wall.piece == layer.piece)) else continue
    return (here, there)
  }

  none
}

fn Ring.reachable_spaces(self) -> List<Int> {
  var spaces = copy @outside
  for _ in @walls {
    for to in 0..@walls.size {
      if not spaces.has(to)
          and spaces.any(from => Place.all.any(place => @can_pass_at(place, from, to))) {
        spaces.push(to)
      }
    }
  }

  spaces
}

// The pieces on each of the two ways round the ring from one space to another.
fn Ring.split(self, from: Int, to: Int) -> (List<Piece>, List<Piece>) {
  (low, high) = (min(from, to), max(from, to))
  pieces = @walls.map(wall => wall.piece)
  (pieces[low..high], pieces[high..] + pieces[..low])
}

fn Ring.can_pass_at(self, place: Place, from: Int, to: Int) -> Bool {
  (between, others) = @split(from, to)
  not @is_held(place, between, others)
    and @extends_to(from, place)
    and @extends_to(to, place)
    and (all_end_at(between, place) or all_end_at(others, place))
}

// You can go round stitches in the middle of a piece, but not round those that close a gap.
fn Ring.is_held(self, place: Place, one: [Piece], other: [Piece]) -> Bool {
  if place is :gap { return @is_sewn(place, one, other) }
  @seams.any(
    seam => seam.place == place and is_sewn_at_edge(seam, one) and is_sewn_at_edge(seam, other)
  )
}

// A space between two small pieces doesn't go as far as the places where they have no cloth.
fn Ring.extends_to(self, space: Int, place: Place) -> Bool {
  @outside.has(space) or @beside(space).any(piece => piece.shape.edges.has(place))
}

// The two walls of a space that isn't outside.
fn Ring.beside(self, space: Int) -> List<Piece> {
  @walls[space - 1..space + 1].map(wall => wall.piece)
}

fn is_sewn_at_edge(seam: Seam, pieces: [Piece]) -> Bool {
  seam.layers.any(layer => pieces.has(layer.piece) and layer.piece.shape.edges.has(seam.place))
}

fn all_end_at(pieces: [Piece], place: Place) -> Bool {
  pieces.all(piece => not piece.shape.inner.has(place))
}

fn Ring.is_loose(self, edge: Edge) -> Bool {
  @seams.all(seam => {
    walls = walls_of(seam.layers)
    seam.place != edge.place or walls.all(wall => wall.piece != edge.piece) or walls.size == 1
  })
}

// This counts stitches in the middle of a piece too.
fn Ring.is_sewn(self, place: Place, one: [Piece], other: [Piece]) -> Bool {
  @seams.any(seam => {
    seam.place == place
      and seam.layers.any(layer => one.has(layer.piece))
      and seam.layers.any(layer => other.has(layer.piece))
  })
}

// Whether the space is the inside of a tube, which a hand can go straight into at this place.
fn Ring.is_mouth(self, space: Int, place: Place) -> Bool {
  @outside.any(from => {
    (between, others) = @split(from, space)
    @is_sewn(:sides, between, others)
      and not @is_sewn(place, between, others)
      and @can_pass_at(place, from, space)
  })
}

// An edge is open if it borders one of the inner `spaces`, and is loose or at that space's mouth.
fn Ring.is_open(self, edge: Edge, spaces: [Int]) -> Bool {
  spaces.any(space => {
    @beside(space).has(edge.piece) and (@is_loose(edge) or @is_mouth(space, edge.place))
  })
}

// Whether an edge that's open is accounted for. A loose one has to be listed itself. A mouth can be
// listed by the edge of any wall, and a closed gap by the garment's hem or the bag's mouth.
fn Ring.is_shown(self, edge: Edge, listed: [Edge]) -> Bool {
  if @is_loose(edge) { return listed.has(edge) }
  rim: Place = if edge.piece.shape.gap_along is some(:base) { :base } else { :top }
  listed.any(other => {
    (other.place == edge.place or edge.place is :gap and other.place == rim)
      and @walls.any(wall => wall.piece == other.piece)
  })
}

// Whether a face looks into one of these spaces.
fn Ring.reaches(self, face: Face, spaces: [Int]) -> Bool {
  depth = @walls.find_where(wall => wall.piece == face.piece) else panic("it's in this ring")
  spaces.has(if @walls[depth].up == face.side { depth } else { (depth + 1) % @walls.size })
}

// Whether the edge is raw and can be reached from `spaces`. A seam's raw edges are on the side that
// was outermost when it was sewn. Returns none for a seam that meets a second one at that place, or
// the middle of a piece, since the model has no strips to tell what those shut in.
fn Ring.shows_raw(self, edge: Edge, spaces: [Int]) -> Bool? {
  here = @seams.filter(seam => seam.place == edge.place)
  first = here.first_where(seam => seam.layers.any(layer => layer.piece == edge.piece))
    else return Side.all.any(side => @reaches(Face { piece: edge.piece, side }, spaces))

  if first.finish is not :plain { return false }
  walls = walls_of(first.layers)
  pieces = walls.map(wall => wall.piece)
  if here.count(seam => seam.layers.any(layer => pieces.has(layer.piece))) > 1
      or not all_end_at(pieces, edge.place) {
    return none
  }

  @reaches(walls[0].upper(), spaces) or @reaches(walls[walls.size - 1].lower(), spaces)
}

// The walls that lie on the free arm with `named`, which is one half of a cloth. `walls` are those
// of its pile, in order. No project has more than two bags.
fn on_arm(seams: [Seam], walls: [Piece], named: Piece) -> List<Piece> {
  is_sewn_to_another_pile = seams.any(seam => {
    sewn = walls_of(seam.layers).map(layer => layer.piece)
    sewn.any(piece => walls.has(piece)) and sewn.any(piece => not walls.has(piece))
  })

  if is_sewn_to_another_pile { return walls }
  halves = walls.filter(wall => is_half(seams, wall))
  are_nested = halves.size == 4 and halves[0].part == halves[3].part
  entered = if are_nested { halves[1].part } else { named.part }
  [upper, lower] = halves.filter(half => half.part == entered) else panic("a bag has two walls")

  // The arm goes in just behind the front.
  mouth = if upper.title.ends_with("front") {
    (walls.find(upper) else panic("it's in the pile")) + 1
  } else {
    walls.find(lower) else panic("it's in the pile")
  }

  (above, below) = (walls[..mouth], walls[mouth..])
  is_shut = seams.any(seam => {
    seam.place is :top and above.any(wall => seam.has(wall)) and below.any(wall => seam.has(wall))
  })

  if is_shut { walls } else if above.has(named) { above } else { below }
}

fn is_half(seams: [Seam], piece: Piece) -> Bool {
  seams.any(seam => seam.finish is :crease and seam.has(piece))
}

// Tries the free arm on each wall of each bag, at the top, where every wall has cloth.
fn arm_disagreement(work: Work) -> Text? {
  for pile in work.piles {
    walls = walls_of(pile.layers).map(layer => layer.piece)
    for named in walls.filter(wall => is_half(work.seams, wall)) {
      var tried = copy work
      seam = tried.sew(named, :top, :plain, :arm)
      if walls.filter(wall => seam.has(wall)) != on_arm(work.seams, walls, named) {
        return "the free arm sews {seam.pieces()} when it's given {named}"
      }
    }
  }

  none
}

// Says where the game and the model differ about this work, if they do.
pub fn disagreement(work: Work) -> Text? {
  if arm_disagreement(work) is some(why) { return why }
  (air, listed) = (work.air(), work.openings())
  for ring in rings(work) {
    spaces = ring.reachable_spaces()
    inner = spaces.filter(space => not ring.outside.has(space))
    for space, wall in ring.walls {
      if air.reaches(wall.upper()) != spaces.has(space) {
        return "only one of them reaches the {wall.up} side of {wall.piece}"
      }

      for place in Place.all {
        edge = Edge { piece: wall.piece, place }
        is_open = wall.piece.shape.edges.has(place) and ring.is_open(edge, inner)
        if listed.has(edge) and not is_open { return "{edge} is listed, but isn't open" }
        if is_open and not ring.is_shown(edge, listed) { return "{edge} is open, but isn't listed" }
      }

      for place in wall.piece.shape.edges {
        edge = Edge { piece: wall.piece, place }
        if ring.shows_raw(edge, spaces) is some(is_raw) and is_raw != air.raw_edges.has(edge) {
          return "only one of them finds {edge} raw"
        }
      }
    }
  }

  if listed.any(edge => edge.piece.shape.is_trim) { "a trim is listed" } else { none }
}
