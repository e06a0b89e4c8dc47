// What can be reached from outside the work without unpicking anything. Think of air that flows
// over each face of the cloth, round any edge that's free, and never through a seam. It decides
// which raw edges show, and whether there's still a way in.
import ./pieces { Edge, Face, Place }
import ./pile { Pile }
import ./seam { Seam }

// Seams divide a face into strips. An `allowance` is the strip just beyond the seam at that
// position in the list. Each seam along an edge is sewn further in than the one before it, which is
// how the second line of a French seam shuts in the first.
type Strip = body(Face) | allowance(Face, seam: Size)

data Passage { from: Strip, to: Strip }

pub type Air { reached: Set<Strip>, pub readonly raw_edges: List<Edge> }

pub fn Air.around(piles: [Pile], seams: [Seam]) -> Air {
  var outside = List<Strip>(), passages = List<Passage>(), edges = List<Edge>()
  for pile in piles {
    outside.extend(outer_faces(pile))
    passages.extend(between_layers(pile))
    for layer in pile.layers { edges.extend(layer.piece.edges()) }
  }

  for at in 0..seams.size { passages.extend(along_seam(seams, at)) }
  for edge in edges { passages.push(round_edge(seams, edge)) }
  reached = flow(outside, passages)
  raw_edges = edges.filter(edge => is_raw(seams, edge) and reached.has(round_edge(seams, edge).to))
  Air { reached, raw_edges }
}

pub fn Air.reaches(self, face: Face) -> Bool { @reached.has(:body(face)) }

// Whether the air stays within `room`, once it starts there.
spec fn is_sealed(room: Set<Strip>, starts: [Strip], passages: [Passage]) -> Bool {
  (every start in starts { room.has(start) })
    and (every passage in passages { room.has(passage.from) == room.has(passage.to) })
}

fn flow(starts: [Strip], passages: [Passage]) -> Set<Strip> {
  // The air gets everywhere that a passage leads, and never gets out of a sealed room.
  claim is_sealed(result, starts, passages)
  claim every room: Set<Strip> {
    if is_sealed(room, starts, passages) {
      every strip in result { room.has(strip) }
    }
  }

  var reached = Set.of(starts)
  loop {
    var has_spread = false
    for passage in passages {
      if reached.has(passage.from) != reached.has(passage.to) {
        reached.add(passage.from)
        reached.add(passage.to)
        has_spread = true
      }
    }

    if not has_spread { return reached }
  }
}

fn outer_faces(pile: Pile) -> List<Strip> {
  [:body(pile.layers[0].upper()), :body(pile.layers[pile.layers.size - 1].lower())]
}

// Faces that touch share their air, and a trim is too narrow to keep any out.
fn between_layers(pile: Pile) -> List<Passage> {
  var passages = List<Passage>()
  for depth, layer in pile.layers {
    from = Strip.body(layer.lower())
    if layer.piece.is_trim() { passages.push(Passage { from, to: :body(layer.upper()) }) }
    if pile.layers.get(depth + 1) is some(next) {
      passages.push(Passage { from, to: :body(next.upper()) })
    }
  }

  passages
}

// Air passes over the top of a seam and under the bottom. Between two of its layers, it can only go
// from one layer to the other, on the same side of the stitches.
fn along_seam(seams: [Seam], at: Size) -> List<Passage> {
  (place, layers) = (seams[at].place, seams[at].layers)
  var passages = List<Passage>()
  for depth, layer in layers {
    if depth == 0 { passages.push(across(seams, at, layer.upper())) }
    lower = across(seams, at, layer.lower())
    if layers.get(depth + 1) is some(next) {
      upper = across(seams, at, next.upper())
      passages.push(Passage { from: lower.from, to: upper.from })

      // A gap that's sewn to a wall with none is shut, since that wall has no strip beyond it.
      if place is not :gap or layer.piece.has_edge(place) and next.piece.has_edge(place) {
        passages.push(Passage { from: lower.to, to: upper.to })
      }
    } else {
      passages.push(lower)
    }
  }

  passages
}

// From the strip of `face` that's just inside this seam to the one just beyond it.
fn across(seams: [Seam], at: Size, face: Face) -> Passage {
  place = seams[at].place

  // Stitches in the middle of a piece don't divide it.
  if not face.piece.has_edge(place) { return Passage { from: :body(face), to: :body(face) } }
  Passage { from: strip_from(seams, at + 1, face, place), to: :allowance(face, seam: at) }
}

// The cut edge itself, where the two faces of a piece meet.
fn round_edge(seams: [Seam], edge: Edge) -> Passage {
  Passage {
    from: strip_from(seams, 0, Face { piece: edge.piece, side: :right }, edge.place),
    to: strip_from(seams, 0, Face { piece: edge.piece, side: :wrong }, edge.place),
  }
}

// The outermost strip of `face`, if the seams before `first` are left out of account.
fn strip_from(seams: [Seam], first: Size, face: Face, place: Place) -> Strip {
  later = seams[first..].find_where(seam => seam.place == place and seam.has(face.piece))
  if later is some(offset) { :allowance(face, seam: first + offset) } else { :body(face) }
}

// Only an edge that's still loose can be turned in, so its first seam decides.
fn is_raw(seams: [Seam], edge: Edge) -> Bool {
  first = seams.first_where(seam => seam.place == edge.place and seam.has(edge.piece))
  (first?.finish else :plain) is :plain
}
