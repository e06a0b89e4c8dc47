// One line of a project's instructions, and what following it does to the work.
import ./pieces { Edge, Piece, Place, Side }
import ./seam { Finish, Seam }
import ./work { Bed, Snag, Work }

// The needle goes through each piece of `through`, at each of the places. A trim is first put on
// the first of those pieces.
pub data Stitching {
  through: List<Piece>,
  places: List<Place>,
  finish: Finish = :plain,
  bed: Bed = :flat,
  trim: Piece? = none,
} where not through.is_empty()

// Whether each of the pieces is in one of these seams, at each of the places where it has cloth.
pub spec fn Stitching.is_all_sewn(self, sewn: [Seam]) -> Bool {
  every place in @places { is_sewn_through(sewn, @through, place) }
}

spec fn is_sewn_through(sewn: [Seam], pieces: [Piece], place: Place) -> Bool {
  every piece in pieces { not piece.covers(place) or is_caught(sewn, piece, place) }
}

spec fn is_caught(sewn: [Seam], piece: Piece, place: Place) -> Bool {
  any seam in sewn { seam.place == place and seam.has(piece) }
}

// Whether each seam of the work, from `first` on, is at one of the places, and has just the layers
// that were under the needle for one of the pieces that hadn't been caught there yet.
pub spec fn Stitching.calls_for(self, work: Work, first: Size) -> Bool {
  every at in first..work.seams.size {
    seam = work.seams[at]
    @places.has(seam.place) and seam.finish == @finish and any piece in @through {
      not is_caught(work.seams[first..at], piece, seam.place)
        and seam.layers == work.with_first_seams(at).under_needle(piece, seam.place, @bed)
    }
  }
}

pub type Action =
  | sew(Stitching)
  | lay(Piece, on: Piece, together: Side)
  | turn(Piece)
  | tuck(Piece, into: Piece)

// The piece that's taken in hand.
pub fn Action.piece(self) -> Piece {
  match self {
    :sew(stitching) => stitching.through[0]
    :lay(piece, _, _) | :turn(piece) | :tuck(piece, _) => piece
  }
}

// The trim that this puts on, if any.
pub fn Action.trim(self) -> Piece? {
  claim every piece: Piece { (result == piece) == @adds(piece) }

  if self is :sew(stitching) { stitching.trim } else { none }
}

// Whether this brings the piece to the table, as a trim.
pub spec fn Action.adds(self, piece: Piece) -> Bool {
  self is :sew(stitching) and stitching.trim == piece
}

pub data Instruction { title: Text, action: Action }

pub type Effect = sewn(List<Seam>) | moved | turned(through: List<Edge>)

pub type Outcome = done(Work, Effect) | stuck(Snag)

pub fn Instruction.follow(self, before: Work) -> Outcome {
  claim if result is :done(after, _) {
    every piece: Piece {
      after.copies(piece) == before.copies(piece) + Int(@action.adds(piece))
    }
  }

  // Only sewing changes the seams, and it adds just those that are called for.
  claim if result is :done(after, effect) {
    if @action is :sew(stitching) {
      effect is :sewn(sewn)
        and after.seams == before.seams + sewn
        and stitching.is_all_sewn(sewn)
        and stitching.calls_for(after, before.seams.size)
    } else {
      effect is not :sewn(_) and after.seams == before.seams
    }
  }

  // A seam with no trim to put on is never stuck, and nor is a turning that can be done.
  claim if @action is :sew(stitching) and stitching.trim is none { result is :done(_, _) }
  claim if @action is :turn(piece) { (result is :done(_, _)) == before.can_turn(piece) }

  var work = copy before
  effect = act(edit work, @action) catch snag { return :stuck(snag) }
  :done(work, effect)
}

fn act(edit work: Work, action: Action) -> Effect {
  match action {
    :sew(stitching) => return :sewn(stitch(edit work, stitching))
    :turn(piece) => return :turned(through: work.turn(piece))
    :lay(upper, lower, side) => work.lay(upper, lower, side)
    :tuck(inner, outer) => work.tuck(inner, outer)
  }

  :moved
}

fn stitch(edit work: Work, stitching: Stitching) -> List<Seam> {
  claim if succeeds {
    every piece: Piece {
      work.copies(piece) == (old work).copies(piece) + Int(stitching.trim == piece)
    }
  }

  claim if stitching.trim is none { succeeds and work.piles == (old work).piles }
  claim if succeeds {
    work.seams == (old work).seams + result and stitching.is_all_sewn(result)
  }

  claim if succeeds { stitching.calls_for(work, (old work).seams.size) }

  if stitching.trim is some(trim) { work.add_trim(trim, stitching.through[0]) }
  var sewn = List<Seam>()
  spec ready = work
  for at, place in stitching.places {
    for piece in stitching.through {
      invariant work.piles == ready.piles and work.seams == ready.seams + sewn
      invariant every done in stitching.places[..at] {
        is_sewn_through(sewn, stitching.through, done)
      }

      invariant stitching.calls_for(work, ready.seams.size)

      if not sewn.any(seam => seam.place == place and seam.has(piece)) {
        sewn.push(work.sew(piece, place, stitching.finish, stitching.bed))
      }
    }
  }

  sewn
}
