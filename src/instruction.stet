// One line of a project's instructions, and what following it does to the work.
import ./pieces { Edge, Piece, Place, Side }
import ./seam { Finish, Seam }
import ./work { Bed, Snag, Work }

// The needle goes through each piece of `through`, at each of the places. A trim is first put on
// the first of those pieces.
pub data Stitching {
  through: List<Piece>,
  places: List<Place>,
  finish: Finish = :plain,
  bed: Bed = :flat,
  trim: Piece? = none,
} where not through.is_empty()

pub type Action =
  | sew(Stitching)
  | lay(Piece, on: Piece, together: Side)
  | turn(Piece)
  | tuck(Piece, into: Piece)

// The piece that's taken in hand.
pub fn Action.piece(self) -> Piece {
  match self {
    :sew(stitching) => stitching.through[0]
    :lay(piece, _, _) | :turn(piece) | :tuck(piece, _) => piece
  }
}

// Whether this brings the piece to the table, as a trim.
pub spec fn Action.adds(self, piece: Piece) -> Bool {
  self is :sew(stitching) and stitching.trim == piece
}

pub data Instruction { title: Text, action: Action }

pub type Effect = sewn(List<Seam>) | moved | turned(through: List<Edge>)

pub type Outcome = done(Work, Effect) | stuck(Snag)

pub fn Instruction.follow(self, before: Work) -> Outcome {
  claim if result is :done(after, _) {
    every piece: Piece {
      after.copies(piece) == before.copies(piece) + Int(@action.adds(piece))
    }
  }

  var work = copy before
  effect = act(edit work, @action) catch snag { return :stuck(snag) }
  :done(work, effect)
}

fn act(edit work: Work, action: Action) -> Effect {
  match action {
    :sew(stitching) => return :sewn(stitch(edit work, stitching))
    :turn(piece) => return :turned(through: work.turn(piece))
    :lay(upper, lower, side) => work.lay(upper, lower, side)
    :tuck(inner, outer) => work.tuck(inner, outer)
  }

  :moved
}

fn stitch(edit work: Work, stitching: Stitching) -> List<Seam> {
  claim if succeeds {
    every piece: Piece {
      work.copies(piece) == (old work).copies(piece) + Int(stitching.trim == piece)
    }
  }

  if stitching.trim is some(trim) { work.add_trim(trim, stitching.through[0]) }
  var sewn = List<Seam>()
  for place in stitching.places {
    for piece in stitching.through {
      is_caught = sewn.any(seam => seam.place == place and seam.has(piece))
      if not is_caught {
        sewn.push(work.sew(piece, place, stitching.finish, stitching.bed))
      }
    }
  }

  sewn
}
