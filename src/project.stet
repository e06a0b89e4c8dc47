// A thing to make, and how the work is judged against its pattern.
import ./instruction { Instruction }
import ./pieces { Edge, Piece, Place }
import ./pile { Pile }
import ./seam { Seam }
import ./work { Cloth, Work }

// The pattern wants one seam at this place that goes through all of these pieces.
pub data Join { place: Place, pieces: List<Piece> }

pub data Project {
  title: Text,
  brief: Text,
  cloths: List<Cloth>,
  joins: List<Join>,
  // Such a bag can win any way out, but is ready to use only with its lining inside.
  needs_lining_inside: Bool = false,
  // Other orders may win too. Judging never looks at this one.
  working_order: List<Instruction>,
}

// How many times the piece is cut out, or is added as a trim by one of the instructions.
pub spec fn Project.copies_after(self, order: [Instruction], piece: Piece) -> Int {
  @cloths.sum(cloth => cloth.copies(piece)) + order.count(step => step.action.adds(piece))
}

pub spec fn Project.is_named_by(self, order: [Instruction], positions: [Size]) -> Bool {
  positions.size == order.size and every at, position in positions {
    position < @working_order.size and @working_order[position] == order[at]
  }
}

// Where each instruction is in the working order. Of two that are alike, this gives the first.
pub fn Project.positions_of(self, order: [Instruction]) -> List<Size> {
  claim @is_named_by(order, result)

  order.map(instruction => @working_order.find(instruction) else panic("it's this project's"))
}

// The instructions at these positions. Returns none if any would be lost or doubled.
pub fn Project.order_at(self, positions: [Size]) -> List<Instruction>? {
  claim if result is some(order) { is_permutation(order, @working_order) }
  claim every order: [Instruction] {
    if is_permutation(order, @working_order) and @is_named_by(order, positions) { result == order }
  }

  if positions.any(at => at >= @working_order.size) { return none }
  order = positions.map(at => @working_order[at])
  prove every named: [Instruction] {
    if @is_named_by(named, positions) { named == order }
  }

  is_whole = (order + @working_order).all(wanted => {
    order.count(other => other == wanted) == @working_order.count(other => other == wanted)
  })

  if is_whole { order } else { none }
}

pub data Faults { missing: List<Join>, stray: List<Seam>, raw_edges: List<Edge> }

pub fn Faults.is_empty(self) -> Bool {
  @missing.is_empty() and @stray.is_empty() and @raw_edges.is_empty()
}

pub fn Join.is_made(self, work: Work) -> Bool {
  work.seams.any(seam => seam.place == @place and @pieces.all(piece => seam.has(piece)))
}

// Whether the seam holds pieces together where the pattern doesn't. Stitches in a single layer do
// no harm, and nor does making part of a join early.
pub fn Project.is_stray(self, seam: Seam) -> Bool {
  seam.finish is not :crease and seam.layers.size > 1 and not @joins.any(join => {
    join.place == seam.place and seam.layers.all(layer => join.pieces.has(layer.piece))
  })
}

pub fn Project.faults(self, work: Work) -> Faults {
  claim result.is_empty() == @accepts(work)
  claim result.missing.is_empty() == @has_every_join(work)
  claim result.stray.is_empty() == @has_no_other_join(work)

  Faults {
    missing: @joins.filter(join => not join.is_made(work)),
    stray: work.seams.filter(seam => @is_stray(seam)),
    raw_edges: work.air().raw_edges,
  }
}

// The work has just the required joins, and every raw edge is hidden.
pub spec fn Project.accepts(self, work: Work) -> Bool {
  @has_every_join(work) and @has_no_other_join(work) and work.air().raw_edges.is_empty()
}

spec fn Project.has_every_join(self, work: Work) -> Bool {
  every join in @joins {
    any seam in work.seams {
      seam.place == join.place and every piece in join.pieces {
        any layer in seam.layers { layer.piece == piece }
      }
    }
  }
}

spec fn Project.has_no_other_join(self, work: Work) -> Bool {
  every seam in work.seams {
    seam.finish is :crease or seam.layers.size <= 1 or any join in @joins {
      join.place == seam.place and every layer in seam.layers { join.pieces.has(layer.piece) }
    }
  }
}

pub fn Project.is_ready(self, work: Work) -> Bool {
  not @needs_lining_inside or is_lining_inside(work.pile_of(:outer_front))
}

// Whether both walls of the lining lie between those of the outer.
fn is_lining_inside(pile: Pile) -> Bool {
  parts = pile.layers.map(layer => layer.piece.part).filter(part => part is :outer | :lining)
  parts == [:outer, :lining, :lining, :outer]
}

// Returns none if one of the instructions can't be followed.
pub fn Project.work_after(self, order: [Instruction]) -> Work? {
  var work = Work.new(@cloths)
  for instruction in order {
    :done(next, _) = instruction.follow(work) else return none
    work = next
  }

  work
}

pub fn Project.is_won_by(self, order: [Instruction]) -> Bool {
  claim result == (@work_after(order) is some(work) and @accepts(work))

  @work_after(order) is some(work) and @faults(work).is_empty()
}

// Whether each of these can be followed in turn from this work, and the pattern accepts the result.
pub spec fn Project.is_won_from(self, work: Work, ending: [Instruction]) -> Bool {
  next = ending.first() else return @accepts(work)
  next.follow(work) is :done(after, _) and @is_won_from(after, ending[1..])
}
