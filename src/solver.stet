// Looks for an order of the remaining instructions that wins.
import ./instruction { Instruction }
import ./pieces { Piece, Place }
import ./pile { Pile }
import ./project { Join, Project }
import ./seam { Seam }
import ./work { Work }

// All that decides whether some work can still win.
data Position { piles: List<Pile>, seams: List<Seam>, left: List<Instruction> }

// It makes no difference which of two places was sewn first, so many orders share a position.
fn Position.new(work: Work, left: [Instruction]) -> Position {
  Position { piles: work.piles, seams: work.seams.sorted_by(seam => Int(seam.place)), left }
}

// It remembers its dead ends, so each search saves the next one time.
pub type Solver { pub readonly project: Project, dead_ends: Set<Position> }

pub fn Solver.new(take project: Project) -> Solver { Solver { project, dead_ends: Set() } }

// Returns an order of `left` that takes this work to a win. It begins with the earliest of them
// that can begin one.
pub fn Solver.ending(edit self, work: Work, left: [Instruction]) -> List<Instruction>? {
  claim @project == old @project
  claim if result is some(order) {
    is_permutation(order, left) and @project.is_won_from(work, order)
  }

  if is_lost(@project, work, left) { return none }
  if left.is_empty() {
    return if @project.faults(work).is_empty() { [] } else { none }
  }

  position = Position.new(work, left)
  if @dead_ends.has(position) { return none }
  for at, instruction in left {
    :done(after, _) = instruction.follow(work) else continue
    if @ending(after, left[..at] + left[at + 1..]) is some(rest) { return [instruction] + rest }
  }

  @dead_ends.add(position)
  none
}

// Whether it's already plain that no order of `left` wins. This may miss work that's lost, which
// only costs time, but it must never give up on work that isn't.
fn is_lost(project: Project, work: Work, left: [Instruction]) -> Bool {
  work.seams.any(seam => project.is_stray(seam))
    or left.any(instruction => is_bound_to_stray(project, work, instruction))
    or project.joins.any(join => {
      not join.is_made(work) and not left.any(instruction => might_make(project, instruction, join))
    })
}

// Whether this will sew a stray seam whenever it's followed, as a pocket will once its cloth is
// folded. The flat bed takes a whole pile, and a pile only ever parts at seams along its top.
fn is_bound_to_stray(project: Project, work: Work, instruction: Instruction) -> Bool {
  :sew(stitching) = instruction.action else return false
  if stitching.bed is not :flat { return false }
  piece = stitching.through[0]
  pile = work.pile_of(piece)
  work.seams.any(seam => {
    seam.has(piece)
      and not seam.is_along_top()
      and not seam.leaves(pile)
      and stitching.places.any(place => would_stray(project, seam.pieces(), place))
  })
}

// A seam catches the piece that it's sewn through, so the pattern has to allow that one in it too.
fn might_make(project: Project, instruction: Instruction, join: Join) -> Bool {
  :sew(stitching) = instruction.action else return false
  stitching.places.has(join.place)
    and stitching.through.any(
      piece => not would_stray(project, copy join.pieces + [piece], join.place)
    )
}

// Whether a seam at this place is stray if these pieces are on the bed, whatever else is.
fn would_stray(project: Project, pieces: [Piece], place: Place) -> Bool {
  caught = pieces.filter(piece => piece.covers(place))
  caught.size > 1
    and not project.joins.any(
      join => join.place == place and caught.all(piece => join.pieces.has(piece))
    )
}
