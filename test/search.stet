// Tries every order of a project's instructions, for the tests and the scripts to share.
import parallel
import /src/pieces { Face, Piece }
import /src/pile { Pile }
import /src/project { Project }
import /src/seam { Seam }
import /src/work { Work }

// A turning needs an opening, so a change to what counts as one could change which orders win.
pub const winning_orders: List<Int> = [2, 84, 56, 12, 65, 504, 16_200]

// `orders` is how many orders of the `used` instructions lead to this work.
pub data Reached { work: Work, used: List<Int>, orders: Int }

// Where the search gives up on an order. No seam is ever taken out, so one that's stray has lost.
// So has an order that lacks a join, and has no instruction left that sews at that place.
pub type Cutoff = nowhere | stray_seam | stray_seam_or_lost_join

// Returns every way that the work can end and win.
pub fn winners(project: Project, cutoff: Cutoff) -> List<Reached> {
  var level = start(project)
  for _ in project.working_order { level = next_level(project, level, cutoff) }
  level.filter(ending => project.faults(ending.work).is_empty())
}

pub fn start(project: Project) -> List<Reached> {
  [Reached { work: Work.new(project.cloths), used: [], orders: 1 }]
}

// Orders that lead to the same work are merged as they go, which is what makes this quick enough.
pub fn next_level(project: Project, level: [Reached], cutoff: Cutoff) -> List<Reached> {
  var merged = Map<(List<Int>, List<Pile>, List<Seam>), Reached>()
  for batch in level.chunks(10_000) {
    for steps in parallel.map(batch, reached => steps_from(project, reached, cutoff)) {
      for next in steps {
        key = (next.used, next.work.piles, next.work.seams.sorted_by(seam => Int(seam.place)))
        merged.get_or_insert_by(key, () => Reached { ..next, orders: 0 }).orders += next.orders
      }
    }
  }

  merged.values()
}

fn steps_from(project: Project, reached: Reached, cutoff: Cutoff) -> List<Reached> {
  var steps = List<Reached>()
  for at, instruction in project.working_order {
    if reached.used.has(at) { continue }
    :done(work, _) = instruction.follow(reached.work) else continue
    next = Reached { work, used: (reached.used + [at]).sorted(), orders: reached.orders }
    if not is_cut_off(project, next, cutoff) { steps.push(next) }
  }

  steps
}

fn is_cut_off(project: Project, reached: Reached, cutoff: Cutoff) -> Bool {
  has_stray = reached.work.seams.any(seam => project.is_stray(seam))
  match cutoff {
    :nowhere => false
    :stray_seam => has_stray
    :stray_seam_or_lost_join => has_stray or has_lost_join(project, reached)
  }
}

fn has_lost_join(project: Project, reached: Reached) -> Bool {
  var wanted = project.joins.filter(join => not join.is_made(reached.work))
  for at, instruction in project.working_order {
    if not reached.used.has(at) and instruction.action is :sew(stitching) {
      wanted.retain(join => not stitching.places.has(join.place))
    }
  }

  not wanted.is_empty()
}

pub fn pieces_in(work: Work) -> List<Piece> {
  work.piles.flat_map(pile => pile.layers.map(layer => layer.piece)).sorted_by(piece => Int(piece))
}

// Why a customer would send the work back, whatever the pattern says.
pub fn complaint(work: Work) -> Text? {
  for pile in work.piles {
    if pile.layers[0].up is :wrong or pile.layers[pile.layers.size - 1].up is :right {
      return "it's inside out"
    }

    if work.piles.size > 1 and not work.seams.any(seam => seam.leaves(pile)) {
      return "it's in separate parts"
    }
  }

  (air, pieces) = (work.air(), pieces_in(work))
  if pieces.any(piece => piece.part is :lining)
      and pieces.any(piece => not piece.is_trim() and air.reaches(Face { piece, side: :wrong })) {
    return "the lining doesn't cover a wrong side"
  }

  for seam in work.seams {
    if seam.place is :patch and seam.layers.size != 2 { return "a pocket can't be used" }
    if seam.place is :top and seam.has(:outer_back) and seam.has(:outer_front) {
      return "its mouth is sewn shut"
    }
  }

  none
}
