// Tries orders by the thousand, and looks for work that couldn't be real or shouldn't have won.
import random
import ./catalog { apron, laundry_bag, projects, sachet, shoe_bag, waistcoat }
import ./instruction { Instruction }
import ./pieces { Edge, Face, Piece, Place, Side }
import ./project { Project }
import ./words
import ./work { Work }
import /test/laws
import /test/model
import /test/search { pieces_in }
import /test/steps { after_swaps, follow_first_possible, index_of }

// A turning needs an opening that the player is shown. It's never refused for want of one if there
// is one, and both faces of the piece can be reached. No refusal contradicts the panes.
fn check_turnings(work: Work) {
  (air, openings) = (work.air(), work.openings())
  for piece in pieces_in(work).filter(piece => not piece.is_trim()) {
    has_opening = openings.any(edge => work.pile_of(piece).has(edge.piece))
    is_reached = Side.all.all(side => air.reaches(Face { piece, side }))
    var turned = copy work
    _ = turned.turn(piece) catch snag {
      if snag is :no_opening | :no_way_in(_) {
        expect not (has_opening and is_reached)
        expect snag == if openings.is_empty() { :no_opening } else { :no_way_in(piece) }
      }

      expect (piece, snag is :lies_flat(_) and is_in_tube(work, piece)) == (piece, false)
      expect openings.is_empty() or not words.explain(snag).contains("No opening is left")
      continue
    }

    expect has_opening
  }
}

fn is_in_tube(work: Work, piece: Piece) -> Bool {
  work.seams.any(seam => {
    seam.place is :sides
      and seam.has(piece)
      and seam.pieces().count(other => not other.is_trim()) > 1
  })
}

// The pane never contradicts the pattern by listing a gap that's ticked. A stray seam is let off,
// since one that shuts a whole edge but for its gap leaves a real way in, between other layers.
fn check_closed_gap(project: Project, work: Work) {
  if work.seams.any(seam => project.is_stray(seam)) { return }
  if project.joins.any(join => join.place is :gap and join.is_made(work)) {
    expect (project.title, work.openings().filter(edge => edge.place is :gap))
      == (project.title, [])
  }
}

// The pane has one line for each place that's open, and says that there's none only if so.
fn check_pane(work: Work) {
  (edges, lines) = (work.openings(), words.openings(work))
  if edges.is_empty() {
    is_flat = work.piles.all(pile => pile.layers.count(layer => not layer.piece.is_trim()) == 1)
    expect lines == [if is_flat { "It all lies flat." } else { "None left. It's sewn shut." }]
  } else {
    open = Place.all.filter(place => edges.any(edge => edge.place == place))
    expect lines.map(line => line.cut(' ').0) == open.map(place => place.name)
  }
}

fn check_step(before: Work, instruction: Instruction, after: Work) {
  var pieces = pieces_in(before)
  if instruction.action is :sew(stitching) and stitching.trim is some(trim) { pieces.push(trim) }
  expect pieces_in(after) == pieces.sorted_by(piece => Int(piece))
  expect after.seams[..before.seams.size] == before.seams

  // Whatever a turning brings out could be reached beforehand, and nothing else unseals the work.
  (was, is_now) = (before.air(), after.air())
  for pile in before.piles {
    for layer in pile.layers {
      for face in [layer.upper(), layer.lower()] {
        expect was.reaches(face) or not is_now.reaches(face)
      }
    }
  }
}

// This gives up on fewer orders than test/winning_orders.stet, which does all seven projects.
test "every winning order of the five smaller projects makes a sound thing" {
  set_time_limit(240s)
  project = each(sachet, apron, laundry_bag, waistcoat, shoe_bag)
  winners = search.winners(project, :stray_seam)
  expect winners.sum(winner => winner.orders) == search.winning_orders[index_of(project)]
  for winner in winners { expect search.complaint(winner.work) is none }
}

test "in any order, the cloth behaves as the model says" {
  set_time_limit(240s)
  project = projects[each(0..projects.size)]
  var rng = random.new(1)
  for round in 0..300 {
    var left = after_swaps(project, round % 15, edit rng), work = Work.new(project.cloths)
    while follow_first_possible(edit left, work) is some((instruction, after)) {
      check_step(work, instruction, after)
      expect (after, laws.broken_by(after)) == (after, none)
      expect (after, model.disagreement(after)) == (after, none)
      check_pane(after)
      check_turnings(after)
      check_closed_gap(project, after)
      work = after
    }
  }
}

test "an order that's reached by moving one step at a time, and still wins, makes a sound thing" {
  set_time_limit(240s)
  project = projects[each(0..projects.size)]
  var rng = random.new(2), order = copy project.working_order
  for _ in 0..2000 {
    var changed = copy order
    moved = changed.remove(rng.below(order.size))
    changed.insert(rng.below(order.size), moved)
    if project.work_after(changed) is some(work) and project.faults(work).is_empty() {
      expect search.complaint(work) is none
      check_closed_gap(project, work)
      order = changed
    }
  }
}
