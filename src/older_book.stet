// The one exception that's made for a book from an earlier version. None of this is a rule of
// sewing.
//
// Those versions could send the free arm into a bag that lay beside the named one. A book keeps
// only the order, so that seam is sewn again by today's rule, and a later step may then be stuck.
import ./book { Page }
import ./game { Game, Stage }
import ./instruction { Instruction }
import ./pieces { Piece }
import ./project { Project }
import ./work { Work }

// For a page whose steps can't all be followed. Returns its game, stopped at the step that's stuck,
// or none if the free arm can't be to blame.
pub fn resume_until_stuck(project: Project, order: [Instruction], page: Page) -> Game? {
  proved require is_permutation(order, project.working_order)

  if page.done > order.size { return none }
  var game = try Game.resume(project, order, 0, page.hints, page.unpicked)
  while game.done() < page.done and game.step() is none {}
  if game.stages.any(stage => used_arm_beside_bag(stage)) { game } else { none }
}

fn used_arm_beside_bag(stage: Stage) -> Bool {
  stage.instruction.action is :sew(stitching)
    and stitching.bed is :arm
    and has_bag_beside(stage.before, stitching.through[0])
}

// Whether the piece's bag shares its pile with one that's neither inside it nor round it.
fn has_bag_beside(work: Work, piece: Piece) -> Bool {
  pile = work.pile_of(piece)
  own = (work.fold_of(piece) else return false).span_in(pile)
  work.folds_in(pile).any(fold => {
    other = fold.span_in(pile)
    other.lower < own.upper or own.lower < other.upper
  })
}
