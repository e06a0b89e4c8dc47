import ./catalog { laundry_bag, projects, sachet, shoe_bag, waistcoat }
import /test/starts { sachet_folded_late, sachet_turned_early }
import /test/steps { as_far_as, dealt, do_next, named, put_last, working_titles }

// What's said after following these steps, or of the first that's stuck.
fn said_after(project: Project, titles: [Text]) -> Remark {
  var game = dealt(project)
  for instruction in named(project, titles) {
    if do_next(edit game, instruction) is some(snag) {
      return Remark { text: explain(snag), tone: :bad }
    }
  }

  progress(game)
}

expect pieces([:flap]) == "flap"
expect places([:gap, :top, :sides, :top]) == "top, sides and gap"

test "a seam is reported by the layers that it caught" {
  expect said_after(sachet, ["Sew the sides"]).text == "The needle went through the front alone."
  expect said_after(sachet, ["Fold, right sides in", "Sew the sides"]).text
    == "The needle went through the front and back."
  expect said_after(shoe_bag, as_far_as(shoe_bag, "Sew round the mouth")).text
    == "The needle went through the lining front and outer front, then the outer back and lining back."
}

test "a turning is reported by its opening" {
  expect said_after(sachet, as_far_as(sachet, "Turn the sachet")).text
    == "Turned through the opening at the gap."
  expect said_after(sachet, put_last(sachet, "Turn the sachet")).text
    .starts_with("No opening is left")
}

test "the waistcoat's fronts are spoken of as two" {
  expect said_after(waistcoat, ["Turn the fronts"]).text
    == "The fronts are lying flat, so there's nothing to turn."
}

test "a snag's verb agrees with whichever piece it's about" (snag: Snag) {
  for piece in Piece.all {
    wrong_verb = if piece is :coat_fronts | :coat_pockets | :ties { "is" } else { "are" }
    expect not explain(snag).starts_with("The {piece.title} {wrong_verb} ")
  }
}

test "a late pocket is reported at once" {
  expect said_after(laundry_bag, ["Fold, wrong sides in", "Sew on the pocket"]) == Remark {
    text: "Oh no! The patch seam joined the pocket, front and back. Press ← to unpick.",
    tone: :bad,
  }
}

test "the verdict says what's wrong" {
  expect said_after(sachet, working_titles(sachet)).tone is :good
  expect said_after(sachet, sachet_turned_early).text
    == "It won't pass. Raw edges show at the top. Press ← to unpick."
  expect said_after(sachet, sachet_folded_late).text.contains("A join is missing at the sides.")
}

test "every instruction's description fits on one line" {
  for project in projects {
    for instruction in project.working_order {
      expect describe(instruction.action).char_count() <= 78
    }
  }
}
