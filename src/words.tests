import ./catalog { projects }
import /test/steps { dealt, do_next }

// What's said after following the instructions at these positions of a project's working order.
fn said_after(project: Int, positions: [Int]) -> Remark {
  var game = dealt(projects[project])
  for at in positions {
    if do_next(edit game, projects[project].working_order[at]) is some(snag) {
      return Remark { text: explain(snag), tone: :bad }
    }
  }

  progress(game)
}

expect pieces([:flap]) == "flap"
expect places([:gap, :top, :sides, :top]) == "top, sides and gap"

test "a seam is reported by the layers that it caught" {
  expect said_after(0, [1]).text == "The needle went through the front alone."
  expect said_after(0, [0, 1]).text == "The needle went through the front and back."
  expect said_after(4, [0, 1, 2, 3, 4, 5, 6, 7]).text
    == "The needle went through the lining front and outer front, then the outer back and lining back."
}

test "a turning is reported by its opening" {
  expect said_after(0, [0, 1, 2, 3]).text == "Turned through the opening at the gap."
  expect said_after(0, [0, 1, 2, 4, 3]).text.starts_with("No opening is left")
}

test "the waistcoat's fronts are spoken of as two" {
  expect said_after(3, [3]).text == "The fronts are lying flat, so there's nothing to turn."
}

test "a snag's verb agrees with whichever piece it's about" (snag: Snag) {
  for piece in Piece.all {
    wrong_verb = if piece is :coat_fronts | :coat_pockets | :ties { "is" } else { "are" }
    expect not explain(snag).starts_with("The {piece.title} {wrong_verb} ")
  }
}

test "a late pocket is reported at once" {
  expect said_after(2, [1, 0]) == Remark {
    text: "Oh no! The patch seam joined the pocket, front and back. Press ← to unpick.",
    tone: :bad,
  }
}

test "the verdict says what's wrong" {
  expect said_after(0, [0, 1, 2, 3, 4]).tone is :good
  expect said_after(0, [0, 1, 3, 2, 4]).text
    == "It won't pass. Raw edges show at the top. Press ← to unpick."
  expect said_after(0, [1, 0, 2, 3, 4]).text.contains("A join is missing at the sides.")
}

test "every instruction's description fits on one line" {
  for project in projects {
    for instruction in project.working_order {
      expect describe(instruction.action).char_count() <= 78
    }
  }
}
