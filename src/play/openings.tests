// What the Openings pane lists, and what a turning says about it.
import /src/catalog { sachet, satchel, shoe_bag, tote, waistcoat }
import /src/words
import ./player { Player }
import /test/keys { left }
import /test/starts { tote_lining_outermost }
import /test/steps { as_far_as }

// These leave the waistcoat inside out, with only its hem to sew.
const waistcoat_start = as_far_as(waistcoat, "Sew the sides")

fn unhemmed_waistcoat() -> Player {
  var player = Player.at_project(waistcoat)
  player.follow(waistcoat_start)
  player
}

test "the panes follow the openings, and which side faces out" {
  var player = Player.at_project(sachet)
  expect player.screen().contains("It all lies") and player.screen().contains("out: one of each")
  player.follow(as_far_as(sachet, "Sew the top, leaving a gap"))
  expect player.screen().contains("│gap   ") and player.screen().contains("out: wrong side")
  expect player.screen().contains("╌╌╌╌≈≈≈╌╌╌╌")
  player.follow(["Turn the sachet"])
  expect player.screen().contains("out: right side") and player.screen().contains("████≈≈≈████")
  player.follow(["Close the gap"])
  expect player.screen().contains("None left") and player.screen().contains("████╌╌╌████")
}

test "a finished satchel's only opening is its mouth" {
  var player = Player.at_project(satchel)
  player.follow_working_order()
  expect words.openings(player.app.game().work()) == ["top (lining)"]
}

test "a satchel whose flap lies in its sewn mouth isn't sewn shut, and turns through it" {
  var player = Player.at_project(satchel)
  player.follow([
    "Sew a pocket on the lining",
    "Lay lining on the flap",
    "Sew the flap's curve",
    "Turn the flap",
    "Lay the flap on the back",
    "Fold the outer",
    "Fold the lining",
    "Turn the lining",
    "Close the gap",
    "Sew the outer's sides",
    "Sew lining, leaving a gap",
    "Put outer inside lining",
    "Sew round the mouth",
  ])
  expect player.openings() == ["top"]
  player.follow(["Turn the outer"])
  expect player.message() == "Turned through the opening at the top."
}

test "a sewn mouth is listed though only the outermost bag has its sides sewn" {
  var player = Player.at_project(shoe_bag)
  player.follow([
    "Fold the lining",
    "Sew lining, leaving a gap",
    "Fold the outer",
    "Put outer inside lining",
    "Sew round the mouth",
  ])
  expect player.openings() == ["top (outer)", "sides (outer)", "gap (lining)"]
}

test "a shoe bag's loose gap is listed while the lining is inside" {
  var player = Player.at_project(shoe_bag)
  player.follow(as_far_as(shoe_bag, "Turn the lining"))
  player.follow(["Put lining inside outer"])
  expect player.openings() == ["top (lining)", "gap (lining)"]
}

test "a bag whose gap is closed too early is told why its open mouth won't do" {
  (project, steps) = each(
    (
      shoe_bag,
      as_far_as(shoe_bag, "Sew lining, leaving a gap")
        + ["Close the gap", "Put outer inside lining", "Sew round the mouth", "Turn the lining"],
    ),
    (tote, as_far_as(tote, "Sew mouth, leaving a gap") + ["Close the gap", "Turn the lining"]),
  )
  var player = Player.at_project(project)
  player.follow(steps)
  expect player.app.game().done() == steps.size - 1
  expect player.openings() == ["top (outer)"]
  expect player.message()
    == "Stuck. No opening leads to the hidden side of the lining front. You've sewn yourself into a corner!"
}

test "a closed gap is just part of the tote's mouth, even with the handles inside" {
  var player = Player.at_project(tote)
  player.follow(tote_lining_outermost)
  expect player.app.game().is_won()
  expect player.openings() == ["top (outer)"]
}

test "a closed gap is just part of the waistcoat's hem, until it's unpicked" {
  var player = unhemmed_waistcoat()
  player.follow(["Sew the hem, leaving a gap", "Turn the back"])
  expect player.openings() == ["base (lining)", "gap", "curve (lining)"]
  player.follow(["Close the gap"])
  expect player.app.game().is_won()
  expect player.openings() == ["base (lining)", "curve (lining)"]
  player.press(left)
  expect player.openings() == ["base (lining)", "gap", "curve (lining)"]
}

test "the waistcoat's sewn curves aren't an opening while they're buried in it" {
  var player = unhemmed_waistcoat()
  expect player.openings() == ["base", "gap"]
  player.follow(["Sew the hem, leaving a gap"])
  expect player.openings() == ["gap"]
}

test "curves that are sewn down to the back are still buried by it" {
  var player = Player.at_project(waistcoat)
  player.follow([
    "Sew on the pockets",
    "Lay lining on the fronts",
    "Turn the fronts",
    "Lay the fronts on the back",
    "Sew the fronts' curves",
    "Lay the linings together",
    "Sew the shoulders",
    "Sew the sides",
  ])
  expect player.openings() == ["base", "gap"]
}

test "loose curves are listed, though they're buried" {
  var player = Player.at_project(waistcoat)
  player.follow(waistcoat_start.filter(step => step != "Sew the fronts' curves"))
  player.follow(["Sew the hem, leaving a gap"])
  expect player.openings() == ["gap", "curve"]
}

test "a waistcoat that's sewn up with no back lining can be turned" {
  var player = Player.at_project(waistcoat)
  player.follow(waistcoat_start.filter(step => step != "Lay the linings together"))
  player.follow(["Turn the back"])
  expect player.message() == "Turned through the opening at the base and gap."
  expect player.app.game().pile_in_hand().layers[0].upper().piece == :coat_back
}

test "a waistcoat that's sewn shut has no opening left" {
  var player = unhemmed_waistcoat()
  player.follow(["Sew the hem, leaving a gap", "Close the gap", "Turn the back"])
  expect player.openings().join(" ") == "None left. It's sewn shut."
  expect player.message()
    == "Stuck. No opening is left to turn it through. You've sewn yourself into a corner!"
}
