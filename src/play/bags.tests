// Lined bags: drawing a lining out, the steps that get stuck, and the free arm.
import /src/catalog { satchel, shoe_bag, tote }
import /src/words
import ./player { Player }
import /test/starts { nesting }

test "a tote's lining is drawn out though the gap in its mouth is closed" {
  var player = Player.at_project(tote)
  player.follow(nesting + ["Sew mouth, leaving a gap", "Close the gap", "Turn the lining"])
  expect not player.app.game().work().pile_of(:outer_back).has(:tote_lining_back)
  player.follow(["Put lining inside outer"])
  expect player.message() == "That makes a pile of 4 layers."
}

test "a satchel that's turned at its flap draws out the lining, and not just the flap" {
  var player = Player.at_project(satchel)
  player.follow(["Lay the flap on the back"])
  player.follow(nesting + ["Turn the flap"])
  expect not player.app.game().work().pile_of(:outer_back).has(:lining_back)
  player.follow(["Put lining inside outer"])
  expect player.message() == "That makes a pile of 5 layers."
}

test "a lining is drawn out along with a flap that's been stitched to it" {
  var player = Player.at_project(satchel)
  player.follow(["Lay the flap on the back"])
  player.follow(
    nesting
      + ["Turn the flap", "Sew the flap's curve", "Put lining inside outer", "Turn the lining"]
  )
  lining = player.app.game().work().pile_of(:lining_back)
  expect lining.has(:flap) and not lining.has(:outer_back)
}

test "only a folded bag takes another, and not one that's in its pile already" {
  var player = Player.at_project(shoe_bag)
  player.follow(["Put outer inside lining"])
  expect player.message() == "Stuck. The lining isn't a folded bag with an open mouth."
  expect player.app.game().done() == 0

  player.follow(nesting + ["Put lining inside outer"])
  expect player.message() == "Stuck. The lining front and the outer front are already in one pile."
  expect player.app.game().done() == 4
}

test "an outer can't be turned once its lining is sewn on and drawn out" {
  var player = Player.at_project(shoe_bag)
  player.follow([
    "Fold the outer",
    "Fold the lining",
    "Put outer inside lining",
    "Sew round the mouth",
    "Turn the lining",
    "Turn the outer",
  ])
  expect player.message()
    == "Stuck. The outer front can't be turned while it's joined to another pile."
  expect player.app.game().done() == 5
}

test "a flap can't be laid on a side that's folded in" {
  var player = Player.at_project(satchel)
  player.follow(["Fold the outer", "Lay the flap on the back"])
  expect player.message() == "Stuck. The right side of the outer back is under the outer front."
  expect player.app.game().done() == 1
}

test "no pocket can be slipped into a tote that's sewn shut" {
  var player = Player.at_project(tote)
  player.follow([
    "Fold the outer",
    "Sew the outer's sides",
    "Stitch on the front handle",
    "Close the gap",
    "Sew a pocket on the outer",
  ])
  expect player.openings().join(" ") == "None left. It's sewn shut."
  expect player.message()
    == "Stuck. The right side of the outer front is sewn in, out of the needle's reach."
}

test "no bag goes into one whose pocket is sewn through both walls" {
  var player = Player.at_project(shoe_bag)
  player.follow([
    "Fold the lining",
    "Sew a pocket on the lining",
    "Fold the outer",
    "Put outer inside lining",
  ])
  expect player.app.game().done() == 3
  expect player.message()
    == "Stuck. The stitches at the patch hold both walls of the lining together, so nothing will go in."
}

test "a drawn-out lining whose pocket is sewn through both walls can't be rolled back in" {
  var player = Player.at_project(shoe_bag)
  player.follow(
    nesting + [
      "Sew round the mouth",
      "Turn the lining",
      "Sew a pocket on the lining",
      "Put lining inside outer",
    ]
  )
  expect player.app.game().done() == 7
  expect player.message()
    == "Stuck. The stitches at the patch hold both walls together, so it won't turn."
}

test "a pocket doesn't send the free arm into a bag that lies beside the tote, and u takes it off" {
  var player = Player.at_project(tote)
  player.follow([
    "Sew a pocket on the outer",
    "Fold the outer",
    "Fold the lining",
    "Put outer inside lining",
    "Sew the lining's sides",
    "Turn the lining",
    "Close the gap",
  ])
  expect player.message() == "The needle went through the outer front alone."
  expect player.screen().contains("1 stray · joins 3/6")
  player.select("Sew a pocket on the outer")
  player.press("u")
  expect not player.has_layer("pocket") and player.app.game().done() == 6
  expect player.screen().contains("1 stray · joins 2/6")
  expect player.counts() == "hints 0 · unpicked 1"
}

test "nor does a flap or a strap send it into a bag that lies beside the satchel" {
  (first, piece): (Text, Str) =
    each(("Lay the flap on the back", "flap"), ("Stitch strap on the back", "strap"))
  var player = Player.at_project(satchel)
  player.follow([
    first,
    "Fold the outer",
    "Fold the lining",
    "Put outer inside lining",
    "Sew lining, leaving a gap",
    "Turn the lining",
    "Sew round the mouth",
  ])
  :sewn(seams) = copy player.app.game().stages[6].effect else panic("it sews")
  expect seams.all(seam => seam.place is :top)
  expect seams.map(seam => words.pieces(seam.pieces()))
    == ["outer front", "{piece}, outer back, lining back and lining front"]
  expect player.screen().contains("2 stray")
}
