// What u takes out, and when it's refused.
import /src/catalog { apron, sachet, satchel, shoe_bag, tote, waistcoat }
import /src/words
import ./player { Player, nod }
import /test/keys { down, escape, left, right, up }
import /test/starts { trapped_sachet }
import /test/steps { as_far_as }

const refusal = "Later steps depend on this, so it won't come out alone. Enter unpicks them too."

test "u opens a gap that was closed too early, and leaves the later seams in" {
  var player = Player.at_project(sachet)
  player.follow(trapped_sachet + ["Turn the sachet"])
  expect player.message().starts_with("Stuck.")
  player.select("Close the gap")
  player.press("u")
  expect player.message() == `Unpicked "Close the gap".`
  expect player.steps() == [
    "1✓ Fold, right sides in",
    "2✓ Sew the sides",
    "3✓ Sew the top, leaving a gap",
    "4▸ Close the gap",
    "5 Turn the sachet",
  ]
  expect player.selected_step() == "4▸ Close the gap"
  expect player.screen().contains("joins 2/3") and player.counts() == "hints 0 · unpicked 1"
  expect player.openings() == ["gap"]
  player.follow(["Turn the sachet", "Close the gap"])
  expect player.message() == "{words.praise} ★★☆ You unpicked a seam."
}

test "u takes a pocket off and puts its instruction down, and a second u changes nothing" {
  var player = Player.at_project(apron)
  player.follow(["Sew on the pocket", "Stitch on the neck strap", "Stitch on the ties"])
  player.select("Sew on the pocket")
  expect player.has_layer("pocket")
  player.press(" u")
  expect not player.has_layer("pocket") and player.has_layer("strap") and player.has_layer("ties")
  expect player.screen().contains("joins 0/5") and player.counts() == "hints 0 · unpicked 1"
  expect player.selected_step() == "3▸ Sew on the pocket" and not player.app.is_carrying

  before = copy player.app
  player.press("u")
  expect player.app == before
}

test "u takes off a pocket that went through the lining, after the apron is sewn up" {
  var player = Player.at_project(apron)
  player.follow([
    "Stitch on the neck strap",
    "Stitch on the ties",
    "Lay lining on the apron",
    "Sew on the pocket",
    "Sew the top and sides",
    "Sew base, leaving a gap",
  ])
  expect player.screen().contains("1 stray · joins 4/5")
  player.select("Sew on the pocket")
  player.press("u")
  expect player.app.game().done() == 5 and not player.has_layer("pocket")
  expect not player.screen().contains("stray") and player.screen().contains("joins 3/5")
  expect player.counts() == "hints 0 · unpicked 1" and player.openings() == ["gap"]
}

test "u counts one for an instruction that made two seams, and the book keeps what's left" {
  var player = Player.at_project(apron)
  player.follow(as_far_as(apron, "Sew base, leaving a gap"))
  player.select("Sew the top and sides")
  player.press("u")
  expect player.steps()[4..6] == ["5✓ Sew base, leaving a gap", "6▸ Sew the top and sides"]
  expect player.screen().contains("joins 2/5") and player.counts() == "hints 0 · unpicked 1"
  expect player.openings() == ["top", "sides", "gap"]

  var again = player.restarted()
  expect again.listed() == "Lined apron 8 steps 5/8 done"
  again.press("\r")
  expect again.app.game() == player.app.game()
  expect again.screen().lines()[..21] == player.screen().lines()[..21]
}

test "u counts after a win, and the best stars stay" {
  var player = Player.at_project(sachet)
  player.follow_working_order()
  player.select("Close the gap")
  player.press("u")
  expect player.app.game().done() == 4 and player.openings() == ["gap"]
  expect player.screen().contains("raw edges showing")
  player.press(right)
  expect player.message() == "{words.praise} ★★☆ You unpicked a seam."
  player.press(escape)
  expect player.listed() == "✓ Lavender sachet 5 steps ★★★"
}

test "u does nothing at all to a fold, a turning or a step that isn't done, even one that's carried" {
  var player = Player.at_project(sachet)
  player.follow(as_far_as(sachet, "Turn the sachet"))
  player.select(each("Fold, right sides in", "Turn the sachet", "Close the gap"))
  player.press(each("", " "))
  before = copy player.app
  player.press("u")
  expect player.app == before
}

test "a hint stays after u on a fold or a step that isn't done, and goes after u on a seam" {
  var player = Player.at_project(sachet)
  player.follow(trapped_sachet)
  player.press("h")
  hint = player.message()
  for step in ["Fold, right sides in", "Turn the sachet"] {
    player.select(step)
    player.press("u")
    expect player.message() == hint and player.app.game().done() == 4
    expect player.counts() == "hints 1 · unpicked 0"
  }

  player.select("Close the gap")
  player.press("uh")
  expect player.counts() == "hints 2 · unpicked 1" and player.message() == nod("Turn the sachet")
}

test "what u unpicked is named for as long as a hint would show" {
  var player = Player.at_project(sachet)
  player.follow(trapped_sachet)
  player.select("Close the gap")
  player.press("u")
  (keys, is_gone) = each(
    (up, false),
    (" ", false),
    ("p\r", false),
    (" {down}", true),
    ("\r", true),
    (left, true),
    ("r", true),
    (escape, true),
  )
  player.press_and_return(keys)
  expect player.message().starts_with("Unpicked") == not is_gone
}

test "u won't take out the seam that let a waistcoat turn, and leaves the hint showing" {
  var player = Player.at_project(waistcoat)
  player.follow(["Lay the fronts on the back", "Sew the sides", "Turn the back"])
  player.press("h")
  player.select("Sew the sides")
  (before, hint) = (copy player.app.game(), player.message())
  player.press("u")
  expect player.screen().contains(refusal) and player.message() == hint
  expect player.app.game() == before and player.selected_step() == "2✓ Sew the sides"
  player.press("\r")
  expect player.app.game().done() == 1 and player.counts() == "hints 1 · unpicked 1"
}

test "u won't take out the seam that a lining rolled in by, and leaves the verdict showing" {
  (project, mouth) = each(
    (shoe_bag, "Sew round the mouth"),
    (tote, "Sew mouth, leaving a gap"),
    (satchel, "Sew round the mouth"),
  )
  var player = Player.at_project(project)
  player.follow_working_order()
  player.select(mouth)
  before = copy player.app.game()
  player.press("u")
  expect player.app.selected().title.contains("mouth") and player.screen().contains(refusal)
  expect player.app.game() == before and player.message() == "{words.praise} ★★★"
}

test "the refusal goes once the player moves on" {
  var player = Player.at_project(waistcoat)
  player.follow(["Lay the fronts on the back", "Sew the sides", "Turn the back"])
  player.select("Sew the sides")
  player.press("u")
  (keys, is_gone) = each(
    ("u", false),
    (" ", false),
    ("p\r", false),
    ("{up}{down}", true),
    ("h", true),
    ("\r", true),
    (left, true),
    (right, true),
    ("dy", true),
    (escape, true),
  )
  player.press_and_return(keys)
  expect player.screen().contains(refusal) == not is_gone
  expect player.screen().contains(words.describe(player.app.selected().action)) == is_gone
}
