// The counts, the stars that a win earns, and how the list shows them.
import /src/catalog { apron, projects, sachet, satchel, shoe_bag, tote }
import /src/words
import ./player { Player }
import /test/keys { down, escape, left, right, up }
import /test/starts {
  lining_drawn_out, lining_outermost, sachet_turned_early, tote_lining_outermost, two_bags,
}
import /test/steps { as_far_as }

test "each instruction that sews counts once when it's unpicked, by whatever key" {
  var player = Player.at_project(apron)
  player.follow(as_far_as(apron, "Turn the apron"))
  for (keys, unpicked) in [
    (left, 0),
    ("{up.repeat(4)}\r", 3),
    ("{up} {up}", 5),
    (" {right}{right}r", 7),
  ] {
    player.press(keys)
    expect player.counts() == "hints 0 · unpicked {unpicked}"
  }

  // Another project has counts of its own.
  for keys in [escape, "{down}\r\r"] { player.press(keys) }
  expect player.counts() == "hints 0 · unpicked 0"
}

test "a working order earns three stars, until its last seam is unpicked and sewn again" {
  project = projects[each(0..projects.size)]
  var player = Player.at_project(project)
  player.follow_working_order()
  expect player.message() == "{words.praise} ★★★"

  // The shoe bag and the satchel end with a fold, which is free.
  player.press("{left}{right}")
  stars = if [shoe_bag, satchel].has(project) { "★★★" } else { "★★☆ You unpicked a seam." }
  expect player.message() == "{words.praise} {stars}"
}

test "a shoe bag loses a star if its lining isn't inside, and all three reasons fit the screen" {
  var player = Player.at_project(shoe_bag)
  player.follow(two_bags + each(lining_drawn_out, lining_outermost))
  expect player.message() == "{words.praise} ★★☆ The lining isn't inside."
  player.press("rha")
  expect player.message()
    == "{words.praise} ☆☆☆ You took a hint. You unpicked a seam. The lining isn't inside."
}

test "a tote is ready with its lining outermost" {
  var player = Player.at_project(tote)
  player.follow(tote_lining_outermost)
  expect player.app.game().pile_in_hand().layers[0].piece.part is :lining
  expect player.message() == "{words.praise} ★★★"
}

test "the workshop lists every project" {
  var player = Player.new()
  for project in projects { expect player.screen().contains(project.title) }
}

test "the workshop ticks only a project that's been won, and keeps the tick once it's unpicked" {
  var player = Player.at_project(sachet)
  player.follow(sachet_turned_early)
  expect player.message().starts_with("It won't pass.")
  player.press(escape)
  expect not player.screen().contains("✓")

  player.press("\rr")
  player.follow_working_order()
  expect player.message()
    == "Well sewn! Every join is made, and no raw edge shows. ★★☆ You unpicked a seam."
  player.press("r")
  expect not player.screen().contains("Well sewn!")
  player.press(escape)
  expect player.screen().count("✓") == 1 and player.screen().contains("✓ Lavender sachet")
}

test "a win with no stars still gets its tick" {
  var player = Player.at_project(shoe_bag)
  player.follow(["Sew a pocket on the lining"])
  player.press("rh")
  player.follow(two_bags + lining_drawn_out)
  player.press(escape)
  expect player.listed() == "✓ Lined shoe bag 11 steps ☆☆☆"
}

test "the list shows each project's best stars and their total, and a worse win changes neither" {
  var player = Player.new()
  expect player.screen().contains("Stars: 0 of 21") and not player.screen().contains("☆")
  player.press("\r\r")
  player.follow_working_order()
  for keys in ["{left}{right}", escape] { player.press(keys) }
  expect player.listed() == "✓ Lavender sachet 5 steps ★★★"

  for keys in ["\rn\r", "h\r".repeat(8), escape] { player.press(keys) }
  expect player.listed() == "✓ Lined apron 8 steps ★★☆"
  expect player.screen().contains("Stars: 5 of 21") and not player.screen().contains("…")
}

test "the list shows the steps done in a project that isn't won as it stands" {
  var player = Player.at_project(sachet)
  player.follow(sachet_turned_early)
  player.press(escape)
  expect player.listed() == "Lavender sachet 5 steps 5/5 done"

  player.press("\rr")
  player.follow_working_order()
  for keys in [left, escape] { player.press(keys) }
  expect player.listed() == "✓ Lavender sachet 5 steps ★★☆ 4/5 done"
  for keys in ["\rr", escape] { player.press(keys) }
  expect player.listed() == "✓ Lavender sachet 5 steps ★★☆"
}
