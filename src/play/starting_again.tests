// Dealing a project afresh with d, and starting the game again from its book.
import random
import /src/catalog { apron, laundry_bag, sachet, shoe_bag }
import /src/words
import ./player { Player }
import /test/keys { click, ctrl_z, down, escape, left, right, up, wheel_up }
import /test/starts { lining_drawn_out, lining_outermost, two_bags }

const question = "Deal this project afresh? Press y if so."

test "d and y start a new attempt, which keeps the tick and the best stars" {
  var player = Player.at_project(shoe_bag)
  player.follow(two_bags + lining_drawn_out)
  player.press("dyh")
  player.follow(two_bags + lining_outermost)
  expect player.message() == "{words.praise} ★☆☆ You took a hint. The lining isn't inside."
  player.press(escape)
  expect player.listed() == "✓ Lined shoe bag 11 steps ★★☆"

  player.press("\rr d")
  expect player.screen().contains(question)
  before = copy player.app.games
  player.press("y")
  expect not player.screen().contains(question) and player.counts() == "hints 0 · unpicked 0"
  expect player.app.game().done() == 0 and not player.app.is_carrying and player.app.sheet is none
  for at, game in player.app.games {
    expect (game.order == before[at].order) == (game.project != shoe_bag)
  }

  player.follow_working_order()
  expect player.message() == "{words.praise} ★★★"
  player.press(escape)
  expect player.listed() == "✓ Lined shoe bag 11 steps ★★★"
}

test "any other key only cancels the question" {
  var player = Player.at_project(sachet)
  player.follow(["Fold, right sides in", "Sew the sides"])
  player.press("h ")
  (before, look) = (copy player.app, player.look())
  player.press("d")
  player.press(each(left, right, up, "\r", " ", escape, "\t", "a", "r", "h", "d", "?", "Y", ctrl_z))
  expect player.app == before and player.look() == look and not player.session.has_quit()
}

test "the mouse moves nothing under the question, and q quits from it" {
  var player = Player.at_project(sachet)
  player.follow(["Fold, right sides in", "Sew the sides"])
  player.press(" d")
  before = copy player.app
  player.press(wheel_up(5, 3) + click(5, 3))  // Both are on step 1.
  expect player.app == before
  player.press("q")
  expect player.session.has_quit() and player.app.games == before.games
}

test "after any play, the book brings every project back as it was, and no best goes down" {
  set_time_limit(120s)
  var rng = random.new(6), player = Player.at_project(each(sachet, apron, laundry_bag, shoe_bag))
  keys: List<Text> = [up, down, down, " ", "\r", "\r", left, right, "a", "r", "dy", "n", escape]
    + ["{up}u", "{up}{up}{up}u"]
  for _ in 0..150 {
    before = copy player.app.best
    player.press(if rng.below(8) == 0 { "h\r".repeat(6) } else { keys[rng.below(keys.size)] })
    for at, best in player.app.best { expect (best else -1) >= (before[at] else -1) }

    (app, again) = (player.app, player.restarted().app)
    expect again.games == app.games and again.best == app.best and again.current == app.current
  }
}

test "the book keeps whether a pattern was shown, but no hint, carried instruction or sheet" {
  var player = Player.at_project(sachet)
  player.follow(["Fold, right sides in", "Sew the sides"])
  player.press("h ?")
  player = player.restarted()
  expect player.listed() == "Lavender sachet 5 steps 2/5 done"
  player.press("\r")
  expect player.app.sheet is none and not player.app.is_carrying and player.app.cursor == 2
  expect player.message() == "The needle went through the front and back."
  for keys in [escape, "{down}\r"] { player.press(keys) }
  expect player.app.sheet == :pattern
}
