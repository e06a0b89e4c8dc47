// The pattern and the help.
import /src/catalog { laundry_bag, projects, sachet }
import /src/words
import ./player { Player }
import /test/keys { down, escape, right }
import /test/steps { index_of }

test "a project's pattern is shown in full when it's first opened" {
  project = projects[each(0..projects.size)]
  var player = Player.new()
  player.press("{down.repeat(index_of(project))}\r")
  screen = player.screen()
  for join in project.joins { expect screen.contains(words.pieces(join.pieces)) }
  expect screen.contains("Press Enter")

  for key in ["\r", escape, "\r"] { player.press(key) }
  expect player.app.is_at_table and player.app.sheet is none
}

test "the pattern ticks the joins that are made, and shows a stray one" {
  var player = Player.at_project(laundry_bag)
  player.follow(["Fold, wrong sides in", "Sew the sides", "Sew on the pocket"])
  player.press("p")
  expect player.screen().contains("✓ sides  front and back")
  expect player.screen().contains("╳ patch  pocket, front and back")
}

test "the help fits the screen, and keeps keys from the work" {
  var player = Player.at_project(sachet)
  before = copy player.app.game()
  player.press("?{right}a")
  expect player.screen().contains("Press Enter") and player.app.game() == before
  player.press("q")
  expect player.session.has_quit()
}

test "the help explains d and the stars, and shows its last line" {
  var player = Player.at_project(sachet)
  player.press("?")
  for text in ["How to play", "afresh", "a star each", "lining inside.", "Press Enter"] {
    expect player.screen().contains(text)
  }

  expect not player.screen().contains("…")
}

test "the help explains u, and has room for every rule, key and mark at 80 by 24" {
  var player = Player.at_project(sachet)
  player.press("?")
  said = player.all_words()
  for text in [
    "A seam joins every layer under the needle.",
    "spares the far wall of an open bag.",
    "side that was outermost when it was sewn.",
    "leads to a raw edge.",
    "ready only with its lining inside.",
    "↑ ↓ select an instruction",
    "Space pick it up to move it, or put it down",
    "Enter do it next, or unpick it if it's done",
    "u unpick just that seam, and leave the other steps done",
    "→ ← do the next step, or unpick the last",
    "a r do all the rest, or rewind to the start",
    "h p ask the master for a hint, or see the pattern",
    "d deal this project afresh, with both counts at zero",
    "Esc q go back to the projects, or quit",
    "▲▼ the way a right side faces ┳┻ a seam ╮╯ a fold ╳ a stray seam",
    "≈ a raw edge that shows █ right side ░ wrong side",
    "Press Enter to go to the table.",
  ] {
    expect said.contains(text)
  }
}
