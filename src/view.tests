import random
import ./catalog { apron, laundry_bag, projects, sachet, satchel, shoe_bag, tote }
import ./play/player { Player }
import /test/keys { click, ctrl_z, down, escape, left, right, up, wheel_up }
import /test/starts { nesting, sachet_turned_early, tote_lining_outermost }
import /test/steps { as_far_as, index_of }

test "the workshop lists every project" {
  var player = Player.new()
  for project in projects { expect player.screen().contains(project.title) }
}

test "every project can be won from the keyboard, with nothing cut off on the way" {
  project = projects[each(0..projects.size)]
  var player = Player.at_project(project)
  for step in project.working_order {
    expect not player.screen().contains("…")
    expect player.screen().contains("patch") == (project != sachet)
    player.follow([step.title])
  }

  expect player.screen().contains("Well sewn!") and player.screen().contains("raw edges hidden")
  player.press(escape)
  expect player.screen().contains("✓ {project.title}")
}

test "the workshop ticks only a project that's been won, and keeps the tick once it's unpicked" {
  var player = Player.at_project(sachet)
  player.follow(sachet_turned_early)
  expect player.message().starts_with("It won't pass.")
  player.press(escape)
  expect not player.screen().contains("✓")

  player.press("\rr")
  player.follow_working_order()
  expect player.message()
    == "Well sewn! Every join is made, and no raw edge shows. ★★☆ You unpicked a seam."
  player.press("r")
  expect not player.screen().contains("Well sewn!")
  player.press(escape)
  expect player.screen().count("✓") == 1 and player.screen().contains("✓ Lavender sachet")
}

test "Space picks an instruction up, and the arrows carry it" {
  var player = Player.at_project(sachet)
  before = copy player.app.game().order
  player.press(" {down}{down} {down}")
  expect player.app.game().order == [before[1], before[2], before[0], before[3], before[4]]
  expect player.app.cursor == 3
}

test "carrying an instruction into what's done unpicks that far" {
  var player = Player.at_project(sachet)
  player.follow(as_far_as(sachet, "Sew the top, leaving a gap"))
  player.press(" {up}{up}")
  expect player.app.game().done() == 1
}

test "a snag is explained, and unpicking restores the screen" {
  var player = Player.at_project(sachet)
  player.follow(as_far_as(sachet, "Sew the top, leaving a gap") + ["Close the gap"])
  player.press(left)
  before = player.screen()
  player.press("{right}{right}")
  expect player.screen().contains("Stuck. No opening is left") and player.app.game().done() == 4
  player.press(left)
  expect player.screen() == before.replace("unpicked 1", "unpicked 2")
}

test "Enter on a step that's done unpicks back to it, and keys past the end change nothing" {
  var player = Player.at_project(sachet)
  player.follow_working_order()
  won = player.screen()
  player.press("{right}ah")
  expect player.screen() == won

  player.press("{up}{up}\r")
  game = player.app.game()
  expect game.done() == 2 and game.order == game.project.working_order
  expect game.project.work_after(game.order[..2]) == game.work()
}

test "r rewinds to the start, and a runs on until something goes wrong" {
  var player = Player.at_project(laundry_bag)
  player.follow(["Fold, wrong sides in", "Sew on the pocket", "Sew the sides"])
  player.press("r")
  expect player.app.game().done() == 0
  player.press("a")
  expect player.app.game().done() == 2 and player.screen().contains("Oh no!")
}

test "no keys or clicks break a screen of any size" (
  which: u8,
  columns: u8,
  rows: u8,
  choices: List<u8>,
) {
  var player = Player.at_project(projects[Int(which) % projects.size])

  // Most of the sizes that are drawn get only the notice, so each is tried with room to play too.
  (more_columns, more_rows) = each((0, 0), (80, 24))
  player.resize(Int(columns) + more_columns, Int(rows) / 4 + more_rows)
  for choice in choices.first_items(60) {
    events = player.session.active_events()
    player.session.send_event(events[choice % events.size])
    _ = player.screen()
    game = player.app.game()
    expect game.project.work_after(game.order[..game.done()]) == game.work()
  }
}

test "the layers pane shows which layers each seam caught" {
  var player = Player.at_project(shoe_bag)
  player.follow(as_far_as(shoe_bag, "Sew round the mouth"))
  for line in [
    "              top  sides  base  gap  patch",
    "┌lining front▼≈┳━━━≈━┳━━━━━━╮━━━≈━━━━━━━━━━━",
    "│outer front ▲≈┻━━━≈┳│━━━━━╮│━━━━━━━━━━━━━━━",
    "│outer back  ▼≈┳━━━≈┻│━━━━━╯│━━━━━━━━━━━━━━━",
    "│pocket      ▲ │     │      │        ━┳━━━━━",
    "└lining back ▲≈┻━━━≈━┻━━━━━━╯━━━≈━━━━━┻━━━━━",
  ] {
    expect player.screen().contains(line)
  }
}

test "a stray seam is marked in the layers pane" {
  var player = Player.at_project(laundry_bag)
  player.follow(["Fold, wrong sides in", "Sew on the pocket"])
  expect player.screen().count("╳") == 3 and player.screen().contains("1 stray")
}

test "a project's pattern is shown in full when it's first opened" {
  project = projects[each(0..projects.size)]
  var player = Player.new()
  player.press("{down.repeat(index_of(project))}\r")
  screen = player.screen()
  for join in project.joins { expect screen.contains(words.pieces(join.pieces)) }
  expect screen.contains("Press Enter")

  for key in ["\r", escape, "\r"] { player.press(key) }
  expect player.app.is_at_table and player.app.sheet is none
}

test "the pattern ticks the joins that are made, and shows a stray one" {
  var player = Player.at_project(laundry_bag)
  player.follow(["Fold, wrong sides in", "Sew the sides", "Sew on the pocket"])
  player.press("p")
  expect player.screen().contains("✓ sides  front and back")
  expect player.screen().contains("╳ patch  pocket, front and back")
}

test "the help fits the screen, and keeps keys from the work" {
  var player = Player.at_project(sachet)
  before = copy player.app.game()
  player.press("?{right}a")
  expect player.screen().contains("Press Enter") and player.app.game() == before
  player.press("q")
  expect player.session.has_quit()
}

test "a tall terminal keeps the pattern on the screen" {
  var player = Player.at_project(sachet, (80, 36))
  expect player.screen().contains("· gap    front and back")
}

test "the pattern doesn't push a satchel's last layer off a tall terminal" {
  var player = Player.at_project(satchel, (80, 36))
  player.follow(as_far_as(satchel, "Lay the flap on the back"))
  player.follow(nesting + ["Sew the outer's sides"])
  expect player.screen().contains("· gap    lining front and lining back")
  expect player.screen().contains("└lining back ▲")
}

test "nothing is cut off at 80 by 24, however badly the work goes" {
  set_time_limit(120s)
  var rng = random.new(3)
  for project in projects {
    var player = Player.at_project(project)
    player.app.is_unsaved = true  // This leaves the heading the least room.
    for _ in 0..200 {
      if player.left_to_do() == 0 or rng.below(40) == 0 {
        player.press("r")
      } else {
        player.follow_by_offset(rng.below(player.left_to_do()))
      }

      expect not player.screen().contains("…")
    }
  }
}

test "every layer and every place is shown, on a terminal of any height from 24 rows" {
  set_time_limit(120s)
  project = projects[each(0..projects.size)]
  var rng = random.new(4), player = Player.at_project(project)
  for _ in 0..5 {
    player.press("r")
    for _ in 0..40 {
      if player.left_to_do() > 0 { player.follow_by_offset(rng.below(player.left_to_do())) }
    }

    for rows in 24..=42 {
      player.session.resize((80, rows))
      player.check_layers_pane()
    }
  }
}

fn notice(columns: Int, rows: Int) -> Text {
  "This game needs 80 by 24, and the terminal is {columns} by {rows}. Enlarge it, or press q to quit."
}

test "a satchel gives way to the notice at 80 by 23, and comes back as it was" {
  var player = Player.at_project(satchel)
  player.follow(as_far_as(satchel, "Sew round the mouth"))
  player.press(" ")
  (before, carried) = (player.look(), copy player.app.selected())
  player.resize(80, 23)
  for key in [up, left, "r", "\r", escape] {
    player.press(key)
    expect player.all_words() == notice(80, 23)
  }

  player.resize(80, 24)
  expect player.look() == before and player.app.game().done() == 13
  expect player.app.is_carrying and player.app.selected() == carried
  expect player.app.game().pile_in_hand().layers.size == 8
  player.check_layers_pane()

  player.press(down)
  expect player.app.game().order[14] == carried
}

test "a game that starts at 79 by 24 shows the notice, and then the projects" {
  var player = Player.new((79, 24))
  player.press("\r")
  expect player.all_words() == notice(79, 24)
  player.resize(80, 24)
  expect player.look() == Player.new().look()
  expect player.look().1.contains("Lavender sachet")
  player.resize(10, 3)
  expect player.screen() == "This game\nneeds 80\nby 24, an…"
  player.press("q")
  expect player.session.has_quit()
}

test "the notice wraps, and gives the real size" {
  (columns, rows) = each((79, 24), (80, 23), (79, 60), (200, 1), (300, 23), (30, 10), (10, 12))
  var player = Player.at_project(sachet)
  player.resize(columns, rows)
  expect player.all_words() == notice(columns, rows)
}

// These leave the projects, the table, a carried instruction, the pattern, the help, a hint and the
// question that d asks.
const keys_to_each_screen: List<Text> = [escape, down, "{down} ", "p", "?", "h", "d"]

test "every screen gives way to the notice, hears nothing under it, and carries on afterward" {
  var player = Player.at_project(shoe_bag)
  player.follow(as_far_as(shoe_bag, "Sew the outer's sides"))
  player.press(keys_to_each_screen[each(0..keys_to_each_screen.size)])
  var undisturbed = copy player
  (columns, rows) = each((79, 24), (80, 23))
  events = player.session.active_events()

  // The keys come hard on the heels of the resize, before the notice has been drawn.
  player.session.resize((columns, rows))
  for event in events {
    if event is :key(:char('q'), _) { continue }
    player.session.send_event(event)
    expect player.all_words() == notice(columns, rows)
  }

  player.resize(80, 24)
  player.session.advance(1s)
  for key in ["", down, "\r", up, right, escape] {
    player.press(key)
    undisturbed.press(key)
    expect player.look() == undisturbed.look() and player.app == undisturbed.app
  }
}

test "q quits from the notice, whatever it hides" {
  var player = Player.at_project(sachet)
  player.press(keys_to_each_screen[each(0..keys_to_each_screen.size)])
  player.resize(79, 23)
  player.press("q")
  expect player.session.has_quit()
}

test "each instruction that sews counts once when it's unpicked, by whatever key" {
  var player = Player.at_project(apron)
  player.follow(as_far_as(apron, "Turn the apron"))
  for (keys, unpicked) in [
    (left, 0),
    ("{up.repeat(4)}\r", 3),
    ("{up} {up}", 5),
    (" {right}{right}r", 7),
  ] {
    player.press(keys)
    expect player.counts() == "hints 0 · unpicked {unpicked}"
  }

  // Another project has counts of its own.
  for keys in [escape, "{down}\r\r"] { player.press(keys) }
  expect player.counts() == "hints 0 · unpicked 0"
}

test "the counts hide none of a satchel's instructions at 80 by 24" {
  var player = Player.at_project(satchel)
  expect player.counts() == "hints 0 · unpicked 0"
  for instruction in satchel.working_order { expect player.screen().contains(instruction.title) }
}

test "a working order earns three stars, until its last seam is unpicked and sewn again" {
  project = projects[each(0..projects.size)]
  var player = Player.at_project(project)
  player.follow_working_order()
  expect player.message() == "{words.praise} ★★★"

  // The shoe bag and the satchel end with a fold, which is free.
  player.press("{left}{right}")
  stars = if [shoe_bag, satchel].has(project) { "★★★" } else { "★★☆ You unpicked a seam." }
  expect player.message() == "{words.praise} {stars}"
}

const two_bags: List<Text> = [
  "Sew a pocket on the lining",
  "Fold the outer",
  "Sew the outer's sides",
  "Fold the lining",
  "Sew lining, leaving a gap",
]

const lining_drawn_out: List<Text> = [
  "Put lining inside outer",
  "Turn the outer",
  "Put outer inside lining",
  "Sew round the mouth",
  "Turn the lining",
  "Close the gap",
]

const lining_outermost: List<Text> = [
  "Turn the lining",
  "Put lining inside outer",
  "Sew round the mouth",
  "Turn the outer",
  "Close the gap",
  "Put outer inside lining",
]

test "a shoe bag loses a star if its lining isn't inside, and all three reasons fit the screen" {
  var player = Player.at_project(shoe_bag)
  player.follow(two_bags + each(lining_drawn_out, lining_outermost))
  expect player.message() == "{words.praise} ★★☆ The lining isn't inside."
  player.press("rha")
  expect player.message()
    == "{words.praise} ☆☆☆ You took a hint. You unpicked a seam. The lining isn't inside."
}

test "a tote is ready with its lining outermost" {
  var player = Player.at_project(tote)
  player.follow(tote_lining_outermost)
  expect player.app.game().pile_in_hand().layers[0].piece.part is :lining
  expect player.message() == "{words.praise} ★★★"
}

test "the list shows each project's best stars and their total, and a worse win changes neither" {
  var player = Player.new()
  expect player.screen().contains("Stars: 0 of 21") and not player.screen().contains("☆")
  player.press("\r\r")
  player.follow_working_order()
  for keys in ["{left}{right}", escape] { player.press(keys) }
  expect player.listed() == "✓ Lavender sachet 5 steps ★★★"

  for keys in ["\rn\r", "h\r".repeat(8), escape] { player.press(keys) }
  expect player.listed() == "✓ Lined apron 8 steps ★★☆"
  expect player.screen().contains("Stars: 5 of 21") and not player.screen().contains("…")
}

test "a win with no stars still gets its tick" {
  var player = Player.at_project(shoe_bag)
  player.follow(["Sew a pocket on the lining"])
  player.press("rh")
  player.follow(two_bags + lining_drawn_out)
  player.press(escape)
  expect player.listed() == "✓ Lined shoe bag 11 steps ☆☆☆"
}

test "the list shows the steps done in a project that isn't won as it stands" {
  var player = Player.at_project(sachet)
  player.follow(sachet_turned_early)
  player.press(escape)
  expect player.listed() == "Lavender sachet 5 steps 5/5 done"

  player.press("\rr")
  player.follow_working_order()
  for keys in [left, escape] { player.press(keys) }
  expect player.listed() == "✓ Lavender sachet 5 steps ★★☆ 4/5 done"
  for keys in ["\rr", escape] { player.press(keys) }
  expect player.listed() == "✓ Lavender sachet 5 steps ★★☆"
}

const question = "Deal this project afresh? Press y if so."

test "d and y start a new attempt, which keeps the tick and the best stars" {
  var player = Player.at_project(shoe_bag)
  player.follow(two_bags + lining_drawn_out)
  player.press("dyh")
  player.follow(two_bags + lining_outermost)
  expect player.message() == "{words.praise} ★☆☆ You took a hint. The lining isn't inside."
  player.press(escape)
  expect player.listed() == "✓ Lined shoe bag 11 steps ★★☆"

  player.press("\rr d")
  expect player.screen().contains(question)
  before = copy player.app.games
  player.press("y")
  expect not player.screen().contains(question) and player.counts() == "hints 0 · unpicked 0"
  expect player.app.game().done() == 0 and not player.app.is_carrying and player.app.sheet is none
  for at, game in player.app.games {
    expect (game.order == before[at].order) == (game.project != shoe_bag)
  }

  player.follow_working_order()
  expect player.message() == "{words.praise} ★★★"
  player.press(escape)
  expect player.listed() == "✓ Lined shoe bag 11 steps ★★★"
}

test "any other key only cancels the question" {
  var player = Player.at_project(sachet)
  player.follow(["Fold, right sides in", "Sew the sides"])
  player.press("h ")
  (before, look) = (copy player.app, player.look())
  player.press("d")
  player.press(each(left, right, up, "\r", " ", escape, "\t", "a", "r", "h", "d", "?", "Y", ctrl_z))
  expect player.app == before and player.look() == look and not player.session.has_quit()
}

test "the mouse moves nothing under the question, and q quits from it" {
  var player = Player.at_project(sachet)
  player.follow(["Fold, right sides in", "Sew the sides"])
  player.press(" d")
  before = copy player.app
  player.press(wheel_up(5, 3) + click(5, 3))  // Both are on step 1.
  expect player.app == before
  player.press("q")
  expect player.session.has_quit() and player.app.games == before.games
}

test "the help explains d and the stars, and shows its last line" {
  var player = Player.at_project(sachet)
  player.press("?")
  for text in ["How to play", "afresh", "a star each", "lining inside.", "Press Enter"] {
    expect player.screen().contains(text)
  }

  expect not player.screen().contains("…")
}

test "the help explains u, and has room for every rule, key and mark at 80 by 24" {
  var player = Player.at_project(sachet)
  player.press("?")
  said = player.all_words()
  for text in [
    "A seam joins every layer under the needle.",
    "spares the far wall of an open bag.",
    "side that was outermost when it was sewn.",
    "leads to a raw edge.",
    "ready only with its lining inside.",
    "↑ ↓ select an instruction",
    "Space pick it up to move it, or put it down",
    "Enter do it next, or unpick it if it's done",
    "u unpick just that seam, and leave the other steps done",
    "→ ← do the next step, or unpick the last",
    "a r do all the rest, or rewind to the start",
    "h p ask the master for a hint, or see the pattern",
    "d deal this project afresh, with both counts at zero",
    "Esc q go back to the projects, or quit",
    "▲▼ the way a right side faces ┳┻ a seam ╮╯ a fold ╳ a stray seam",
    "≈ a raw edge that shows █ right side ░ wrong side",
    "Press Enter to go to the table.",
  ] {
    expect said.contains(text)
  }
}

test "after any play, the book brings every project back as it was, and no best goes down" {
  set_time_limit(120s)
  var rng = random.new(6), player = Player.at_project(each(sachet, apron, laundry_bag, shoe_bag))
  keys: List<Text> = [up, down, down, " ", "\r", "\r", left, right, "a", "r", "dy", "n", escape]
    + ["{up}u", "{up}{up}{up}u"]
  for _ in 0..150 {
    before = copy player.app.best
    player.press(if rng.below(8) == 0 { "h\r".repeat(6) } else { keys[rng.below(keys.size)] })
    for at, best in player.app.best { expect (best else -1) >= (before[at] else -1) }

    (app, again) = (player.app, player.restarted().app)
    expect again.games == app.games and again.best == app.best and again.current == app.current
  }
}

test "the book keeps whether a pattern was shown, but no hint, carried instruction or sheet" {
  var player = Player.at_project(sachet)
  player.follow(["Fold, right sides in", "Sew the sides"])
  player.press("h ?")
  player = player.restarted()
  expect player.listed() == "Lavender sachet 5 steps 2/5 done"
  player.press("\r")
  expect player.app.sheet is none and not player.app.is_carrying and player.app.cursor == 2
  expect player.message() == "The needle went through the front and back."
  for keys in [escape, "{down}\r"] { player.press(keys) }
  expect player.app.sheet == :pattern
}
