// Ordering the instructions, and stepping through them.
import /src/catalog { apron, laundry_bag, projects, sachet, satchel }
import ./player { Player }
import /test/keys { click, down, escape, left, right, up }
import /test/steps { as_far_as, put_last }

// The heading and the pane's border are above step 1.
fn click_on_step(step: Int) -> Text { click(5, 2 + step) }

test "the first sachet goes as README.md says" {
  var player = Player.new()
  player.press("\r\r")
  for (step, said) in [
    ("Fold, right sides in", "That makes a pile of 2 layers."),
    ("Sew the sides", "The needle went through the front and back."),
    ("Sew the top, leaving a gap", "The needle went through the front and back."),
    ("Turn the sachet", "Turned through the opening at the gap."),
    ("Close the gap", "Well sewn! Every join is made, and no raw edge shows. ★★★"),
  ] {
    player.follow([copy step])
    expect player.message() == said
  }
}

test "every project can be won from the keyboard, with nothing cut off on the way" {
  project = projects[each(0..projects.size)]
  var player = Player.at_project(project)
  for step in project.working_order {
    expect not player.screen().contains("…")
    expect player.screen().contains("patch") == (project != sachet)
    player.follow([step.title])
  }

  expect player.screen().contains("Well sewn!") and player.screen().contains("raw edges hidden")
  player.press(escape)
  expect player.screen().contains("✓ {project.title}")
}

test "Space picks an instruction up, and the arrows carry it" {
  var player = Player.at_project(sachet)
  before = copy player.app.game().order
  player.press(" {down}{down} {down}")
  expect player.app.game().order == [before[1], before[2], before[0], before[3], before[4]]
  expect player.app.cursor == 3
}

test "carrying an instruction into what's done unpicks that far" {
  var player = Player.at_project(sachet)
  player.follow(as_far_as(sachet, "Sew the top, leaving a gap"))
  player.press(" {up}{up}")
  expect player.app.game().done() == 1
}

test "a click selects a step, or carries the one that's picked up to there" {
  var player = Player.at_project(sachet)
  player.follow(as_far_as(sachet, "Sew the top, leaving a gap"))
  player.press(click_on_step(2))
  expect player.look().1.contains("2✓ Sew the sides") and player.app.game().done() == 3

  player.press(" {click_on_step(1)}")
  expect player.selected_step() == "1↕ Sew the sides" and player.app.is_carrying
  expect player.app.game().done() == 0 and player.counts() == "hints 0 · unpicked 2"
}

test "the verdict names a stray seam, though it was the last" {
  var player = Player.at_project(apron)
  player.follow(put_last(apron, "Sew on the pocket"))
  expect player.message()
    == "It won't pass. The patch seam joined the pocket, apron and lining. Press ← to unpick."
}

test "a snag is explained, and unpicking restores the screen" {
  var player = Player.at_project(sachet)
  player.follow(as_far_as(sachet, "Sew the top, leaving a gap") + ["Close the gap"])
  player.press(left)
  before = player.screen()
  player.press("{right}{right}")
  expect player.screen().contains("Stuck. No opening is left") and player.app.game().done() == 4
  player.press(left)
  expect player.screen() == before.replace("unpicked 1", "unpicked 2")
}

test "Enter on a step that's done unpicks back to it, and keys past the end change nothing" {
  var player = Player.at_project(sachet)
  player.follow_working_order()
  won = player.screen()
  player.press("{right}ah")
  expect player.screen() == won

  player.press("{up}{up}\r")
  game = player.app.game()
  expect game.done() == 2 and game.order == game.project.working_order
  expect game.project.work_after(game.order[..2]) == game.work()
}

test "r rewinds to the start, and a runs on until something goes wrong" {
  var player = Player.at_project(laundry_bag)
  player.follow(["Fold, wrong sides in", "Sew on the pocket", "Sew the sides"])
  player.press("r")
  expect player.app.game().done() == 0
  player.press("a")
  expect player.app.game().done() == 2 and player.screen().contains("Oh no!")
}

test "the bottom line offers n after a win, unless an instruction is carried" {
  var player = Player.at_project(sachet)
  player.follow_working_order()
  expect player.key_line() == "n next project  ← unpick  Esc all projects  q quit"
  player.press(" ")
  expect player.key_line() == "↑↓ move it  Space put it down"
}

test "there's no next project after the satchel" {
  var player = Player.at_project(satchel)
  player.follow_working_order()
  expect player.app.game().is_won() and not player.key_line().contains("next project")
  (before, look) = (copy player.app, player.look())
  player.press("n")
  expect player.app == before and player.look() == look
}

test "no keys or clicks break a screen of any size" (
  which: u8,
  columns: u8,
  rows: u8,
  choices: List<u8>,
) {
  var player = Player.at_project(projects[Int(which) % projects.size])

  // Most of the sizes that are drawn get only the notice, so each is tried with room to play too.
  (more_columns, more_rows) = each((0, 0), (80, 24))
  player.resize(Int(columns) + more_columns, Int(rows) / 4 + more_rows)
  for choice in choices.first_items(60) {
    events = player.session.active_events()
    player.session.send_event(events[choice % events.size])
    _ = player.screen()
    game = player.app.game()
    expect game.project.work_after(game.order[..game.done()]) == game.work()
  }
}
