// Ordering the instructions, and stepping through them.
import /src/catalog { laundry_bag, projects, sachet }
import ./player { Player }
import /test/keys { down, escape, left, right, up }
import /test/steps { as_far_as }

test "every project can be won from the keyboard, with nothing cut off on the way" {
  project = projects[each(0..projects.size)]
  var player = Player.at_project(project)
  for step in project.working_order {
    expect not player.screen().contains("…")
    expect player.screen().contains("patch") == (project != sachet)
    player.follow([step.title])
  }

  expect player.screen().contains("Well sewn!") and player.screen().contains("raw edges hidden")
  player.press(escape)
  expect player.screen().contains("✓ {project.title}")
}

test "Space picks an instruction up, and the arrows carry it" {
  var player = Player.at_project(sachet)
  before = copy player.app.game().order
  player.press(" {down}{down} {down}")
  expect player.app.game().order == [before[1], before[2], before[0], before[3], before[4]]
  expect player.app.cursor == 3
}

test "carrying an instruction into what's done unpicks that far" {
  var player = Player.at_project(sachet)
  player.follow(as_far_as(sachet, "Sew the top, leaving a gap"))
  player.press(" {up}{up}")
  expect player.app.game().done() == 1
}

test "a snag is explained, and unpicking restores the screen" {
  var player = Player.at_project(sachet)
  player.follow(as_far_as(sachet, "Sew the top, leaving a gap") + ["Close the gap"])
  player.press(left)
  before = player.screen()
  player.press("{right}{right}")
  expect player.screen().contains("Stuck. No opening is left") and player.app.game().done() == 4
  player.press(left)
  expect player.screen() == before.replace("unpicked 1", "unpicked 2")
}

test "Enter on a step that's done unpicks back to it, and keys past the end change nothing" {
  var player = Player.at_project(sachet)
  player.follow_working_order()
  won = player.screen()
  player.press("{right}ah")
  expect player.screen() == won

  player.press("{up}{up}\r")
  game = player.app.game()
  expect game.done() == 2 and game.order == game.project.working_order
  expect game.project.work_after(game.order[..2]) == game.work()
}

test "r rewinds to the start, and a runs on until something goes wrong" {
  var player = Player.at_project(laundry_bag)
  player.follow(["Fold, wrong sides in", "Sew on the pocket", "Sew the sides"])
  player.press("r")
  expect player.app.game().done() == 0
  player.press("a")
  expect player.app.game().done() == 2 and player.screen().contains("Oh no!")
}

test "no keys or clicks break a screen of any size" (
  which: u8,
  columns: u8,
  rows: u8,
  choices: List<u8>,
) {
  var player = Player.at_project(projects[Int(which) % projects.size])

  // Most of the sizes that are drawn get only the notice, so each is tried with room to play too.
  (more_columns, more_rows) = each((0, 0), (80, 24))
  player.resize(Int(columns) + more_columns, Int(rows) / 4 + more_rows)
  for choice in choices.first_items(60) {
    events = player.session.active_events()
    player.session.send_event(events[choice % events.size])
    _ = player.screen()
    game = player.app.game()
    expect game.project.work_after(game.order[..game.done()]) == game.work()
  }
}
