// The notice that takes the place of every screen on a terminal that's too small.
import /src/catalog { sachet, satchel, shoe_bag }
import ./player { Player }
import /test/keys { down, escape, left, right, up }
import /test/steps { as_far_as }

fn notice(columns: Int, rows: Int) -> Text {
  "This game needs 80 by 24, and the terminal is {columns} by {rows}. Enlarge it, or press q to quit."
}

// These leave the projects, the table, a carried instruction, the pattern, the help, a hint and the
// question that d asks.
const keys_to_each_screen: List<Text> = [escape, down, "{down} ", "p", "?", "h", "d"]

test "a satchel gives way to the notice at 80 by 23, and comes back as it was" {
  var player = Player.at_project(satchel)
  player.follow(as_far_as(satchel, "Sew round the mouth"))
  player.press(" ")
  (before, carried) = (player.look(), copy player.app.selected())
  player.resize(80, 23)
  for key in [up, left, "r", "\r", escape] {
    player.press(key)
    expect player.all_words() == notice(80, 23)
  }

  player.resize(80, 24)
  expect player.look() == before and player.app.game().done() == 13
  expect player.app.is_carrying and player.app.selected() == carried
  expect player.app.game().pile_in_hand().layers.size == 8
  player.check_layers_pane()

  player.press(down)
  expect player.app.game().order[14] == carried
}

test "a game that starts at 79 by 24 shows the notice, and then the projects" {
  var player = Player.new((79, 24))
  player.press("\r")
  expect player.all_words() == notice(79, 24)
  player.resize(80, 24)
  expect player.look() == Player.new().look()
  expect player.look().1.contains("Lavender sachet")
  player.resize(10, 3)
  expect player.screen() == "This game\nneeds 80\nby 24, an…"
  player.press("q")
  expect player.session.has_quit()
}

test "the notice wraps, and gives the real size" {
  (columns, rows) = each((79, 24), (80, 23), (79, 60), (200, 1), (300, 23), (30, 10), (10, 12))
  var player = Player.at_project(sachet)
  player.resize(columns, rows)
  expect player.all_words() == notice(columns, rows)
}

test "every screen gives way to the notice, hears nothing under it, and carries on afterward" {
  var player = Player.at_project(shoe_bag)
  player.follow(as_far_as(shoe_bag, "Sew the outer's sides"))
  player.press(keys_to_each_screen[each(0..keys_to_each_screen.size)])
  var undisturbed = copy player
  (columns, rows) = each((79, 24), (80, 23))
  events = player.session.active_events()

  // The keys come hard on the heels of the resize, before the notice has been drawn.
  player.session.resize((columns, rows))
  for event in events {
    if event is :key(:char('q'), _) { continue }
    player.session.send_event(event)
    expect player.all_words() == notice(columns, rows)
  }

  player.resize(80, 24)
  player.session.advance(1s)
  for key in ["", down, "\r", up, right, escape] {
    player.press(key)
    undisturbed.press(key)
    expect player.look() == undisturbed.look() and player.app == undisturbed.app
  }
}

test "q quits from the notice, whatever it hides" {
  var player = Player.at_project(sachet)
  player.press(keys_to_each_screen[each(0..keys_to_each_screen.size)])
  player.resize(79, 23)
  player.press("q")
  expect player.session.has_quit()
}
