// What h says, what it selects, and when it counts.
import random
import /src/catalog { apron, laundry_bag, projects, sachet, satchel, shoe_bag, tote }
import /src/words
import ./player { Player, nod }
import /test/keys { down, escape, left, right, up }
import /test/starts { trapped_sachet }
import /test/steps { as_far_as, index_of, put_last }

// Presses h, and checks that it selects what the master's words tell the player to act on.
fn Player.take_hint(edit self) {
  @press("h")
  said = @message()
  if said.cut_text("unpick step ").1 is some(rest) {
    expect @selected_step().starts_with("{rest.cut(',').0}✓")
  } else {
    expect said == nod(@app.selected().title) and not @selected_step().contains("✓")
  }
}

fn Player.hint_after(edit self, titles: [Text]) -> Text {
  @follow(titles)
  expect @app.game().done() == titles.size
  var counted = copy @app.game()
  counted.count_hint()
  @take_hint()
  expect @app.game() == counted
  @message()
}

const unpick_the_gap = `The master ponders. "I'd unpick step 2, and try 'Sew the sides' there."`

test "a hint keeps a laundry bag that's turned early, and names the earliest step that would do" {
  var player = Player.at_project(laundry_bag)
  expect player.hint_after(["Sew on the pocket", "Fold, wrong sides in", "Turn the bag"])
    == nod("Sew the sides")
}

test "a hint keeps a satchel whose outer is folded before its flap is on" {
  var player = Player.at_project(satchel)
  said = player.hint_after([
    "Stitch strap on the back",
    "Fold the outer",
    "Lay lining on the flap",
    "Sew the flap's curve",
    "Sew the outer's sides",
  ])
  expect said == nod("Sew a pocket on the lining")
}

test "a hint says which step to unpick, and unpicks nothing itself" {
  var player = Player.at_project(sachet)
  player.follow(as_far_as(sachet, "Sew the top, leaving a gap") + ["Close the gap"])
  player.press("h")
  expect player.screen().contains("unpick step 4") and player.app.game().done() == 4
}

test "a hint unpicks only the shoe bag's last step, when the rest can win" {
  var player = Player.at_project(shoe_bag)
  said = player.hint_after([
    "Sew a pocket on the lining",
    "Fold the lining",
    "Fold the outer",
    "Sew the outer's sides",
    "Sew lining, leaving a gap",
    "Put outer inside lining",
    "Close the gap",
  ])
  expect said == `The master ponders. "I'd unpick step 7, and try 'Turn the lining' there."`
}

test "a hint unpicks a satchel that can't win, though no seam is stray" {
  var player = Player.at_project(satchel)
  expect player.hint_after(["Sew the outer's sides"])
    == `The master ponders. "I'd unpick step 1, and try 'Sew a pocket on the lining' there."`
  expect not player.screen().contains("stray")
}

test "a hint selects the step that it says to unpick, so that u takes out that one" {
  var player = Player.at_project(sachet)
  player.follow(trapped_sachet)
  player.press("h")
  expect player.message() == unpick_the_gap and player.selected_step() == "2✓ Close the gap"
  player.press("u")
  expect player.message() == `Unpicked "Close the gap".`
  expect player.steps()[..4] == [
    "1✓ Fold, right sides in",
    "2✓ Sew the sides",
    "3✓ Sew the top, leaving a gap",
    "4▸ Close the gap",
  ]
}

test "h selects the showing hint's instruction again, and puts down what's carried" {
  var player = Player.at_project(sachet)
  player.press("h")
  hinted = player.look()
  player.press("{if player.app.cursor == 0 { down } else { up }} h")
  expect player.look() == hinted
}

test "hints lead to a win, and n goes on only after one" {
  var player = Player.at_project(sachet)
  player.press("n")
  expect player.app.current == index_of(sachet)
  player.press("h\r".repeat(5))
  player.press("n")
  expect player.app.current == index_of(apron) and player.app.best[index_of(sachet)] == 2
}

test "hints finish a tote that's begun with its lining" {
  var player = Player.at_project(tote)
  player.follow([
    "Sew a pocket on the outer",
    "Fold the lining",
    "Sew the lining's sides",
    "Turn the lining",
  ])
  for next in [
    "Stitch on the front handle",
    "Stitch on the back handle",
    "Fold the outer",
    "Sew the outer's sides",
    "Put lining inside outer",
    "Sew mouth, leaving a gap",
    "Turn the outer",
    "Put outer inside lining",
    "Close the gap",
  ] {
    player.press("h")
    expect player.message() == nod(next)
    player.press("\r")
  }

  expect player.message() == "{words.praise} ★★☆ You took a hint."
}

test "h and Enter, five times over, free a trapped sachet and win" {
  var player = Player.at_project(sachet)
  player.follow(trapped_sachet)
  player.press("h\r")
  expect player.app.game().done() == 1 and player.steps()[0] == "1✓ Fold, right sides in"
  player.press("h\r".repeat(4))
  expect player.counts() == "hints 5 · unpicked 3"
  expect player.message() == "{words.praise} ★☆☆ You took a hint. You unpicked a seam."
}

test "from any start, each hint selects the step that it names, and h and Enter win" (
  which: u8,
  picks: List<u8>,
) {
  set_time_limit(120s)
  var player = Player.at_project(projects[Int(which) % projects.size])
  count = player.app.game().order.size
  for pick in picks.first_items(20) {
    if player.left_to_do() > 0 { player.follow_by_offset(Int(pick) % player.left_to_do()) }
  }

  // One round unpicks, and each of the others does a step.
  for _ in 0..=count {
    if player.app.game().is_won() { break }
    player.take_hint()
    player.press("\r")
  }

  expect player.message().starts_with(words.praise)
}

test "a refused step is free, and so is h while a hint is showing or after a win" {
  var player = Player.at_project(sachet)
  player.follow(put_last(sachet, "Turn the sachet"))
  expect player.message().starts_with("Stuck.") and player.counts() == "hints 0 · unpicked 0"
  player.press("hh{left}")
  expect player.counts() == "hints 1 · unpicked 1"
  player.follow(["Turn the sachet", "Close the gap"])
  player.press("h")
  expect player.message() == "{words.praise} ★☆☆ You took a hint. You unpicked a seam."
  expect player.counts() == "hints 1 · unpicked 1"
}

test "looking around keeps a hint, and doing a step, going back or leaving uses it up" {
  var player = Player.at_project(sachet)
  player.follow(["Fold, right sides in"])
  player.press("h")
  (keys, is_gone) = each(
    (up, false),
    (" ", false),
    ("p\r", false),
    ("\r", true),
    (left, true),
    ("r", true),
    (escape, true),
  )
  player.press_and_return(keys)
  expect player.message().starts_with("The master") == not is_gone
  player.press("h")
  expect player.app.game().hints == if is_gone { 2 } else { 1 }
}

test "h brings back the hint that Stuck took the place of, and counts nothing" {
  var player = Player.at_project(sachet)
  player.follow(trapped_sachet)
  player.press("h")
  for refused in [right, "a", "{down.repeat(3)}\r"] {
    player.press(refused)
    expect player.message().starts_with("Stuck.")
    player.press("h")
    expect player.message() == unpick_the_gap and player.selected_step() == "2✓ Close the gap"
    expect player.counts() == "hints 1 · unpicked 0"
  }

  player.press("{left}h")
  expect player.counts() == "hints 2 · unpicked 1"
}

test "whatever keys come between, h counts just if the order or work changed, or I rewound or left" {
  set_time_limit(120s)

  // The laundry bag has instructions that are alike, which can swap and leave the order as it was.
  var rng = random.new(8), player = Player.at_project(each(sachet, apron, laundry_bag, shoe_bag))
  keys: List<Text> = ["h", "h", "h", up, down, down, " ", "\r", right, right, "a", "u"]
    + [left, "r", "p\r", "dx", escape]
  var paid_for: (Text, Text)? = none
  for _ in 0..1000 {
    (key, before) = (keys[rng.below(keys.size)], copy player.app.game())
    player.press_and_return(key)

    game = copy player.app.game()
    is_hint = key == "h" and not game.is_won()
    expect (key, game.hints) == (key, before.hints + Int(is_hint and paid_for is none))
    if is_hint {
      given = (player.message(), player.selected_step())
      expect given.0.starts_with("The master") and given == (paid_for else given)
      paid_for = given
    }

    if game.order != before.order or game.stages != before.stages or key == "r" or key == escape {
      paid_for = none
    }
  }
}
