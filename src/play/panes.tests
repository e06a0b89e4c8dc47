// What the table shows, and that it all fits.
import random
import /src/catalog { laundry_bag, projects, sachet, satchel, shoe_bag, tote }
import ./player { Player }
import /test/starts { nesting }
import /test/steps { as_far_as }

test "the layers pane shows which layers each seam caught" {
  var player = Player.at_project(shoe_bag)
  player.follow(as_far_as(shoe_bag, "Sew round the mouth"))
  for line in [
    "              top  sides  base  gap  patch",
    "┌lining front▼≈┳━━━≈━┳━━━━━━╮━━━≈━━━━━━━━━━━",
    "│outer front ▲≈┻━━━≈┳│━━━━━╮│━━━━━━━━━━━━━━━",
    "│outer back  ▼≈┳━━━≈┻│━━━━━╯│━━━━━━━━━━━━━━━",
    "│pocket      ▲ │     │      │        ━┳━━━━━",
    "└lining back ▲≈┻━━━≈━┻━━━━━━╯━━━≈━━━━━┻━━━━━",
  ] {
    expect player.screen().contains(line)
  }
}

test "a stray seam is marked in the layers pane" {
  var player = Player.at_project(laundry_bag)
  player.follow(["Fold, wrong sides in", "Sew on the pocket"])
  expect player.screen().count("╳") == 3 and player.screen().contains("1 stray")
}

test "the counts hide none of a satchel's instructions at 80 by 24" {
  var player = Player.at_project(satchel)
  expect player.counts() == "hints 0 · unpicked 0"
  for instruction in satchel.working_order { expect player.screen().contains(instruction.title) }
}

test "the line under the panes describes the selected instruction" {
  var player = Player.at_project(tote)
  for (step, description) in [
    (
      "Sew a pocket on the outer",
      "Seam: the pocket onto the outer front, at the patch, edges turned in.",
    ),
    ("Close the gap", "Seam: the outer front, at the gap, edges turned in, on the free arm."),
    ("Fold the outer", "Fold: the outer front onto the outer back, right sides together."),
    ("Turn the lining", "Turning: brings out the hidden side of the lining front."),
    ("Put lining inside outer", "Fold: the lining goes in by the mouth of the outer."),
  ] {
    player.select(step)
    expect player.description() == description
  }
}

test "the pictures get their captions from 25 rows" {
  (rows, has_captions) = each((24, false), (25, true))
  var player = Player.at_project(sachet, (80, rows))
  for caption in ["from above", "from below"] {
    expect player.screen().contains(caption) == has_captions
  }
}

test "the Pattern pane is shown from 36 rows" {
  (rows, is_shown) = each((35, false), (36, true))
  var player = Player.at_project(sachet, (80, rows))
  expect player.screen().contains("Pattern") == is_shown
}

test "a tall terminal keeps the pattern on the screen" {
  var player = Player.at_project(sachet, (80, 36))
  expect player.screen().contains("· gap    front and back")
}

test "the pattern doesn't push a satchel's last layer off a tall terminal" {
  var player = Player.at_project(satchel, (80, 36))
  player.follow(as_far_as(satchel, "Lay the flap on the back"))
  player.follow(nesting + ["Sew the outer's sides"])
  expect player.screen().contains("· gap    lining front and lining back")
  expect player.screen().contains("└lining back ▲")
}

test "nothing is cut off at 80 by 24, however badly the work goes" {
  set_time_limit(120s)
  var rng = random.new(3)
  for project in projects {
    var player = Player.at_project(project)
    player.app.is_unsaved = true  // This leaves the heading the least room.
    for _ in 0..200 {
      if player.left_to_do() == 0 or rng.below(40) == 0 {
        player.press("r")
      } else {
        player.follow_by_offset(rng.below(player.left_to_do()))
      }

      expect not player.screen().contains("…")
    }
  }
}

test "every layer and every place is shown, on a terminal of any height from 24 rows" {
  set_time_limit(120s)
  project = projects[each(0..projects.size)]
  var rng = random.new(4), player = Player.at_project(project)
  for _ in 0..5 {
    player.press("r")
    for _ in 0..40 {
      if player.left_to_do() > 0 { player.follow_by_offset(rng.below(player.left_to_do())) }
    }

    for rows in 24..=42 {
      player.session.resize((80, rows))
      player.check_layers_pane()
    }
  }
}
