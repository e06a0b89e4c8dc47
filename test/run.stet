// Types into the built program, PROGRAM, on a terminal of its own, and checks what it draws.
//
// It makes the first project and the largest, by following the hints, whatever the shuffle was.
// Between the two, it shrinks the terminal and enlarges it again. Then it starts again from the
// book, tries a second game beside that one, and kills it. Last, it unpicks single seams of the
// largest.
import tasks
import ./driver { Running, built_program }
import ./keys { down, escape, left, up }

// Opens the selected project, and wins it.
fn make(edit game: Running, title: Str, steps: Int) {
  game.press("\r")
  game.wait_for("Pattern: {title}")
  game.press("\r")
  for step in 1..=steps {
    game.press("h\r")
    game.wait_for("{step}✓")
  }

  game.wait_for("Well sewn!")
  game.press(escape)
  game.wait_for("✓ {title}")
}

// Starts a game, and waits until it shows this.
fn start(text: Str) -> Running {
  var game = Running.start(built_program())
  game.wait_for(text)
  game
}

fn expect_exit(edit game: Running, code: Int) {
  if game.wait_for_exit() != code { panic("it didn't exit with {code}") }
}

fn quit(edit game: Running) {
  game.press("q")
  expect_exit(edit game, 0)
}

fn make_two_projects() {
  var game = start("Sewn Into a Corner")
  make(edit game, "Lavender sachet", 5)
  game.resize(23)
  game.wait_for("the terminal is 80 by 23")
  game.resize(24)
  game.wait_for("✓ Lavender sachet")
  game.press(down.repeat(6))
  make(edit game, "Satchel with a flap", 16)
  quit(edit game)
}

fn check_book_is_in_use() {
  var game = start("in use by another running game")
  expect_exit(edit game, 1)
}

fn unpick_and_be_killed() {
  var game = start("Stars: 4 of 21")
  game.press("\r{left.repeat(3)}")
  game.wait_for("hints 16 · unpicked 1")
  check_book_is_in_use()
  _ = tasks.sleep(2s)
  game.kill()
}

fn check_nothing_was_lost() {
  var game = start("★★☆  13/16 done")
  game.press("\r")
  game.wait_for("hints 16 · unpicked 1")
  quit(edit game)
}

// The satchel's mouth is step 13, and its pocket is step 1.
fn unpick_single_seams() {
  var game = start("13/16 done")
  game.press("\ra")
  game.wait_for("Well sewn!")
  game.press("{up.repeat(3)}u")
  game.wait_for("won't come out alone")
  game.press("{up.repeat(12)}u")
  game.wait_for(`Unpicked "Sew a pocket on the lining".`)
  game.wait_for("16▸ Sew a pocket on the lining")
  game.wait_for("hints 16 · unpicked 2")
  quit(edit game)
}

fn main() {
  make_two_projects()
  unpick_and_be_killed()
  check_nothing_was_lost()
  unpick_single_seams()
}
