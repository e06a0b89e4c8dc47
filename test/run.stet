// Types into the built program, PROGRAM, on a terminal of its own, and checks what it draws.
//
// It makes the first project and the largest, by following the hints, whatever the shuffle was.
// Between the two, it shrinks the terminal and enlarges it again. Then it starts again from the
// book, tries a second game beside that one, and kills it. Last, it unpicks single seams of the
// largest.
import exec
import net
import settings
import tasks
import extra/tui
import ./driver { start_on_terminal, wait_for }
import ./keys { down, escape, left, up }

// Opens the selected project, and wins it.
fn make(terminal: net.Conn, edit screen: tui.Pane, title: Str, steps: Int) {
  terminal.add("\r".bytes)
  wait_for(terminal, edit screen, "Pattern: {title}")
  terminal.add("\r".bytes)
  for step in 1..=steps {
    terminal.add("h\r".bytes)
    wait_for(terminal, edit screen, "{step}✓")
  }

  wait_for(terminal, edit screen, "Well sewn!")
  terminal.add(escape.bytes)
  wait_for(terminal, edit screen, "✓ {title}")
}

fn resize(terminal: net.Conn, edit screen: tui.Pane, rows: tui.Dimension) {
  screen.resize(80, rows)
  if Exec.resize(terminal, rows, 80) is not :done { panic("the terminal wasn't resized") }
}

fn start() -> exec.Child {
  start_on_terminal(settings.program("PROGRAM") else panic("PROGRAM isn't set"))
}

fn expect_exit(child: exec.Child, terminal: net.Conn, code: Int) {
  // Read to the end, since it can't end while the terminal's buffer is full.
  while tasks.limit_waits(10s, () => terminal.next()) is not none {}
  if exec.wait_for_end(child) != :exited(code) { panic("it didn't exit with {code}") }
}

fn make_two_projects() {
  child = start()
  terminal = Exec.stream(child, :input) else panic("it has no terminal")
  var screen = tui.Pane.new(80, 24, 0)
  wait_for(terminal, edit screen, "Sewn Into a Corner")
  make(terminal, edit screen, "Lavender sachet", 5)
  resize(terminal, edit screen, 23)
  wait_for(terminal, edit screen, "the terminal is 80 by 23")
  resize(terminal, edit screen, 24)
  wait_for(terminal, edit screen, "✓ Lavender sachet")
  terminal.add(down.repeat(6).bytes)
  make(terminal, edit screen, "Satchel with a flap", 16)
  terminal.add("q".bytes)
  expect_exit(child, terminal, 0)
}

fn check_book_is_in_use() {
  child = start()
  terminal = Exec.stream(child, :input) else panic("it has no terminal")
  var screen = tui.Pane.new(80, 24, 0)
  wait_for(terminal, edit screen, "in use by another running game")
  expect_exit(child, terminal, 1)
}

fn unpick_and_be_killed() {
  child = start()
  terminal = Exec.stream(child, :input) else panic("it has no terminal")
  var screen = tui.Pane.new(80, 24, 0)
  wait_for(terminal, edit screen, "Stars: 4 of 21")
  terminal.add("\r{left.repeat(3)}".bytes)
  wait_for(terminal, edit screen, "hints 16 · unpicked 1")
  check_book_is_in_use()
  _ = tasks.sleep(2s)
  _ = exec.stop(child, :kill, 5s)
}

fn check_nothing_was_lost() {
  child = start()
  terminal = Exec.stream(child, :input) else panic("it has no terminal")
  var screen = tui.Pane.new(80, 24, 0)
  wait_for(terminal, edit screen, "★★☆  13/16 done")
  terminal.add("\r".bytes)
  wait_for(terminal, edit screen, "hints 16 · unpicked 1")
  terminal.add("q".bytes)
  expect_exit(child, terminal, 0)
}

// The satchel's mouth is step 13, and its pocket is step 1.
fn unpick_single_seams() {
  child = start()
  terminal = Exec.stream(child, :input) else panic("it has no terminal")
  var screen = tui.Pane.new(80, 24, 0)
  wait_for(terminal, edit screen, "13/16 done")
  terminal.add("\ra".bytes)
  wait_for(terminal, edit screen, "Well sewn!")
  terminal.add("{up.repeat(3)}u".bytes)
  wait_for(terminal, edit screen, "won't come out alone")
  terminal.add("{up.repeat(12)}u".bytes)
  wait_for(terminal, edit screen, `Unpicked "Sew a pocket on the lining".`)
  wait_for(terminal, edit screen, "16▸ Sew a pocket on the lining")
  wait_for(terminal, edit screen, "hints 16 · unpicked 2")
  terminal.add("q".bytes)
  expect_exit(child, terminal, 0)
}

fn main() {
  make_two_projects()
  unpick_and_be_killed()
  check_nothing_was_lost()
  unpick_single_seams()
}
