// Checks all that the built program prints on quitting, after saves were denied. The runtime has
// lines of its own for some of those, which a simulated machine doesn't print.
import exec
import file_details
import io
import unix
import ./driver { Running, built_program }
import ./keys { down }

const other_group = 54321

// File modes don't bind root, until it gives up the rights that let it ignore them.
fn bound_program() -> exec.Command {
  program = built_program()
  if Process.user() != 0 { return program }
  path = exec.any_argument(program.words()[0])
  "setpriv --bounding-set=-all --inh-caps=-all -- {path}"
}

// Starts the game, plays, and quits. Returns the exit code, and the lines that follow the screen.
fn run<E>(play: fn(edit Running) fails E) -> (Int, List<Text>) {
  var game = Running.start(bound_program(), screen_columns: 200)
  game.wait_for("Stars:")
  play(edit game)
  game.press("q")
  code = game.wait_for_exit()
  (code, game.shown().lines().filter(line => not line.is_blank()).map(line => copy line))
}

// Each way to have a save denied, while the book can still be read.
type Denial = folder | book | lock | group

fn set_denied(denial: Denial, is_denied: Bool) {
  match denial {
    :folder => file_details.chmod(".", if is_denied { 0o555 } else { 0o755 })
    :book => file_details.chmod(".sewn-book", if is_denied { 0o444 } else { 0o644 })
    :lock => file_details.chmod(".sewn-book.lock", if is_denied { 0o000 } else { 0o600 })

    // The book's group has rights of its own, and the player can't give a new file to that group.
    :group => {
      file_details.chmod(".sewn-book", 0o660)
      file_details.chown(".sewn-book", none, if is_denied { other_group } else { Process.group() })
    }
  }
}

fn check(denial: Denial, is_mended: Bool) {
  _ = run((edit _game) => {})
  set_denied(denial, true)
  (code, lines) = run((edit game) => {
    game.press(down)
    game.wait_for("Not saved")
    if is_mended {
      set_denied(denial, false)
      game.press(down)
    }
  })

  is_right = if is_mended {
    code == 0 and lines.is_empty()
  } else {
    code == 1 and lines.size == 1 and lines[0].starts_with("sewn: couldn't save the book")
  }

  set_denied(denial, false)
  io.remove(".sewn-book")
  if not is_right {
    panic("denied by the {denial}, it exited with {code}, and printed {lines}")
  }
}

fn main() {
  for denial in Denial.all {
    // Only root can give the book to a group that it isn't in.
    if denial is :group and Process.user() != 0 { continue }
    for is_mended in [true, false] { check(denial, is_mended) }
  }
}
