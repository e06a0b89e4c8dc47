// These run the real main on a simulated machine, one game after another or side by side.
import extra/tui
import server/scenarios {
  HostProcess, becomes_true, main_host, read_file_bytes, set_disk_fault, start_command, wait,
  write_file,
}
import ./app { App }
import ./catalog { projects }
import ./main

const up = "\x1b[A"
const down = "\x1b[B"
const right = "\x1b[C"
const left = "\x1b[D"
const escape = "\x1b"

const home_book = "/home/ann/.sewn-book"

fn at_home(scene: fn()) {
  scenarios.run(
    main.main,
    autostart: false,
    settings: ["HOME=/home/ann"],
    files: [("/home/ann/note", "")],
    scene,
  )
}

fn screen(game: HostProcess) -> Text {
  var pane = tui.Pane.new(80, 24, 0)
  _ = pane.push(game.terminal_output().bytes)
  pane.frame(0).text()
}

// Whether the screen comes to show this within a second, however it's spaced.
fn shows(game: HostProcess, text: Str) -> Bool {
  becomes_true(1s, () => screen(game).words().list().join(" ").contains(text))
}

fn start(arguments: Str = "") -> HostProcess {
  game = start_command(arguments, has_terminal: true)
  expect shows(game, "Stars:")
  game
}

fn press(game: HostProcess, keys: Str) {
  game.type_text(keys)
  wait(100ms)
}

// Selects the first instruction with this title, and presses Enter.
fn follow(game: HostProcess, title: Str) {
  shown = screen(game)
  row = shown.lines()[2..].find_where(line => line.contains(title)) else panic("{title} is listed")
  press(game, "{up.repeat(16)}{down.repeat(row)}\r")
}

fn quit(game: HostProcess) {
  game.type_text("q")
  expect game.wait_for_exit(1s) == 0 and game.stderr() == ""
}

// Checks that the game leaves the screen alone and exits with 1, and returns its one line.
fn refusal(arguments: Str) -> Text {
  game = start_command(arguments, has_terminal: true)
  expect game.wait_for_exit(1s) == 1
  said = game.terminal_output()
  expect not said.contains(escape) and said.lines().size == 1
  said.trim()
}

test "a sachet keeps its work, its verdict and its stars from one run to the next" with scenarios {
  at_home(() => {
    first = start()
    press(first, "\r\r")
    for step in projects[0].working_order { follow(first, step.title) }
    expect shows(first, "Well sewn! Every join is made, and no raw edge shows. ★★★")
    table = screen(first)
    quit(first)
    expect read_file_bytes(home_book) is not none

    second = start()
    expect shows(second, "✓ Lavender sachet 5 steps ★★★") and shows(second, "Stars: 3 of 21")
    press(second, "\r")
    expect screen(second) == table
    press(second, "{left}{right}")
    expect shows(second, "★★☆ You unpicked a seam.")
    press(second, escape)
    expect shows(second, "✓ Lavender sachet 5 steps ★★★")
  })
}

test "a book that's damaged or not allowed is refused, and left as it is" with scenarios {
  at_home(() => {
    good = App.new(1).book()
    var doubled = copy good
    doubled.pages[1].order[0] = doubled.pages[1].order[1]
    saved = good.to_bytes()
    cases: List<(List<u8>, Text)> = [
      ([], "is damaged"),
      (copy "hello".bytes, "is damaged"),
      (copy saved[..saved.size / 2], "is damaged"),
      (doubled.to_bytes(), `holds an order or steps that "Lined apron" doesn't allow`),
    ]

    for (contents, why) in cases {
      write_file("bad", contents)
      expect refusal("--book bad") == "sewn: the book bad {why}"
      expect read_file_bytes("bad") == contents
    }
  })
}

test "a book that has no folder or can't be read is refused" with scenarios {
  at_home(() => {
    expect refusal("--book nowhere/book").ends_with("has no folder to go in")
    expect refusal("--book /home/ann/note/book").ends_with("has no folder to go in")
    expect refusal("--book /home/ann").contains("can't be read")
    quit(start())
    main_host().edit_disk(disk => disk.denied = [home_book])
    expect refusal("").contains("can't be read")
  })
}

test "with no home folder, it needs --book" with scenarios {
  scenarios.run(main.main, autostart: false, settings: ["HOME="], () => {
    expect refusal("").contains("HOME")
    quit(start("--book book"))
  })
}

test "a second game is refused the first one's book, but not another in its folder" with scenarios {
  at_home(() => {
    first = start()
    press(first, "\r\r")
    before = read_file_bytes(home_book)
    expect refusal(each("", "--book /home/../home/ann/.sewn-book"))
      .ends_with("is in use by another running game")
    expect read_file_bytes(home_book) == before
    quit(start("--book /home/ann/other"))

    press(first, "h\r")
    quit(first)
    expect shows(start(), "1/5 done")
  })
}

test "of several games that start at once, just one gets the book" with scenarios {
  at_home(() => {
    games = simulate(only: [], () => {
      started = List.filled_by(3, _ => start_command("", has_terminal: true))
      expect becomes_true(
        1m,
        () => started.all(game => game.exit_code() is not none or screen(game).contains("Stars:")),
      )
      started
    })

    expect games.map(game => game.exit_code() else 0).sorted() == [0, 1, 1]
  })
}

test "Ctrl-C and a hangup lose nothing" with scenarios {
  at_home(() => {
    game = start()
    press(game, "\r\rh\r")
    if each(true, false) { game.type_text("\x03") } else { game.signal(:hup) }
    expect game.wait_for_exit(1s) is not none
    expect shows(start(), "1/5 done")
  })
}
