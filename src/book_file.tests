// These run the real main on a simulated machine, one game after another or side by side.
import extra/tui
import server/scenarios {
  CommandResult, HostProcess, becomes_true, main_host, read_file_bytes, remove_file, run_command,
  set_disk_fault, start_command, wait, write_file,
}
import sim
import system { FakeDisk }
import unix { FakeProcess }
import ./app { App }
import ./catalog { apron, sachet, satchel }
import ./main
import /test/keys { ctrl_c, down, escape, left, right, up }
import /test/steps { as_far_as, index_of }

const home_book = "/home/ann/.sewn-book"

fn at_home(scene: fn()) {
  scenarios.run(
    main.main,
    autostart: false,
    settings: ["HOME=/home/ann"],
    files: [("/home/ann/note", "")],
    scene,
  )
}

fn screen(game: HostProcess) -> Text {
  var pane = tui.Pane.new(80, 24, 0)
  _ = pane.push(game.terminal_output().bytes)
  pane.frame(0).text()
}

// Whether the screen comes to show this within a second, however it's spaced.
fn shows(game: HostProcess, text: Str) -> Bool {
  becomes_true(1s, () => screen(game).words().list().join(" ").contains(text))
}

fn start(arguments: Str = "") -> HostProcess {
  game = start_command(arguments, has_terminal: true)
  expect shows(game, "Stars:")
  game
}

fn press(game: HostProcess, keys: Str) {
  game.type_text(keys)
  wait(100ms)
}

// Selects the first instruction with this title, and presses Enter.
fn follow(game: HostProcess, title: Str) {
  shown = screen(game)
  row = shown.lines()[2..].find_where(line => line.contains(title)) else panic("{title} is listed")
  press(game, "{up.repeat(16)}{down.repeat(row)}\r")
}

fn win_sachet(game: HostProcess) {
  press(game, "\r\r")
  for step in sachet.working_order { follow(game, step.title) }
}

// The rows of the Instructions pane.
fn instructions(game: HostProcess) -> List<Text> {
  screen(game).lines()[2..18].map(row => copy row.split_text("│").list()[1])
}

fn quit(game: HostProcess) {
  game.type_text("q")
  expect game.wait_for_exit(1s) == 0 and game.stderr() == ""
}

// Checks that the game leaves the screen alone and exits with 1, and returns its one line.
fn refusal(arguments: Str) -> Text {
  game = start_command(arguments, has_terminal: true)
  expect game.wait_for_exit(1s) == 1
  said = game.terminal_output()
  expect not said.contains(escape) and said.lines().size == 1
  said.trim()
}

test "a sachet keeps its work, its verdict and its stars from one run to the next" with scenarios {
  at_home(() => {
    first = start()
    win_sachet(first)
    expect shows(first, "Well sewn! Every join is made, and no raw edge shows. ★★★")
    table = screen(first)
    quit(first)
    expect read_file_bytes(home_book) is not none

    second = start()
    expect shows(second, "✓ Lavender sachet 5 steps ★★★") and shows(second, "Stars: 3 of 21")
    press(second, "\r")
    expect screen(second) == table
    press(second, "{left}{right}")
    expect shows(second, "★★☆ You unpicked a seam.")
    press(second, escape)
    expect shows(second, "✓ Lavender sachet 5 steps ★★★")
  })
}

test "a book that's damaged or not allowed is refused, and left as it is" with scenarios {
  at_home(() => {
    good = App.new(1).book()
    var doubled = copy good
    edit order = doubled.pages[index_of(apron)].order
    order[0] = order[1]
    saved = good.to_bytes()
    cases: List<(List<u8>, Text)> = [
      ([], "is damaged"),
      (copy "hello".bytes, "is damaged"),
      (copy saved[..saved.size / 2], "is damaged"),
      (doubled.to_bytes(), `holds an order or steps that "Lined apron" doesn't allow`),
    ]

    for (contents, why) in cases {
      write_file("bad", contents)
      expect refusal("--book bad") == "sewn: the book bad {why}"
      expect read_file_bytes("bad") == contents
      if why == "is damaged" { expect read_file_bytes("bad.lock") is none }
    }
  })
}

test "a book that has no folder or can't be read is refused" with scenarios {
  at_home(() => {
    expect refusal("--book nowhere/book").ends_with("has no folder to go in")
    expect refusal("--book /home/ann/note/book").ends_with("has no folder to go in")
    expect refusal("--book /home/ann").contains("can't be read")
    quit(start())
    main_host().edit_disk(disk => disk.denied = [home_book])
    expect refusal("").contains("can't be read")
  })
}

test "--help lists --book, an unknown option is refused, and neither makes a file" with scenarios {
  at_home(() => {
    help = run_command("--help")
    expect help.exit_code == 0
      and help.stdout.starts_with("usage: sewn")
      and help.stdout.contains("--book PATH")
    expect run_command("--nope")
      == CommandResult { exit_code: 2, stderr: "sewn: unknown option --nope (see --help)\n" }
    expect read_file_bytes(home_book) is none and read_file_bytes("{home_book}.lock") is none
  })
}

test "with no home folder, it needs --book" with scenarios {
  scenarios.run(main.main, autostart: false, settings: ["HOME="], () => {
    expect refusal("").contains("HOME")
    quit(start("--book book"))
  })
}

test "a second game is refused the first one's book, but not another in its folder" with scenarios {
  at_home(() => {
    first = start()
    press(first, "\r\r")
    before = read_file_bytes(home_book)
    expect refusal(each("", "--book /home/../home/ann/.sewn-book"))
      .ends_with("is in use by another running game")
    expect read_file_bytes(home_book) == before
    quit(start("--book /home/ann/other"))

    press(first, "h\r")
    quit(first)
    expect shows(start(), "1/5 done")
  })
}

test "of several games that start at once, just one gets the book" with scenarios {
  at_home(() => {
    games = simulate(only: [], () => {
      started = List.filled_by(3, _ => start_command("", has_terminal: true))
      expect becomes_true(
        1m,
        () => started.all(game => game.exit_code() is not none or screen(game).contains("Stars:")),
      )
      started
    })

    expect games.map(game => game.exit_code() else 0).sorted() == [0, 1, 1]
  })
}

test "Ctrl-C and a hangup lose nothing" with scenarios {
  at_home(() => {
    game = start()
    press(game, "\r\rh\r")
    if each(true, false) { game.type_text(ctrl_c) } else { game.signal(:hup) }
    expect game.wait_for_exit(1s) is not none
    expect shows(start(), "1/5 done")
  })
}

test "a killed game keeps its satchel, and doesn't keep the book in use" with scenarios {
  at_home(() => {
    first = start()
    press(first, "{down.repeat(index_of(satchel))}\r\r")
    for title in as_far_as(satchel, "Sew round the mouth") { follow(first, title) }
    press(first, "h{up.repeat(16)}{down.repeat(14)} {down} ")
    order = instructions(first)
    wait(2s)
    first.signal(:kill)

    second = start()
    expect shows(second, "Satchel with a flap 16 steps 13/16 done")
    press(second, "\r")
    expect instructions(second) == order and shows(second, "hints 1 · unpicked 0")
    expect screen(second).count("▲") + screen(second).count("▼") == 8 + 2  // Two are in the title.
    table = screen(second)
    press(second, "d")
    expect shows(second, "afresh?")
    press(second, left)
    expect screen(second) == table
  })
}

test "Not saved shows from a failed write until one succeeds" with scenarios {
  at_home(() => {
    game = start()
    press(game, "{down}\r\r")
    set_disk_fault(each(:full, :error), checks_next_run: false)
    follow(game, "Sew on the pocket")
    expect shows(game, "Not saved") and shows(game, "1✓")
    press(game, escape)
    expect shows(game, "Stars:") and shows(game, "Not saved")

    set_disk_fault(:ok)
    press(game, "\r")
    follow(game, "Stitch on the ties")
    expect not screen(game).contains("Not saved")
    quit(game)
    expect shows(start(), "Lined apron 8 steps 2/8 done")
  })
}

test "it tries again on quitting, and says so in one line if that fails too" with scenarios {
  at_home(() => {
    game = start()
    press(game, "\r\r")
    set_disk_fault(:full)
    press(game, "h\r")
    expect shows(game, "Not saved")
    if each(true, false) {
      set_disk_fault(:ok)
      quit(game)
      expect shows(start(), "1/5 done")
    } else {
      game.type_text(each("q", ctrl_c))
      expect game.wait_for_exit(1s) == 1 and game.stderr().lines().size == 1
      (_, some(after)) = game.terminal_output().cut_text("\x1b[?1049l") else panic("it's put back")
      expect after.contains("couldn't save the book")
      expect not screen(start()).contains("done")
    }
  })
}

test "quitting loses nothing, however slow the disk and however soon it comes" with scenarios {
  at_home(() => {
    game = start()
    set_disk_fault(:slow(200ms))
    game.type_text("\r\rh\r")
    wait(each(0ms, 100ms, 300ms))
    game.type_text("h\rq")
    expect game.wait_for_exit(5s) == 0
    expect shows(start(), "2/5 done")
  })
}

test "a game that lost its lock doesn't overwrite what another has saved since" with scenarios {
  at_home(() => {
    first = start()
    press(first, "\r\r")
    remove_file("{home_book}.lock")
    second = start()
    press(second, "\rh\rh\r")
    press(first, "h\r")
    expect shows(first, "Not saved")
    quit(second)

    first.type_text("q")
    expect first.wait_for_exit(1s) == 1
    expect shows(start(), "2/5 done")
  })
}

test "if the book and its lock are removed, the next change brings both back" with scenarios {
  at_home(() => {
    game = start()
    press(game, "\r\r")
    for name in [home_book, "{home_book}.lock"] { remove_file(name) }
    press(game, "h\r")
    expect refusal("").ends_with("is in use by another running game")
    game.signal(:kill)
    expect shows(start(), "1/5 done")
  })
}

test "no kill, power cut or failing disk spoils the book, and a clean exit loses nothing"
    with scenarios {
  at_home(() => {
    first = start()
    press(first, "\r\rh\r")
    quit(first)

    exit_code = simulate(() => {
      game = start_command("", has_terminal: true)
      for keys in ["\rh\r", "h\r", "q"] { press(game, keys) }
      game.wait_for_exit(1h)
    })

    done = App.resume(Book.from_bytes(read_file_bytes(home_book) else []), 1).game().done()
    expect if exit_code == 0 { done == 3 } else { 1 <= done <= 3 }
  })
}

test "a book that can't be locked is played, and saved once it can be" with scenarios {
  at_home(() => {
    main_host().edit_disk(disk => disk.denied = ["{home_book}.lock"])
    game = start()
    expect shows(game, "Not saved") and read_file_bytes(home_book) is none
    main_host().edit_disk(disk => disk.denied = [])
    press(game, down)
    expect not screen(game).contains("Not saved")
    expect refusal("").ends_with("is in use by another running game")
  })
}

fn quit_from_changed_book(game: HostProcess) {
  game.type_text("q")
  expect game.wait_for_exit(5s) == 1
  expect game.stderr().trim()
    == "sewn: couldn't save the book: it was changed while the game was running"
}

test "a book that's put back while the game runs is left alone, as is any other file"
    with scenarios {
  at_home(() => {
    first = start()
    win_sachet(first)
    quit(first)
    backup = read_file_bytes(home_book) else panic("it was saved")
    remove_file(home_book)

    game = start()
    wait(1s)
    put_back = each(copy backup, copy "hello".bytes, [], List.filled(max_bytes + 1, u8(0)))
    write_file(home_book, put_back)
    if each(false, true) {
      press(game, down)
      expect shows(game, "Not saved")
      press(game, "\r\rh\r")
      expect shows(game, "1✓") and shows(game, "Not saved")
    }

    quit_from_changed_book(game)
    expect read_file_bytes(home_book) == put_back
    if put_back == backup { expect shows(start(), "Lavender sachet 5 steps ★★★") }
  })
}

test "a book that's removed, or replaced by a copy of itself, hasn't changed" with scenarios {
  at_home(() => {
    game = start()
    win_sachet(game)
    wait(1s)
    same = read_file_bytes(home_book) else panic("it was saved")
    remove_file(home_book)
    if each(false, true) {
      write_file(home_book, same)
      for keys in [escape, down] { press(game, keys) }
    }

    quit(game)
    expect shows(start(), "Lavender sachet 5 steps ★★★")
  })
}

// There are only a few books, so that one that's put back is often one that the game has had.
type Few = Size where it < 3

// `failing` is how many of the save's changes to the disk work before one fails.
type Happening = save(Few, failing: Failing?) | put_back(Few) | scribble(List<u8>) | remove
type Failing = Size where it < 8

fn small_book(selected: Few) -> Book { Book { pages: [], selected } }

test "whatever else writes the book, a save works just when it holds what the game left, or is gone" (
  happenings: List<Happening>,
) with Fs, Disk, FileInfo, FileControl = FakeDisk.new(), Process = FakeProcess.new() {
  var file = BookFile.open("book"), left_there: List<u8>? = none
  for happening in happenings {
    match happening {
      :put_back(which) => Fs.write_file("book", small_book(which).to_bytes())
      :scribble(junk) => Fs.write_file("book", junk)
      :remove => io.remove("book")
      :save(which, failing) => {
        (book, before) = (small_book(which), contents("book"))
        if failing is some(count) { Fs.failing_changes = [count] }
        var has_worked = true
        file.save(book) catch _ { has_worked = false }
        Fs.failing_changes = []

        after = contents("book")
        if before is not none and before != left_there {
          expect not has_worked and after == before
        } else {
          expect has_worked or failing is not none
          expect after == book.to_bytes() or not has_worked and after == before
          if after is not none { left_there = after }
        }
      }
    }
  }
}

test "a book that's put back or removed is noticed on a slow disk too" with scenarios {
  at_home(() => {
    backup = App.new(2).book().to_bytes()
    game = start()
    set_disk_fault(:slow(200ms))
    game.type_text(down)
    wait(each(50ms, 150ms, 250ms, 350ms, 450ms))
    if each(true, false) {
      write_file(home_book, backup)
      quit_from_changed_book(game)
      expect read_file_bytes(home_book) == backup
    } else {
      remove_file(home_book)
      game.type_text("q")
      expect game.wait_for_exit(5s) == 0
      expect Book.from_bytes(read_file_bytes(home_book) else []).selected == 1
    }
  })
}

// Runs `meddle` just before this file operation of a save. Returns how many writes and syncs the
// save had made by then, or none if it has fewer operations.
fn during_save(game: HostProcess, operation: Int, meddle: concurrent fn()) -> Int? {
  wait(1s)
  before = main_host().edit_disk(disk => disk.changes_tried)
  sim.pause_at_file_operation(
    operation,
    1m,
    () => press(game, down),
    _ => {
      made = main_host().edit_disk(disk => disk.changes_tried) - before
      meddle()
      made
    },
  ).1
}

test "a book that's put back during a save is lost only in an instant with no write or sync in it"
    with scenarios {
  at_home(() => {
    backup = App.new(2).book().to_bytes()
    var operation = 1, lost_after = Set<Int>()
    loop {
      game = start()
      made = during_save(game, operation, () => write_file(home_book, backup)) else break
      wait(1s)
      if read_file_bytes(home_book) == backup {
        quit_from_changed_book(game)
      } else {
        lost_after.add(made)
        quit(game)
      }

      remove_file(home_book)
      operation += 1
    }

    expect operation > 5 and lost_after.size <= 1
  })
}

// Unlike `remove_file`, this leaves the contents to whoever has the file open, as a real disk does.
fn unlink_book() {
  io.remove("/home/ann/.sewn-book") catch e { panic("{e}") }
  expect read_file_bytes(home_book) is none
}

test "a book that's removed during a save is written again" with scenarios {
  at_home(() => {
    var operation = 1
    loop {
      game = start()
      _ = during_save(game, operation, unlink_book) else break
      expect not screen(game).contains("Not saved")
      quit(game)
      expect Book.from_bytes(read_file_bytes(home_book) else []).selected == 1
      remove_file(home_book)
      operation += 1
    }

    expect operation > 5
  })
}

test "a book that's put in place of a link is the book from then on"
    with Fs, Disk, FileInfo, FileControl = FakeDisk.new(), Process = FakeProcess.new() {
  file_details.make_symlink("elsewhere", "book")
  var file = BookFile.open("book")
  file.save(small_book(0))
  put_back = each(0, 1)
  io.remove("book")
  io.save("book", small_book(put_back).to_bytes())

  var has_worked = true
  file.save(small_book(2)) catch _ { has_worked = false }
  expect has_worked == (put_back == 0)
  expect contents("book") == small_book(if has_worked { 2 } else { put_back }).to_bytes()
}

test "quitting prints nothing once an unwritable folder is mended, and one line if it isn't"
    with scenarios {
  at_home(() => {
    quit(start())
    file_details.chmod("/home/ann", 0o555)
    game = start()
    press(game, down)
    expect shows(game, "Not saved")
    if each(true, false) {
      file_details.chmod("/home/ann", 0o755)
      press(game, down)
      expect not screen(game).contains("Not saved")
      quit(game)
    } else {
      game.type_text("q")
      expect game.wait_for_exit(1s) == 1 and game.stderr().lines().size == 1
      expect game.stderr().starts_with("sewn: couldn't save the book")
    }
  })
}
