// These tests run the real main on a fake terminal. Time is simulated, so waiting takes no time.
import sockets { FakeSignals }
import system { FakeDisk, FakeEnv, FakeLog, FakeStdin, FakeStdout }
import unix { FakeProcess, FakeTerminal }
import /test/keys { ctrl_c, escape }

with Env = FakeEnv { vars: Map(), arguments: ["--book", "book"] },
  Fs, Disk, FileInfo, FileControl = FakeDisk.new(),
  Log = FakeLog.new(),
  Process = FakeProcess.new(),
  Signals = FakeSignals.new(),
  Stdin = FakeStdin { input: [], stays_open: true },
  Stdout, Console = FakeStdout.new(),
  Terminal = FakeTerminal.new()

test "q quits, and the terminal is put back" {
  // If the q were lost, the program would rightly keep running.
  run_as_written()
  Stdin.after(2s, "q")
  expect main() == 0 and Terminal.mode is :normal
  expect Stdout.out.contains("Sewn Into a Corner")
}

test "Ctrl-C isn't a success" {
  run_as_written()
  Stdin.after(1s, ctrl_c)
  expect main() == 130
}

test "Ctrl-C quits from the question that d asks" {
  run_as_written()
  Stdin.after(1s, "\r\rd")
  Stdin.after(2s, ctrl_c)
  expect main() == 130 and Stdout.out.contains("afresh?")
}

test "the terminal is put back after SIGTERM" {
  run_as_written()  // If the signal were lost, the program would rightly keep running.
  Signals.after(1s, :term)
  _ = main()
  expect Terminal.mode is :normal and Signals.exit_signal == :term
}

test "it says so if there's no terminal" {
  Terminal.attached = false
  expect main() == 1 and Log.lines.any(line => line.contains("can't use the terminal"))
  expect not Fs.files.has("book")
}

fn resize_after(time: Duration, columns: Int, rows: Int) {
  Terminal.after(time, columns, rows)
  Signals.after(time, :winch)
}

test "the notice comes and goes with the terminal's size, and q quits from it" {
  run_as_written()
  Terminal.columns = 79
  Stdin.after(1s, "\r")
  resize_after(2s, 80, 24)
  resize_after(3s, 10, 3)
  Stdin.after(4s, "q")
  expect main() == 0 and Terminal.mode is :normal

  // Each of these words is drawn by just one of the screens.
  expect ["Enlarge", "apprentice", "an…"].all(word => Stdout.out.contains(word))
  expect not Stdout.out.contains("Pattern")
}

test "Ctrl-C quits from the notice" {
  run_as_written()
  Terminal.rows = 23
  Stdin.after(1s, ctrl_c)
  expect main() == 130 and Terminal.mode is :normal
}

test "Esc counts only if it's pressed once the notice has gone, however close the two are" {
  run_as_written()
  pressed = each(2900ms, 2951ms, 2980ms, 2999ms, 3000ms, 3020ms, 3100ms)
  Stdin.after(1s, "\r\r")
  resize_after(2s, 80, 23)
  Stdin.after(pressed, escape)
  resize_after(3s, 80, 24)
  Stdin.after(4s, "q")
  expect main() == 0

  // The projects are drawn at the start, and again only if the Esc left the table.
  expect Stdout.out.utf8_lossy().count("apprentice,") == if pressed > 3s { 2 } else { 1 }
}
