// Runs the built program on a terminal of its own, for the scripts to share.
import exec
import net
import settings
import tasks
import extra/tui

const columns = 80
const rows = 24

// A running game. `screen` is a terminal emulator, which has played all the output that's been
// read.
pub type Running { child: exec.Child, terminal: net.ConnId, screen: tui.Pane }

pub fn built_program() -> exec.Command {
  settings.program("PROGRAM") else panic("PROGRAM isn't set")
}

// The book goes in the script's own folder, and never in the real home folder. The game always sees
// 80 columns, but a wider `screen` keeps a long line that it prints from wrapping.
pub fn Running.start(program: exec.Command, screen_columns: tui.Dimension = columns) -> Running {
  options = exec.Start {
    input: :terminal,
    output: :terminal,
    error: :terminal,
    rows,
    columns,
    settings: [exec.EnvVar { name: "HOME", value: "." }],
    input_permit: exec.any_input(),
  }

  :started(child) = exec.start(program, options) else panic("it didn't start")
  terminal = Exec.stream(child, :input) else panic("it has no terminal")
  Running { child, terminal, screen: tui.Pane.new(screen_columns, rows, 0) }
}

pub fn Running.press(self, keys: Str) { @terminal.add(keys.bytes) }

pub fn Running.shown(self) -> Text { @screen.frame(0).text() }

pub fn Running.wait_for(edit self, text: Str) {
  while not @shown().contains(text) {
    output = tasks.limit_waits(10s, () => @terminal.next()) catch _ { none }
    _ = @screen.push(output else panic("it didn't show {text}, but {@shown()}"))
  }
}

pub fn Running.resize(edit self, new_rows: tui.Dimension) {
  @screen.resize(columns, new_rows)
  if Exec.resize(@terminal, new_rows, columns) is not :done { panic("the terminal wasn't resized") }
}

// Returns the exit code.
pub fn Running.wait_for_exit(edit self) -> Int {
  // Read to the end, since it can't end while the terminal's buffer is full.
  while tasks.limit_waits(10s, () => @terminal.next()) is some(output) { _ = @screen.push(output) }
  :exited(code) = exec.wait_for_end(@child) else panic("it was killed")
  code
}

pub fn Running.kill(self) { _ = exec.stop(@child, :kill, 5s) }
