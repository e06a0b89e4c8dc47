// The pattern and the help, which are shown over the table.
import extra/term_ui as ui
import extra/tui { Key, Run }
import ./app { Sheet }
import ./game { Game }
import ./palette { bad, bold, dim, good }
import ./words

const width = 76

const rules: List<Text> = [
  "A seam joins every layer under the needle. On the machine's free arm, it spares the far wall of an open bag.",
  "The work turns only through an opening. A seam's raw edges stay on the side that was outermost when it was sewn.",
  "You win if you make the pattern's joins and no others, and no opening leads to a raw edge.",
  "A win earns a star each for no hints, no unpicked seams and being ready to use. A shoe bag or satchel is ready only with its lining inside.",
]

const keys: List<(Text, Text)> = [
  ("↑ ↓", "select an instruction"),
  ("Space", "pick it up to move it, or put it down"),
  ("Enter", "do it next, or unpick it if it's done"),
  ("u", "unpick just that seam, and leave the other steps done"),
  ("→ ←", "do the next step, or unpick the last"),
  ("a r", "do all the rest, or rewind to the start"),
  ("h p", "ask the master for a hint, or see the pattern"),
  ("d", "deal this project afresh, with both counts at zero"),
  ("Esc q", "go back to the projects, or quit"),
]

// Returns true when the player puts the sheet away.
pub fn show(sheet: Sheet, game: Game) -> Bool {
  var is_put_away = false
  title = if sheet is :pattern { "Pattern: {game.project.title}" } else { "How to play" }
  ui.dialog(sheet.name, title, width: :fixed(width), () => {
    match sheet {
      :pattern => pattern(game)
      :help => help()
    }

    ui.label("Press Enter to go to the table.", style: dim)
    for key in [Key.enter, :escape, :char(' '), :char('p'), :char('?')] {
      if ui.is_pressed(key) { is_put_away = true }
    }

    if ui.is_pressed(:char('q')) { ui.quit() }
  })

  is_put_away
}

fn pattern(game: Game) {
  ui.text(game.project.brief)
  ui.label("")
  ui.label("Make these joins and no others, and hide every raw edge:", style: bold)
  joins(game)
  ui.label("")
}

pub fn joins(game: Game) {
  work = game.work()
  for join in game.project.joins {
    mark = if join.is_made(work) { Run { text: " ✓ ", style: good } } else { Run { text: " · " } }
    ui.styled_text([mark, Run { text: "{join.place.name.pad_end(7)}{words.pieces(join.pieces)}" }])
  }

  if game.project.faults(work).stray.first() is some(seam) {
    ui.text(" ╳ {seam.place.name.pad_end(7)}{words.pieces(seam.pieces())}", style: bad)
  }
}

// With its border and the line that puts it away, this takes all of 24 rows.
fn help() {
  for rule in rules { ui.text(rule) }
  ui.label("")
  for (key, action) in keys {
    ui.styled_text([Run { text: " {key.pad_end(7)}", style: bold }, Run { text: action }])
  }

  ui.label("")
  ui.label("▲▼ the way a right side faces   ┳┻ a seam   ╮╯ a fold   ╳ a stray seam")
  ui.label("≈ a raw edge that shows         █ right side   ░ wrong side")
}
