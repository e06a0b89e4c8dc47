// What the screen shows, and what each key does.
import extra/term_ui as ui
import ./pieces { Piece }

pub fn show(edit selected: Size) {
  ui.panel("Sewn Into a Corner", () => {
    selected = ui.list("pieces", Piece.all.size, selected, at => ui.label(Piece.all[at].title))
  })

  if ui.is_pressed(:char('q'), help: "quit") { ui.quit() }
  ui.key_help()
}
