// What the screen shows, and what each key does.
import extra/term_ui as ui
import extra/tui { Key, Run, Style }
import ./app { App }
import ./facing_pane
import ./layers_pane
import ./marks { max_stars }
import ./palette { accent, bad, bold, dim, good }
import ./pieces { Place }
import ./sheets
import ./words { Tone }

const title = "Sewn Into a Corner"
const instructions_width = 33
const border_rows = 2

// On a smaller terminal, the Layers pane can't show every layer.
const min_columns = 80
const min_rows = 24

// term_ui holds an Esc back for 50 ms, in case it's the start of another key. This adds a little,
// for one that's read just after the resize that followed it.
const escape_delay = 60ms

// The rows that the panes get on a terminal of 80 by 24.
const min_pane_rows = 19

// With this many, the pattern's joins can stay on the screen too.
const rows_with_pattern = 31

// This runs again after every key, so the state changes only inside a handler.
pub fn show(edit app: App) {
  ui.with_size((columns, rows) => screen(edit app, columns, rows))
  if ui.is_pressed(:char('q')) { ui.quit() }
}

fn screen(edit app: App, columns: Size, rows: Size) {
  if columns < min_columns or rows < min_rows {
    app.was_just_hidden = true  // This needs no handler, since it's the same in every pass.
    return size_notice(columns, rows)
  }

  if app.was_just_hidden { drop_late_escape(edit app) }
  if app.is_at_table { work_table(edit app) } else { workshop(edit app) }
}

// This takes the place of a screen, so none of that screen's keys are heard.
fn size_notice(columns: Size, rows: Size) {
  ui.text(
    "This game needs {min_columns} by {min_rows}, and the terminal is {columns} by {rows}. Enlarge it, or press q to quit."
  )

  // Otherwise Ctrl-Z would suspend the game.
  _ = ui.is_pressed(:char('z'), mods: :ctrl)
}

// An Esc that was pressed under the notice may arrive once that has gone.
fn drop_late_escape(edit app: App) {
  ui.intercept_keys(event => event is :key(:escape, _))
  if ui.after("late escape", escape_delay) { app.was_just_hidden = false }
}

fn workshop(edit app: App) {
  ui.column(height: :fill, gap: 1, padding: (3, 1), () => {
    ui.row(() => {
      ui.label("╌╌╌ {title} ╌╌╌", style: accent)
      unsaved_warning(app)
    })

    ui.text(
      "You're the workshop's new apprentice, and somebody has shuffled the instructions. A seam joins every layer under the needle, and the work turns only through an opening. Find an order that makes each join and hides every raw edge."
    )
    chosen = ui.list(
      "projects",
      app.games.size,
      app.current,
      height: :fixed(app.games.size),
      at => project_row(app, at),
    )
    app.choose(chosen)
    ui.label("Stars: {app.total_stars()} of {max_stars * app.games.size}")
    ui.text(app.game().project.brief, style: dim)
  })

  key_line([("↑↓", "choose"), ("Enter", "start"), ("q", "quit")])
  if ui.is_pressed(:enter) { app.sit_down() }
}

fn unsaved_warning(app: App) {
  if app.is_unsaved { ui.label("  Not saved", style: bad) }
}

fn project_row(app: App, at: Size) {
  game = app.games[at]
  (mark, stars) = if app.best[at] is some(best) { ("✓", words.stars(best)) } else { (" ", "   ") }
  steps = "{game.order.size}"
  progress = if game.done() > 0 and not game.is_won() { "{game.done()}/{steps} done" } else { "" }
  ui.label(
    " {mark} {game.project.title.pad_end(28)}{steps.pad_start(2)} steps  {stars}  {progress}"
  )
}

fn work_table(edit app: App) {
  heading(app)
  ui.row(height: :fill, () => {
    instructions(edit app)
    ui.with_size((_, rows) => panes(app, rows))
  })

  about_selected(app)
  remark = app.remark()
  ui.column(
    height: :fixed(2),
    padding: (1, 0),
    () => ui.text(remark.text, style: tone_style(remark.tone)),
  )
  table_keys(edit app)
  if app.sheet is some(sheet) and sheets.show(sheet, app.game()) { app.sheet = none }
  if app.is_asking_to_deal { ask_to_deal(edit app) }
}

fn about_selected(app: App) {
  if app.told.is_unpick_refused {
    ui.label(" {words.cannot_unpick_alone}", style: bad)
  } else {
    ui.label(" {words.describe(app.selected().action)}", style: dim)
  }
}

fn ask_to_deal(edit app: App) {
  ui.intercept_keys(event => {
    if event is :key(:char('q'), :plain) | :key(:char('c'), :ctrl) { return false }
    app.is_asking_to_deal = false
    if event is :key(:char('y'), :plain) { app.deal_afresh() }
    true
  })

  // A dialog keeps the mouse from the instructions too.
  ui.dialog("deal", app.game().project.title, () => {
    ui.label("Deal this project afresh? Press y if so.", align: :center)
    if ui.is_pressed(:char('q')) { ui.quit() }
  })
}

table tone_style(tone: Tone) -> Style {
  :plain => Style {}
  :good  => good
  :bad   => bad
}

fn heading(app: App) {
  game = app.game()
  faults = game.project.faults(game.work())
  joins = game.project.joins.size
  raw = if faults.raw_edges.is_empty() { "hidden" } else { "showing" }
  ui.row(padding: (1, 0), () => {
    ui.label(game.project.title, style: accent)
    unsaved_warning(app)
    ui.spacer()
    if not faults.stray.is_empty() { ui.label("{faults.stray.size} stray · ", style: bad) }

    ui.label("joins {joins - faults.missing.size}/{joins} · raw edges {raw}")
  })
}

fn instructions(edit app: App) {
  ui.panel("Instructions", width: :fixed(instructions_width), () => {
    row = ui.list("order", app.game().order.size, app.cursor, at => instruction_row(app, at))
    app.select(row)
    ui.label("hints {app.game().hints} · unpicked {app.game().unpicked}", align: :right)
  })
}

fn instruction_row(app: App, at: Size) {
  game = app.game()
  number = "{at + 1}".pad_start(2)
  mark = row_mark(app.is_carrying and at == app.cursor, at < game.done(), at == game.done())
  ui.label("{number}{mark} {game.order[at].title}", style: Style { dim: at < game.done() })
}

table row_mark(is_carried: Bool, is_done: Bool, is_next: Bool) -> Str {
  true | _    | _    => "↕"
  _    | true | _    => "✓"
  _    | _    | true => "▸"
  _    | _    | _    => " "
}

fn panes(app: App, rows: Size) {
  // The pictures get their captions only if that leaves room for every layer.
  captions = if rows > min_pane_rows { 1 } else { 0 }
  picture_rows = facing_pane.picture_height + captions + border_rows
  work = app.game().work()
  layers(app)
  if rows >= rows_with_pattern {
    // The pattern can be read in full on its own sheet, so it gives way to the layers.
    spare = rows - picture_rows - (layers_pane.min_height(work.piles) + border_rows)
    ui.panel("Pattern", height: :at_most(spare), () => sheets.joins(app.game()))
  }

  ui.row(height: :fixed(picture_rows), () => {
    pile = app.game().pile_in_hand()
    ui.panel("Openings", width: :percent(40), () => {
      for line in words.openings(work) { ui.text(line) }
    })

    ui.panel("Facing out: {facing_pane.summary(pile)}", width: :fill, () => {
      ui.canvas((edit frame) => facing_pane.draw(edit frame, work, pile))
    })
  })
}

fn layers(app: App) {
  aimed_at: List<Place> = if app.selected().action is :sew(stitching) {
    stitching.places
  } else {
    []
  }

  ui.panel("Layers: ▲▼ right side, ╋ sewn, ≈ raw", height: :fill, () => {
    ui.canvas((edit frame) => layers_pane.draw(edit frame, app.game(), aimed_at))
  })
}

fn table_keys(edit app: App) {
  if app.is_carrying {
    key_line([("↑↓", "move it"), ("Space", "put it down")])
  } else if app.has_next_project() {
    key_line([("n", "next project"), ("←", "unpick"), ("Esc", "all projects"), ("q", "quit")])
  } else {
    key_line([
      ("Space", "move"),
      ("→", "step"),
      ("←", "unpick"),
      ("Enter", "do it next"),
      ("p", "pattern"),
      ("?", "help"),
      ("q", "quit"),
    ])
  }

  if ui.is_pressed(:char(' ')) { app.toggle_carrying() }
  if ui.is_pressed(:right) { app.step() }
  if ui.is_pressed(:left) { app.step_back() }
  if ui.is_pressed(:enter) { app.do_selected() }
  if ui.is_pressed(:char('u')) { app.unpick_one_seam() }
  if ui.is_pressed(:char('a')) { app.run() }
  if ui.is_pressed(:char('r')) { app.rewind(0) }
  if ui.is_pressed(:char('h')) { app.hint() }
  if ui.is_pressed(:char('d')) { app.is_asking_to_deal = true }
  if app.has_next_project() and ui.is_pressed(:char('n')) { app.next_project() }
  if ui.is_pressed(:char('p')) { app.sheet = :pattern }
  if ui.is_pressed(:char('?')) { app.sheet = :help }
  if ui.is_pressed(:escape) { app.get_up() }
}

fn key_line(keys: [(Str, Str)]) {
  runs = keys.flat_map(((key, action)) => [
    Run { text: " {key} ", style: bold },
    Run { text: "{action} ", style: dim },
  ])
  ui.styled_text(runs, wraps: false)
}
