// A player at the keyboard, for the tests in this folder. A Session runs the view with no terminal.
import extra/term_ui as ui
import extra/tui { Frame }
import /src/app { App }
import /src/book { Book }
import /src/facing_pane
import /src/project { Project }
import /src/view
import /test/keys { down, up }
import /test/steps { index_of, named, position_to_do, working_titles }

pub data Player { app: App, session: ui.Session }

// Starts at the list, with no book.
pub fn Player.new(size: (Int, Int) = (80, 24)) -> Player {
  Player { app: App.new(1), session: ui.Session.new(size) }
}

pub fn Player.at_project(project: Project, size: (Int, Int) = (80, 24)) -> Player {
  var player = Player.new(size)
  player.press("{down.repeat(index_of(project))}\r\r")  // The second Enter puts the pattern away.
  player
}

// Quits, and starts again from the book's bytes.
pub fn Player.restarted(self) -> Player {
  book = Book.from_bytes(@app.book().to_bytes())
  Player { app: App.resume(book, 2), session: ui.Session.new((80, 24)) }
}

// What the player does.

pub fn Player.press(edit self, keys: Str) {
  @session.send_keys(keys)
  _ = @render()
}

// Presses these keys, and sits down again if they leave the table.
pub fn Player.press_and_return(edit self, keys: Str) {
  @press(keys)
  if not @app.is_at_table { @press("\r") }
}

pub fn Player.resize(edit self, columns: Int, rows: Int) {
  @session.resize((columns, rows))
  _ = @render()
}

// Selects the first instruction with this title, whether or not it's done.
pub fn Player.select(edit self, title: Str) {
  row = @app.game().order.find_where(instruction => instruction.title == title)
  @press(@arrows_to(row else panic("the project has no instruction {title}")))
}

// Selects each of these instructions in turn, and presses Enter.
pub fn Player.follow(edit self, titles: [Text]) {
  for instruction in named(@app.game().project, titles) {
    @press("{@arrows_to(position_to_do(@app.game(), instruction))}\r")
  }
}

pub fn Player.follow_working_order(edit self) { @follow(working_titles(@app.game().project)) }

pub fn Player.left_to_do(self) -> Int { @app.game().order.size - @app.game().done() }

// Presses Enter on the instruction that's this far below the next.
pub fn Player.follow_by_offset(edit self, offset: Int) {
  @press("{@arrows_to(@app.game().done() + offset)}\r")
}

fn Player.arrows_to(self, row: Int) -> Text {
  if row < @app.cursor { up.repeat(@app.cursor - row) } else { down.repeat(row - @app.cursor) }
}

// What the player sees.

fn Player.render(edit self) -> Frame {
  @session.render((edit provider) => with ui.View = edit provider { view.show(edit @app) })
}

pub fn Player.screen(edit self) -> Text { @render().text() }

// The screen, and what's selected on it.
pub fn Player.look(edit self) -> (Text, Text) {
  frame = @render()
  (frame.text(), ui.highlighted_text(frame))
}

// All that's on the screen, as one line.
pub fn Player.all_words(edit self) -> Text { single_spaced(@screen()) }

// The selected project's row in the list.
pub fn Player.listed(edit self) -> Text { single_spaced(@look().1) }

// The rows of the Instructions pane.
pub fn Player.steps(edit self) -> List<Text> {
  @screen()
    .lines()[2..][..@app.game().order.size]
    .map(row => single_spaced(row.split_text("│").list()[1]))
}

pub fn Player.selected_step(edit self) -> Text { @steps()[@app.cursor] }

pub fn Player.counts(edit self) -> Text {
  screen = @screen()
  (_, some(rest)) = screen.cut_text(" hints ") else panic("the counts are shown")
  "hints {rest.cut_text("│").0}"
}

// Whether the Layers pane has a row for this piece.
pub fn Player.has_layer(edit self, piece: Str) -> Bool {
  screen = @screen()
  ["▲", "▼"].any(arrow => screen.contains("{piece.pad_end(12)}{arrow}"))
}

// Checks that the Layers pane shows every layer, and every place that has a join.
pub fn Player.check_layers_pane(edit self) {
  screen = @screen()
  headings = screen.lines()[2]
  for join in @app.game().project.joins { expect headings.contains(join.place.name) }
  for pile in @app.game().work().piles {
    for layer in pile.layers {
      label = "{layer.piece.title.pad_end(12)}{if layer.up is :right { "▲" } else { "▼" }}"
      expect (label, screen.contains(label)) == (label, true)
    }
  }
}

// The lines that are written in the Openings pane.
pub fn Player.openings(edit self) -> List<Text> {
  screen = @screen()
  rows = screen.lines()
  heading = rows.find_where(row => row.contains("Openings")) else panic("the pane is shown")
  rows[heading + 1..][..facing_pane.picture_height]
    .map(row => copy row.split_text("│").list()[3].trim())
    .filter(line => not line.is_empty())
}

// The row under the panes, which is about the selected instruction.
pub fn Player.description(edit self) -> Text {
  screen = @screen()
  rows = screen.lines()
  rows[rows.size - 4].trim()
}

// The two rows under that, which say how the last step went, as one line.
pub fn Player.message(edit self) -> Text {
  screen = @screen()
  rows = screen.lines()
  rows[rows.size - 3..][..2].map(row => row.trim()).join(" ").trim()
}

// The bottom row, which offers some keys.
pub fn Player.key_line(edit self) -> Text {
  screen = @screen()
  rows = screen.lines()
  rows[rows.size - 1].trim()
}

fn single_spaced(text: Str) -> Text { text.words().list().join(" ") }

// What the master says when all that's done can win.
pub fn nod(next: Str) -> Text { "The master nods. \"{next}\" could come next." }
