// A section through the work. Each layer is a row, each place is a column, and each seam is a line
// through the layers that it caught.
import extra/tui { Frame, Style }
import ./game { Game }
import ./palette
import ./pieces { Edge, Piece, Place }
import ./pile { Layer, Pile }
import ./seam { Finish, Seam }

// A pile's bracket, the longest title and the arrow after it.
const label_width = 14

// `bracket` is the part of the bracket round its pile that's on this row.
data Row { layer: Layer, y: Int, bracket: Str }

// A seam, and the rows from its highest layer to its lowest. Seams that would overlap in a column
// go in different lanes.
data Thread { seam: Seam, top: Int, bottom: Int, lane: Int }

data Column { place: Place, threads: List<Thread>, width: Int }

// The headings of `aimed_at` are highlighted, to show where the selected instruction would sew.
pub fn draw(edit frame: Frame, game: Game, aimed_at: [Place]) {
  work = game.work()
  rows = lay_out_rows(work.piles, frame.rows)
  columns = places_used(game).map(place => lay_out_column(place, work.seams, rows))
  spare = max(frame.columns - label_width - columns.sum(column => column.width), 0) / columns.size
  raw_edges = work.air().raw_edges
  in_hand = game.pile_in_hand()
  for row in rows { draw_label(edit frame, row, in_hand.has(row.layer.piece)) }

  var left = label_width
  for column in columns {
    width = column.width + spare
    x = left + spare / 2
    heading_style = if aimed_at.has(column.place) { palette.accent } else { palette.dim }
    frame.put(x, 0, column.place.name, heading_style)
    for row in rows {
      piece = row.layer.piece
      if piece.covers(column.place) { frame.put(left, row.y, "━".repeat(width), cloth(piece)) }
      if raw_edges.has(Edge { piece, place: column.place }) {
        frame.put(x, row.y, "≈", palette.bad)
      }
    }

    for thread in column.threads {
      draw_thread(edit frame, x + 1 + thread.lane, thread, rows, game)
    }

    left += width
  }
}

// The rows that it takes to show the headings and every layer.
pub fn min_height(piles: [Pile]) -> Int { 1 + piles.sum(pile => pile.layers.size) }

fn cloth(piece: Piece) -> Style { Style { color: palette.cloth_color(piece.part) } }

fn places_used(game: Game) -> List<Place> {
  Place.all.filter(place => {
    game.project.joins.any(join => join.place == place)
      or game.work().piles.any(pile => pile.layers.any(layer => layer.piece.has_edge(place)))
  })
}

// The first row is for the headings. Piles have a blank row between them if there's room.
fn lay_out_rows(piles: [Pile], height: Int) -> List<Row> {
  is_roomy = min_height(piles) + piles.size - 1 <= height
  var rows = List<Row>(), y = 1
  for pile in piles {
    for depth, layer in pile.layers {
      rows.push(Row { layer, y, bracket: bracket(depth == 0, depth == pile.layers.size - 1) })
      y += 1
    }

    if is_roomy { y += 1 }
  }

  rows
}

table bracket(is_first: Bool, is_last: Bool) -> Str {
  true  | true  => "["
  true  | false => "┌"
  false | false => "│"
  false | true  => "└"
}

fn lay_out_column(place: Place, seams: [Seam], rows: [Row]) -> Column {
  var threads = List<Thread>(), width = place.name.size + 1
  for seam in seams.filter(seam => seam.place == place) {
    caught = rows.filter(row => seam.has(row.layer.piece))
    (top, bottom) = (caught[0].y, caught[caught.size - 1].y)
    var lane = 0
    while threads.any(other => other.lane == lane and other.top <= bottom and top <= other.bottom) {
      lane += 1
    }

    threads.push(Thread { seam, top, bottom, lane })
    width = max(width, lane + 2)
  }

  Column { place, threads, width }
}

fn draw_label(edit frame: Frame, row: Row, is_in_hand: Bool) {
  piece = row.layer.piece
  frame.put(0, row.y, row.bracket, if is_in_hand { palette.accent } else { palette.dim })
  frame.put(1, row.y, piece.title, cloth(piece))
  frame.put(label_width - 1, row.y, if row.layer.up is :right { "▲" } else { "▼" }, Style {})
}

fn draw_thread(edit frame: Frame, x: Int, thread: Thread, rows: [Row], game: Game) {
  seam = thread.seam
  is_stray = game.project.is_stray(seam)
  is_new = game.stages.last()?.effect is some(:sewn(seams)) and seams.has(seam)
  style = if is_stray {
    palette.bad
  } else if seam.finish is :crease {
    cloth(seam.layers[0].piece)
  } else if is_new {
    palette.accent
  } else {
    palette.bold
  }

  for y in thread.top..=thread.bottom { frame.put(x, y, "│", style) }
  for row in rows.filter(row => seam.has(row.layer.piece)) {
    glyph = if is_stray {
      "╳"
    } else {
      stitch(seam.finish, row.y == thread.top, row.y == thread.bottom)
    }

    frame.put(x, row.y, glyph, style)
  }
}

// A seam's ends have to show, or two seams in one lane would look like one through all the layers.
table stitch(finish: Finish, is_first: Bool, is_last: Bool) -> Str {
  :crease | true  | _     => "╮"
  :crease | false | _     => "╯"
  _       | true  | true  => "╪"
  _       | true  | false => "┳"
  _       | false | false => "╋"
  _       | false | true  => "┻"
}
