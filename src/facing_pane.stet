// Pictures of the pile in hand, from above and from below.
import extra/tui { Frame, Style }
import ./palette
import ./pieces { Edge, Face, Place, Shape }
import ./pile { Layer, Pile }
import ./work { Work }

pub const picture_height = 6
const picture_width = 11

// In a stencil, # is plain cloth, a letter is the place that it begins, and any other character is
// drawn as it is.
table stencil(shape: Shape) -> [Str; picture_height] {
  :wall          => ["", "ttttttttttt", "s#########s", "s##p###p##s", "s##ppppp##s", "bbbbbbbbbbb"]
  :top_gap_wall  => ["", "ttttgggtttt", "s#########s", "s##p###p##s", "s##ppppp##s", "bbbbbbbbbbb"]
  :side_gap_wall => ["", "ttttttttttt", "s#########s", "s##p###p##g", "s##ppppp##s", "bbbbbbbbbbb"]
  :apron         => ["", "   ttttt", "  s#####s", " s#p###p#s", " s#ppppp#s", " bbbgggbbb"]
  :coat_back     => [" ttt   ttt", " #########", " #########", "s#########s", "s#########s", "bbbbgggbbbb"]
  :coat_fronts   => [" ttt   ttt", " c##c c##c", " c##c c##c", "s#ppc cpp#s", "scccc ccccs", ""]
  :flap          => ["", " ttttttttt", "  ccccccc", "", "", ""]
  :pocket        => ["", "", "", "   p###p", "   ppppp", ""]
  :coat_pockets  => ["", "", "", "  pp   pp", "", ""]
  :strap         => ["   ╭───╮", "   t   t", "", "", "", ""]
  :ties          => ["", "", "", "╭s       s╮", "╯         ╰", ""]
}

// Which side of the cloth is on the outside of the pile.
pub fn summary(pile: Pile) -> Str {
  match (pile.layers[0].upper().side, pile.layers[pile.layers.size - 1].lower().side) {
    (:right, :right) => "right side"
    (:wrong, :wrong) => "wrong side"
    else => "one of each"
  }
}

pub fn draw(edit frame: Frame, work: Work, pile: Pile) {
  margin = max(frame.columns - 2 * picture_width, 0) / 3
  below = frame.columns - margin - picture_width
  for (x, seen, caption) in [(margin, pile, "from above"), (below, pile.flipped(), "from below")] {
    draw_pile(edit frame, x, work, seen)
    frame.put(x, picture_height, caption, palette.dim)
  }
}

fn draw_pile(edit frame: Frame, left: Int, work: Work, pile: Pile) {
  raw_edges = work.air().raw_edges
  for depth, layer in reverse pile.layers {
    // A strap is drawn sticking out, which it can't do from between two layers.
    is_buried = pile.above(depth).has_full_piece()
    if is_buried and layer.piece.is_trim() { continue }
    for y, line in stencil(layer.piece.shape) {
      for x, mark in line.char_list() {
        if mark == ' ' { continue }
        (glyph, style) = cell(work, raw_edges, layer.upper(), mark, has_dot: (x + 2 * y) % 4 == 1)
        frame.put(left + x, y, glyph, style)
      }
    }
  }
}

// The right side is a solid color with polka dots, and the wrong side is pale.
fn cell(work: Work, raw_edges: [Edge], face: Face, mark: Char, has_dot: Bool) -> (Text, Style) {
  color = palette.cloth_color(face.piece.part)
  cloth = if face.side is :right { "█" } else { "░" }
  if mark == '#' and has_dot and face.side is :right {
    return ("•", Style { color, reverse: true })
  }

  if mark == '#' { return (cloth, Style { color }) }
  place = Place.all.first_where(place => place.name.starts_with("{mark}"))
    else return ("{mark}", Style { color })

  edge = Edge { piece: face.piece, place }
  is_raw = raw_edges.has(edge)
  if is_raw and work.is_loose(edge) { return ("≈", palette.bad) }
  if not shows_stitches(work, face, place) { return (cloth, Style { color }) }
  stitches = if place is :sides { "╎" } else { "╌" }
  (stitches, if is_raw { palette.bad } else { Style { color, reverse: face.side is :right } })
}

// Stitches are seen on the faces that were outermost when they were sewn.
fn shows_stitches(work: Work, face: Face, place: Place) -> Bool {
  work.seams.any(seam => {
    seam.place == place
      and seam.finish is not :crease
      and (seam.layers[0].upper() == face or seam.layers[seam.layers.size - 1].lower() == face)
  })
}
