// The styles that the panes share. Whatever matters to the puzzle has a glyph as well as a color.
import extra/tui { Color, Style }
import ./pieces { Part }

pub const bold = Style { bold: true }
pub const dim = Style { dim: true }
pub const accent = Style { color: :yellow, bold: true }
pub const good = Style { color: :green, bold: true }
pub const bad = Style { color: :red, bold: true }

pub table cloth_color(part: Part) -> Color {
  :bag                        => :numbered(141)
  :outer or :apron or :fronts => :numbered(74)
  :back                       => :numbered(68)
  :lining                     => :numbered(179)
  :flap                       => :numbered(72)
  :trim                       => :numbered(175)
}
