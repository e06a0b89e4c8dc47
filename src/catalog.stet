// The workshop's projects, from the easiest to the hardest.
import ./instruction { Instruction, Stitching }
import ./pieces { Piece, Place, Side }
import ./project { Join, Project }

pub const projects: List<Project> = [sachet(), apron()]

fn sachet() -> Project {
  Project {
    title: "Lavender sachet",
    brief: "One cloth, folded at the base. Sew it where the seams won't show, and leave yourself a way out.",
    cloths: [:halves(:sachet_front, :sachet_back)],
    joins: joined([:sachet_front, :sachet_back], [:top, :sides, :gap]),
    working_order: [
      lay("Fold, right sides in", :sachet_front, :sachet_back),
      sew("Sew the sides", :sachet_front, [:sides]),
      sew("Sew the top, leaving a gap", :sachet_front, [:top]),
      turn("Turn the sachet", :sachet_front),
      close_gap(:sachet_front),
    ],
  }
}

fn apron() -> Project {
  Project {
    title: "Lined apron",
    brief: "The ends of the strap and ties belong inside the seams, and the pocket's stitches mustn't show on the lining.",
    cloths: [:single(:apron), :single(:apron_lining)],
    joins: joined([:apron, :pocket], [:patch])
      + joined([:apron, :strap, :apron_lining], [:top])
      + joined([:apron, :ties, :apron_lining], [:sides])
      + joined([:apron, :apron_lining], [:base, :gap]),
    working_order: [
      patch("Sew on the pocket", :pocket, :apron),
      edge_trim("Stitch on the neck strap", :strap, :apron, :top),
      edge_trim("Stitch on the ties", :ties, :apron, :sides),
      lay("Lay the lining on the apron", :apron_lining, :apron),
      sew("Sew the top and sides", :apron, [:top, :sides]),
      sew("Sew the base, leaving a gap", :apron, [:base]),
      turn("Turn the apron", :apron),
      close_gap(:apron),
    ],
  }
}

fn joined(pieces: [Piece], places: [Place]) -> List<Join> {
  places.map(place => Join { place, pieces })
}

fn lay(title: Str, upper: Piece, lower: Piece, together: Side = :right) -> Instruction {
  Instruction { title, action: :lay(upper, on: lower, together: together) }
}

fn turn(title: Str, piece: Piece) -> Instruction { Instruction { title, action: :turn(piece) } }

fn stitch(title: Str, take stitching: Stitching) -> Instruction {
  Instruction { title, action: :sew(stitching) }
}

fn sew(title: Str, piece: Piece, places: [Place]) -> Instruction {
  stitch(title, Stitching { through: [piece], places })
}

fn close_gap(piece: Piece) -> Instruction {
  stitch("Close the gap", Stitching { through: [piece], places: [:gap], finish: :turned_in })
}

fn patch(title: Str, trim: Piece, host: Piece) -> Instruction {
  stitch(title, Stitching { through: [host], places: [:patch], finish: :turned_in, trim })
}

// The stitches run the whole length of the edge.
fn edge_trim(title: Str, trim: Piece, host: Piece, place: Place) -> Instruction {
  stitch(title, Stitching { through: [host], places: [place], trim })
}
