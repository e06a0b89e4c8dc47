// The workshop's projects, from the easiest to the hardest.
import ./instruction { Instruction, Stitching }
import ./pieces { Piece, Place, Side }
import ./project { Join, Project }
import ./seam { Finish }
import ./work { Bed }

pub const projects: List<Project> = [sachet, apron, laundry_bag, waistcoat, shoe_bag, tote, satchel]

pub const sachet = Project {
  title: "Lavender sachet",
  brief: "One cloth, folded at the base. Sew it where the seams won't show, and leave yourself a way out.",
  cloths: [:halves(:sachet_front, :sachet_back)],
  joins: joined([:sachet_front, :sachet_back], [:top, :sides, :gap]),
  working_order: [
    lay("Fold, right sides in", :sachet_front, :sachet_back),
    sew("Sew the sides", :sachet_front, [:sides]),
    sew("Sew the top, leaving a gap", :sachet_front, [:top]),
    turn("Turn the sachet", :sachet_front),
    close_gap(:sachet_front),
  ],
}

pub const apron = Project {
  title: "Lined apron",
  brief: "The ends of the strap and ties belong inside the seams, and the pocket's stitches mustn't show on the lining.",
  cloths: [:single(:apron), :single(:apron_lining)],
  joins: joined([:apron, :pocket], [:patch])
    + joined([:apron, :strap, :apron_lining], [:top])
    + joined([:apron, :ties, :apron_lining], [:sides])
    + joined([:apron, :apron_lining], [:base, :gap]),
  working_order: [
    patch("Sew on the pocket", :pocket, :apron),
    edge_trim("Stitch on the neck strap", :strap, :apron, :top),
    edge_trim("Stitch on the ties", :ties, :apron, :sides),
    lay("Lay lining on the apron", :apron_lining, :apron),
    sew("Sew the top and sides", :apron, [:top, :sides]),
    sew("Sew base, leaving a gap", :apron, [:base]),
    turn("Turn the apron", :apron),
    close_gap(:apron),
  ],
}

pub const laundry_bag = Project {
  title: "French-seamed laundry bag",
  brief: "There's no lining to hide behind. A second seam can shut in the first, if it's sewn from the other side.",
  cloths: [:halves(:bag_front, :bag_back)],
  joins: joined([:bag_front, :pocket], [:patch]) + joined([:bag_front, :bag_back], [:sides]),
  working_order: [
    patch("Sew on the pocket", :pocket, :bag_front),
    lay("Fold, wrong sides in", :bag_front, :bag_back, :wrong),
    sew("Sew the sides", :bag_front, [:sides]),
    turn("Turn the bag", :bag_front),
    sew("Sew the sides", :bag_front, [:sides]),
    turn("Turn the bag", :bag_front),
    round_mouth("Hem round the mouth", :bag_front, :bag_back, :turned_in),
  ],
}

const coat_layers: List<Piece> = [:coat_fronts, :coat_front_lining, :coat_back, :coat_back_lining]

pub const waistcoat = Project {
  title: "Lined waistcoat",
  brief: "The shoulders and sides go through all four layers, but the fronts' curves and the back's hem mustn't.",
  cloths: coat_layers.map(piece => :single(piece)),
  joins: joined([:coat_fronts, :coat_pockets], [:patch])
    + joined([:coat_fronts, :coat_front_lining], [:curve])
    + joined(coat_layers, [:top, :sides])
    + joined([:coat_back, :coat_back_lining], [:base, :gap]),
  working_order: [
    patch("Sew on the pockets", :coat_pockets, :coat_fronts),
    lay("Lay lining on the fronts", :coat_front_lining, :coat_fronts),
    sew("Sew the fronts' curves", :coat_fronts, [:curve]),
    turn("Turn the fronts", :coat_fronts),
    lay("Lay the fronts on the back", :coat_fronts, :coat_back),
    lay("Lay the linings together", :coat_back_lining, :coat_front_lining),
    sew("Sew the shoulders", :coat_back, [:top]),
    sew("Sew the sides", :coat_back, [:sides]),
    sew("Sew the hem, leaving a gap", :coat_back, [:base]),
    turn("Turn the back", :coat_back),
    close_gap(:coat_back),
  ],
}

pub const shoe_bag = Project {
  title: "Lined shoe bag",
  brief: "Make two bags, and join them round the mouth. The only way out is a gap in the lining's side.",
  cloths: [:halves(:outer_front, :outer_back), :halves(:lining_front, :lining_back)],
  joins: joined([:lining_back, :pocket], [:patch])
    + joined([:outer_front, :outer_back], [:sides])
    + joined([:lining_front, :lining_back], [:sides, :gap])
    + joined([:outer_front, :lining_front], [:top])
    + joined([:outer_back, :lining_back], [:top]),
  needs_lining_inside: true,
  working_order: [patch("Sew a pocket on the lining", :pocket, :lining_back)] + lined_bag(),
}

pub const tote = Project {
  title: "Reversible tote",
  brief: "Both sides will be on show, so the gap is in the mouth, where only the free arm can keep the far wall clear.",
  cloths: [:halves(:tote_front, :outer_back), :halves(:tote_lining_front, :tote_lining_back)],
  joins: joined([:tote_front, :pocket], [:patch])
    + joined([:tote_front, :outer_back], [:sides])
    + joined([:tote_lining_front, :tote_lining_back], [:sides])
    + joined([:tote_front, :front_handle, :tote_lining_front], [:top])
    + joined([:outer_back, :back_handle, :tote_lining_back], [:top])
    + joined([:tote_front, :tote_lining_front], [:gap]),
  working_order: [
    patch("Sew a pocket on the outer", :pocket, :tote_front),
    edge_trim("Stitch on the front handle", :front_handle, :tote_front, :top),
    edge_trim("Stitch on the back handle", :back_handle, :outer_back, :top),
    lay("Fold the outer", :tote_front, :outer_back),
    sew("Sew the outer's sides", :tote_front, [:sides]),
    turn("Turn the outer", :tote_front),
    lay("Fold the lining", :tote_lining_front, :tote_lining_back),
    sew("Sew the lining's sides", :tote_lining_front, [:sides]),
    tuck("Put outer inside lining", :tote_front, :tote_lining_front),
    round_mouth("Sew mouth, leaving a gap", :tote_front, :outer_back),
    turn("Turn the lining", :tote_lining_front),
    tuck("Put lining inside outer", :tote_lining_front, :tote_front),
    close_gap(:tote_front, :arm),
  ],
}

pub const satchel = Project {
  title: "Satchel with a flap",
  brief: "The apprentice's test piece: a lined bag, with a lined flap and a strap caught in the seam round its mouth.",
  cloths: [
    :halves(:outer_front, :outer_back),
    :halves(:lining_front, :lining_back),
    :single(:flap),
    :single(:flap_lining),
  ],
  joins: joined([:lining_back, :pocket], [:patch])
    + joined([:flap, :flap_lining], [:curve])
    + joined([:outer_front, :outer_back], [:sides])
    + joined([:lining_front, :lining_back], [:sides, :gap])
    + joined([:outer_front, :lining_front], [:top])
    + joined([:outer_back, :strap, :flap, :flap_lining, :lining_back], [:top]),
  needs_lining_inside: true,
  working_order: [
    patch("Sew a pocket on the lining", :pocket, :lining_back),
    edge_trim("Stitch strap on the back", :strap, :outer_back, :top),
    lay("Lay lining on the flap", :flap_lining, :flap),
    sew("Sew the flap's curve", :flap, [:curve]),
    turn("Turn the flap", :flap),
    lay("Lay the flap on the back", :flap, :outer_back),
  ] + lined_bag(),
}

// The steps that make a bag whose gap is in the side of its lining.
fn lined_bag() -> List<Instruction> {
  [
    lay("Fold the outer", :outer_front, :outer_back),
    sew("Sew the outer's sides", :outer_front, [:sides]),
    turn("Turn the outer", :outer_front),
    lay("Fold the lining", :lining_front, :lining_back),
    sew("Sew lining, leaving a gap", :lining_front, [:sides]),
    tuck("Put outer inside lining", :outer_front, :lining_front),
    round_mouth("Sew round the mouth", :outer_front, :outer_back),
    turn("Turn the lining", :lining_front),
    close_gap(:lining_front),
    tuck("Put lining inside outer", :lining_front, :outer_front),
  ]
}

fn joined(pieces: [Piece], places: [Place]) -> List<Join> {
  places.map(place => Join { place, pieces })
}

fn lay(title: Str, upper: Piece, lower: Piece, together: Side = :right) -> Instruction {
  Instruction { title, action: :lay(upper, on: lower, together: together) }
}

fn turn(title: Str, piece: Piece) -> Instruction { Instruction { title, action: :turn(piece) } }

fn tuck(title: Str, inner: Piece, outer: Piece) -> Instruction {
  Instruction { title, action: :tuck(inner, into: outer) }
}

fn stitch(title: Str, take stitching: Stitching) -> Instruction {
  Instruction { title, action: :sew(stitching) }
}

fn sew(title: Str, piece: Piece, places: [Place]) -> Instruction {
  stitch(title, Stitching { through: [piece], places })
}

fn round_mouth(title: Str, front: Piece, back: Piece, finish: Finish = :plain) -> Instruction {
  stitch(title, Stitching { through: [front, back], places: [:top], finish, bed: :arm })
}

fn close_gap(piece: Piece, bed: Bed = :flat) -> Instruction {
  stitch("Close the gap", Stitching { through: [piece], places: [:gap], finish: :turned_in, bed })
}

fn patch(title: Str, trim: Piece, host: Piece) -> Instruction {
  stitch(title, Stitching { through: [host], places: [:patch], finish: :turned_in, trim })
}

// The stitches run the whole length of the edge.
fn edge_trim(title: Str, trim: Piece, host: Piece, place: Place) -> Instruction {
  stitch(title, Stitching { through: [host], places: [place], trim })
}
