// Orders, and starts of orders, that more than one file of tests follows.

// The sides are sewn before there's a second layer to join.
pub const sachet_folded_late: List<Text> = [
  "Sew the sides",
  "Fold, right sides in",
  "Sew the top, leaving a gap",
  "Turn the sachet",
  "Close the gap",
]

// The top is sewn from the right side, so its raw edges show.
pub const sachet_turned_early: List<Text> = [
  "Fold, right sides in",
  "Sew the sides",
  "Turn the sachet",
  "Sew the top, leaving a gap",
  "Close the gap",
]

// This wins.
pub const tote_lining_outermost: List<Text> = [
  "Sew a pocket on the outer",
  "Stitch on the front handle",
  "Stitch on the back handle",
  "Fold the outer",
  "Sew the outer's sides",
  "Fold the lining",
  "Sew the lining's sides",
  "Turn the lining",
  "Put lining inside outer",
  "Sew mouth, leaving a gap",
  "Turn the outer",
  "Put outer inside lining",
  "Close the gap",
]

// The gap is closed first, so there's no way to turn it.
pub const trapped_sachet: List<Text> = [
  "Fold, right sides in",
  "Close the gap",
  "Sew the sides",
  "Sew the top, leaving a gap",
]

// Puts the outer, right side out, inside the lining.
pub const nesting: List<Text> = [
  "Fold the outer",
  "Turn the outer",
  "Fold the lining",
  "Put outer inside lining",
]

// A shoe bag's outer and lining, both inside out. Either of the next two wins from there.
pub const two_bags: List<Text> = [
  "Sew a pocket on the lining",
  "Fold the outer",
  "Sew the outer's sides",
  "Fold the lining",
  "Sew lining, leaving a gap",
]

pub const lining_drawn_out: List<Text> = [
  "Put lining inside outer",
  "Turn the outer",
  "Put outer inside lining",
  "Sew round the mouth",
  "Turn the lining",
  "Close the gap",
]

pub const lining_outermost: List<Text> = [
  "Turn the lining",
  "Put lining inside outer",
  "Sew round the mouth",
  "Turn the outer",
  "Close the gap",
  "Put outer inside lining",
]
