// A cloth that's folded, and where it lies in its pile.
import ./pieces { Piece }
import ./pile { Pile }

// The two halves of the cloth. Either of them may be uppermost.
pub data Fold { front: Piece, back: Piece }

// The depths of a fold's upper and lower halves.
pub data Span { upper: Size, lower: Size }

pub fn Fold.span_in(self, pile: Pile) -> Span {
  (front, back) = (pile.depth_of(@front), pile.depth_of(@back))
  Span { upper: min(front, back), lower: max(front, back) }
}

pub fn Span.height(self) -> Int { @lower - @upper }

// A span encloses itself.
pub fn Span.encloses(self, inner: Span) -> Bool { @upper <= inner.upper and inner.lower <= @lower }

// The rest is for claims, and shares no code with what they check.

spec fn depths(pile: Pile, fold: Fold) -> Span {
  front = pile.layers.find_where(layer => layer.piece == fold.front) else 0
  back = pile.layers.find_where(layer => layer.piece == fold.back) else 0
  Span { upper: min(front, back), lower: max(front, back) }
}

pub spec fn thickness(pile: Pile, fold: Fold) -> Int {
  depths(pile, fold).lower - depths(pile, fold).upper
}

// Whether neither half of `inner` lies outside those of `outer`. So a fold lies within itself.
pub spec fn lies_within(pile: Pile, inner: Fold, outer: Fold) -> Bool {
  depths(pile, outer).upper <= depths(pile, inner).upper
    and depths(pile, inner).lower <= depths(pile, outer).lower
}

// This holds for the halves of each project's cloths, since no piece is ever doubled.
pub spec fn has_two_walls(pile: Pile, fold: Fold) -> Bool {
  fold.front != fold.back
    and not fold.back.is_trim()
    and pile.copies(fold.front) == 1
    and pile.copies(fold.back) == 1
}
