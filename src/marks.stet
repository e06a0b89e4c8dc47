// The stars that a win earns.
pub const max_stars = 3

pub type Stars = Int where 0 <= it <= max_stars

// Each of these costs a win one star.
pub data Flaws { took_hint: Bool, unpicked_seam: Bool, is_unready: Bool }

pub fn Flaws.stars(self) -> Stars {
  max_stars - Int(@took_hint) - Int(@unpicked_seam) - Int(@is_unready)
}
