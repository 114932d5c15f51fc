// The glaze on one pot, which is measured in upright strips all the way around.
import math { tau }

import ./scorecard

pub const strip_count = 30

// Seen from above, strip 0 begins at three o'clock, and the rest follow clockwise. So strips 0 to
// 14 face the player, and 15 to 29 face the back of the kiln.
pub type Strip = Int where 0 <= it < strip_count

// Vapor and glaze are both counted in grains, so that one turns into the other with no rounding.
pub type Grains = Int where it >= 0

pub type Coat = List<Grains> where it.size == strip_count

pub const thin_from = 4_000
pub const gloss_from = 12_000
pub const drips_from = 72_000

pub table Finish | label: Str {
  bare           | "Bare"
  thin           | "Thin"
  gloss          | "Gloss"
  drips          | "Drips"
}

pub fn finish_of(glaze: Grains) -> Finish {
  claim result == [Finish.bare, :thin, :gloss, :drips][scorecard.column(glaze)]

  if glaze >= drips_from { return :drips }
  if glaze >= gloss_from { return :gloss }
  if glaze >= thin_from { :thin } else { :bare }
}

pub fn bare_coat() -> Coat {
  claim result.sum() == 0

  List.filled(strip_count, 0)
}

// The strip that faces the direction (x, y).
pub fn strip_facing(x: Int, y: Int) -> Strip {
  turns = F64(y).atan2(F64(x)) / tau
  (turns * strip_count).floor().to_int_clamped().floor_mod(strip_count)
}

// The angle at which a strip begins, in radians.
pub fn strip_angle(strip: Int) -> F64 { F64(strip) * tau / strip_count }
