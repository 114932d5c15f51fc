// The glaze on one pot, which is measured in upright strips all the way around.
import math { tau }

import ./contact
import ./scorecard

pub const strip_count = 30

// Seen from above, strip 0 begins at three o'clock, and the rest follow clockwise. So strips 0 to
// 14 face the player, and 15 to 29 face the back of the kiln.
pub type Strip = Int where 0 <= it < strip_count

// Vapor and glaze are both counted in grains, so that one turns into the other with no rounding.
pub type Grains = Int where it >= 0

pub type Coat = List<Grains> where it.size == strip_count

pub const thin_from = 4_000
pub const gloss_from = 12_000
pub const drips_from = 72_000

pub table Finish | label: Str {
  bare           | "Bare"
  thin           | "Thin"
  gloss          | "Gloss"
  drips          | "Drips"
}

pub fn finish_of(glaze: Grains) -> Finish {
  claim result == [Finish.bare, :thin, :gloss, :drips][scorecard.column(glaze)]

  if glaze >= drips_from { return :drips }
  if glaze >= gloss_from { return :gloss }
  if glaze >= thin_from { :thin } else { :bare }
}

pub fn bare_coat() -> Coat {
  claim result.sum() == 0

  List.filled(strip_count, 0)
}

const front_strips = strip_count / 2

// The direction in which each strip at the front begins, in ten-billionths.
type Edge = Int where -10_000_000_000 <= it <= 10_000_000_000
const edge_xs: List<Edge> = List.filled_by(front_strips, strip => scaled(strip_angle(strip).cos()))
const edge_ys: List<Edge> = List.filled_by(front_strips, strip => scaled(strip_angle(strip).sin()))

fn scaled(part: F64) -> Edge { (part * 1e10).round().to_int_clamped() }

// Within this limit, a product with one of those can't overflow.
pub type Offset = Int where -900_000_000 <= it <= 900_000_000

// The strip that faces the direction (x, y). It's found in whole numbers, since a proof can't
// follow an arctangent.
pub fn strip_facing(x: Offset, y: Offset) -> Strip {
  claim if x != 0 or y != 0 { contact.faces(result, x, y) }

  if y > 0 or (y == 0 and x >= 0) {
    front_strip_facing(x, y)
  } else {
    front_strips + front_strip_facing(-x, -y)
  }
}

fn front_strip_facing(x: Offset, y: Offset) -> Int {
  claim 0 <= result < front_strips
  claim result == 0 or edge_xs[result] * y > edge_ys[result] * x
  claim result == front_strips - 1 or edge_xs[result + 1] * y <= edge_ys[result + 1] * x

  var next = 1
  while next < front_strips and edge_xs[next] * y > edge_ys[next] * x { next += 1 }

  next - 1
}

// The angle at which a strip begins, in radians.
pub fn strip_angle(strip: Int) -> F64 { F64(strip) * tau / strip_count }
