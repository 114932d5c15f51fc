// README.md's rules for where a pot may stand, for claims to judge a setting by. This file calls
// none of the game's code and spells out every number, so that a slip in the code can't change it
// too.
import ./geometry { Disc, Point }

spec fn is_at_least(distance: Int, from: Point, x: Int, y: Int) -> Bool {
  (from.x - x) * (from.x - x) + (from.y - y) * (from.y - y) >= distance * distance
}

pub spec fn is_clear_of_wall(pot: Disc) -> Bool {
  room = 5000 - 520 - pot.radius
  room >= 0 and pot.center.x * pot.center.x + pot.center.y * pot.center.y <= room * room
}

pub spec fn is_clear_of_flue(pot: Disc) -> Bool {
  is_at_least(pot.radius + 400 + 450, pot.center, 0, -1700)
}

pub spec fn is_clear_of_firebox(pot: Disc) -> Bool {
  is_at_least(pot.radius + 420 + 1000, pot.center, 0, 4400)
}

pub spec fn is_clear_of_kiln(pot: Disc) -> Bool {
  is_clear_of_wall(pot) and is_clear_of_flue(pot) and is_clear_of_firebox(pot)
}

pub spec fn is_clear_of(pot: Disc, other: Disc) -> Bool {
  is_at_least(pot.radius + other.radius + 700, pot.center, other.center.x, other.center.y)
}

pub spec fn all_stand_clear(pots: [Disc]) -> Bool {
  every i, pot in pots {
    is_clear_of_kiln(pot) and (every j, other in pots { i == j or is_clear_of(pot, other) })
  }
}

// Whether a point is within 200 of a pot's own place.
pub spec fn is_by(home: Point, at: Point) -> Bool {
  (at.x - home.x) * (at.x - home.x) + (at.y - home.y) * (at.y - home.y) <= 200 * 200
}
