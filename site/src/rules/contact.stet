// Where vapor has to be to glaze a strip, for claims to judge the firing by. This file calls none
// of the game's code and spells out every number, so that a slip in the code can't change it too.
import ./geometry { Disc, Point }

// The direction of each strip's middle, at 6°, 18°, 30° and so on, in ten-thousandths.
const middles: [(Int, Int); 30] = [
  (9945, 1045), (9511, 3090), (8660, 5000), (7431, 6691), (5878, 8090), (4067, 9135), (2079, 9781),
  (0, 10000), (-2079, 9781), (-4067, 9135), (-5878, 8090), (-7431, 6691), (-8660, 5000),
  (-9511, 3090), (-9945, 1045), (-9945, -1045), (-9511, -3090), (-8660, -5000), (-7431, -6691),
  (-5878, -8090), (-4067, -9135), (-2079, -9781), (0, -10000), (2079, -9781), (4067, -9135),
  (5878, -8090), (7431, -6691), (8660, -5000), (9511, -3090), (9945, -1045),
]

// Whether (x, y) points out through the strip, and so is within 6° of its middle. The tangent of
// that is 0.1051, and 0.1052 leaves room for the table's rounding.
pub spec fn faces(strip: Int, x: Int, y: Int) -> Bool {
  (middle_x, middle_y) = middles.get(strip) else return false
  along = middle_x * x + middle_y * y
  across = middle_x * y - middle_y * x
  along > 0 and 10_000 * across.abs() <= 1_052 * along
}

// Whether a point is less than 350 from the pot's wall.
pub spec fn is_near(pot: Disc, at: Point) -> Bool {
  (x, y) = (at.x - pot.center.x, at.y - pot.center.y)
  x * x + y * y < (pot.radius + 350) * (pot.radius + 350)
}

// Whether a point is in front of this strip, and near its pot and no other.
pub spec fn is_beside(pots: [Disc], index: Int, strip: Int, at: Point) -> Bool {
  pot = pots.get(index) else return false
  faces(strip, at.x - pot.center.x, at.y - pot.center.y)
    and (every other in 0..pots.size { is_near(pots[other], at) == (other == index) })
}
