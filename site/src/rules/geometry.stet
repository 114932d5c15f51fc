// Places in the kiln, seen from above. They are whole numbers, so that whether a path touches a pot
// has an exact answer. The middle of the floor is (0, 0), and y grows toward the player.

pub const kiln_radius = 5000

pub type Coordinate = Int where -kiln_radius <= it <= kiln_radius
pub type Radius = Int where 1 <= it <= kiln_radius

pub data Point { x: Coordinate, y: Coordinate }

// The ground that a pot covers, at its widest.
pub data Disc { center: Point, radius: Radius }

pub fn Point.squared_distance(self, other: Point) -> Int {
  (@x - other.x) * (@x - other.x) + (@y - other.y) * (@y - other.y)
}

pub fn Disc.covers(self, point: Point) -> Bool {
  point.squared_distance(@center) <= @radius * @radius
}

pub fn are_apart(a: Disc, b: Disc, gap: Radius) -> Bool {
  least = a.radius + b.radius + gap
  a.center.squared_distance(b.center) >= least * least
}

// Whether the straight path between two points touches the disc anywhere.
pub fn Disc.blocks(self, from: Point, to: Point) -> Bool {
  if @covers(from) or @covers(to) { return true }

  (path_x, path_y) = (to.x - from.x, to.y - from.y)
  (center_x, center_y) = (@center.x - from.x, @center.y - from.y)
  squared_length = path_x * path_x + path_y * path_y
  along = center_x * path_x + center_y * path_y
  across = center_x * path_y - center_y * path_x
  0 < along < squared_length and across * across <= @radius * @radius * squared_length
}

// Whether the disc covers the point that is `part / whole` of the way along a path. Everything is
// multiplied by `whole`, so that nothing is rounded.
spec fn covers_partway(disc: Disc, from: Point, to: Point, part: Int, whole: Int) -> Bool {
  x = (to.x - from.x) * part - (disc.center.x - from.x) * whole
  y = (to.y - from.y) * part - (disc.center.y - from.y) * whole
  x * x + y * y <= disc.radius * disc.radius * whole * whole
}

// A path that isn't blocked has no point in the disc, however finely it's divided.
pub proof fn open_path_stays_outside(disc: Disc, from: Point, to: Point, part: Int, whole: Int) {
  require 0 <= part <= whole and whole > 0
  require not disc.blocks(from, to)
  claim not covers_partway(disc, from, to, part, whole)

  (path_x, path_y) = (to.x - from.x, to.y - from.y)
  (center_x, center_y) = (disc.center.x - from.x, disc.center.y - from.y)
  length = path_x * path_x + path_y * path_y
  along = center_x * path_x + center_y * path_y
  room = center_x * center_x + center_y * center_y - disc.radius * disc.radius
  parabola_stays_positive(length, along, room, part, whole)
}

// The room between a disc and a point that moves along a path is the parabola a·t² − 2b·t + c. If
// that's positive at both ends, and at its lowest point between them, it's positive all the way.
proof fn parabola_stays_positive(a: Int, b: Int, c: Int, part: Int, whole: Int) {
  require 0 <= part <= whole and whole > 0
  require a >= 0 and c > 0 and a - 2 * b + c > 0
  require if 0 < b < a { a * c - b * b > 0 }
  claim a * part * part - 2 * b * part * whole + c * whole * whole > 0

  value = a * part * part - 2 * b * part * whole + c * whole * whole
  if b >= a {
    // It falls all the way, so it's never below its value at the far end.
    prove value - (a - 2 * b + c) * whole * whole
      == (whole - part) * (2 * b * whole - a * (whole + part))
  } else if b > 0 {
    // Completing the square shows that it's never below its lowest point.
    prove a * value
      == (a * part - b * whole) * (a * part - b * whole) + (a * c - b * b) * whole * whole
    prove a * value > 0
  }
}

// A point that's near one of two distant places is far from the other.
pub proof fn triangle_inequality(a: Point, b: Point, point: Point, near: Int, far: Int) {
  require near >= 0 and far >= 0
  require a.squared_distance(b) >= (near + far) * (near + far)
  require point.squared_distance(a) <= near * near
  claim point.squared_distance(b) >= far * far

  sum_is_short(point.x - a.x, point.y - a.y, b.x - point.x, b.y - point.y, near, far)
}

// Two arrows that are laid end to end reach no further than their lengths added up.
proof fn sum_is_short(x: Int, y: Int, u: Int, v: Int, first: Int, second: Int) {
  require first >= 0 and second >= 0 and x * x + y * y <= first * first
  claim if u * u + v * v < second * second {
    (x + u) * (x + u) + (y + v) * (y + v) < (first + second) * (first + second)
  }

  if u * u + v * v < second * second {
    (dot, cross) = (x * u + y * v, x * v - y * u)

    // By Lagrange's identity, the dot product is at most the product of the lengths.
    prove dot * dot + cross * cross == (x * x + y * y) * (u * u + v * v)
    product_grows(x * x + y * y, u * u + v * v, first * first, second * second)
    leg_is_short(dot, cross, first * second)
  }
}

proof fn leg_is_short(leg: Int, other_leg: Int, limit: Int) {
  require limit >= 0 and leg * leg + other_leg * other_leg <= limit * limit
  claim leg <= limit
}
