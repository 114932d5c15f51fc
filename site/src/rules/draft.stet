// The air that moves from the firebox to the flue. It only proposes where vapor should go, and none
// of the game's rules rests on it.
import math { tau }

import ./geometry { Disc, Point, kiln_radius }
import ./vector { Vector }

pub const ticks_per_second = 60

// The damper swings left, right and back in this many ticks, and the whole draft repeats with it.
pub const swing_ticks = 840

pub const firebox = Disc { center: Point { x: 0, y: 4400 }, radius: 420 }
pub const flue = Disc { center: Point { x: 0, y: -1700 }, radius: 400 }

const distance_per_tick = 54.0

// Air starts to turn aside this far from a pot or the wall.
const cushion = 700.0

// Where the damper points, from -1 for hard left to 1 for hard right.
pub fn swing(tick: Int) -> F64 { -phase(tick).sin() }

fn phase(tick: Int) -> F64 { F64(tick % swing_ticks) * tau / swing_ticks }

// A number from 0 to 1 that makes one wisp differ from the next. Multiples of an irrational
// `stride` spread more evenly than random numbers do, so the first few wisps are a fair sample of a
// scoop.
fn quirk(number: Int, stride: F64) -> F64 {
  turns = F64(number) * stride + 0.5
  turns - turns.floor()
}

// Where the wisp with this number rises from the fire.
pub fn source(number: Int) -> Point {
  distance = quirk(number, 0.7548777).sqrt() * F64(firebox.radius - 1)
  offset = vector.toward(quirk(number, 0.5698403) * tau).times(distance)
  vector.of(firebox.center).plus(offset).nearest_point()
}

// Where the draft would carry a wisp in one tick.
pub fn carry(from: Point, number: Int, tick: Int, pots: [Disc]) -> Point {
  lean = swing(tick) + (quirk(number, 0.6180340) - 0.5) * 0.3
  var air = route(from, lean).plus(eddy(from, tick)).plus(wander(number, tick))
  for pot in pots {
    outward = vector.between(pot.center, from)
    gap = outward.length() - F64(pot.radius)
    if gap < cushion { air = turned_aside(air, outward.unit(), gap) }
  }

  place = vector.of(from)
  wall_gap = kiln_radius - place.length()
  if wall_gap < cushion { air = turned_aside(air, place.unit().times(-1.0), wall_gap) }

  pace = 0.8 + 0.4 * quirk(number, 0.4142136)
  place.plus(air.unit().times(distance_per_tick * pace)).nearest_point()
}

// The flue pulls the air straight in, and the damper sets it circling the kiln on the way.
fn route(from: Point, lean: F64) -> Vector {
  place = vector.of(from)
  pull = vector.between(from, flue.center)

  // Air by the wall circles the middle of the kiln, and air further in circles the flue.
  hub_y = F64(flue.center.y) * 1.13 * (1.0 - place.dot(place) / (kiln_radius * kiln_radius))
  around = Vector { x: place.y - hub_y, y: -place.x }
  swirl = lean * (1.7 + 2.6 * lean * lean) * min(1.0, pull.length() / 1750.0)
  pull.unit().plus(around.times(swirl / (around.length() + 750.0))).unit()
}

// Neighboring wisps share an eddy, which makes the cloud wind.
fn eddy(at: Point, tick: Int) -> Vector {
  Vector {
    x: 0.2 * (F64(at.y) / 450.0 + 3.0 * phase(tick)).sin(),
    y: 0.2 * (F64(at.x) / 450.0 - 4.0 * phase(tick)).sin(),
  }
}

// Each wisp also strays by itself, which keeps the cloud from narrowing to a thread.
fn wander(number: Int, tick: Int) -> Vector {
  turns = F64(if number % 2 == 0 { 4 + number % 5 } else { -4 - number % 5 })
  vector.toward(quirk(number, 0.3247180) * tau + turns * phase(tick)).times(0.3)
}

// Takes away the part of the air that heads into a surface, and more of it the nearer that is.
fn turned_aside(air: Vector, outward: Vector, gap: F64) -> Vector {
  nearness = 1.0 - gap / cushion
  push = max(0.0, -air.dot(outward)) * 1.15 + 0.05
  air.plus(outward.times(push * nearness * nearness))
}
