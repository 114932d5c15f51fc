// A cloud of vapor is many wisps. Each one drifts by itself, and coats the pots that it brushes.
import ./coat { Coat, Grains, Strip }
import ./contact
import ./draft
import ./geometry { Disc, Point, are_apart }
import ./vector

pub const wisps_per_scoop = 240
pub const grains_per_wisp = 3_000
pub const grains_per_scoop = wisps_per_scoop * grains_per_wisp

// A wisp coats clay that's this near to its middle.
pub const reach = 350

// A wisp that hasn't found the flue after this many ticks leaks out through the roof.
pub const lifetime = 400

pub type WispNumber = Int where 0 <= it < wisps_per_scoop

// The draft works these out in floating point, so the build checks that each is in the firebox.
type Source = Point where draft.firebox.covers(it)
const sources: List<Source> = List.filled_by(wisps_per_scoop, number => draft.source(number))

// Whether the pots stand clear of the fire, and so far apart that no wisp can reach two at once.
pub fn has_room(pots: [Disc]) -> Bool {
  every i, pot in pots {
    are_apart(pot, draft.firebox, reach)
      and (every j, other in pots { i == j or are_apart(pot, other, 2 * reach) })
  }
}

pub spec fn is_outside(pots: [Disc], at: Point) -> Bool {
  every pot in pots { not pot.covers(at) }
}

pub proof fn fire_is_outside(pots: [Disc], at: Point) {
  require has_room(pots) and draft.firebox.covers(at)
  claim is_outside(pots, at)

  prove every pot in pots { not pot.covers(at) } by {
    geometry.triangle_inequality(
      draft.firebox.center,
      pot.center,
      at,
      draft.firebox.radius,
      pot.radius + reach,
    )
  }
}

// `last_at` is where it was a tick ago.
pub data Wisp {
  number: WispNumber,
  at: Point,
  last_at: Point,
  load: Grains = grains_per_wisp,
  age: Int = 0,
}

pub fn Wisp.new(number: WispNumber) -> Wisp {
  claim draft.firebox.covers(result.at)

  at = sources[number]
  Wisp { number, at, last_at: at }
}

pub fn Wisp.is_airborne(self) -> Bool { @load > 0 }

// Salt takes about half a second to boil away, so the cloud leaves the fire as a plume.
pub fn Wisp.has_risen(self) -> Bool { @age > @number * 23 % 37 }

pub spec fn total_glaze(coats: [Coat]) -> Int { coats.sum(glaze => glaze.sum()) }

// Moves the wisp for one tick. Returns the grains that left the kiln.
pub fn Wisp.drift(edit self, tick: Int, pots: [Disc], edit coats: List<Coat>) -> Grains {
  require coats.size == pots.size
  proved require has_room(pots) and is_outside(pots, @at)
  claim coats.size == pots.size
  claim is_outside(pots, @at) and pots.all(pot => not pot.blocks(old @at, @at))
  claim @load + total_glaze(coats) + result == old @load + total_glaze(old coats)
  claim @load <= old @load
  claim @load + result == old @load or any pot in pots { contact.is_near(pot, @at) }

  // It's gone by the end of its time, and can leave before that only by the flue.
  claim @age == old @age + 1 and (@age < lifetime or @load == 0)
  claim if result > 0 { @load == 0 and (@age >= 400 or draft.flue.covers(@at)) }

  // It takes no glaze away, and adds it only to the strip that it's beside.
  claim every index in 0..pots.size {
    every strip in 0..coat.strip_count {
      coats[index][strip] == (old coats)[index][strip]
        or (coats[index][strip] > (old coats)[index][strip]
          and @load < old @load
          and contact.is_beside(pots, index, strip, @at))
    }
  }

  @age += 1
  if not @has_risen() { return 0 }

  from = @at
  to = draft.carry(from, @number, tick, pots)
  if pots.all(pot => not pot.blocks(from, to)) { @at = to }
  @last_at = from

  if pots.find_where(pot => is_in_reach(pot, @at)) is some(index) {
    proof reaches_no_other(pots, index, @at)
    pot = pots[index]
    strip = coat.strip_facing(@at.x - pot.center.x, @at.y - pot.center.y)
    grains = @load * thousandths_that_stick(pot, from, @at) / 1000
    prove coats[index][strip] <= coats[index].sum() <= total_glaze(coats)
    coats[index][strip] += grains
    @load -= grains
  }

  if draft.flue.covers(@at) or @age >= lifetime { replace(edit @load, 0) } else { 0 }
}

pub fn is_in_reach(pot: Disc, at: Point) -> Bool {
  claim result == contact.is_near(pot, at)

  at.squared_distance(pot.center) < (pot.radius + reach) * (pot.radius + reach)
}

proof fn reaches_no_other(pots: [Disc], index: Int, at: Point) {
  require has_room(pots) and 0 <= index < pots.size and is_in_reach(pots[index], at)
  claim every other in 0..pots.size {
    if other != index { not is_in_reach(pots[other], at) }
  } by {
    geometry.triangle_inequality(
      pots[index].center,
      pots[other].center,
      at,
      pots[index].radius + reach,
      pots[other].radius + reach,
    )
  }
}

// Vapor sticks best when it's close and blows straight at the clay, and hardly at all in the lee.
fn thousandths_that_stick(pot: Disc, from: Point, at: Point) -> Int {
  claim 0 <= result <= 1000

  inward = vector.between(at, pot.center)
  nearness = 1.0 - (inward.length() - F64(pot.radius)) / reach
  exposure = max(0.02, 0.45 + vector.between(from, at).unit().dot(inward.unit()))
  (160.0 * nearness * exposure).to_int_clamped(0, 1000)
}
