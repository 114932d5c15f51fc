// Sets pots in the kiln at random, with room for the draft to pass between them.
import random { Rng }

import ./clearance
import ./draft
import ./geometry { Disc, Point, are_apart, kiln_radius }
import ./vapor

pub type Form = bottle | jar | vase | gourd | crock | urn | flask

// A wash on the clay, which gives the glaze its color.
pub type Slip = cobalt | amber | moss | rust | plum

pub data Pot { disc: Disc, form: Form, slip: Slip }

pub fn Pot.name(self) -> Text { "{@slip.name} {@form.name}" }

// No two pots in a kiln have the same form, so each has a name of its own.
pub type PotCount = Int where 1 <= it <= 7

// With this much room between two pots, no wisp is in reach of both.
pub const pot_gap = 2 * vapor.reach
const wall_gap = 520
pub const flue_gap = 450
pub const firebox_gap = 1000

pub fn arrange(edit rng: Rng, count: PotCount) -> List<Pot> {
  claim result.size == count and vapor.has_room(result.map(pot => pot.disc))
  claim clearance.all_stand_clear(result.map(pot => pot.disc))

  forms = rng.sample(Form.all, count)
  slips = rng.sample(Slip.all, Slip.all.size)
  discs = scatter(edit rng, count)
  List.filled_by(count, i => Pot { disc: discs[i], form: forms[i], slip: slips[i % slips.size] })
}

// The discs are in order from the back of the kiln to the front.
fn scatter(edit rng: Rng, count: PotCount) -> List<Disc> {
  claim result.size == count and vapor.has_room(result) and clearance.all_stand_clear(result)

  var discs = List<Disc>(), tries = 0
  while discs.size < count {
    center = Point { x: rng.between(-4000, 4000), y: rng.between(-4000, 4000) }
    disc = Disc { center, radius: rng.between(560, 700) }
    if fits(disc, discs) { discs.push(disc) }

    // The first few may have left no room for the rest.
    tries += 1
    if tries % 500 == 0 { discs.clear() }
  }

  discs.sorted_by(disc => disc.center.y)
}

fn fits(disc: Disc, others: [Disc]) -> Bool {
  wall_room(disc) > 0
    and are_apart(disc, draft.flue, flue_gap)
    and are_apart(disc, draft.firebox, firebox_gap)
    and others.all(other => are_apart(disc, other, pot_gap))
}

// This is 0 if the pot has just the least gap from the wall, and negative if it has less. It's a
// difference of squares, so that nothing is rounded.
pub fn wall_room(disc: Disc) -> Int {
  furthest = kiln_radius - wall_gap - disc.radius
  furthest * furthest.abs() - disc.center.squared_distance(Point { x: 0, y: 0 })
}
