// Makes a kiln's pots at random, and gives each its own place, with room for the draft to pass
// between them.
import random { Rng }

import ./clearance
import ./geometry { Disc, Point }
import ./setting
import ./vapor

pub type Form = bottle | jar | vase | gourd | crock | urn | flask

// A wash on the clay, which gives the glaze its color.
pub type Slip = cobalt | amber | moss | rust | plum

pub data Pot { disc: Disc, form: Form, slip: Slip }

pub fn Pot.name(self) -> Text { "{@slip.name} {@form.name}" }

// No two pots in a kiln have the same form, so each has a name of its own.
pub type PotCount = Int where 1 <= it <= 7

pub fn arrange(edit rng: Rng, count: PotCount) -> List<Pot> {
  claim result.size == count and vapor.has_room(result.map(pot => pot.disc))
  claim clearance.all_stand_clear(result.map(pot => pot.disc))

  forms = rng.sample(Form.all, count)
  slips = rng.sample(Slip.all, Slip.all.size)
  discs = scatter(edit rng, count)
  List.filled_by(count, i => Pot { disc: discs[i], form: forms[i], slip: slips[i % slips.size] })
}

// The discs are in order from the back of the kiln to the front.
fn scatter(edit rng: Rng, count: PotCount) -> List<Disc> {
  claim result.size == count and vapor.has_room(result) and clearance.all_stand_clear(result)

  var discs = List<Disc>(), tries = 0
  while discs.size < count {
    invariant clearance.all_stand_clear(discs)

    center = Point { x: rng.between(-4000, 4000), y: rng.between(-4000, 4000) }
    disc = Disc { center, radius: rng.between(560, 700) }
    if fits(disc, discs) { discs.push(disc) }

    // The first few may have left no room for the rest.
    tries += 1
    if tries % 500 == 0 { discs.clear() }
  }

  discs.sorted_by(disc => disc.center.y)
}

// A player may put a pot at just the wall's gap, but a pot's own place has never been there.
// Allowing it would change the pots of some kilns, which links and records name only by their
// numbers.
fn fits(disc: Disc, others: [Disc]) -> Bool {
  claim if result {
    clearance.is_clear_of_kiln(disc)
      and every other in others { clearance.is_clear_of(disc, other) }
  }

  setting.obstacle(disc, others) is none and setting.wall_room(disc) != 0
}
