import ./coat
import ./vapor { Wisp, WispNumber }
import ./vector
import ./draft

fn arranged(seed: Int, count: PotCount) -> List<Pot> {
  var rng = random.new(seed)
  arrange(edit rng, count)
}

test "a seed always gives the same pots, and another seed gives others" {
  expect arranged(1, 5) == arranged(1, 5)
  expect arranged(1, 5) != arranged(2, 5)
}

test "pots have different names, and no wisp can touch two at once" (seed: Int, count: PotCount) {
  pots = arranged(seed, count)
  expect Set.of(pots.map(pot => pot.name())).size == count
  for i, pot in pots {
    for other in pots[..i] {
      distance = vector.between(pot.disc.center, other.disc.center).length()
      expect distance >= F64(pot.disc.radius + other.disc.radius + 2 * vapor.reach)
    }
  }
}

test "no vapor starts out inside a pot" (seed: Int) {
  for pot in arranged(seed, 7) {
    for number in 0..vapor.wisps_per_scoop { expect not pot.disc.covers(draft.source(number)) }
  }
}

test "wherever a kiln's own places fall, vapor stays inside the wall" (
  seed: Int,
  count: PotCount,
  number: WispNumber,
  thrown_at: u16,
) {
  pots = arranged(seed, count).map(pot => pot.disc)
  var wisp = Wisp(number), coats = List.filled(count, coat.bare_coat())
  while wisp.is_airborne() {
    _ = wisp.drift(Int(thrown_at) + wisp.age, pots, edit coats)
    expect vector.of(wisp.at).length() < 5000.0
  }
}
