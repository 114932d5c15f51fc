import ./coat
import ./first_kiln { homes, own }
import ./geometry { Coordinate }
import ./kiln { Kiln }
import ./vapor { Wisp, WispNumber }
import ./vector

expect homes == Kiln(1).pots.map(pot => pot.disc)

const gourd = 0
const jar = 1
const urn = 2
const bottle = 3

// Carries a pot from where it stands, and puts it down. Negative numbers go left, and back.
fn carry(edit setting: Setting, index: Int, right: Int, front: Int) -> Refusal? {
  before = copy setting
  from = before.places[index].disc.center
  to = Point { x: from.x + right, y: from.y + front }
  refusal = setting.refusal(index, to)
  setting.put_down(index, to)
  expect (setting == before)
    == (refusal is not none or before.places[index].landing(to).center == from)
  refusal
}

test "a pot goes as far as the wall, the flue, the firebox and the other pots allow" {
  cases: List<(Int, Int, Int, Refusal?)> = [
    (jar, -1500, 0, none),
    (jar, -1600, 0, :wall),
    (urn, 0, -1300, none),
    (urn, 0, -1400, :flue),
    (urn, 0, 1400, none),
    (urn, 0, 1500, :firebox),
    (bottle, 0, -3300, none),
    (bottle, 0, -3400, :pot(jar)),
    (gourd, 0, 1200, none),
    (gourd, 0, 800, :flue),
  ]
  for (index, right, front, expected) in cases {
    var setting = own()
    expect carry(edit setting, index, right, front) == expected
    expect setting.places[index].is_moved() == (expected is none)
  }
}

test "a gap that's just the least is enough" {
  setting = own()
  edges: List<(Coordinate, Coordinate, Coordinate, Refusal)> = [
    (0, -(5000 - 520 - 599), -1, :wall),
    (0, -1700 + 400 + 450 + 599, -1, :flue),
    (0, 4400 - 420 - 1000 - 599, 1, :firebox),
    (1507, -2419 + 688 + 700 + 599, -1, :pot(gourd)),
  ]
  for (x, y, nearer, refusal) in edges {
    expect setting.refusal(urn, Point { x, y }) is none
    expect setting.refusal(urn, Point { x, y: y + nearer }) == refusal
  }
}

test "a third pot can be turned, but not moved until another has gone back" {
  var setting = own()
  expect carry(edit setting, jar, 0, -400) is none and carry(edit setting, urn, 500, 0) is none
  expect carry(edit setting, gourd, 500, 0) == :two_are_moved
  expect carry(edit setting, gourd, 200, 0) is none
  setting.turn(gourd, -1)
  expect setting.places[gourd].turn == 29
  expect carry(edit setting, jar, 0, -100) is none
  expect carry(edit setting, urn, -299, 0) is none and setting.places[urn].is_moved()
  expect carry(edit setting, urn, -1, 0) is none and setting.places[urn].disc == homes[urn]
  expect carry(edit setting, gourd, 500, 0) is none
  setting.put_back([0, 0, 0, 0])
  expect setting == own()
}

test "a pot can't go back to its own place while another is in the way, but all can go back" {
  var setting = own()
  expect carry(edit setting, urn, 2500, 0) is none

  // The urn would fit 200 to the right of its own place, but it wouldn't stay there.
  expect carry(edit setting, bottle, 611, -2135) is none
  expect carry(edit setting, urn, -2300, 0) == :pot(bottle)
  expect carry(edit setting, urn, -2299, 0) is none
  setting.put_back([0, 0, 0, 0])
  expect setting == own()
}

test "whatever is tried, the gaps can be measured, and at most two pots are away" (
  tries: List<(u8, i16, i16)>,
) {
  var setting = own()
  for (pick, x, y) in tries {
    setting.put_down(pick % 4, Point { x: x % 5001, y: y % 5001 })
    discs = setting.discs()
    expect [gourd, jar, urn, bottle].count(i => discs[i] != homes[i]) <= 2
    for i, disc in discs {
      expect 5000.0 - vector.of(disc.center).length() - F64(disc.radius) >= 520.0
      expect gap(disc, draft.flue) >= 450.0 and gap(disc, draft.firebox) >= 1000.0
      expect discs[..i].all(other => gap(disc, other) >= 700.0)
    }
  }
}

fn gap(a: Disc, b: Disc) -> F64 {
  vector.between(a.center, b.center).length() - F64(a.radius + b.radius)
}

test "vapor stays inside the wall, even with two pots moved as near to it as they can be" (
  degrees: (u16, u16),
  number: WispNumber,
  thrown_at: u16,
) {
  var setting = own()
  for (pot, angle) in [(jar, degrees.0), (urn, degrees.1)] {
    furthest = F64(5000 - 521 - homes[pot].radius)
    setting.put_down(pot, vector.toward(F64(angle).to_radians()).times(furthest).nearest_point())
  }

  pots = setting.discs()
  var wisp = Wisp(number), coats = List.filled(4, coat.bare_coat())
  while wisp.is_airborne() {
    _ = wisp.drift(Int(thrown_at) + wisp.age, pots, edit coats)
    expect vector.of(wisp.at).length() < 5000.0
  }
}
