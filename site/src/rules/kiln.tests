import ./draft
import ./game { Game }
import ./vapor
import ./vector

fn fired_with(kiln: Kiln, throws: [Int]) -> Game {
  var played = Game(kiln)
  for tick in 0..draft.swing_ticks + vapor.lifetime {
    for _ in 0..throws.count(at => at == tick) { expect played.throw_salt() }
    _ = played.advance()
  }

  played
}

test "the potter's throws really earn the potter's scores" {
  kiln = Kiln(each(1, 2, 3, 5, 7, 999_999))
  played = fired_with(kiln, kiln.plan.throws)
  expect played.firing.scoops_left() == 0 and played.firing.airborne() == 0
  expect played.scores() == kiln.plan.scores
  expect kiln.plan.scores.all(points => points >= 70)
}

test "throwing all the salt at once does badly" {
  kiln = Kiln(each(1, 2, 7))
  played = fired_with(kiln, kiln.plan.throws.map(_ => kiln.plan.throws[0]))
  expect grading.mean(played.scores()) < 60
}

test "no wisp is ever inside a pot, and a strip gains glaze only from a wisp beside it" {
  var fired = Game(Kiln(7)).firing
  for tick in 0..1000 {
    if tick % 140 == 0 { _ = fired.throw_scoop() }
    before = copy fired.coats
    fired.advance()
    for i, pot in fired.pots {
      expect not fired.wisps.any(wisp => pot.covers(wisp.at))
      for strip, grains in fired.coats[i] {
        if grains == before[i][strip] { continue }
        facing = vector.toward((F64(strip) * 12.0 + 6.0).to_radians())
        expect fired.wisps.any(wisp => {
          outward = vector.between(pot.center, wisp.at)
          outward.length() < F64(pot.radius + 350) and outward.unit().dot(facing) > 0.99
        })
      }
    }
  }
}

// Shared links and saved best scores name a kiln only by its number.
test "a kiln's number still gives the pots, orders and glaze that it always has" {
  (number, expected) = each((1, 322674883), (4, 355624506), (6, 180744694), (12, 785791828))
  kiln = Kiln(number)
  facts = kiln.pots.flat_map(pot => [Int(pot.disc.center.x), pot.disc.center.y, pot.disc.radius])
    + kiln.plan.orders.map(order => Int(order.first_strip))
    + fired_with(kiln, kiln.plan.throws).firing.coats
      .flat_map(glaze => glaze.map(grains => Int(grains)))
  var checksum = 0
  for fact in facts { checksum = (checksum * 31 + fact).floor_mod(1_000_000_007) }

  expect checksum == expected
}

test "the kilns that drew a place at just the wall's gap still pass it over" {
  (number, expected) = each(
    (568_376, [-1517, 2322, -809, 1154, 3214, 782, 2675]),
    (604_078, [-1679, 2027, -2353, 3728, 1838, -3373, -1020]),
  )
  expect Kiln(number).pots.map(pot => Int(pot.disc.center.x)) == expected
}
