// One firing of a kiln. Only the functions here can change one, and they keep the game's rules.
import ./coat { Coat, Grains }
import ./contact
import ./draft
import ./geometry { Disc }
import ./vapor { Wisp, grains_per_scoop, total_glaze, wisps_per_scoop }

// No kiln has nearly this many. The limit shows that no count of grains can overflow.
pub type ScoopCount = Int where 0 <= it <= 1_000_000

pub type Firing {
  pub readonly pots: List<Disc>,
  pub readonly coats: List<Coat>,
  pub readonly scoops: ScoopCount,
  // The tick at which each scoop was thrown.
  pub readonly throws: List<Int> = [],
  // A wisp keeps its place here after it has gone, with no load.
  pub readonly wisps: List<Wisp> = [],
  pub readonly vented: Grains = 0,
  pub readonly tick: Int = 0,
}
  claim @coats.size == @pots.size
  claim @throws.size <= @scoops
  // Every grain that was thrown is in the air, on a pot or out of the kiln.
  claim @throws.size * grains_per_scoop == total_load(@wisps) + total_glaze(@coats) + @vented
  // No pot stands on the firebox or crowds another, and no vapor is ever inside one.
  claim vapor.has_room(@pots)
  claim every wisp in @wisps { vapor.is_outside(@pots, wisp.at) }
  // What's in the air is at least as old as the last throw, and hasn't outlived its time.
  claim every wisp in @wisps { is_in_its_time(wisp, @throws, @tick) }
  // Glaze never leaves a strip.
  claim every method {
    @pots == old @pots and every index in 0..@coats.size {
      every strip in 0..coat.strip_count { @coats[index][strip] >= (old @coats)[index][strip] }
    }
  }
  // Only a tick moves vapor, thins it, lays glaze or vents it, and new vapor starts in the firebox.
  claim every method except [advance] {
    @coats == old @coats
      and @vented == old @vented
      and (every i in 0..old @wisps.size { @wisps.get(i) == (old @wisps)[i] })
      and (every i in old @wisps.size..@wisps.size { draft.firebox.covers(@wisps[i].at) })
  }

spec fn total_load(wisps: [Wisp]) -> Int { wisps.sum(wisp => wisp.load) }

spec fn is_in_its_time(wisp: Wisp, throws: [Int], tick: Int) -> Bool {
  wisp.load == 0
    or (throws.last() is some(thrown_at) and 0 <= tick - thrown_at <= wisp.age < vapor.lifetime)
}

pub fn Firing.new(take pots: List<Disc>, scoops: ScoopCount, tick: Int = 0) -> Firing {
  require vapor.has_room(pots)
  proved require vapor.has_room(pots)
  claim result.pots == pots and result.tick == tick
  claim result.scoops_left() == scoops and result.glaze() == 0

  Firing { coats: List.filled(pots.size, coat.bare_coat()), pots, scoops, tick }
}

pub fn Firing.scoops_left(self) -> Int { @scoops - @throws.size }

pub fn Firing.released(self) -> Int { @throws.size * grains_per_scoop }

pub fn Firing.airborne(self) -> Int {
  claim result == total_load(@wisps)

  // The air is clear 400 ticks after the last throw, whatever the draft does.
  claim if @throws.last() is some(thrown_at) and @tick >= thrown_at + 400 { result == 0 }

  @wisps.sum(wisp => wisp.load)
}

pub fn Firing.glaze(self) -> Int {
  claim result == total_glaze(@coats)

  // The glaze laid down never exceeds the vapor released.
  claim result <= @throws.size * grains_per_scoop

  @coats.sum(glaze => glaze.sum())
}

pub fn Firing.percent_glazed(self) -> Int {
  claim 0 <= result <= 100
  claim @throws.is_empty() or result == 100 * total_glaze(@coats) / (@throws.size * 720_000)

  if @throws.is_empty() { 0 } else { 100 * @glaze() / @released() }
}

// Returns false if the salt has run out.
pub fn Firing.throw_scoop(edit self) -> Bool {
  claim result == (old @scoops_left() > 0)
  claim if result { @scoops_left() == old @scoops_left() - 1 } else { identical(self, old self) }
  claim if result {
    total_load(@wisps) == total_load(old @wisps) + grains_per_scoop
  }

  claim if result { @throws == old @throws + [@tick] }
  claim @tick == old @tick

  if @scoops_left() == 0 { return false }
  cloud = List.filled_by(wisps_per_scoop, number => Wisp(number))
  prove every wisp in cloud { vapor.is_outside(@pots, wisp.at) } by {
    vapor.fire_is_outside(@pots, wisp.at)
  }

  @wisps.append(cloud)
  @throws.push(@tick)
  true
}

pub fn Firing.advance(edit self) {
  // Vapor never passes through a pot. No wisp's path touches one, even if the wisp stays put.
  claim @pots == old @pots and @wisps.size == old @wisps.size
  claim every i in 0..@wisps.size { is_fair_move(@pots, (old @wisps)[i], @wisps[i]) }

  // Nor can it jump a pot from one wisp to another. A wisp thins only by a pot or as it leaves.
  claim every i in 0..@wisps.size { is_fair_thinning(@pots, (old @wisps)[i], @wisps[i]) }

  // A strip gains glaze only from a wisp that's beside it, and that thins as it gives it.
  claim is_fair_glazing(@pots, old @coats, @coats, old @wisps, @wisps, @wisps.size)

  // Vapor leaves the kiln only as a wisp goes up the flue or runs out of time.
  claim if @vented != old @vented {
    any i in 0..@wisps.size { is_fair_exit((old @wisps)[i], @wisps[i]) }
  }

  // Waiting costs no salt.
  claim @scoops_left() == old @scoops_left()

  // Time passes, and nothing in a tick can hang or panic, so the air really does clear.
  claim @tick == old @tick + 1 and @throws == old @throws
  claim terminates
  claim never panics except [next_tick]

  for i in 0..@wisps.size {
    invariant every j in i..@wisps.size { @wisps[j] == (old @wisps)[j] }
    invariant is_fair_glazing(@pots, old @coats, @coats, old @wisps, @wisps, i)
    invariant if @vented != old @vented {
      any j in 0..i { is_fair_exit((old @wisps)[j], @wisps[j]) }
    }

    if @wisps[i].is_airborne() { @vented += @wisps[i].drift(@tick, @pots, edit @coats) }
  }

  @tick = next_tick(@tick)
}

// This would overflow after some billions of years.
fn next_tick(tick: Int) -> Int { tick + 1 }

spec fn is_fair_move(pots: [Disc], before: Wisp, after: Wisp) -> Bool {
  pots.all(pot => not pot.blocks(before.at, after.at))
}

spec fn is_fair_thinning(pots: [Disc], before: Wisp, after: Wisp) -> Bool {
  after.load == before.load
    or is_fair_exit(before, after)
    or (after.load < before.load and any pot in pots { contact.is_near(pot, after.at) })
}

spec fn is_fair_exit(before: Wisp, after: Wisp) -> Bool {
  after.load < before.load and (after.age >= 400 or draft.flue.covers(after.at))
}

spec fn is_fair_glazing(
  pots: [Disc],
  old_coats: [Coat],
  coats: [Coat],
  old_wisps: [Wisp],
  wisps: [Wisp],
  done: Int,
) -> Bool {
  old_coats.size == pots.size
    and coats.size == pots.size
    and done <= wisps.size
    and done <= old_wisps.size
    and every index in 0..pots.size {
      every strip in 0..coat.strip_count {
        coats[index][strip] == old_coats[index][strip]
          or (coats[index][strip] > old_coats[index][strip] and any i in 0..done {
            wisps[i].load < old_wisps[i].load and contact.is_beside(pots, index, strip, wisps[i].at)
          })
      }
    }
}
