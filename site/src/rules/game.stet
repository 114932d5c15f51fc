// One try at a kiln, from setting or lighting it to opening it. The page's handlers can change one
// only through the functions here.
import ./coat
import ./fills { Fill, Scoops }
import ./firing { Firing }
import ./geometry { Point }
import ./grading { Order, Score }
import ./kiln { Kiln }
import ./link
import ./par { Par }
import ./scorecard
import ./setting { Setting, Place }

pub type Game {
  pub readonly kiln: Kiln,
  // Only a commission has this.
  pub readonly par: Par?,
  pub readonly setting: Setting,
  // Until the kiln is lit, this only swings the damper.
  pub readonly firing: Firing,
  // The throws of a commission's last try.
  pub readonly last_throws: List<Int> = [],
  pub readonly is_lit: Bool,
  pub readonly is_open: Bool = false,
}
  // The pots and the salt are this kiln's own.
  claim @setting.places.map(place => place.home) == @kiln.pots.map(pot => pot.disc)
  claim @firing.pots == @setting.places.map(place => place.disc)
  claim @firing.scoops == @kiln.plan.throws.size
  // A plain kiln is lit from the start, with no pot moved or turned.
  claim if @par is none {
    @is_lit and every place in @setting.places { place.disc == place.home and place.turn == 0 }
  }
  // Par is never more than the kiln's salt.
  claim if @par is some(way) {
    way.throws.size <= @firing.scoops and way.turns.size == @kiln.pots.size
  }
  // No salt is thrown until the kiln is lit, and from then on no pot moves or turns.
  claim @is_lit or is_untouched(@firing)
  claim every method {
    if old @is_lit { @is_lit and identical(@setting, old @setting) }
  }
  claim every method except [light] { @is_lit == old @is_lit }
  claim every method { identical(@par, old @par) }
  // A kiln is never open before a throw, or with vapor in it.
  claim if @is_open { is_done(@firing) }
  // Nothing changes once it's open.
  claim every method {
    identical(@kiln, old @kiln) and if old @is_open { identical(self, old self) }
  }
  // Only a throw uses salt, and only time lays glaze.
  claim every method except [throw_salt] { @firing.throws == old @firing.throws }
  claim every method except [advance] { @firing.coats == old @firing.coats }
  // Only time finishes a firing, and from then on it keeps the glaze that it's scored by.
  claim every method except [advance] { is_spent(@firing) == is_spent(old @firing) }
  claim every method {
    if is_spent(old @firing) { is_spent(@firing) and @firing.coats == old @firing.coats }
  }

spec fn is_untouched(fired: Firing) -> Bool {
  fired.throws.is_empty()
    and fired.wisps.is_empty()
    and fired.coats == List.filled(fired.pots.size, coat.bare_coat())
}

spec fn is_done(fired: Firing) -> Bool {
  fired.throws.size > 0 and every wisp in fired.wisps { wisp.load == 0 }
}

spec fn is_spent(fired: Firing) -> Bool { is_done(fired) and fired.throws.size == fired.scoops }

pub fn Game.new(take kiln: Kiln, is_commission: Bool = false) -> Game {
  claim identical(result.kiln, kiln) and not result.is_open and result.firing.throws.is_empty()
  claim result.is_commission() == is_commission and result.is_lit == not is_commission
  claim every place in result.setting.places { place.disc == place.home and place.turn == 0 }

  own = Setting(kiln.pots.map(pot => pot.disc))
  Game {
    par: if is_commission { par.find(kiln) } else { none },
    firing: Firing(own.discs(), kiln.plan.throws.size),
    setting: own,
    is_lit: not is_commission,
    kiln,
  }
}

// Another try at the same kiln. A try in which nothing was thrown isn't worth remembering.
pub fn Game.again(self) -> Game {
  claim identical(result.kiln, @kiln) and not result.is_open and result.firing.throws.is_empty()
  claim identical(result.par, @par) and identical(result.setting, @setting)
  claim result.is_lit == (@par is none)

  is_remembered = @is_commission() and not @firing.throws.is_empty()
  Game {
    ..self,
    firing: Firing(@setting.discs(), @firing.scoops),
    last_throws: if is_remembered { @firing.throws } else { @last_throws },
    is_lit: not @is_commission(),
    is_open: false,
  }
}

pub fn Game.is_commission(self) -> Bool { @par is not none }

// A negative number of strips turns a pot anticlockwise.
pub type Change =
  | put_down(index: Int, at: Point)
  | turn(index: Int, strips: Int)
  | put_all_back
  | as_potter
  | by_link(text: Text)

// Nothing changes once the kiln is lit, or for a link that can't be used.
pub fn Game.set_pots(edit self, change: Change) {
  require if change is :put_down(index, _) { 0 <= index < @kiln.pots.size }
  claim if change is :put_down(index, at) {
    every i, was in old @setting.places {
      is_put_down = i == index and not @is_lit and (old @setting).refusal(index, at) is none
      @setting.places[i] == if is_put_down { Place { ..was, disc: was.landing(at) } } else { was }
    }
  }

  claim if change is :put_all_back {
    @is_lit or every place in @setting.places { place.disc == place.home and place.turn == 0 }
  }

  claim if change is :as_potter { @is_lit or @potters_throws() is not none }
  claim if change is :by_link(text) {
    if not @is_lit and link.parse(text, old @setting) is some(linked) {
      @setting == linked
    } else {
      identical(self, old self)
    }
  }

  if @is_lit { return }
  match change {
    :put_down(index, at) => @setting.put_down(index, at)
    :turn(index, strips) => @setting.turn(index, strips)
    :put_all_back => @setting.put_back(List.filled(@kiln.pots.size, 0))
    :as_potter => @setting.put_back(@par?.turns else panic("only a commission is ever unlit"))
    :by_link(text) => @setting = link.parse(text, @setting) else return
  }

  // The draft goes round the pots as they now stand, and the damper swings on.
  @firing = Firing(@setting.discs(), @firing.scoops, tick: @firing.tick)
}

// It's none while the pots aren't set as the potter sets them.
pub fn Game.potters_throws(self) -> List<Int>? {
  claim if @par is some(way) {
    is_potters = every i, place in @setting.places {
      place.disc == place.home and place.turn == way.turns[i]
    }

    if is_potters { result == way.throws } else { result is none }
  }

  way = @par else return @kiln.plan.throws
  if @setting.is_unmoved_with(way.turns) { way.throws } else { none }
}

// Fixes the setting, and starts the swing from its beginning.
pub fn Game.light(edit self) {
  claim @is_lit and identical(@setting, old @setting)
  claim if old @is_lit { identical(self, old self) } else { @firing.tick == 0 }

  if @is_lit { return }
  @firing = Firing(@setting.discs(), @firing.scoops)
  @is_lit = true
}

// Returns false if the kiln is unlit or open, or the salt has run out.
pub fn Game.throw_salt(edit self) -> Bool {
  claim result == (@is_lit and not old @is_open and old @firing.throws.size < @firing.scoops)
  claim if result {
    @firing.throws == old @firing.throws + [@firing.tick] and not @is_open
  } else {
    identical(self, old self)
  }

  @is_lit and not @is_open and @firing.throw_scoop()
}

// Returns true if this is the tick that finishes the firing.
pub fn Game.advance(edit self) -> Bool {
  claim @is_open == old @is_open and (@is_open or @firing.tick == old @firing.tick + 1)
  claim result == (is_spent(@firing) and not is_spent(old @firing))

  if @is_open { return false }
  was_finished = @is_finished()
  @firing.advance()
  @is_finished() and not was_finished
}

// Whether all the salt has been thrown, and the air is clear.
pub fn Game.is_finished(self) -> Bool {
  claim result == is_spent(@firing)

  @firing.scoops_left() == 0 and not @firing.throws.is_empty() and @firing.airborne() == 0
}

pub fn Game.can_open(self) -> Bool {
  claim result == (not @is_open and is_done(@firing))

  // Nobody has to wait more than 400 ticks after their last throw.
  claim if @firing.throws.last() is some(thrown_at) and @firing.tick >= thrown_at + 400 {
    result or @is_open
  }

  not @is_open and not @firing.throws.is_empty() and @firing.airborne() == 0
}

// Returns false if it can't be opened yet, or is open already.
pub fn Game.open(edit self) -> Bool {
  claim result == old @can_open()
  claim @is_open == (result or old @is_open) and identical(@firing, old @firing)

  if not @can_open() { return false }
  @is_open = true
  true
}

// Each pot's order, as the pot is now turned.
pub fn Game.orders(self) -> List<Order> {
  List.filled_by(@kiln.pots.size, i => @kiln.plan.orders[i].turned(@setting.places[i].turn))
}

pub fn Game.scores(self) -> List<Score> {
  // Each pot is judged by its own order, which turns with it, and its own coat.
  claim result.size == @kiln.pots.size
  claim every i in 0..result.size {
    first_strip = (@kiln.plan.orders[i].first_strip + @setting.places[i].turn) % 30
    result[i] == max(0, scorecard.total(first_strip, @firing.coats[i], 30))
  }

  orders = @orders()
  List.filled_by(orders.size, i => grading.score(orders[i], @firing.coats[i]))
}

// It's none unless this is a commission in which every pot is Good or better, whatever the mean.
pub fn Game.fill(self) -> Fill? {
  claim (result is not none)
    == (@par is not none and @firing.throws.size > 0 and every points in @scores() { points >= 70 })
  claim if result is some(made) {
    made.kiln == @kiln.number
      and made.scoops == @firing.throws.size
      and made.par == @par?.throws.size
  }

  way = try @par
  if @scores().any(points => points < grading.good_from) { return none }
  Fill { kiln: @kiln.number, scoops: try Scoops.of(@firing.throws.size), par: way.throws.size }
}

pub fn Game.total(self) -> Score {
  claim result == @scores().sum() / @kiln.pots.size

  grading.mean(@scores())
}
