// One try at a kiln, from lighting it to opening it. The page's handlers can change one only
// through the functions here.
import ./firing { Firing }
import ./grading { Score }
import ./kiln { Kiln }
import ./scorecard

pub type Game {
  pub readonly kiln: Kiln,
  pub readonly firing: Firing,
  pub readonly is_open: Bool = false,
}
  // The pots and the salt are this kiln's own.
  claim @firing.pots == @kiln.pots.map(pot => pot.disc) and @firing.scoops == @kiln.plan.throws.size
  // A kiln is never open before a throw, or with vapor in it.
  claim if @is_open { is_done(@firing) }
  // Nothing changes once it's open.
  claim every method {
    identical(@kiln, old @kiln) and if old @is_open { identical(self, old self) }
  }
  // Only a throw uses salt, and only time lays glaze.
  claim every method except [throw_salt] { @firing.throws == old @firing.throws }
  claim every method except [advance] { @firing.coats == old @firing.coats }
  // Only time finishes a firing, and from then on it keeps the glaze that it's scored by.
  claim every method except [advance] { is_spent(@firing) == is_spent(old @firing) }
  claim every method {
    if is_spent(old @firing) { is_spent(@firing) and @firing.coats == old @firing.coats }
  }

spec fn is_done(fired: Firing) -> Bool {
  fired.throws.size > 0 and every wisp in fired.wisps { wisp.load == 0 }
}

spec fn is_spent(fired: Firing) -> Bool { is_done(fired) and fired.throws.size == fired.scoops }

pub fn Game.new(take kiln: Kiln) -> Game {
  claim identical(result.kiln, kiln) and not result.is_open and result.firing.throws.is_empty()

  Game { firing: kiln.light(), kiln }
}

// Returns false if the kiln is open or the salt has run out.
pub fn Game.throw_salt(edit self) -> Bool {
  claim result == (not old @is_open and old @firing.throws.size < @firing.scoops)
  claim if result {
    @firing.throws == old @firing.throws + [@firing.tick] and not @is_open
  } else {
    identical(self, old self)
  }

  not @is_open and @firing.throw_scoop()
}

// Returns true if this is the tick that finishes the firing.
pub fn Game.advance(edit self) -> Bool {
  claim @is_open == old @is_open and (@is_open or @firing.tick == old @firing.tick + 1)
  claim result == (is_spent(@firing) and not is_spent(old @firing))

  if @is_open { return false }
  was_finished = @is_finished()
  @firing.advance()
  @is_finished() and not was_finished
}

// Whether all the salt has been thrown, and the air is clear.
pub fn Game.is_finished(self) -> Bool {
  claim result == is_spent(@firing)

  @firing.scoops_left() == 0 and not @firing.throws.is_empty() and @firing.airborne() == 0
}

pub fn Game.can_open(self) -> Bool {
  claim result == (not @is_open and is_done(@firing))

  // Nobody has to wait more than 400 ticks after their last throw.
  claim if @firing.throws.last() is some(thrown_at) and @firing.tick >= thrown_at + 400 {
    result or @is_open
  }

  not @is_open and not @firing.throws.is_empty() and @firing.airborne() == 0
}

// Returns false if it can't be opened yet, or is open already.
pub fn Game.open(edit self) -> Bool {
  claim result == old @can_open()
  claim @is_open == (result or old @is_open) and identical(@firing, old @firing)

  if not @can_open() { return false }
  @is_open = true
  true
}

pub fn Game.scores(self) -> List<Score> {
  // Each pot is judged by its own order and its own coat.
  claim result.size == @kiln.pots.size
  claim every i in 0..result.size {
    result[i] == max(0, scorecard.total(@kiln.plan.orders[i].first_strip, @firing.coats[i], 30))
  }

  @kiln.scores(@firing)
}

pub fn Game.total(self) -> Score {
  claim result == @scores().sum() / @kiln.pots.size

  grading.mean(@scores())
}
