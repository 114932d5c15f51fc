// The potter's way to fill a commission with the fewest scoops, turning pots but moving none.
import ./coat { Coat, Strip, strip_count }
import ./draft
import ./forecast { Forecast }
import ./grading { Order, Score }
import ./kiln { Kiln }
import ./potter { ticks_between_choices }
import ./vapor

// A way counts only if it would still work with this much less glaze. Without that, some could be
// followed only by throwing on the very tick.
const percent_to_spare = 10

// `throws` are ticks within one swing of the damper, and there's a turn for each pot.
pub data Par { throws: List<Int>, turns: List<Strip> }

// This follows every wisp of each scoop, so what it finds is just what happens in play.
pub fn find(kiln: Kiln) -> Par {
  claim result.throws.size <= kiln.plan.throws.size and result.turns.size == kiln.pots.size

  pots = kiln.pots.map(pot => pot.disc)
  choices = List.filled_by(
    draft.swing_ticks / ticks_between_choices,
    i => Forecast(pots, i * ticks_between_choices, vapor.wisps_per_scoop).coats,
  )

  // If no way has glaze to spare, the kiln's own plan still fills it, since a kiln is made so.
  picks = fewest_picks(choices, kiln.plan.throws.size)
    else kiln.plan.throws.map(tick => tick / ticks_between_choices)
  coats = potter.layered(picks.map(pick => choices[pick]))
  Par {
    throws: picks.map(pick => pick * ticks_between_choices),
    turns: List.filled_by(pots.size, i => best_turn(kiln.plan.orders[i], coats[i])),
  }
}

// Tries each of the choices, then each pair, and so on.
fn fewest_picks(choices: [List<Coat>], salt: Int) -> List<Int>? {
  for scoops in 1..=salt {
    if safest_picks(choices, scoops) is some(picks) { return picks }
  }

  none
}

// Of the picks that make every pot Good, those whose worst pot does best.
fn safest_picks(choices: [List<Coat>], scoops: Int) -> List<Int>? {
  claim if result is some(picks) { picks.size == scoops }

  var safest: List<Int>? = none, to_match = grading.good_from
  var tried = List.filled_by(scoops, i => i)
  loop {
    if worst_score(choices, tried, to_match) is some(worst) {
      safest = tried
      to_match = worst + 1
    }

    if not step_on(edit tried, choices.size) { return safest }
  }
}

// Moves to the next rising list of numbers that are below `limit`. Returns false if there's none.
fn step_on(edit picks: List<Int>, limit: Int) -> Bool {
  for i in reverse 0..picks.size {
    if picks[i] == limit - picks.size + i { continue }
    picks[i] += 1
    for later in i + 1..picks.size { picks[later] = picks[later - 1] + 1 }

    return true
  }

  false
}

// The lowest score, with each pot turned to its best. It's none as soon as one is below `least`.
fn worst_score(choices: [List<Coat>], picks: [Int], least: Int) -> Int? {
  var worst = 100
  for pot in 0..choices[0].size {
    var glaze = coat.bare_coat()
    for pick in picks {
      for strip, grains in choices[pick][pot] { glaze[strip] += grains }
    }

    worst = min(worst, grading.best_score(thinned(glaze)))
    if worst < least { return none }
    worst = min(worst, grading.best_score(glaze))
    if worst < least { return none }
  }

  worst
}

// The turn makes the pot Good if any does. Of those that do equally well, it's the smallest.
fn best_turn(order: Order, glaze: Coat) -> Strip {
  var best: Strip = 0
  for turn in 1..strip_count {
    if merit(order, glaze, turn) > merit(order, glaze, best) { best = turn }
  }

  best
}

fn merit(order: Order, glaze: Coat, turn: Strip) -> (Bool, Int, Int) {
  points = grading.score(order.turned(turn), glaze)
  if_thinner = grading.score(order.turned(turn), thinned(glaze))
  (points >= grading.good_from, min(points, if_thinner), -min(turn, strip_count - turn))
}

fn thinned(glaze: Coat) -> Coat { glaze.map(grains => grains * (100 - percent_to_spare) / 100) }
