// The potter rehearses each kiln, and orders only the sides that some choice of throws can glaze.
import ./coat { Coat, strip_count }
import ./draft
import ./forecast { Forecast }
import ./geometry { Disc }
import ./grading { Order, Score }
import ./vapor

// The potter thinks of throwing only at multiples of this tick.
pub const ticks_between_choices = 30

// A rehearsal follows this many wisps of each scoop, which is quicker and nearly as good.
const rehearsal_wisps = 24

// `throws` are ticks within one swing of the damper. There's an order and a score for each pot.
pub data Plan { throws: List<Int>, orders: List<Order>, scores: List<Score> }

pub fn plan(pots: [Disc], scoops: Int) -> Plan {
  proved require vapor.has_room(pots)
  claim result.orders.size == pots.size

  choices = List.filled_by(
    draft.swing_ticks / ticks_between_choices,
    i => Forecast(pots, i * ticks_between_choices, rehearsal_wisps).coats,
  )
  throws = best_picks(choices, scoops).sorted().map(pick => pick * ticks_between_choices)
  coats = layered(throws.map(tick => Forecast(pots, tick, vapor.wisps_per_scoop).coats))
  orders = List.filled_by(pots.size, i => order_for(coats[i]))
  Plan {
    throws,
    scores: List.filled_by(pots.size, i => grading.score(orders[i], coats[i])),
    orders,
  }
}

// Starts with evenly spaced throws, and moves one at a time to wherever it does most good.
fn best_picks(choices: [List<Coat>], scoops: Int) -> List<Int> {
  var picks = List.filled_by(scoops, i => i * choices.size / scoops)
  for _ in 0..2 * scoops {
    _ = picks.remove(0)
    others = layered(picks.map(pick => choices[pick]))
    merits = choices.map(choice => merit(layered([copy others, choice])))
    unused = List.filled_by(choices.size, i => i).filter(i => not picks.has(i))
    picks.push(unused.max_by(i => merits[i]) else panic("there are more choices than scoops"))
  }

  picks
}

// Squaring what each pot lacks keeps the potter from giving one up for the sake of the rest.
fn merit(coats: [Coat]) -> Int {
  -coats.sum(glaze => (100 - grading.score(order_for(glaze), glaze)).pow(2))
}

// Wisps don't affect one another, so the coats of several scoops simply add up.
pub fn layered(scoops: [List<Coat>]) -> List<Coat> {
  var total = List.filled(scoops[0].size, coat.bare_coat())
  for coats in scoops {
    for pot, glaze in coats {
      for strip, grains in glaze { total[pot][strip] += grains }
    }
  }

  total
}

// The order whose glossy third is centered on the glaze.
fn order_for(glaze: Coat) -> Order {
  var x = 0.0, y = 0.0
  for strip, grains in glaze {
    weight = F64(min(grains, 2 * coat.gloss_from))
    x += weight * coat.strip_angle(strip).cos()
    y += weight * coat.strip_angle(strip).sin()
  }

  middle = coat.strip_facing(x.to_int_clamped(), y.to_int_clamped())
  Order { first_strip: (middle - 4).floor_mod(strip_count) }
}
