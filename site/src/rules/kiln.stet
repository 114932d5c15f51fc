// A kiln is one puzzle. Its number decides its pots, their orders and how much salt there is.
import random

import ./clearance
import ./grading { Score }
import ./potter { Plan }
import ./pottery { Pot, PotCount }
import ./vapor

pub type KilnNumber = Int where 1 <= it <= 999_999

pub type Kiln {
  pub readonly number: KilnNumber,
  pub readonly pots: List<Pot>,
  pub readonly plan: Plan,
}
  claim vapor.has_room(@pots.map(pot => pot.disc))
  claim clearance.all_stand_clear(@pots.map(pot => pot.disc))
  claim @plan.orders.size == @pots.size and @pots.size > 0

// This seed gives a first kiln that shows each kind of route. Changing it changes every kiln.
const series = 2

table size_of(number: KilnNumber) -> (PotCount, Int) {
  1..=2 => (4, 3)
  3..=4 => (5, 4)
  5..=6 => (6, 5)
  else  => (7, 6)
}

// Draws new pots again and again, until the potter can make every one Good or better.
pub fn Kiln.new(number: KilnNumber) -> Kiln {
  claim result.number == number

  (pot_count, scoops) = size_of(number)
  var rng = random.stream(series, number)
  loop {
    pots = pottery.arrange(edit rng, pot_count)
    plan = potter.plan(pots.map(pot => pot.disc), scoops)
    if plan.scores.all(points => grading.grade_of(points) is :prize | :good) {
      return Kiln { number, pots, plan }
    }
  }
}

pub fn Kiln.potters_score(self) -> Score { grading.mean(@plan.scores) }
