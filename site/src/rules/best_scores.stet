// The player's best score in each kiln, which is the highest of those that they've earned there.
import json { Json }

import ./grading { Score }
import ./kiln { KilnNumber }

pub data Earned { kiln: KilnNumber, score: Score }

pub Earned is Json { is_saved = true }

// What it's saved under, such as 12081 for 81 points in kiln 12.
pub fn Earned.id(self) -> Int { 1000 * @kiln + @score }

// So saving one score can't replace a different one, whichever tab saves first.
claim every first: Earned {
  every second: Earned {
    if first.id() == second.id() { first == second }
  }
}

// Earlier versions of the page saved all the bests in this one text. It's still read, and never
// written.
pub type EarlierBests { pub readonly best: Map<Int, Score> = Map() }

pub EarlierBests is Json

pub fn EarlierBests.new() -> EarlierBests { EarlierBests {} }

pub fn best_in(number: Int, scores: [Earned], earlier: EarlierBests) -> Score? {
  // No score that was earned in this kiln is higher.
  claim every earned in scores {
    if earned.kiln == number { result is some(best) and best >= earned.score }
  }

  claim if earlier.best.get(number) is some(was) { result is some(best) and best >= was }

  // It was earned in this kiln.
  claim result == earlier.best.get(number)
    or any earned in scores { earned.kiln == number and result == earned.score }

  var highest: Score? = earlier.best.get(number)
  for earned in scores {
    if earned.kiln == number { highest = max(earned.score, highest else 0) }
  }

  highest
}
