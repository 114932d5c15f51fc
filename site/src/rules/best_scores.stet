// The player's best score in each kiln.
import json { Json }

import ./game { Game }
import ./grading { Score }

pub type Records { pub readonly best: Map<Int, Score> = Map() }
  // No best score falls or is lost.
  claim every method {
    every kiln, was in old @best { @best.get(kiln) is some(now) and now >= was }
  }

pub Records is Json

pub fn Records.new() -> Records { Records {} }

// This takes the whole game, so that a caller can't pair one kiln with another's score.
pub fn Records.note(edit self, played: Game) {
  // The kiln that was fired keeps the better of its two scores, and no other kiln's changes.
  claim @best.get(played.kiln.number)
    == max(played.total(), (old @best).get(played.kiln.number) else 0)
  claim every kiln: Int {
    kiln == played.kiln.number or @best.get(kiln) == (old @best).get(kiln)
  }

  number = played.kiln.number
  @best[number] = max(played.total(), @best.get(number) else 0)
}
