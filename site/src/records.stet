// The player's best score in each kiln, which the browser keeps.
import json { Json }
import storage

import ./rules/grading { Score }

data Records { best: Map<Int, Score> = Map() }
Records is Json

live saved = storage.slot("records", Records {})

pub fn best(kiln: Int) -> Score? { @saved.value.best.get(kiln) }

pub fn note(kiln: Int, score: Score) {
  @saved.change(it => it.best[kiln] = max(score, it.best.get(kiln) else 0))
}
