// The browser keeps the player's best scores.
import storage

import ./rules/best_scores { Records }
import ./rules/game { Game }
import ./rules/grading { Score }

live saved = storage.slot("records", Records())

pub fn best(kiln: Int) -> Score? { @saved.value.best.get(kiln) }

pub fn note(played: Game) { @saved.change(it => it.note(played)) }
