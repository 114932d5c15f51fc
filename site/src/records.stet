// The browser keeps each score by itself, so that saving or damaging one can't lose another.
import json
import storage

import ./rules/best_scores { Earned, Records }
import ./rules/game { Game }
import ./rules/grading { Score }

const prefix = "score/"

var saved = read_saved()

// The browser refused these, and they're tried again with the next.
var unsaved = List<Earned>()

live other_tabs = storage.watch(prefix, on.outside_change: read_again())
live earlier = storage.slot("records", Records())

pub live has_failed = not @unsaved.is_empty()

pub fn best(kiln: Int) -> Score? { best_scores.best_in(kiln, @saved + @unsaved, @earlier.value) }

// This takes the whole game, so that a caller can't pair one kiln with another's score.
pub fn note(played: Game) {
  claim save(earned: Earned { kiln: played.kiln.number, score: played.total() }) called

  waiting = replace(edit @unsaved, [])
  save(Earned { kiln: played.kiln.number, score: played.total() })
  for earned in waiting { save(earned) }
}

// The area `:unsent` outlasts a browser that's killed.
fn save(earned: Earned) {
  claim Storage.set called
  claim before Storage.set(_, key, text) { key == key_for(earned) and text == json.encode(earned) }

  if Storage.set(:unsent, key_for(earned), json.encode(earned)) {
    @saved.push(earned)
  } else {
    @unsaved.push(earned)
  }
}

fn key_for(earned: Earned) -> Text { "{prefix}{earned.id()}" }

fn read_again() { @saved = read_saved() }

// Leaves out any text that's damaged.
fn read_saved() -> List<Earned> {
  Storage.keys(:unsent).filter_map(key => {
    earned = try json.try_decode<Earned>(try Storage.get(:unsent, key))
    if key == key_for(earned) { earned } else { none }
  })
}
