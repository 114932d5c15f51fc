// The browser keeps each score and each fill by itself, so that saving or damaging one can't lose
// another.
import storage

import ./rules/best_scores { Earned, EarlierBests }
import ./rules/fills
import ./rules/game { Game }
import ./rules/grading { Score }
import ./rules/record { Record }

var saved = read_saved()

// The browser refused these, and they're tried again with the next.
var unsaved = List<Record>()

live other_tabs = storage.watch("", on.outside_change: @saved = read_saved())
live earlier = storage.slot("records", EarlierBests())
live all_records = @saved + @unsaved
live all_scores = @all_records.filter_map(it => if it is :score(earned) { earned } else { none })
live all_fills = @all_records.filter_map(it => if it is :fill(fill) { fill } else { none })

pub live has_failed = not @unsaved.is_empty()
pub live filled_count = fills.count_filled(@all_fills)
pub live at_par_count = fills.count_at_par(@all_fills)

pub fn best(kiln: Int) -> Score? { best_scores.best_in(kiln, @all_scores, @earlier.value) }

pub fn fewest_scoops(kiln: Int) -> Int? { fills.record_in(kiln, @all_fills) }

// This takes the whole game, so that a caller can't pair one kiln with another's score.
pub fn note(played: Game) {
  claim if not played.is_commission() {
    save(Record.score(Earned { kiln: played.kiln.number, score: played.total() })) called
  }

  claim if played.fill() is some(made) { save(Record.fill(made)) called }

  // Commissions never change a plain best, and only a firing that fills one makes a fill. All else
  // that's saved was refused before.
  claim before save(given) {
    (old @unsaved).has(given) or match given {
      :score(earned) => not played.is_commission()
        and earned == Earned { kiln: played.kiln.number, score: played.total() }
      :fill(fill) => played.fill() == fill
    }
  }

  waiting = replace(edit @unsaved, [])
  if not played.is_commission() {
    save(:score(Earned { kiln: played.kiln.number, score: played.total() }))
  }

  if played.fill() is some(fill) { save(:fill(fill)) }

  // If there's room for only some, the scores get it.
  for refused in waiting.sorted_by(it => it is :fill(_)) { save(refused) }
}

// The area `:unsent` outlasts a browser that's killed.
fn save(given: Record) {
  claim Storage.set called
  claim before Storage.set(_, key, text) { key == given.key() and text == given.text() }

  if Storage.set(:unsent, given.key(), given.text()) {
    @saved.push(given)
  } else {
    @unsaved.push(given)
  }
}

fn read_saved() -> List<Record> {
  Storage.keys(:unsent).filter_map(key => record.parse(key, try Storage.get(:unsent, key)))
}
