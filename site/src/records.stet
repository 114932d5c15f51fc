// The browser keeps each score and each fill by itself, so that saving or damaging one can't lose
// another.
import json
import storage

import ./rules/best_scores { Earned, Records }
import ./rules/fills { Fill }
import ./rules/game { Game }
import ./rules/grading { Score }

const prefix = "score/"
const fill_prefix = "fill/"

var saved = read_saved()
var saved_fills = read_saved_fills()

// The browser refused these, and they're tried again with the next.
var unsaved = List<Earned>()
var unsaved_fills = List<Fill>()

live other_tabs = storage.watch(prefix, on.outside_change: read_again())
live other_tabs_fills = storage.watch(fill_prefix, on.outside_change: read_again())
live earlier = storage.slot("records", Records())
live all_fills = @saved_fills + @unsaved_fills

pub live has_failed = not @unsaved.is_empty() or not @unsaved_fills.is_empty()
pub live filled_count = fills.count_filled(@all_fills)
pub live at_par_count = fills.count_at_par(@all_fills)

pub fn best(kiln: Int) -> Score? { best_scores.best_in(kiln, @saved + @unsaved, @earlier.value) }

pub fn fewest_scoops(kiln: Int) -> Int? { fills.record_in(kiln, @all_fills) }

// This takes the whole game, so that a caller can't pair one kiln with another's score.
pub fn note(played: Game) {
  claim if not played.is_commission() {
    save(earned: Earned { kiln: played.kiln.number, score: played.total() }) called
  }

  claim if played.fill() is some(made) { save_fill(fill: made) called }

  // Commissions never change a plain best, and only a firing that fills one makes a record. All
  // else that's saved was refused before.
  claim before save(earned) {
    (old @unsaved).has(earned)
      or (not played.is_commission()
        and earned == Earned { kiln: played.kiln.number, score: played.total() })
  }

  claim before save_fill(fill) { (old @unsaved_fills).has(fill) or played.fill() == fill }

  waiting = replace(edit @unsaved, [])
  waiting_fills = replace(edit @unsaved_fills, [])
  if not played.is_commission() {
    save(Earned { kiln: played.kiln.number, score: played.total() })
  }

  if played.fill() is some(fill) { save_fill(fill) }
  for earned in waiting { save(earned) }
  for fill in waiting_fills { save_fill(fill) }
}

// The area `:unsent` outlasts a browser that's killed.
fn save(earned: Earned) {
  claim Storage.set called
  claim before Storage.set(_, key, text) { key == key_for(earned) and text == json.encode(earned) }

  if Storage.set(:unsent, key_for(earned), json.encode(earned)) {
    @saved.push(earned)
  } else {
    @unsaved.push(earned)
  }
}

fn save_fill(fill: Fill) {
  claim Storage.set called
  claim before Storage.set(_, key, text) { key == key_for_fill(fill) and text == json.encode(fill) }

  if Storage.set(:unsent, key_for_fill(fill), json.encode(fill)) {
    @saved_fills.push(fill)
  } else {
    @unsaved_fills.push(fill)
  }
}

fn key_for(earned: Earned) -> Text { "{prefix}{earned.id()}" }

fn key_for_fill(fill: Fill) -> Text { "{fill_prefix}{fill.id()}" }

fn read_again() {
  @saved = read_saved()
  @saved_fills = read_saved_fills()
}

// These leave out any text that's damaged.
fn read_saved() -> List<Earned> {
  Storage.keys(:unsent).filter_map(key => {
    earned = try json.try_decode<Earned>(try Storage.get(:unsent, key))
    if key == key_for(earned) { earned } else { none }
  })
}

fn read_saved_fills() -> List<Fill> {
  Storage.keys(:unsent).filter_map(key => {
    fill = try json.try_decode<Fill>(try Storage.get(:unsent, key))
    if key == key_for_fill(fill) { fill } else { none }
  })
}
