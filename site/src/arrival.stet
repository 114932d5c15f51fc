// How the kiln in the address comes into view, and when it did. The page loads with its first kiln.
// Each later one has to be waited for, since making a kiln holds the page up.
import browser

import ./address
import ./play
import ./records
import ./rules/game { Game }
import ./rules/kiln { Kiln }

// How long a screen reader has to hear which kiln is coming, before the page is held up.
const time_to_announce = 150ms

// The times in this file are on the clock that stamps events.
type Stage = loading | awaited | being_painted | shown(since: F64)

var stage = Stage.loading
var first_frame_at = 0.0

// The visit whose kiln is shown, or is on its way.
var followed = address.visit

pub live is_waiting = @stage is :awaited
pub live is_shown = @stage is :shown(_)

// Whether the kiln that's shown now was on the screen at this time. It's false during a wait.
pub fn was_in_view(time: F64) -> Bool {
  @stage is :shown(since) and time >= since and time >= @first_frame_at
}

// A browser that's holding its frames back still takes presses, so this doesn't wait for one.
task show_first_kiln {
  run while @stage is :loading

  await next_draw()
  @stage = :shown(window.performance.now())
}

// Once a frame has come, it's known that the screen was blank until then.
task note_first_frame {
  await next_draw()
  _ = await Window.next_frame()
  @first_frame_at = window.performance.now()
}

task follow_address {
  run while address.visit != @followed

  @followed = address.visit
  show_addressed_kiln()
}

action show_addressed_kiln() {
  restart if running

  // Making a kiln holds the page up, so the browser first gets a frame in which to say so.
  claim before Kiln.new(_) { Window.next_frame returned _ }

  // Opening a link throws no salt and changes no record.
  claim Game.throw_salt never called and records.note never called

  @stage = :awaited
  _ = await Window.next_frame()
  await sleep(time_to_announce)
  _ = await Window.next_frame()
  play.begin_addressed_game()
  @stage = :being_painted

  // The notice is on the screen until this frame has been painted, and a timer runs after that.
  await sleep(0ms)
  @stage = :shown(window.performance.now())
}
