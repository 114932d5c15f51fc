// The game that's being played.
import router

import ./records
import ./rules/draft
import ./rules/grading
import ./rules/kiln { Kiln, KilnNumber }
import ./sounds

const tick_ms = 1000.0 / draft.ticks_per_second

// A hidden tab gets no frames, and the kiln waits for it.
const longest_frame_ms = 250.0

live addressed: KilnNumber = KilnNumber.of(router.query("kiln")?.to_int() else 1) else 1

pub var current = Kiln(@addressed)
pub var firing = @current.light()
pub var is_open = false
pub var shows_hints = false

pub live scores = @current.scores(@firing)
pub live total = grading.mean(@scores)
pub live can_open = not @firing.throws.is_empty() and @firing.airborne() == 0

pub fn throw_salt() {
  if @is_open { return }
  if @firing.throw_scoop() { sounds.crackle(@firing.tick) }
}

pub fn open_kiln() {
  if not @can_open { return }
  @is_open = true
  records.note(@current.number, @total)
  sounds.ring(@scores)
}

pub fn start_over() {
  @firing = @current.light()
  @is_open = false
  ready_to_throw()
}

pub fn toggle_hints() {
  @shows_hints = not @shows_hints
  ready_to_throw()
}

// Without this, the space bar would press the last control again, and throw nothing.
pub fn ready_to_throw() { Window.focus("throw") }

pub fn can_move_by(step: Int) -> Bool { KilnNumber.of(@current.number + step) is not none }

pub fn move_by(step: Int) {
  if can_move_by(step) { router.push("?kiln={@current.number + step}") }
}

task follow_address {
  restart on @addressed

  if @addressed == @current.number { return }
  @current = Kiln(@addressed)
  @shows_hints = false
  start_over()
}

task open_when_spent {
  run while @can_open and @firing.scoops_left() == 0

  await sleep(700ms)
  open_kiln()
}

task burn {
  run while not @is_open

  var last_frame = await Window.next_frame()

  // Starting half a tick ahead keeps a frame that's slightly early or late from changing the count.
  var unspent_ms = tick_ms / 2.0
  loop {
    now = await Window.next_frame()
    unspent_ms += min(now - last_frame, longest_frame_ms)
    last_frame = now
    while unspent_ms >= tick_ms {
      @firing.advance()
      unspent_ms -= tick_ms
    }
  }
}
