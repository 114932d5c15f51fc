// What the game does by itself as time passes. It stands still while another kiln is awaited.
import ./arrival
import ./play
import ./rules/draft

const tick_ms = 1000.0 / draft.ticks_per_second

// A hidden tab gets no frames, and the kiln waits for it.
const longest_frame_ms = 250.0

task open_when_spent {
  run while play.can_open and play.is_finished and not arrival.is_waiting

  await sleep(700ms)
  play.open_kiln()
}

task burn {
  run while not play.is_open and not arrival.is_waiting

  var last_frame = await Window.next_frame()

  // Starting half a tick ahead keeps a frame that's slightly early or late from changing the count.
  var unspent_ms = tick_ms / 2.0
  loop {
    now = await Window.next_frame()
    unspent_ms += min(now - last_frame, longest_frame_ms)
    last_frame = now
    while unspent_ms >= tick_ms {
      play.advance()
      unspent_ms -= tick_ms
    }
  }
}
