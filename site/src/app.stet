import icons { Icon }

import ./address
import ./arrival
import ./focus
import ./keys
import ./play
import ./presses
import ./records
import ./rules/firing { Firing }
import ./rules/game { Game }
import ./sounds
import ./ticks  // Nothing calls it, but this starts its tasks.
import ./views/firing_screen { FiringScreen }
import ./views/kiln_picker { KilnPicker }
import ./views/kiln_picture
import ./views/results_screen { ResultsScreen }

// Only these three spend salt, and each claims to throw at most once. They go through the function
// that checks that their press is happening now.
claim never uses Game.throw_salt except [
  keys.press,
  firing_screen.press_button,
  kiln_picture.press_kiln,
]

claim never uses Game.throw_salt except [play.throw_salt]
claim never uses Firing.throw_scoop except [Game.throw_salt]

// No press throws salt or lights the kiln until it's known not to be a stray.
claim before Game.throw_salt(_) { is_no_stray() }
claim before Game.light(_) { is_no_stray() }

spec fn is_no_stray() -> Bool {
  presses.is_stray_key returned false or presses.is_stray_bare_click returned false
}

// A Game can't change once it's open, and only starting over or moving to another kiln replaces it.
claim never uses Game.new except [play.addressed_game]
claim never uses Game.again except [play.start_over]

// One function opens the kiln, and the pots ring only as it does.
claim never uses Game.open except [play.open_kiln]
claim before sounds.ring(_) { Game.open returned true }

// Only a tick finishes a firing, and the one function that runs a tick claims to note its score.
claim never uses Game.advance except [play.advance]

// Only a finished or opened firing is noted, and nothing else is saved but the sound's
// switch.
claim before records.note(played) { played.is_finished() or played.is_open }
claim never uses records.save except [records.note]
claim never uses Storage.set except [records.save, sounds.toggle]

view Page() {
  <div
    class="game dark"
    on.mount={presses.drop_stray_clicks()}
    on.pointerdown={presses.note(event)}
    // A `mousedown` is what would move the focus.
    on.mousedown={if presses.is_stray_down(event) { event.prevent_default() }}
    on.pointercancel={presses.forget()}
    on.keydown={keys.press(event)}
  >
    <header>
      <div class="title">
        <h1>"Salt in the Kiln"</h1>
        <CommissionSwitch/>
      </div>
      <KilnPicker/>
      <SoundButton/>
    </header>
    // A screen reader announces a status only if it was there before its words.
    <p class="waiting" role="status">
      if arrival.is_waiting { <span>"Setting kiln {address.kiln_number}…"</span> }
    </p>
    if play.is_open { <ResultsScreen/> } else { <FiringScreen key={play.current.number}/> }
  </div>
}

view CommissionSwitch() {
  <label>
    <input
      type="checkbox"
      role="switch"
      checked={address.is_commission}
      on.change={address.toggle_commission()}
    />
    "Commission"
  </label>
}

view SoundButton() {
  <button
    class="ghost icon"
    aria-label={if sounds.is_on { "Turn sound off" } else { "Turn sound on" }}
    on.click={
      sounds.toggle()
      focus.move_to_main_button()
    }
  >
    <Icon name={if sounds.is_on { icons.volume_2 } else { icons.volume_x }}/>
  </button>
}
