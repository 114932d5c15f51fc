import icons { Icon }
import widgets/shortcuts

import ./address
import ./arrival
import ./focus
import ./hand
import ./play
import ./presses
import ./records
import ./rules/firing { Firing }
import ./rules/game { Game }
import ./sounds
import ./ticks  // Nothing calls it, but this starts its tasks.
import ./views/firing_screen { FiringScreen }
import ./views/kiln_picker { KilnPicker }
import ./views/kiln_picture
import ./views/results_screen { ResultsScreen }

// Only these three spend salt, and each claims to throw at most once. They go through the function
// that checks that their press is happening now.
claim never uses Game.throw_salt except [
  press_key,
  firing_screen.press_button,
  kiln_picture.press_kiln,
]

claim never uses Game.throw_salt except [play.throw_salt]
claim never uses Firing.throw_scoop except [Game.throw_salt]

// No press throws salt or lights the kiln until it's known not to be a stray.
claim before Game.throw_salt(_) { is_no_stray() }
claim before Game.light(_) { is_no_stray() }

spec fn is_no_stray() -> Bool {
  presses.is_stray_key returned false or presses.is_stray_bare_click returned false
}

// A Game can't change once it's open, and only starting over or moving to another kiln replaces it.
claim never uses Game.new except [play.addressed_game]
claim never uses Game.again except [play.start_over]

// One function opens the kiln, and the pots ring only as it does.
claim never uses Game.open except [play.open_kiln]
claim before sounds.ring(_) { Game.open returned true }

// Only a tick finishes a firing, and the one function that runs a tick claims to note its score.
claim never uses Game.advance except [play.advance]

// Only a finished or opened firing is noted, and nothing else is saved but the sound's
// switch.
claim before records.note(played) { played.is_finished() or played.is_open }
claim never uses records.save except [records.note]
claim never uses records.save_fill except [records.note]
claim never uses Storage.set except [records.save, records.save_fill, sounds.toggle]

type Command = throw_salt | light | turn(strips: Int) | cancel_move | start_over | toggle_hints

// These come before the rest while a commission is unlit.
const unlit_commands: List<shortcuts.Command<Command>> = [
  shortcuts.Command { id: :light, label: "Light the kiln", keys: "space" },
  shortcuts.Command { id: :turn(-1), label: "Turn anticlockwise", keys: "q" },
  shortcuts.Command { id: :turn(1), label: "Turn clockwise", keys: "e" },
  shortcuts.Command { id: :cancel_move, label: "Cancel the move", keys: "escape" },
]

const commands: List<shortcuts.Command<Command>> = [
  shortcuts.Command { id: :throw_salt, label: "Throw salt", keys: "space" },
  shortcuts.Command { id: :start_over, label: "Start over", keys: "r" },
  shortcuts.Command { id: :toggle_hints, label: "Show when the potter throws", keys: "h" },
]

var listener = shortcuts.Listener()

fn press_key(event: KeyEvent) {
  claim Game.throw_salt.calls.size <= 1
  claim if event.repeat { Game.throw_salt never called }
  claim before Game.throw_salt(_) { command_for returned some(:throw_salt) }
  claim if Game.light called { Game.throw_salt never called }

  // A stray would work the button that led to this kiln, or move the focus off the next one.
  if presses.is_stray_key(event) {
    if event.key is " " | "Enter" | "Tab" { event.prevent_default() }
    return
  }

  command = command_for(event) else return
  match command {
    :throw_salt => play.throw_salt(event.handle)
    :light => play.light()
    :turn(strips) => hand.turn(strips)
    :cancel_move => hand.let_go()
    :start_over => play.start_over()
    :toggle_hints => play.toggle_hints()
  }
}

fn command_for(event: KeyEvent) -> Command? {
  // The list of pots would take a shortcut's letter for the start of a name, held or shifted too.
  is_shortcut = not event.alt and event.key.lower_ascii() is "q" | "e" | "h" | "r"
  if event.in_text_field and is_shortcut { event.prevent_default() }

  // A key that's held down is still one press, though a browser would click a button at each
  // repeat.
  if event.repeat {
    if event.key is " " | "Enter" { event.prevent_default() }
    return none
  }

  // Space belongs to the control that has the focus, except for the button that throws or lights,
  // which would wait until the key came up.
  if event.key == " " and not event.target_is_self and not focus.is_on_main_button() { return none }

  // That list is the page's only field, and nobody types in it. While it's open, it keeps its keys.
  key = KeyEvent { ..event, in_text_field: false }
  @listener.press(key, if play.is_lit { commands } else { unlit_commands + commands })
}

view Page() {
  <div
    class="game dark"
    on.mount={presses.drop_stray_clicks()}
    on.pointerdown={presses.note(event)}
    // A `mousedown` is what would move the focus.
    on.mousedown={if presses.is_stray_down(event) { event.prevent_default() }}
    on.pointercancel={presses.forget()}
    on.keydown={press_key(event)}
  >
    <header>
      <div class="title">
        <h1>"Salt in the Kiln"</h1>
        <CommissionSwitch/>
      </div>
      <KilnPicker/>
      <SoundButton/>
    </header>
    // A screen reader announces a status only if it was there before its words.
    <p class="setting" role="status">
      if arrival.is_waiting { <span>"Setting kiln {address.kiln_number}…"</span> }
    </p>
    if play.is_open { <ResultsScreen/> } else { <FiringScreen key={play.current.number}/> }
  </div>
}

view CommissionSwitch() {
  <label>
    <input
      type="checkbox"
      role="switch"
      checked={address.is_commission}
      on.change={address.toggle_commission()}
    />
    "Commission"
  </label>
}

view SoundButton() {
  <button
    class="ghost icon"
    aria-label={if sounds.is_on { "Turn sound off" } else { "Turn sound on" }}
    on.click={
      sounds.toggle()
      focus.move_to_main_button()
    }
  >
    <Icon name={if sounds.is_on { icons.volume_2 } else { icons.volume_x }}/>
  </button>
}
