import icons { Icon }
import widgets/shortcuts

import ./play
import ./sounds
import ./views/firing_screen { FiringScreen }
import ./views/kiln_picker { KilnPicker }
import ./views/results_screen { ResultsScreen }

type Command = throw_salt | start_over | toggle_hints

const commands: List<shortcuts.Command<Command>> = [
  shortcuts.Command { id: :throw_salt, label: "Throw salt", keys: "space" },
  shortcuts.Command { id: :start_over, label: "Start over", keys: "r" },
  shortcuts.Command { id: :toggle_hints, label: "Show when the potter throws", keys: "h" },
]

var listener = shortcuts.Listener()

fn press_key(event: KeyEvent) {
  // A key that's held down is still one press, though a browser would click a button at each
  // repeat.
  if event.repeat {
    if event.key is " " | "Enter" { event.prevent_default() }
    return
  }

  // Space belongs to the control that has the focus, if there is one.
  if event.key == " " and not event.target_is_self { return }
  command = @listener.press(event, commands) else return
  match command {
    :throw_salt => play.throw_salt()
    :start_over => play.start_over()
    :toggle_hints => play.toggle_hints()
  }
}

view Page() {
  <div class="game dark" on.keydown={press_key(event)}>
    <header>
      <h1>"Salt in the Kiln"</h1>
      <KilnPicker/>
      <SoundButton/>
    </header>
    if play.is_open { <ResultsScreen/> } else { <FiringScreen key={play.current.number}/> }
  </div>
}

view SoundButton() {
  <button
    class="ghost icon"
    aria-label={if sounds.is_on { "Turn sound off" } else { "Turn sound on" }}
    on.click={
      sounds.toggle()
      play.ready_to_throw()
    }
  >
    <Icon name={if sounds.is_on { icons.volume_2 } else { icons.volume_x }}/>
  </button>
}
