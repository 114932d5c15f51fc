// The keys that work anywhere on the page.
import widgets/shortcuts

import ./focus
import ./hand
import ./play
import ./presses
import ./rules/game { Game }

type Command = throw_salt | light | turn(strips: Int) | cancel_move | start_over | toggle_hints

const lit_commands: List<shortcuts.Command<Command>> = [
  shortcuts.Command { id: :throw_salt, label: "Throw salt", keys: "space" },
  shortcuts.Command { id: :start_over, label: "Start over", keys: "r" },
  shortcuts.Command { id: :toggle_hints, label: "Show when the potter throws", keys: "h" },
]

// If two have the same key, the earlier one gets it.
const unlit_commands: List<shortcuts.Command<Command>> = [
  shortcuts.Command { id: :light, label: "Light the kiln", keys: "space" },
  shortcuts.Command { id: :turn(-1), label: "Turn anticlockwise", keys: "q" },
  shortcuts.Command { id: :turn(1), label: "Turn clockwise", keys: "e" },
  shortcuts.Command { id: :cancel_move, label: "Cancel the move", keys: "escape" },
] + lit_commands

var listener = shortcuts.Listener()

pub fn press(event: KeyEvent) {
  claim Game.throw_salt.calls.size <= 1
  claim if event.repeat { Game.throw_salt never called }
  claim before Game.throw_salt(_) { take_as_command returned some(:throw_salt) }
  claim if Game.light called { Game.throw_salt never called }

  // A stray would work the button that led to this kiln, or move the focus off the next one.
  if presses.is_stray_key(event) {
    if event.key is " " | "Enter" | "Tab" { event.prevent_default() }
    return
  }

  // The list of pots would take a command's letter for the start of a name, held or shifted too.
  if event.in_text_field and is_command_letter(event) { event.prevent_default() }

  // A key that's held down is still one press, though a browser would click a button at each
  // repeat.
  if event.repeat {
    if event.key is " " | "Enter" { event.prevent_default() }
    return
  }

  if belongs_to_focused_control(event) { return }
  command = take_as_command(event) else return
  match command {
    :throw_salt => play.throw_salt(event.handle)
    :light => play.light()
    :turn(strips) => hand.turn(strips)
    :cancel_move => hand.let_go()
    :start_over => play.start_over()
    :toggle_hints => play.toggle_hints()
  }
}

fn is_command_letter(event: KeyEvent) -> Bool {
  letter = event.key.lower_ascii()
  not event.alt and letter.size == 1 and unlit_commands.any(command => command.keys == letter)
}

// Space does, unless that's the main button, which would wait until the key came up.
fn belongs_to_focused_control(event: KeyEvent) -> Bool {
  event.key == " " and not event.target_is_self and not focus.is_on_main_button()
}

// If the key has a command, this takes it from the browser, which then doesn't act on it.
fn take_as_command(event: KeyEvent) -> Command? {
  // The list of pots is the only field, and nobody types in it. While it's open, it keeps its keys.
  key = KeyEvent { ..event, in_text_field: false }
  @listener.press(key, if play.is_lit { lit_commands } else { unlit_commands })
}
