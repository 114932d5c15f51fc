// The main button is Light the kiln or Throw salt, whichever is shown. The focus goes back there
// after most presses, or the space bar would press the last control again.
import ./play

pub fn move_to_main_button() {
  Window.focus(if play.is_lit { "throw" } else { "light" })
}

pub fn is_on_main_button() -> Bool {
  Window.find("#throw, #light", "").any(((_, has_focus)) => has_focus)
}
