// A press is a stray if it was meant for an earlier screen: it began before this kiln was shown, or
// its control has come under the pointer since. A stray neither works a control nor gives one the
// focus. Stet drops a double click's second `click`, but not the rest of that press.
import browser

import ./arrival

// Presses this close together belong to one double or triple press.
const double_press_ms = 500.0
const double_tap_pixels = 30.0

const controls = "button, label, select, canvas"

// How the page stood as a press began, or the double press that it's part of.
data Start { time: F64, x: F64, y: F64, target: Element, boxes: List<(Element, DOMRect)> }

var start: Start? = none
var earlier_start: Start? = none

// A screen reader may click without pressing first.
var awaits_click = false

// When the key that may now be repeating went down.
var key_down_at = 0.0

// Call this at every `keydown`.
pub fn is_stray_key(event: KeyEvent) -> Bool {
  if not event.repeat { @key_down_at = event.time_stamp }
  not arrival.was_in_view(@key_down_at)
}

// Call this at every `pointerdown` and `mousedown`.
pub fn note(event: PointerEvent) {
  @earlier_start = replace(edit @start, start_for(event))
  @awaits_click = true
}

// Call this when the browser takes a finger over, to scroll.
pub fn forget() {
  @start = none
  @awaits_click = false
}

// For a `pointerdown` or a `mousedown` that hasn't been noted yet. A press has no start if it began
// before the page's script did.
pub fn is_stray(event: PointerEvent) -> Bool {
  not (start_for(event)?.allows(browser_event(event)) else false)
}

// No control hears a stray's click, so none has to ask. One that comes from a key has no count.
pub fn drop_stray_clicks() {
  window.on_click(event => {
    if event.detail == 0 or not replace(edit @awaits_click, false) { return }
    if @start?.allows(event) else false { return }
    event.prevent_default()
    event.stop_propagation()
  }, capture: true)
}

// The browser counts clicks by the player's own settings, but only at `mousedown`. A mouse sends
// that at once, and a finger not until it's lifted, by when it could have moved a pot.
fn start_for(event: PointerEvent) -> Start? {
  if event.click_count == 0 {
    return if @start is some(first) and first.is_tapped_again(event) {
      first
    } else {
      start_of(event)
    }
  }

  first = @earlier_start else return @start
  is_repeat = event.click_count == 2 or (event.click_count > 2 and first.is_just_before(event))
  if is_repeat { first } else { @start }
}

fn start_of(event: PointerEvent) -> Start {
  Start {
    time: event.time_stamp,
    x: event.client_x,
    y: event.client_y,
    target: control_at(browser_event(event)),
    boxes: document.query_selector_all(controls).map(it => (it, it.get_bounding_client_rect())),
  }
}

fn browser_event(event: PointerEvent) -> MouseEvent {
  browser.event_of(event.handle)?.as<MouseEvent>() else panic("a press is judged as it's handled")
}

// Away from the controls, this is whichever element was pressed.
fn control_at(event: MouseEvent) -> Element {
  target = event.target_element else panic("a press is always on an element")
  target.closest(controls) else target
}

fn Start.is_just_before(self, event: PointerEvent) -> Bool {
  event.time_stamp - @time <= double_press_ms
}

fn Start.is_tapped_again(self, event: PointerEvent) -> Bool {
  distance = (event.client_x - @x).hypot(event.client_y - @y)
  (event.touch or event.pen) and @is_just_before(event) and distance <= double_tap_pixels
}

// The header is the same for every kiln, so it needn't wait for one.
fn Start.allows(self, event: MouseEvent) -> Bool {
  target = control_at(event)
  is_in_time = arrival.was_in_view(@time) or target.closest("header") is not none
  is_in_time and @had_under_pointer(target, event)
}

// An event's position may be in whole pixels.
fn Start.had_under_pointer(self, target: Element, event: MouseEvent) -> Bool {
  @target.is_same_node(target) or @boxes.any(((control, box)) => {
    control.is_same_node(target)
      and box.left - 1.0 <= event.client_x <= box.right + 1.0
      and box.top - 1.0 <= event.client_y <= box.bottom + 1.0
  })
}
