// A press is a stray if it was meant for an earlier screen: it began before this kiln was shown, or
// its control has come under the pointer since. Each kind of press has one check here.
//
//   The press            Its check             Who asks
//   a key                is_stray_key          the page's key handler
//   a pointer's click    drop_stray_clicks     the page, before any control hears it
//   a pointer going down is_stray_down         the page, to keep the focus, and a pot, to stay put
//   the rest of a drag   is_stray_drag         a pot, since a drag can outlast its kiln
//   a bare click         is_stray_bare_click   the controls that light the kiln or throw salt
//
// A bare click has no pointer behind it, as a screen reader's may not, so the page lets it through.
// During the wait for a kiln, two more guards hold back what's left. `play.can_set_pots` keeps a
// bare click or the end of a drag from changing the setting, and Next kiln is disabled, so that a
// bare click can't skip a kiln.
import browser

import ./arrival

// Presses this close together belong to one double or triple press.
const double_press_ms = 500.0
const double_tap_pixels = 30.0

const controls = "button, label, select, canvas"

// How the page stood as a press began, or the double press that it's part of.
data Start { time: F64, x: F64, y: F64, target: Element, boxes: List<(Element, DOMRect)> }

// Where the latest press is judged from. It's none if that began before the page's script did.
var start: Start? = none

// The start of the press before, until a `mousedown` says whether the two are a double click.
var previous_start: Start? = none

var last_noted: MouseEvent? = none

// This is false for a bare click.
var awaits_click = false

// When the key that may now be repeating went down.
var key_down_at = 0.0

// Call this at every `keydown`.
pub fn is_stray_key(event: KeyEvent) -> Bool {
  if not event.repeat { @key_down_at = event.time_stamp }
  not arrival.was_in_view(@key_down_at)
}

// Stet drops a double click's second `click` too, but not one that began before a kiln was shown.
pub fn drop_stray_clicks() {
  window.on_click(event => {
    // One that comes from a key has no count.
    if event.detail == 0 or not replace(edit @awaits_click, false) { return }
    if is_allowed(event) { return }
    event.prevent_default()
    event.stop_propagation()
  }, capture: true)
}

// For a `pointerdown` or a `mousedown`, whether or not it has been noted.
pub fn is_stray_down(event: PointerEvent) -> Bool {
  note(event)
  not is_allowed(browser_event(event))
}

pub fn is_stray_drag(began_at: F64) -> Bool { not arrival.was_in_view(began_at) }

// A click that a pointer made has been judged already, and passes this too.
pub fn is_stray_bare_click(event: PointerEvent) -> Bool {
  not arrival.was_in_view(event.time_stamp)
}

// Every `pointerdown` and `mousedown` has to be noted. Noting one again does nothing.
pub fn note(event: PointerEvent) {
  if @last_noted == browser_event(event) { return }
  @last_noted = browser_event(event)
  @awaits_click = true
  if event.click_count == 0 { note_pointer_down(event) } else { note_click_count(event) }
}

// Call this when the browser takes a finger over, to scroll.
pub fn forget() {
  @start = none
  @awaits_click = false
}

// The browser counts taps only as the finger lifts, by when it could have moved a pot. So a double
// tap is told here, by its time and place, and keeps the start of its first half.
fn note_pointer_down(event: PointerEvent) {
  @previous_start = @start
  is_double_tap = @start?.is_tapped_again(event) else false
  if not is_double_tap { @start = start_of(event) }
}

// The browser counts clicks by the player's own settings, but only at `mousedown`. If it says that
// this is a double click, the press takes the start of its first half.
fn note_click_count(event: PointerEvent) {
  first = @previous_start.take() else return
  if first.is_clicked_again(event) { @start = first }
}

fn is_allowed(event: MouseEvent) -> Bool { @start?.allows(event) else false }

fn start_of(event: PointerEvent) -> Start {
  Start {
    time: event.time_stamp,
    x: event.client_x,
    y: event.client_y,
    target: control_at(browser_event(event)),
    boxes: document.query_selector_all(controls).map(it => (it, it.get_bounding_client_rect())),
  }
}

fn browser_event(event: PointerEvent) -> MouseEvent {
  browser.event_of(event.handle)?.as<MouseEvent>() else panic("a press is judged as it's handled")
}

// Away from the controls, this is whichever element was pressed.
fn control_at(event: MouseEvent) -> Element {
  target = event.target_element else panic("a press is always on an element")
  target.closest(controls) else target
}

fn Start.is_just_before(self, event: PointerEvent) -> Bool {
  event.time_stamp - @time <= double_press_ms
}

fn Start.is_clicked_again(self, event: PointerEvent) -> Bool {
  event.click_count == 2 or (event.click_count > 2 and @is_just_before(event))
}

fn Start.is_tapped_again(self, event: PointerEvent) -> Bool {
  distance = (event.client_x - @x).hypot(event.client_y - @y)
  (event.touch or event.pen) and @is_just_before(event) and distance <= double_tap_pixels
}

// The header is the same for every kiln, so it needn't wait for one.
fn Start.allows(self, event: MouseEvent) -> Bool {
  target = control_at(event)
  is_in_time = arrival.was_in_view(@time) or target.closest("header") is not none
  is_in_time and @had_under_pointer(target, event)
}

// An event's position may be in whole pixels.
fn Start.had_under_pointer(self, target: Element, event: MouseEvent) -> Bool {
  @target.is_same_node(target) or @boxes.any(((control, box)) => {
    control.is_same_node(target)
      and box.left - 1.0 <= event.client_x <= box.right + 1.0
      and box.top - 1.0 <= event.client_y <= box.bottom + 1.0
  })
}
