// A button lies over each pot of an unlit kiln, to lift it by.
import browser
import extra/gestures

import ../hand
import ../paint/stage
import ../play
import ../presses
import ../rules/geometry { Disc }
import ../rules/vector { Vector }

// A handle is this much wider than its pot, which helps a finger and can't reach another's.
const margin = 250

fn press_key(index: Int, event: KeyEvent) {
  if event.ctrl or event.alt or event.meta { return }
  (right, front) = match event.key {
    "ArrowLeft" => (-1, 0)
    "ArrowRight" => (1, 0)
    "ArrowUp" => (0, -1)
    "ArrowDown" => (0, 1)
    else => return
  }

  event.prevent_default()
  hand.choose(index)
  hand.nudge(right, front)
}

// `Window.focus` would scroll the control into view.
fn focus_in_place(id: Str) { document.get_element_by_id(id)?.focus(prevent_scroll: true) }

// Measured from the kiln's corner, a pointer would seem to move whenever the page scrolled.
fn in_window(event: PointerEvent) -> PointerEvent {
  PointerEvent { ..event, x: event.client_x, y: event.client_y }
}

pub view PotHandles() {
  // This follows only the first pointer that's down, so a second finger can't snatch the pot.
  var pointers = gestures.Pointers()
  var pointer_id: Int? = none

  // When the pointer took its pot. A stray press takes none, and so drags none.
  var taken_at: F64? = none

  // Where the pointer has taken the pot, which may be outside the picture.
  var dragged_to: Vector? = none

  // The same pointer can go down twice if its lift went unheard.
  fn may_grip(event: PointerEvent) -> Bool {
    event.button == 0 and (@pointer_id is none or @pointer_id == event.id)
  }

  fn grip(event: PointerEvent) {
    if not may_grip(event) { return }
    @pointer_id = event.id
    @pointers.press(in_window(event))
  }

  fn take_pot(index: Int, event: PointerEvent) {
    if presses.is_stray_down(event) { return }
    @taken_at = event.time_stamp
    hand.choose(index)
    focus_in_place("pot-{index}")
  }

  fn drag(event: PointerEvent) {
    if presses.is_stray_drag(@taken_at else return) { return }
    motion = @pointers.move(in_window(event)) else return

    // Once a move has been canceled, the rest of its drag does nothing.
    if @dragged_to is not none and hand.carried_to is none { return }
    units = stage.width / event.width / stage.scale
    from = @dragged_to else vector.of(hand.position())
    to = from.plus(Vector { x: motion.dx * units, y: motion.dy * units / stage.tilt })
    @dragged_to = to
    hand.carry_to(to.nearest_point())
  }

  fn drop(event: PointerEvent) {
    if @pointer_id != event.id { return }
    if @dragged_to is not none {
      hand.put_down()

      // Space would otherwise lift the pot again.
      focus_in_place("light")
    }

    release()
  }

  fn release() {
    @pointers = gestures.Pointers()
    @pointer_id = none
    @taken_at = none
    @dragged_to = none
  }

  <div
    class="handles"
    role="group"
    aria-label="Pots"
    on.pointerdown={grip(event)}
    on.pointermove={drag(event)}
    on.pointerup={drop(event)}
    on.pointercancel={
      if @pointer_id == event.id {
        hand.let_go()
        release()
      }
    }
    // The browser's menu would take the pointer away without a word.
    on.contextmenu={if @pointer_id is not none { event.prevent_default() }}
  >
    for i, place in play.layout.places key i {
      is_chosen = i == hand.chosen
      disc = if is_chosen { Disc { ..place.disc, center: hand.position() } } else { place.disc }
      belly = stage.in_air(disc.center)
      <button
        id="pot-{i}"
        class="plain"
        class.chosen={is_chosen}
        style.left="{100.0 * belly.x / stage.width}%"
        style.top="{100.0 * belly.y / stage.height}%"
        style.width="{200.0 * F64(disc.radius + margin) * stage.scale / stage.width}%"
        aria-label="Lift the {play.current.pots[i].name()}"
        aria-pressed={is_chosen and hand.carried_to is not none}
        aria-describedby="pot-keys"
        on.focus={hand.choose(i)}
        on.blur={if hand.chosen == i and hand.carried_to is not none { hand.let_go() }}
        on.keydown={press_key(i, event)}
        on.pointerdown={
          if not may_grip(event) { return }
          release()
          if event.touch or event.pen { take_pot(i, event) }
        }
        // Until now, there's no telling whether a mouse's press is the end of a double click.
        on.mousedown={if event.button == 0 { take_pot(i, event) }}
        // A pointer's click only chooses the pot. One that comes from a key has no count.
        on.click={
          if event.click_count == 0 {
            hand.choose(i)
            hand.lift_or_put_down()
          }
        }
      ></button>
    }
  </div>
}
