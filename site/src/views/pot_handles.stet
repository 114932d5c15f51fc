// A button lies over each pot of an unlit kiln, to lift it by.
import browser
import extra/gestures

import ../hand
import ../paint/stage
import ../play
import ../presses
import ../rules/geometry { Disc, Point }
import ../rules/vector { Vector }

// A handle is this much wider than its pot, which helps a finger and can't reach another's.
const margin = 250

fn press_key(index: Int, event: KeyEvent) {
  if event.ctrl or event.alt or event.meta { return }
  (right, front) = match event.key {
    "ArrowLeft" => (-1, 0)
    "ArrowRight" => (1, 0)
    "ArrowUp" => (0, -1)
    "ArrowDown" => (0, 1)
    else => return
  }

  event.prevent_default()
  hand.choose(index)
  hand.nudge(right, front)
}

// `Window.focus` would scroll the control into view.
fn focus_in_place(id: Str) { document.get_element_by_id(id)?.focus(prevent_scroll: true) }

// Measured from the kiln's corner, a pointer would seem to move whenever the page scrolled.
fn in_window(event: PointerEvent) -> PointerEvent {
  PointerEvent { ..event, x: event.client_x, y: event.client_y }
}

// One pointer's press on a pot, from going down until it's lifted.
data Drag {
  pointer_id: Int,
  // This tells a drag from a tap that slips.
  tracker: gestures.Pointers,
  // A stray press takes no pot, and so drags none.
  took_pot_at: F64? = none,
  // Where the pointer has carried the pot, which may be outside the picture.
  carried_to: Vector? = none,
}

fn Drag.new(down: PointerEvent) -> Drag {
  var tracker = gestures.Pointers()
  tracker.press(in_window(down))
  Drag { pointer_id: down.id, tracker }
}

// Returns where this move takes the pot, or none if it doesn't move it.
fn Drag.follow(edit self, event: PointerEvent) -> Point? {
  if presses.is_stray_drag(try @took_pot_at) { return none }
  motion = try @tracker.move(in_window(event))

  // Once a move has been canceled, the rest of its drag does nothing.
  if @carried_to is not none and hand.carried_to is none { return none }
  units = stage.width / event.width / stage.scale
  from = @carried_to else vector.of(hand.position())
  to = from.plus(Vector { x: motion.dx * units, y: motion.dy * units / stage.tilt })
  @carried_to = to
  to.nearest_point()
}

pub view PotHandles() {
  // This follows only the first pointer that's down, so a second finger can't snatch the pot.
  var drag: Drag? = none

  fn is_dragging(event: PointerEvent) -> Bool { @drag?.pointer_id == event.id }

  // The same pointer can go down twice if its lift went unheard.
  fn begin_drag(index: Int, event: PointerEvent) {
    if event.button != 0 or (@drag is not none and not is_dragging(event)) { return }
    @drag = Drag(event)
    if event.touch or event.pen { take_pot(index, event) }
  }

  fn take_pot(index: Int, event: PointerEvent) {
    if presses.is_stray_down(event) { return }
    if edit @drag is some(drag) { drag.took_pot_at = event.time_stamp }
    hand.choose(index)
    focus_in_place("pot-{index}")
  }

  fn carry(event: PointerEvent) {
    if edit @drag is some(drag) and drag.follow(event) is some(point) { hand.carry_to(point) }
  }

  fn drop(event: PointerEvent) {
    if not is_dragging(event) { return }
    if @drag?.carried_to is not none {
      hand.put_down()

      // Space would otherwise lift the pot again.
      focus_in_place("light")
    }

    @drag = none
  }

  fn cancel(event: PointerEvent) {
    if not is_dragging(event) { return }
    hand.let_go()
    @drag = none
  }

  <div
    class="handles"
    role="group"
    aria-label="Pots"
    // With both of these, it follows a pointer that has left the pot, or the kiln.
    on.pointerdown={}
    on.pointermove={carry(event)}
    on.pointerup={drop(event)}
    on.pointercancel={cancel(event)}
    // The browser's menu would take the pointer away without a word.
    on.contextmenu={if @drag is not none { event.prevent_default() }}
  >
    for i, place in play.setting.places key i {
      is_chosen = i == hand.chosen
      disc = if is_chosen { Disc { ..place.disc, center: hand.position() } } else { place.disc }
      belly = stage.in_air(disc.center)
      <button
        id="pot-{i}"
        class="plain"
        class.chosen={is_chosen}
        style.left="{100.0 * belly.x / stage.width}%"
        style.top="{100.0 * belly.y / stage.height}%"
        style.width="{200.0 * F64(disc.radius + margin) * stage.scale / stage.width}%"
        aria-label="Lift the {play.current.pots[i].name()}"
        aria-pressed={is_chosen and hand.carried_to is not none}
        aria-describedby="pot-keys"
        on.focus={hand.choose(i)}
        on.blur={if hand.chosen == i and hand.carried_to is not none { hand.let_go() }}
        on.keydown={press_key(i, event)}
        on.pointerdown={begin_drag(i, event)}
        // Until now, there's no telling whether a mouse's press is the end of a double click.
        on.mousedown={if event.button == 0 { take_pot(i, event) }}
        // A pointer's click only chooses the pot. One that comes from a key has no count.
        on.click={
          if event.click_count == 0 {
            hand.choose(i)
            hand.lift_or_put_down()
          }
        }
      ></button>
    }
  </div>
}
