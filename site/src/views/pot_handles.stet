// A button lies over each pot of an unlit kiln, to lift it by.
import ../hand
import ../paint/stage
import ../play
import ../rules/geometry { Disc }

// A handle is this much wider than its pot, which helps a finger and can't reach another's.
const margin = 250

fn press_key(index: Int, event: KeyEvent) {
  if event.ctrl or event.alt or event.meta { return }
  (right, front) = match event.key {
    "ArrowLeft" => (-1, 0)
    "ArrowRight" => (1, 0)
    "ArrowUp" => (0, -1)
    "ArrowDown" => (0, 1)
    else => return
  }

  event.prevent_default()
  hand.choose(index)
  hand.nudge(right, front)
}

pub view PotHandles() {
  <div class="handles" role="group" aria-label="Pots">
    for i, place in play.layout.places key i {
      is_chosen = i == hand.chosen
      disc = if is_chosen { Disc { ..place.disc, center: hand.position() } } else { place.disc }
      belly = stage.in_air(disc.center)
      <button
        id="pot-{i}"
        class="plain"
        class.chosen={is_chosen}
        style.left="{100.0 * belly.x / stage.width}%"
        style.top="{100.0 * belly.y / stage.height}%"
        style.width="{200.0 * F64(disc.radius + margin) * stage.scale / stage.width}%"
        aria-label="Lift the {play.current.pots[i].name()}"
        aria-pressed={is_chosen and hand.carried_to is not none}
        aria-describedby="pot-keys"
        on.focus={hand.choose(i)}
        on.blur={if hand.chosen == i and hand.carried_to is not none { hand.let_go() }}
        on.keydown={press_key(i, event)}
        on.click={
          hand.choose(i)
          hand.lift_or_put_down()
        }
      ></button>
    }
  </div>
}
