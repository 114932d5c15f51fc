// The controls for a commission that's unlit.
import icons { Icon }
import widgets/shortcuts

import ../focus
import ../hand
import ../play
import ../presses
import ../rules/coat { Strip, strip_count }
import ../rules/geometry { Point }
import ../rules/setting { Place, Refusal }

fn name_of(index: Int) -> Text { play.current.pots[index].name() }

fn reason(refusal: Refusal) -> Text {
  match refusal {
    :two_are_moved => "two pots are already moved"
    :wall => "too near the wall"
    :flue => "too near the flue"
    :firebox => "too near the firebox"
    :pot(index) => "too near the {name_of(index)}"
  }
}

fn whereabouts(home: Point, at: Point) -> Text {
  var parts = List<Text>()
  for (distance, less, more) in [
    (at.y - home.y, "back", "forward"),
    (at.x - home.x, "left", "right"),
  ] {
    if distance != 0 {
      parts.push("{distance.abs().with_commas()} {if distance < 0 { less } else { more }}")
    }
  }

  if parts.is_empty() { "in its own place" } else { parts.join(" and ") }
}

fn turning(turn: Strip) -> Text {
  if turn == 0 { return "" }
  (strips, way) = if 2 * turn <= strip_count {
    (turn, "clockwise")
  } else {
    (strip_count - turn, "anticlockwise")
  }

  ", turned {strips.with_noun("strip", "strips")} {way}"
}

fn remark_on(place: Place) -> Text {
  name = name_of(hand.chosen)
  if hand.carried_to is some(at) {
    lifted = "Lifted, {whereabouts(place.home.center, place.landing(at).center)}."
    refusal = hand.would_be_refused else return "{lifted} It would fit."
    return "{lifted} It wouldn’t fit: {reason(refusal)}."
  }

  if hand.refusal is some(refusal) { return "The {name} stays where it was: {reason(refusal)}." }
  "The {name} is {whereabouts(place.home.center, place.disc.center)}{turning(place.turn)}."
}

pub view SettingControls() {
  <section class="controls" aria-label="Setting">
    <p
      id="remark"
      role="status"
      class.danger={(hand.would_be_refused else hand.refusal) is not none}
    >
      {remark_on(play.setting.places[hand.chosen])}
    </p>
    <div class="turning">
      <TurnButton strips={-1}/>
      <select aria-label="Pot to turn" value={hand.chosen} on.change={hand.choose(value)}>
        for i, pot in play.current.pots key i {
          <option value={i}>{pot.name()}</option>
        }
      </select>
      <TurnButton strips={1}/>
    </div>
    <button id="put-back" on.click={play.set_pots(:put_all_back)}>"Put all back"</button>
    <button id="as-potter" on.click={play.set_pots(:as_potter)}>"Set it as the potter does"</button>
    // Space lights the kiln as it goes down, so no browser may click this as it comes up.
    <button
      id="light"
      class="primary"
      aria-label="Light the kiln"
      autofocus
      on.click={if not presses.is_stray_bare_click(event) { play.light() }}
      on.keyup.space={event.prevent_default()}
    >
      "Light the kiln"
      <span class="wide-only"><shortcuts.KeyCaps keys="space"/></span>
    </button>
  </section>
}

// A key leaves the focus here, so that it can be pressed again.
view TurnButton(strips: Int) {
  <button
    class="icon"
    aria-label={if strips > 0 { "Turn clockwise" } else { "Turn anticlockwise" }}
    on.click={
      hand.turn(strips)
      if event.click_count > 0 { focus.move_to_main_button() }
    }
  >
    <Icon name={if strips > 0 { icons.rotate_cw } else { icons.rotate_ccw }}/>
  </button>
}
