import widgets/shortcuts

import ../play
import ../presses
import ../rules/game { Game }
import ./kiln_picture { KilnPicture }
import ./save_warning { SaveWarning }
import ./setting_controls { SettingControls }
import ./swing_chart { SwingChart }
import ./tally { Tally }

pub view FiringScreen() {
  <main class.commission={play.is_commission}>
    <KilnPicture/>
    <aside>
      <p class="lead">
        if play.is_commission {
          "Make every pot Good or better, with as few scoops as you can. "
          "You can open the kiln with salt to spare."
        } else {
          "Salt turns to vapor in the fire, and glazes the clay that it touches. "
          "The swinging damper steers it, so pick your moment."
        }
      </p>
      if not play.is_lit {
        <p id="pot-keys">
          "Turn any pot, and move up to two. Drag one, or Tab to it and carry it with the arrow keys. "
          "Enter puts it down, and Escape cancels. Q and E turn it. "
          "The page’s address keeps your setting, so you can send it as a link."
        </p>
      }
      <ul class="legend">
        <li><span class="key wanted"></span>"Glaze this side. Too much will drip."</li>
        <li><span class="key unwanted"></span>"Keep this side bare."</li>
        <li><span class="key landing"></span>"A scoop thrown now would land here."</li>
      </ul>
      if play.is_lit { <Salt/> } else { <SettingControls/> }
      <SwingChart/>
      <SaveWarning/>
      if play.is_commission { <Tally/> }
    </aside>
  </main>
}

fn press_button(event: PointerEvent) {
  claim play.throw_salt called or presses.is_stray_bare_click returned true
  claim Game.throw_salt.calls.size <= 1

  if not presses.is_stray_bare_click(event) { play.throw_salt(event.handle) }
}

view Salt() {
  live left = play.firing.scoops_left()
  live scoops = play.firing.scoops

  <section class="salt" aria-label="Salt">
    <div class="scoops">
      for scoop in 0..@scoops {
        <svg viewBox="0 0 32 28" aria-hidden="true" class.full={scoop < @left}>
          <path class="heap" d="M4 16 Q11 4 16 3 Q21 4 28 16Z"/>
          <path class="bowl" d="M1 15H31Q30 27 16 27Q2 27 1 15Z"/>
        </svg>
      }
      <span id="scoops" role="status">"{@left.with_noun("scoop", "scoops")} left"</span>
    </div>
    // Space throws as it goes down, so no browser may click this as it comes up.
    <button
      id="throw"
      class="primary"
      aria-label="Throw salt"
      autofocus
      disabled={@left == 0}
      on.click={press_button(event)}
      on.keyup.space={event.prevent_default()}
    >
      "Throw salt"
      <span class="wide-only"><shortcuts.KeyCaps keys="space"/></span>
    </button>
    <div class="choices">
      <button on.click={play.start_over()}>"Start over"</button>
      <button disabled={not play.can_open} on.click={play.open_kiln()}>"Open the kiln"</button>
    </div>
  </section>
}
