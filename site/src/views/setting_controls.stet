// The controls for a commission that's unlit.
import widgets/shortcuts

import ../play

pub view SettingControls() {
  <section class="controls" aria-label="Setting">
    // Space lights the kiln as it goes down, so no browser may click this as it comes up.
    <button
      id="light"
      class="primary"
      aria-label="Light the kiln"
      autofocus
      on.click={play.light(event.time_stamp)}
      on.keyup.space={event.prevent_default()}
    >
      "Light the kiln"
      <span class="wide-only"><shortcuts.KeyCaps keys="space"/></span>
    </button>
  </section>
}
