import icons { Icon }

import ../address
import ../play
import ../records

pub view KilnPicker() {
  live number = play.current.number

  <nav aria-label="Kilns">
    <button
      class="ghost icon"
      aria-label="Kiln before"
      disabled={not address.can_move_by(-1)}
      on.click={address.move_by(-1)}
    >
      <Icon name={icons.chevron_left}/>
    </button>
    <p id="kiln-name">
      <strong>"Kiln {@number}"</strong>
      <small>
        if play.par is some(par) {
          if records.fewest_scoops(@number) is some(fewest) {
            "Best {fewest.with_noun("scoop", "scoops")}, par {par}"
          } else {
            "Not filled yet, par {par}"
          }
        } else if records.best(@number) is some(best) {
          "Best {best}"
        } else {
          "Not fired yet"
        }
      </small>
    </p>
    <button
      class="ghost icon"
      aria-label="Kiln after"
      disabled={not address.can_move_by(1)}
      on.click={address.move_by(1)}
    >
      <Icon name={icons.chevron_right}/>
    </button>
  </nav>
}
