// One whole swing of the damper, with the present moment and the throws marked along it.
import ../play
import ../rules/draft { swing_ticks }

const curve = List
  .filled_by(swing_ticks / 8, i => "{x_at(8 * i).to_fixed(1)},{y_at(8 * i).to_fixed(1)}")
  .join(" ")

fn x_at(tick: Int) -> F64 { 40.0 + 252.0 * F64(tick % swing_ticks) / swing_ticks }

fn y_at(tick: Int) -> F64 { 36.0 + 25.0 * draft.swing(tick) }

pub view SwingChart() {
  <section class="timing" aria-label="Timing">
    <svg
      viewBox="0 0 300 72"
      role="img"
      aria-label="The damper's swing, with your throws marked on it"
    >
      <text x="0" y="15">"Left"</text>
      <text x="0" y="65">"Right"</text>
      <text x="300" y="12" text-anchor="end">"The damper’s swing"</text>
      <polyline points={curve}/>
      if play.shows_hints and play.potters_throws is some(throws) {
        for i, tick in throws key i {
          <circle class="hint" cx={x_at(tick)} cy={y_at(tick)} r="8"/>
        }
      }
      for i, tick in play.last_throws key i {
        <circle class="last-try" cx={x_at(tick)} cy={y_at(tick)} r="3.5"/>
      }
      for i, tick in play.firing.throws key i {
        <circle class="thrown" cx={x_at(tick)} cy={y_at(tick)} r="3.5"/>
      }
      <circle class="now" cx={x_at(play.firing.tick)} cy={y_at(play.firing.tick)} r="5"/>
    </svg>
    <label>
      <input
        type="checkbox"
        role="switch"
        checked={play.shows_hints}
        on.change={play.toggle_hints()}
      />
      "Show when the potter throws"
    </label>
    if play.is_commission {
      <p id="no-rings" role="status">
        if play.shows_hints and play.potters_throws is none {
          "No rings: this isn’t the potter’s setting."
        }
      </p>
    }
  </section>
}
