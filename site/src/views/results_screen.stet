import ../address
import ../arrival
import ../play
import ../rules/coat { Finish }
import ../rules/grading { Grade }
import ./pot_card { PotCard }
import ./save_warning { SaveWarning }
import ./tally { Tally }

table verdict(grade: Grade) -> Str {
  :prize   => "A beautiful firing"
  :good    => "A good firing"
  :flawed  => "An uneven firing"
  :spoiled => "One for the shard pile"
}

pub view ResultsScreen() {
  <main>
    <hgroup>
      // The focus comes here, and not to a button, so that one press too many skips nothing.
      <h2 tabindex="-1" autofocus>
        if play.fill is some(fill) {
          "Filled with {fill.scoops.with_noun("scoop", "scoops")}"
        } else if play.is_commission {
          "Not filled"
        } else {
          "{verdict(grading.grade_of(play.total))}: {play.total} out of 100"
        }
      </h2>
      <p id="summary">
        if play.par is some(par) {
          "Par is {par.with_noun("scoop", "scoops")}. "
        } else {
          "The potter gets {play.current.potters_score()} from this kiln. "
        }
        "{play.firing.percent_glazed()}% of the salt that you threw became glaze."
      </p>
      if play.is_commission { <Tally/> }
    </hgroup>
    <SaveWarning/>
    <ul class="pots">
      for i, pot in play.current.pots key i {
        <PotCard
          pot={pot}
          order={play.orders[i]}
          glaze={play.firing.coats[i]}
          score={play.scores[i]}
          fell_short={play.is_commission and play.scores[i] < grading.good_from}
        />
      }
    </ul>
    <p class="finishes">
      <span>
        "Turn a pot by dragging, or with Tab and ← →. Each bar is a whole coat, unrolled."
      </span>
      for finish in Finish.all {
        <span><i class="finish-{finish.name}"></i>{finish.label}</span>
      }
    </p>
    <div class="row">
      <button on.click={play.start_over()}>"Fire it again"</button>
      if address.can_move_by(1) {
        // The results stay up during the wait, when another click would skip a kiln.
        <button class="primary" disabled={arrival.is_waiting} on.click={address.move_by(1)}>
          "Next kiln"
        </button>
      }
    </div>
  </main>
}
