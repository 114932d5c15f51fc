// The firings that have filled commissions. A commission's record is the fewest scoops among its
// own.
import json { Json }

import ./kiln { KilnNumber }

pub type Scoops = Int where it >= 1

// Par is kept with it, since working that out again for every kiln would take far too long.
pub data Fill { kiln: KilnNumber, scoops: Scoops, par: Int }

pub Fill is Json { is_saved = true }

// What it's saved under.
pub fn Fill.id(self) -> Text { "{@kiln}-{@scoops}-{@par}" }

// So saving one fill can't replace a different one, whichever tab saves first.
claim every first: Fill {
  every second: Fill {
    if first.id() == second.id() { first == second }
  }
}

pub fn record_in(number: Int, fills: [Fill]) -> Int? {
  // No fill of this commission took fewer, so another fill can't raise it.
  claim every fill in fills {
    if fill.kiln == number { result is some(record) and record <= fill.scoops }
  }

  // It was made in this commission.
  claim result is none or any fill in fills { fill.kiln == number and result == fill.scoops }

  fills.filter(fill => fill.kiln == number).map(fill => Int(fill.scoops)).min()
}

pub fn count_filled(fills: [Fill]) -> Int { Set.of(fills.map(fill => fill.kiln)).size }

pub fn count_at_par(fills: [Fill]) -> Int {
  count_filled(fills.filter(fill => fill.scoops <= fill.par))
}
