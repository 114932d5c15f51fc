// The page's address, which names a kiln or its commission, and keeps a commission's setting.
import browser
import router

import ./rules/kiln { KilnNumber }

pub live kiln_number: KilnNumber = KilnNumber.of(router.query("kiln")?.to_int() else 1) else 1
pub live is_commission = router.query("commission") == "1"
pub live setting_text: Text? = if @is_commission { router.query("set") } else { none }

// How many times Back or Forward has led to a commission.
var returns_made = 0

// This changes each time that the player comes to a kiln, and not when a pot is moved or turned.
pub live visit = (@kiln_number, @is_commission, @returns_made)

fn href(number: Int, is_commission: Bool, set: Text? = none) -> Href {
  if not is_commission { return "?kiln={number}" }
  text = set else return "?kiln={number}&commission=1"
  "?kiln={number}&commission=1&set={text}"
}

pub fn can_move_by(step: Int) -> Bool { KilnNumber.of(@kiln_number + step) is not none }

pub fn move_by(step: Int) {
  if can_move_by(step) { router.push(href(@kiln_number + step, @is_commission)) }
}

pub fn toggle_commission() { router.push(href(@kiln_number, not @is_commission)) }

// This adds no step for Back, and leaves `visit` as it is, so it interrupts nothing.
pub fn keep_setting(text: Text?) {
  router.replace(href(@kiln_number, @is_commission, set: text))
}

// Back and Forward can jump to another setting of the commission that's shown, or bring the whole
// page back just as it was left. Neither changes the kiln in the address.
task count_returns {
  window.on_popstate(_ => count_return())
  window.on_pageshow(event => if event.persisted { count_return() })
}

fn count_return() {
  if @is_commission { @returns_made += 1 }
}
