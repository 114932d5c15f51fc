// The wait for a kiln, and its notice. presses.tests has the presses that are made meanwhile.
import test_tabs { BrowserTab, css, role, wait }

import ./helpers { kiln_name, notices, open_game, scoops_left, wait_for_kiln }

with test_tabs

test "the page says which kiln is coming before it shows it, and space meanwhile throws nothing" {
  set_time_limit(120s)
  tab = open_game("/?kiln=7")
  tab.click("Kiln after")
  expect tab.texts(role(:status)).has("Setting kiln 8…")
    and kiln_name(tab) == "Kiln 7 Not fired yet"
  tab.press("space")
  expect scoops_left(tab) == "6 scoops left"
  expect test_tabs.becomes_true(1s, () => kiln_name(tab) == "Kiln 8 Not fired yet")
  expect scoops_left(tab) == "6 scoops left" and not tab.has_text(css("body"), "Setting")
}

fn in_address(tab: BrowserTab) -> Text { tab.address().strip_prefix("/?kiln=") else "1" }

type Move = after | before | back | forward

test "after any two quick moves, the notice names the kiln in the address until that's shown" {
  set_time_limit(5m)
  (first, second) = (each(Move.all), each(Move.all))

  // A move of the page's own leaves nothing to go forward to.
  if first is :after | :before and second == :forward { return }
  tab = open_game()
  for _ in 0..4 { tab.click("Kiln after") }
  for _ in 0..2 { tab.back() }
  wait_for_kiln(tab)
  tab.press("space")
  for move in [first, second] {
    match move {
      :after => tab.click("Kiln after")
      :before => tab.click("Kiln before")
      :back => tab.back()
      :forward => tab.forward()
    }

    tab.press("space")
    wait(100ms)
    expect notices(tab) == ["Setting kiln {in_address(tab)}…"]
    expect kiln_name(tab) == "Kiln 3 Not fired yet" and scoops_left(tab) == "3 scoops left"
  }

  wait(500ms)
  expect notices(tab).is_empty() and kiln_name(tab) == "Kiln {in_address(tab)} Not fired yet"
  expect tab.count(css(".scoops .full")) == tab.count(css(".scoops svg"))
}
