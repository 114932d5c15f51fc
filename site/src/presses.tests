// Presses that were meant for an earlier screen.
import test_tabs { BrowserTab, css, wait }

import ./helpers {
  open_commission, open_game, scoops_left, scores_shown, throw_at, wait_for_clear_air,
}

with test_tabs

const set_link = "/?kiln=1&commission=1&set=1_0_0_29.2_0_-400_0.3_500_0_2"

test "after a double click on Start over, space lights the kiln as it was set" {
  set_time_limit(5m)
  tab = open_game(set_link)
  tab.click("Light the kiln")
  for (width, height) in [(1366, 650), (1536, 730), (1366, 768)] {
    tab.resize(width, height)
    for is_by_the_end in [false, true] {
      if is_by_the_end { tab.point_at("Start over", 130.0, 10.0) }
      tab.double_click("Start over")
      tab.press("space")
      expect tab.address() == set_link and scoops_left(tab) == "3 scoops left"
    }
  }

  throw_at(tab, [150, 420])
  wait_for_clear_air(tab)
  tab.click("Open the kiln")
  expect scores_shown(tab) == "95 70 95 98"
}

test "two quick clicks on a control that stays put count as two" {
  set_time_limit(120s)
  tab = open_commission()
  tab.resize(1366, 768)
  tab.double_click("Turn clockwise")
  expect tab.address() == "/?kiln=1&commission=1&set=1_0_0_2"
  tab.click("Light the kiln")
  wait(1s)
  tab.double_click("Throw salt")
  expect scoops_left(tab) == "1 scoop left"
  tab.click("Start over")
  wait(2s)
  tab.click("Put all back")
  expect tab.address() == "/?kiln=1&commission=1"
}
