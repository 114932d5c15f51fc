import test_tabs { BrowserTab, css, wait }

import ../helpers { open_game, scoops_left, throw_after, wait_for_kiln }

with test_tabs

const hints = "Show when the potter throws"

// The chart starts at 40, and gives each second 18 units.
fn seconds_at(tab: BrowserTab, mark: Str) -> F64 {
  x = tab.attribute(css(mark), "cx")?.to_float() else panic("a mark has a place")
  (x - 40.0) / 18.0
}

test "throwing as the dot crosses each of the potter's rings earns the potter's score" {
  set_time_limit(120s)
  tab = open_game()
  tab.click(hints)
  for ring in 1..=3 {
    while seconds_at(tab, ".now") < seconds_at(tab, "circle.hint:nth-of-type({ring})") {
      wait(250ms)
    }

    tab.press("space")
  }

  wait(8s)
  expect tab.texts(css("h2")) == ["A beautiful firing: 96 out of 100"]
  expect tab.has_text(css("#summary"), "The potter gets 96 from")
}

test "a throw is marked where it fell in the swing, which takes 14 seconds" {
  set_time_limit(120s)
  tab = open_game()
  throw_after(tab, 16s)
  expect seconds_at(tab, ".thrown").is_near(2.0, 0.26)
}

test "the kiln waits while the tab is hidden" {
  set_time_limit(120s)
  tab = open_game()
  wait(1s)
  tab.hide()
  wait(5s)
  tab.show()
  wait(1s)
  expect seconds_at(tab, ".now").is_near(2.0, 0.26)
}

test "hints stay for another try, but don't give the next kiln away" {
  tab = open_game()
  expect tab.count(css("circle.hint")) == 0
  tab.press("h")
  tab.click("Start over")
  expect tab.count(css("circle.hint")) == 3 and scoops_left(tab) == "3 scoops left"
  tab.click("Kiln after")
  wait_for_kiln(tab)
  expect tab.count(css("circle.hint")) == 0 and not tab.is_checked(hints)
}

test "the dot is at the top, by the word Left, when the damper is hard left" {
  tab = open_game()
  wait(3.5s)
  expect tab.attribute(css(".now"), "cy") == "11"
}
