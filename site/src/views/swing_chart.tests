import test_tabs { BrowserTab, css, wait }

import ../helpers {
  move, open_commission, open_game, scoops_left, throw_after, throw_at, wait_for_clear_air,
  wait_for_kiln,
}

with test_tabs

const hints = "Show when the potter throws"

// The chart starts at 40, and gives each second 18 units.
fn seconds_at(tab: BrowserTab, mark: Str) -> F64 {
  x = tab.attribute(css(mark), "cx")?.to_float() else panic("a mark has a place")
  (x - 40.0) / 18.0
}

test "throwing as the dot crosses each of the potter's rings earns the potter's score" {
  set_time_limit(120s)
  tab = open_game()
  tab.click(hints)
  for ring in 1..=3 {
    while seconds_at(tab, ".now") < seconds_at(tab, "circle.hint:nth-of-type({ring})") {
      wait(250ms)
    }

    tab.press("space")
  }

  wait(8s)
  expect tab.texts(css("h2")) == ["A beautiful firing: 96 out of 100"]
  expect tab.has_text(css("#summary"), "The potter gets 96 from")
}

test "a throw is marked where it fell in the swing, which takes 14 seconds" {
  set_time_limit(120s)
  tab = open_game()
  throw_after(tab, 16s)
  expect seconds_at(tab, ".thrown").is_near(2.0, 0.26)
}

test "the kiln waits while the tab is hidden" {
  set_time_limit(120s)
  tab = open_game()
  wait(1s)
  tab.hide()
  wait(5s)
  tab.show()
  wait(1s)
  expect seconds_at(tab, ".now").is_near(2.0, 0.26)
}

test "hints stay for another try, but don't give the next kiln away" {
  tab = open_game()
  expect tab.count(css("circle.hint")) == 0
  tab.press("h")
  tab.click("Start over")
  expect tab.count(css("circle.hint")) == 3 and scoops_left(tab) == "3 scoops left"
  tab.click("Kiln after")
  wait_for_kiln(tab)
  expect tab.count(css("circle.hint")) == 0 and not tab.is_checked(hints)
}

test "the dot is at the top, by the word Left, when the damper is hard left" {
  tab = open_game()
  wait(3.5s)
  expect tab.attribute(css(".now"), "cy") == "11"
}

fn ticks_at(tab: BrowserTab, mark: Str) -> List<Int> {
  List.filled_by(tab.count(css(mark)), i => {
    (60.0 * seconds_at(tab, "circle:nth-child({i + 1} of {mark})")).round().to_int_clamped()
  })
}

test "setting a commission as the potter does, and throwing at each ring, fills it with par" {
  set_time_limit(5m)
  (number, par) = each((1, 2), (3, 4), (7, 4), (20, 5), (999_999, 5))
  tab = open_commission(number)
  tab.click("Set it as the potter does")
  tab.click(hints)
  wait(1s)
  tab.click("Light the kiln")
  throw_at(tab, ticks_at(tab, ".hint"))
  wait_for_clear_air(tab)
  tab.click("Open the kiln")
  expect tab.texts(css("h2")) == ["Filled with {par} scoops"]
  expect tab.texts(css("#kiln-name small")) == ["Best {par} scoops, par {par}"]
}

test "the rings go while the setting isn't the potter's, and the page says why" {
  set_time_limit(120s)
  why = "No rings: this isn’t the potter’s setting."
  tab = open_commission()
  expect not tab.is_visible(why)
  tab.click(hints)
  expect tab.count(css(".hint")) == 0 and tab.is_visible(why)
  tab.click("Set it as the potter does")
  expect ticks_at(tab, ".hint") == [30, 420] and not tab.is_visible(why)
  tab.click("Turn clockwise")
  expect tab.count(css(".hint")) == 0 and tab.is_visible(why)
  tab.click("Turn anticlockwise")
  expect tab.count(css(".hint")) == 2
  _ = move(tab, "amber jar", "up", 400)
  tab.click("Light the kiln")
  expect tab.count(css(".hint")) == 0 and tab.is_visible(why)
}

test "a commission's last try stays faintly on the chart, until another kiln is shown" {
  set_time_limit(120s)
  tab = open_commission()
  tab.click("Light the kiln")
  throw_at(tab, [150, 420, 810])
  for key in ["r", "r", "space", "r", "space"] {
    tab.press(key)
    expect ticks_at(tab, ".last-try") == [150, 420, 810] and tab.count(css(".thrown")) == 0
  }

  throw_at(tab, [30])
  tab.press("r")
  expect ticks_at(tab, ".last-try") == [30]

  // A plain kiln has no such marks.
  tab.click("Commission")
  wait_for_kiln(tab)
  for key in ["space", "r"] { tab.press(key) }
  expect tab.count(css(".last-try")) == 0
}
