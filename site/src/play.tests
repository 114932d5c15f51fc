// A commission's setting in the address.
import test_tabs { BrowserTab, css, wait }

import ./helpers {
  at_home, best_shown, fire, open_game, scoops_left, scores_shown, setting, throw_at,
  wait_for_clear_air,
}

with test_tabs

const commission = "/?kiln=1&commission=1"
const unusable = "That link's setting couldn't be used."

fn open_link(set: Str) -> BrowserTab { open_game("{commission}&set={set}") }

test "a link gives its commission unlit and set, in any order, and its firings count" {
  set_time_limit(5m)
  tab = open_link(each("1_0_0_29.2_0_-400_0.3_500_0_2", "3_500_0_2.2_0_-400_0.1_0_0_29"))
  expect best_shown(tab) == "Not filled yet, par 2" and not tab.is_visible(unusable)
  expect setting(tab) == [
    "in its own place, turned 1 strip anticlockwise.",
    "400 back.",
    "500 right, turned 2 strips clockwise.",
    at_home,
  ]
  expect fire(tab, [150, 420]) == "Filled with 2 scoops" and scores_shown(tab) == "95 70 95 98"
  expect best_shown(tab) == "Best 2 scoops, par 2"
}

test "a reload in the middle of a firing keeps the setting, and not the throws" {
  set_time_limit(5m)
  tab = open_link("2_-37_-412_0")
  expect setting(tab) == [at_home, "412 back and 37 left.", at_home, at_home]
  tab.click("Light the kiln")
  throw_at(tab, [150])
  tab.reload()
  expect setting(tab) == [at_home, "412 back and 37 left.", at_home, at_home]
  tab.click("Light the kiln")
  expect scoops_left(tab) == "3 scoops left"
  throw_at(tab, [150, 420])
  wait_for_clear_air(tab)
  tab.click("Open the kiln")
  expect scores_shown(tab) == "100 70 85 98"
}

test "a link that can't be used gives the kiln's own setting, and the page says so" {
  set_time_limit(5m)
  tab = open_link(each("2_0_-400", "5_0_0_1", "2_0_0_30", "2_0_0_1.2_0_0_2", "2_0_0_4.x"))
  expect setting(tab).all(said => said == at_home) and tab.is_visible(unusable)
  expect fire(tab, [150, 420]) == "Not filled" and scores_shown(tab) == "100 44 85 98"
}

test "so does one that's empty, breaks a rule of setting or has a huge number" {
  set_time_limit(5m)
  tab = open_link(
    each("", "1_500_0_0.2_0_-400_0.3_500_0_0", "1_0_0_1.3_0_1500_0", "3_{Int.max_value()}_0_0")
  )
  expect setting(tab).all(said => said == at_home) and tab.is_visible(unusable)
}

test "a plain kiln ignores a setting, and says nothing of it" {
  set_time_limit(5m)
  tab = open_game(each("/?kiln=1&set=2_0_-400_0", "/?kiln=1&set=x"))
  expect not tab.is_visible(unusable)
  throw_at(tab, [150, 420])
  wait_for_clear_air(tab)
  tab.click("Open the kiln")
  expect scores_shown(tab) == "100 44 85 98"
}

test "opening a link throws no salt and changes no record" {
  set_time_limit(5m)
  tab = open_link("2_0_-400_0")
  expect fire(tab, [150, 420, 810]) == "Filled with 3 scoops"
  saved = tab.stored_keys(:unsent)
  for set in ["1_0_0_29.2_0_-400_0.3_500_0_2", "x"] {
    tab.visit("{commission}&set={set}")
    wait(10s)
    tab.click("Light the kiln")
    expect scoops_left(tab) == "3 scoops left" and best_shown(tab) == "Best 3 scoops, par 2"
    expect tab.stored_keys(:unsent) == saved
  }
}

test "on a phone, the word about a link is in view, and covers no pot or control" {
  set_time_limit(5m)
  tab = open_link("x")
  for (width, height) in [(320, 568), (740, 360)] {
    tab.resize(width, height)
    word = tab.bounding_box(css("[role=alert]", text: unusable))
    expect word.y >= 0.0 and word.x >= 0.0 and word.x + word.width <= F64(width)
    expect not tab.bounding_boxes(css("button")).any(box => box.overlaps(word))
    light = tab.bounding_box(css("#light"))
    expect light.y + light.height <= F64(height)
  }
}
