// A commission's setting in the address. These can't be address.tests: see test/file_order.mjs.
import sim
import test_tabs { BrowserTab, css, wait }

import ./helpers {
  at_home, best_shown, fire, move, open_commission, open_game, remark, scoops_left, scores_shown,
  scroll_by, scroll_top, setting, shows_notice, throw_at, wait_for_clear_air, wait_for_kiln,
}

with test_tabs

const commission = "/?kiln=1&commission=1"
const unusable = "That link's setting couldn't be used."

fn open_link(set: Str) -> BrowserTab { open_game("{commission}&set={set}") }

test "a link gives its commission unlit and set, in any order, and its firings count" {
  set_time_limit(5m)
  tab = open_link(each("1_0_0_29.2_0_-400_0.3_500_0_2", "3_500_0_2.2_0_-400_0.1_0_0_29"))
  expect best_shown(tab) == "Not filled yet, par 2" and not tab.is_visible(unusable)
  expect setting(tab) == [
    "in its own place, turned 1 strip anticlockwise.",
    "400 back.",
    "500 right, turned 2 strips clockwise.",
    at_home,
  ]
  expect fire(tab, [150, 420]) == "Filled with 2 scoops" and scores_shown(tab) == "95 70 95 98"
  expect best_shown(tab) == "Best 2 scoops, par 2"
}

test "a reload in the middle of a firing keeps the setting, and not the throws" {
  set_time_limit(5m)
  tab = open_link("2_-37_-412_0")
  expect setting(tab) == [at_home, "412 back and 37 left.", at_home, at_home]
  tab.click("Light the kiln")
  throw_at(tab, [150])
  tab.reload()
  expect setting(tab) == [at_home, "412 back and 37 left.", at_home, at_home]
  tab.click("Light the kiln")
  expect scoops_left(tab) == "3 scoops left"
  throw_at(tab, [150, 420])
  wait_for_clear_air(tab)
  tab.click("Open the kiln")
  expect scores_shown(tab) == "100 70 85 98"
}

test "a link that can't be used gives the kiln's own setting, and the page says so" {
  set_time_limit(5m)
  tab = open_link(each("2_0_-400", "5_0_0_1", "2_0_0_30", "2_0_0_1.2_0_0_2", "2_0_0_4.x"))
  expect setting(tab).all(said => said == at_home) and tab.is_visible(unusable)
  expect fire(tab, [150, 420]) == "Not filled" and scores_shown(tab) == "100 44 85 98"
}

test "a link can't be used if it's empty, breaks a rule of setting or has a huge number" {
  set_time_limit(5m)
  tab = open_link(
    each("", "1_500_0_0.2_0_-400_0.3_500_0_0", "1_0_0_1.3_0_1500_0", "3_{Int.max_value()}_0_0")
  )
  expect setting(tab).all(said => said == at_home) and tab.is_visible(unusable)
}

test "a plain kiln ignores a setting, and says nothing of it" {
  set_time_limit(5m)
  tab = open_game(each("/?kiln=1&set=2_0_-400_0", "/?kiln=1&set=x"))
  expect not tab.is_visible(unusable)
  throw_at(tab, [150, 420])
  wait_for_clear_air(tab)
  tab.click("Open the kiln")
  expect scores_shown(tab) == "100 44 85 98"
}

test "opening a link throws no salt and changes no record" {
  set_time_limit(5m)
  tab = open_link("2_0_-400_0")
  expect fire(tab, [150, 420, 810]) == "Filled with 3 scoops"
  saved = tab.stored_keys(:unsent)
  for set in ["1_0_0_29.2_0_-400_0.3_500_0_2", "x"] {
    tab.visit("{commission}&set={set}")
    wait(10s)
    tab.click("Light the kiln")
    expect scoops_left(tab) == "3 scoops left" and best_shown(tab) == "Best 3 scoops, par 2"
    expect tab.stored_keys(:unsent) == saved
  }
}

test "on a phone, the word about a link is in view, and covers no pot or control" {
  set_time_limit(5m)
  tab = open_link("x")
  for (width, height) in [(320, 568), (740, 360)] {
    tab.resize(width, height)
    word = tab.bounding_box(css("[role=alert]", text: unusable))
    expect word.y >= 0.0 and word.x >= 0.0 and word.x + word.width <= F64(width)
    expect not tab.bounding_boxes(css("button")).any(box => box.overlaps(word))
    light = tab.bounding_box(css("#light"))
    expect light.y + light.height <= F64(height)
  }
}

test "the address follows each move and turn, as the instructions say" {
  set_time_limit(5m)
  tab = open_commission()
  expect tab.has_text(css("#pot-keys"), "address keeps your setting")
  _ = move(tab, "amber jar", "up", 400)
  expect tab.address() == "{commission}&set=2_0_-400_0"
  _ = move(tab, "cobalt urn", "right", 500)
  for _ in 0..2 { tab.click("Turn clockwise") }
  tab.press_in("Lift the rust gourd", "q")
  expect tab.address() == "{commission}&set=1_0_0_29.2_0_-400_0.3_500_0_2"
  expect move(tab, "rust gourd", "right", 300).ends_with("two pots are already moved.")
  expect tab.address() == "{commission}&set=1_0_0_29.2_0_-400_0.3_500_0_2"
  tab.click("Put all back")
  expect tab.address() == commission
}

test "the player can go on from a link, and the word about a bad one goes with it" {
  set_time_limit(5m)
  tab = open_link("3_500_0_2.2_0_-400_0")
  _ = move(tab, "amber jar", "down", 200)
  expect tab.address() == "{commission}&set=3_500_0_2"
  tab.visit("{commission}&set=2_0_0_4.x")
  expect tab.is_visible(unusable)
  tab.press("e")
  expect tab.address() == "{commission}&set=1_0_0_1" and not tab.is_visible(unusable)
}

test "the potter's setting has its rings in another browser" {
  set_time_limit(5m)
  tab = open_commission()
  tab.click("Set it as the potter does")
  expect tab.address() == "{commission}&set=1_0_0_29.4_0_0_29"
  other = open_game(tab.address(), browser: "phone")
  other.press("h")
  expect other.count(css(".hint")) == 2
}

test "a link gives its setting when a pot stands where a later one has left" {
  set_time_limit(5m)
  tab = open_commission()
  _ = move(tab, "moss bottle", "right", 4200)
  _ = move(tab, "cobalt urn", "left", 2000)
  _ = move(tab, "cobalt urn", "down", 1000)
  expect tab.address() == "{commission}&set=3_-2000_1000_0.4_4200_0_0"
  other = open_game(tab.address(), browser: "phone")
  expect setting(other) == [at_home, at_home, "1,000 forward and 2,000 left.", "4,200 right."]
}

test "setting adds no step for Back, which returns to the setting that was left" {
  set_time_limit(5m)
  tab = open_game("/?kiln=1")
  tab.click("Commission")
  wait_for_kiln(tab)
  for _ in 0..4 { tab.press_in("Lift the amber jar", "e") }
  tab.click("Kiln after")

  // Neither kiln can be set while the notice is up.
  tab.press("e")
  wait_for_kiln(tab)
  expect tab.address() == "/?kiln=2&commission=1"
  for pot in 0..4 {
    tab.focus(css("#pot-{pot}"))
    expect remark(tab).ends_with(at_home)
  }

  turned: List<Text> = [at_home, "in its own place, turned 4 strips clockwise.", at_home, at_home]
  tab.back()
  wait_for_kiln(tab)
  expect tab.is_visible("Light the kiln") and setting(tab) == turned
  tab.back()
  wait_for_kiln(tab)
  expect tab.address() == "/?kiln=1" and scoops_left(tab) == "3 scoops left"
  tab.forward()
  wait_for_kiln(tab)
  expect tab.address() == "{commission}&set=2_0_0_4" and setting(tab) == turned
}

test "Kiln before, Next kiln and the switch drop the setting" {
  set_time_limit(5m)
  (way, address) = each(
    ("Kiln before", commission),
    ("Next kiln", "/?kiln=3&commission=1"),
    ("Commission", "/?kiln=2"),
  )
  tab = open_game("/?kiln=2&commission=1&set=1_0_0_1")
  if way == "Next kiln" { _ = fire(tab, [0]) }
  tab.click(way)
  expect tab.address() == address
}

test "the address waits for a pot to be put down, and then changes without interrupting" {
  set_time_limit(5m)

  // A page's first kiln is shown in another way than those that it moves to.
  tab = open_game(each(commission, "/?kiln=1"))
  if not tab.is_checked("Commission") { tab.click("Commission") }
  wait_for_kiln(tab)
  tab.resize(320, 568)
  tab.press("h")
  tab.click("Light the kiln")
  throw_at(tab, [150])
  tab.press("r")
  for _ in 0..4 { tab.press_in("Lift the amber jar", "up") }
  scroll_by(tab, 60.0)
  top = scroll_top(tab)
  expect top > 0.0 and tab.address() == commission
  sim.always(
    () => not shows_notice(tab),
    () => {
      tab.press("enter")
      wait(1s)
    },
  )
  expect tab.address() == "{commission}&set=2_0_-400_0" and tab.is_focused("Lift the amber jar")
  expect tab.is_checked("Show when the potter throws") and tab.count(css(".last-try")) == 1
  expect scroll_top(tab) == top
}

// A test can't jump two steps of history, so a fragment puts two settings of a kiln side by side.
test "Back and Forward between two settings of one commission give each of them, unlit" {
  set_time_limit(5m)
  tab = open_link("1_0_0_1")
  tab.visit("{commission}&set=1_0_0_1#again")
  wait(1s)
  tab.press("e")
  for (way, turned) in [("back", "1 strip"), ("forward", "2 strips")] {
    tab.click("Light the kiln")
    if way == "back" { tab.back() } else { tab.forward() }
    wait_for_kiln(tab)
    expect remark(tab) == "The rust gourd is in its own place, turned {turned} clockwise."
  }
}

test "even a refused move drops a link that couldn't be used, and the word about it" {
  set_time_limit(120s)
  tab = open_link("2_0_0_4.x")
  expect tab.is_visible(unusable)
  expect move(tab, "amber jar", "left", 1600)
    == "The amber jar stays where it was: too near the wall."
  expect not tab.is_visible(unusable) and tab.address() == commission
}

test "a pot that a link leaves by its own place counts as moved, until it's put down there" {
  set_time_limit(120s)
  tab = open_link("1_0_-1_0.2_0_-1_0")
  expect setting(tab) == ["1 back.", "1 back.", at_home, at_home]
  expect move(tab, "cobalt urn", "right", 500)
    == "The cobalt urn stays where it was: two pots are already moved."
  tab.press_in("Lift the rust gourd", "enter")
  expect remark(tab) == "Lifted, in its own place. It would fit."
  tab.press("enter")
  expect tab.address() == "{commission}&set=2_0_-1_0"
  expect move(tab, "cobalt urn", "right", 500) == "The cobalt urn is 500 right."
  expect tab.address() == "{commission}&set=2_0_-1_0.3_500_0_0"
}

test "an address with any other value for commission gives the plain kiln" {
  set_time_limit(120s)
  tab = open_game("/?kiln=1&commission=2&set=2_0_0_4")
  expect tab.is_visible("Throw salt") and not tab.is_checked("Commission")
  throw_at(tab, [150, 810])
  wait_for_clear_air(tab)
  tab.click("Open the kiln")
  expect scores_shown(tab) == "0 95 60 98" and best_shown(tab) == "Best 63"
  expect tab.texts(css("h2")) == ["An uneven firing: 63 out of 100"]
  tab.click("Commission")
  expect tab.address() == commission
}
