import test_tabs { css, wait }

import ../helpers {
  best_shown, fire, open_commission, remark, scoops_left, scores_shown, throw_at, wait_for_kiln,
}

with test_tabs

test "no salt is thrown until a commission is lit, and one poor pot leaves it unfilled" {
  set_time_limit(120s)
  tab = open_commission()
  expect best_shown(tab) == "Not filled yet, par 2"
  tab.click(css("#kiln"))
  wait(1s)
  tab.press("space")
  expect scoops_left(tab) == "3 scoops left"
  throw_at(tab, [150, 180, 420])
  wait(8s)
  expect scores_shown(tab) == "100 84 85 56" and tab.texts(css("h2")) == ["Not filled"]
  expect tab.has_text(css("#summary"), "Par is 2 scoops.")
  expect tab.texts(css(".short")) == ["Fell short"]
  expect tab.texts(css("li:has(.short) h3")) == ["Moss bottle"]
  expect best_shown(tab) == "Not filled yet, par 2" and tab.stored_keys(:unsent).is_empty()

  tab.click("Next kiln")
  wait_for_kiln(tab)
  expect tab.address() == "/?kiln=2&commission=1" and tab.is_visible("Light the kiln")
  tab.visit("/?kiln=1")
  expect best_shown(tab) == "Not fired yet"
}

test "however the kiln is lit, that press throws nothing, and the next one does" {
  set_time_limit(120s)
  tab = open_commission()
  for way in ["space", "enter", "click", "tap"] {
    match way {
      "click" => tab.click("Light the kiln")
      "tap" => tab.tap("Light the kiln")
      else => {
        tab.key_down(way)
        tab.key_repeat(way)
        tab.key_up(way)
      }
    }

    wait(500ms)
    expect (way, scoops_left(tab)) == (way, "3 scoops left")
    tab.press("space")
    expect scoops_left(tab) == "2 scoops left"
    tab.click("Start over")
    expect tab.is_focused("Light the kiln")
  }
}

test "turning a pot turns its order, and the setting stays for the next try and for a reload" {
  set_time_limit(5m)
  tab = open_commission()
  expect fire(tab, [150, 420]) == "Not filled" and scores_shown(tab) == "100 44 85 98"
  tab.click("Fire it again")
  tab.type("Pot to turn", "amber jar")
  for _ in 0..3 { tab.click("Turn clockwise") }

  expect fire(tab, [150, 420]) == "Not filled" and scores_shown(tab) == "100 65 85 98"
  tab.click("Fire it again")
  tab.press_in("Lift the amber jar", "e")
  expect remark(tab) == "The amber jar is in its own place, turned 4 strips clockwise."
  expect fire(tab, [150, 420]) == "Filled with 2 scoops" and scores_shown(tab) == "100 70 85 98"
  expect tab.count(css(".short")) == 0
  expect tab.count(css(".pots li:nth-child(2) .wish-gloss.finish-gloss")) >= 4

  tab.reload()
  tab.focus("Lift the amber jar")
  expect remark(tab) == "The amber jar is in its own place, turned 4 strips clockwise."
  tab.click("Put all back")
  tab.press_in("Lift the amber jar", "q")
  for _ in 0..2 { tab.press_in("Turn anticlockwise", "space") }

  expect tab.is_focused("Turn anticlockwise")
  expect remark(tab) == "The amber jar is in its own place, turned 3 strips anticlockwise."
}

test "Q, E, H and R work on a pot that was picked from the list" {
  set_time_limit(120s)
  tab = open_commission()
  tab.type("Pot to turn", "amber jar")
  for key in ["e", "e", "e", "e", "e", "q"] { tab.press_in("Pot to turn", key) }
  turned = "The amber jar is in its own place, turned 4 strips clockwise."
  expect remark(tab) == turned
  tab.press("h")
  expect tab.is_checked("Show when the potter throws")
  tab.press_in("Pot to turn", "r")
  expect remark(tab) == turned and tab.address() == "/?kiln=1&commission=1&set=2_0_0_4"
  expect fire(tab, [150, 420]) == "Filled with 2 scoops" and scores_shown(tab) == "100 70 85 98"
}

test "the arrow keys step through the list, which keeps the focus" {
  set_time_limit(120s)
  tab = open_commission()
  tab.focus("Pot to turn")
  for _ in 0..2 { tab.press("down") }
  expect remark(tab) == "The cobalt urn is in its own place." and tab.is_focused("Pot to turn")
  tab.press("e")
  expect tab.address() == "/?kiln=1&commission=1&set=3_0_0_1" and tab.is_focused("Pot to turn")
}

test "each letter does the same wherever the focus is, even if it's held or shifted" {
  set_time_limit(5m)
  tab = open_commission()
  for control in [
    "Light the kiln",
    "Lift the amber jar",
    "Pot to turn",
    "Turn clockwise",
    "Show when the potter throws",
    "Commission",
  ] {
    tab.type("Pot to turn", "amber jar")
    for (key, set, shows_hints) in [
      ("e", "&set=2_0_0_1", false),
      ("h", "&set=2_0_0_1", true),
      ("r", "&set=2_0_0_1", true),
      ("q", "", true),
      ("h", "", false),
    ] {
      tab.focus(control)
      tab.key_down(key)
      tab.focus(control)
      tab.key_repeat(key)
      tab.key_up(key)
      tab.press("shift+{key}")
      expect (control, key, tab.address()) == (control, key, "/?kiln=1&commission=1{set}")
      expect tab.is_checked("Show when the potter throws") == shows_hints
      expect remark(tab).starts_with("The amber jar") and tab.value("Pot to turn") == "1"
    }
  }
}

test "a turn is told the shorter way round, and a whole one leaves the address with no setting" {
  set_time_limit(120s)
  tab = open_commission()
  for (presses, turned, set) in [
    (15, ", turned 15 strips clockwise", "&set=1_0_0_15"),
    (1, ", turned 14 strips anticlockwise", "&set=1_0_0_16"),
    (14, "", ""),
  ] {
    for _ in 0..presses { tab.press("e") }
    expect remark(tab) == "The rust gourd is in its own place{turned}."
    expect tab.address() == "/?kiln=1&commission=1{set}"
  }
}
