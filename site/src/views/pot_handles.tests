import test_tabs { BrowserTab, css, wait }

import ../helpers {
  Pointer, at_home, best_shown, move, open_commission, open_game, remark, scoops_left, scores_shown,
  scroll_by, scroll_top, setting, spot, tab_to, throw_at, wait_for_clear_air, wait_for_kiln,
}

with test_tabs

test "a keyboard alone can move a pot and fill the commission, and the plain kiln is as it was" {
  set_time_limit(5m)
  tab = open_commission()
  tab_to(tab, "Lift the amber jar", key: "shift+tab")
  tab.press("space")
  tab.key_down("up")
  for _ in 0..3 { tab.key_repeat("up") }
  tab.key_up("up")
  expect remark(tab) == "Lifted, 400 back. It would fit."
  tab.press("enter")
  tab_to(tab, "Light the kiln")
  tab.press("enter")
  for key in ["up", "left", "e"] { tab.press(key) }
  for time in [2.5s, 4.5s] {
    wait(time)
    tab.press("space")
  }

  wait_for_clear_air(tab)
  tab_to(tab, "Open the kiln")
  tab.press("enter")
  expect scores_shown(tab) == "100 70 85 98" and tab.texts(css("h2")) == ["Filled with 2 scoops"]
  tab.press("r")
  expect setting(tab) == [at_home, "400 back.", at_home, at_home]

  tab.click("Commission")
  wait_for_kiln(tab)
  throw_at(tab, [150, 420, 810])
  wait(8s)
  expect scores_shown(tab) == "100 89 100 98" and best_shown(tab) == "Best 96"
  tab.click("Commission")
  wait_for_kiln(tab)
  expect best_shown(tab) == "Best 2 scoops, par 2" and setting(tab).all(said => said == at_home)
}

test "a move that doesn't fit leaves the pot where it was, and the page says why" {
  set_time_limit(5m)
  tab = open_commission()
  for (pot, key, distance, moved, why) in [
    ("amber jar", "left", 1500, "1,500 left", "the wall"),
    ("cobalt urn", "up", 1300, "1,300 back", "the flue"),
    ("cobalt urn", "down", 1400, "1,400 forward", "the firebox"),
    ("moss bottle", "up", 3300, "3,300 back", "the amber jar"),
  ] {
    refused = "The {pot} stays where it was: too near {why}."
    expect move(tab, pot, key, distance + 100) == refused
    expect move(tab, pot, key, distance) == "The {pot} is {moved}."
    expect move(tab, pot, key, 100) == refused and setting(tab).has("{moved}.")
    tab.click("Put all back")
  }

  tab.focus("Lift the rust gourd")
  for _ in 0..8 { tab.press("down") }
  expect remark(tab) == "Lifted, 800 forward. It wouldn’t fit: too near the flue."
  expect move(tab, "rust gourd", "down", 400) == "The rust gourd is 1,200 forward."
}

test "only two pots can be away, and one that's put down by its own place isn't" {
  set_time_limit(120s)
  tab = open_commission()
  _ = move(tab, "amber jar", "up", 400)
  _ = move(tab, "cobalt urn", "right", 500)
  expect move(tab, "rust gourd", "right", 500)
    == "The rust gourd stays where it was: two pots are already moved."
  tab.press("e")
  expect move(tab, "amber jar", "up", 100) == "The amber jar is 500 back."
  expect move(tab, "cobalt urn", "left", 300) == "The cobalt urn is in its own place."
  _ = move(tab, "rust gourd", "right", 500)
  expect setting(tab) == ["500 right, turned 1 strip clockwise.", "500 back.", at_home, at_home]
  tab.click("Put all back")
  expect setting(tab).all(said => said == at_home)
}

test "Escape, R or moving the focus cancels a move, and leaves the pot where it last stood" {
  set_time_limit(120s)
  tab = open_commission()
  _ = move(tab, "amber jar", "up", 400)
  for key in ["escape", "r", "tab"] {
    tab.press_in("Lift the amber jar", "up")
    tab.press(key)
    expect not remark(tab).starts_with("Lifted")
    expect setting(tab) == [at_home, "400 back.", at_home, at_home]
  }
}

test "a pot can be carried over the wall and back, by the same steps" {
  set_time_limit(120s)
  tab = open_commission()
  tab.focus("Lift the amber jar")
  for _ in 0..30 { tab.press("up") }
  expect remark(tab) == "Lifted, 2,700 back. It wouldn’t fit: too near the wall."
  expect move(tab, "amber jar", "down", 2300) == "The amber jar is 400 back."
}

test "a kiln with fewer pots can follow one whose last pot is in hand" {
  set_time_limit(120s)
  tab = open_commission(3)
  tab.press_in(css("#pot-4"), "up")
  tab.click("Kiln before")
  wait_for_kiln(tab)
  expect remark(tab).ends_with(at_home) and tab.count(css(".handles button")) == 4
}

fn point_at(tab: BrowserTab, x: Int, y: Int) {
  at = spot(tab, x, y)
  tab.point_at(css(".kiln"), at.0, at.1)
}

fn drag_urn(tab: BrowserTab, right: Int, front: Int) {
  point_at(tab, 441, 999)
  tab.pointer_down()
  point_at(tab, 441 + right, 999 + front)
}

test "a mouse carries a pot over anything and puts it down, and then space lights the kiln" {
  set_time_limit(120s)
  tab = open_commission()
  drag_urn(tab, -441, -2700)
  expect remark(tab).ends_with("It wouldn’t fit: too near the flue.")
  point_at(tab, 6500, 999)
  expect remark(tab).ends_with("It wouldn’t fit: too near the wall.")
  point_at(tab, 1441, 499)
  expect remark(tab).ends_with("It would fit.")
  tab.pointer_up()
  expect remark(tab) == "The cobalt urn is 500 back and 1,000 right."
  tab.press("space")
  expect scoops_left(tab) == "3 scoops left"
}

test "a drag moves nothing if it's refused or canceled, or if the kiln is lit" {
  set_time_limit(120s)
  tab = open_commission()
  drag_urn(tab, 0, 2000)
  tab.pointer_up()
  expect remark(tab) == "The cobalt urn stays where it was: too near the firebox."

  for key in ["escape", "r"] {
    drag_urn(tab, 1000, 0)
    tab.press(key)
    point_at(tab, 2000, 999)
    tab.pointer_up()
    expect remark(tab) == "The cobalt urn is in its own place."
  }

  tab.click("Light the kiln")
  drag_urn(tab, 1000, 0)
  tab.pointer_up()
  tab.press("r")
  expect setting(tab).all(said => said == at_home)
}

test "a click or a tap chooses a pot, and doesn't lift it" {
  set_time_limit(120s)
  tab = open_commission()
  tab.click("Lift the amber jar")
  expect remark(tab) == "The amber jar is in its own place."
    and tab.is_focused("Lift the amber jar")
  tab.tap("Lift the moss bottle")
  expect remark(tab) == "The moss bottle is in its own place."
}

test "a second finger takes no pot from the first, and an interrupted touch moves nothing" {
  set_time_limit(120s)
  tab = open_commission()
  (urn, jar, aside) = (spot(tab, 441, 999), spot(tab, -1539, -2225), spot(tab, 1441, 999))
  for is_interrupted in [true, false] {
    tab.finger_down(css(".kiln"), urn.0, urn.1)
    tab.finger_move(css(".kiln"), aside.0, aside.1)
    tab.finger_down(css(".kiln"), jar.0, jar.1, finger: 2)
    tab.finger_move(css(".kiln"), jar.0 - 40.0, jar.1, finger: 2)
    tab.finger_up(finger: 2)
    expect remark(tab) == "Lifted, 1,000 right. It would fit."
    if is_interrupted { tab.cancel_touch() } else { tab.finger_up() }
    expect setting(tab)
      == [at_home, at_home, if is_interrupted { at_home } else { "1,000 right." }, at_home]
  }
}

// Touches a point of the window, slides sideways and lifts the finger.
fn slide(tab: BrowserTab, x: F64, y: F64, right: F64 = 0.0) {
  top = scroll_top(tab)
  tab.finger_down(css("html"), x, top + y)
  tab.finger_move(css("html"), x + right, scroll_top(tab) + y)
  tab.finger_up()
}

test "a tap that slips on a pot that's partly out of view chooses it, and a drag moves it as usual" {
  set_time_limit(120s)
  tab = open_game("/?kiln=7&commission=1", pointer: :finger)
  tab.resize(390, 664)
  scroll_by(tab, 1000.0)
  top = scroll_top(tab)
  slide(tab, 138.0, 24.0, right: 1.0)
  expect remark(tab) == "The cobalt jar is in its own place." and scroll_top(tab) == top
  expect tab.address() == "/?kiln=7&commission=1"
  wait(1s)
  slide(tab, 138.0, 24.0, right: -20.0)
  expect remark(tab) == "The cobalt jar is 614 left." and scroll_top(tab) == top
  expect tab.address() == "/?kiln=7&commission=1&set=7_-614_0_0"
}

test "a click that slips on a half-hidden pot only chooses it, and Tab brings a pot into view" {
  set_time_limit(120s)
  tab = open_commission(7)
  tab.resize(1366, 500)
  scroll_by(tab, 1000.0)
  top = scroll_top(tab)
  tab.point_at(css("html"), 575.0, top + 11.0)
  tab.pointer_down()
  tab.point_at(css("html"), 576.0, scroll_top(tab) + 11.0)
  tab.pointer_up()
  expect remark(tab) == "The moss bottle is in its own place." and scroll_top(tab) == top
  for key in ["tab", "shift+tab"] { tab.press(key) }
  expect tab.is_focused(css("#pot-0")) and tab.bounding_box(css("#pot-0")).y > -1.0
}

// In this window the kiln is 256 pixels wide, so 10 pixels are 439 across its floor, or 549 along
// it.
test "however the page is scrolled, a pot moves as far as it's dragged, and the page stays put" {
  set_time_limit(5m)
  (pointer, wheeled) = each((Pointer.mouse, 0.0), (Pointer.finger, 0.0), (Pointer.mouse, 30.0))
  tab = open_commission()
  tab.resize(740, 180)
  urn = tab.bounding_box("Lift the cobalt urn")
  (x, y) = (urn.x + urn.width / 2.0, urn.y + urn.height / 2.0)

  // The urn is cut off by the window's foot, then whole, and then cut off by its top.
  for in_window in [176.0, 100.0, 12.0] {
    scroll_by(tab, y - in_window - scroll_top(tab))
    top = scroll_top(tab)
    if pointer == :finger {
      tab.finger_down(css("html"), x, y)
      tab.finger_move(css("html"), x + 10.0, y - 10.0 + scroll_top(tab) - top)
      tab.finger_up()
    } else {
      tab.point_at(css("html"), x, y)
      tab.pointer_down()
      if wheeled > 0.0 { scroll_by(tab, wheeled) }
      tab.point_at(css("html"), x + 10.0, y - 10.0 + scroll_top(tab) - top)
      tab.pointer_up()
    }

    expect remark(tab) == "The cobalt urn is 549 back and 439 right."
    expect scroll_top(tab) == top + wheeled

    // To the browser, a finger that goes no further than this has also tapped the pot.
    expect tab.is_focused(if pointer == :finger { "Lift the cobalt urn" } else { "Light the kiln" })
    tab.click("Put all back")
  }
}

test "a key that's pressed with Ctrl or Alt does nothing to a pot or to the hints" {
  set_time_limit(120s)
  tab = open_commission()
  tab.focus("Lift the amber jar")
  for key in ["ctrl+up", "alt+up", "ctrl+e", "alt+e", "alt+h"] {
    tab.press(key)
    expect (key, remark(tab)) == (key, "The amber jar is in its own place.")
    expect tab.address() == "/?kiln=1&commission=1"
    expect not tab.is_checked("Show when the potter throws")
  }
}
