// Presses that were meant for an earlier screen.
import test_tabs { BrowserTab, css, wait }

import ./helpers {
  Pointer, best_shown, fire, fire_at_once, kiln_name, open_commission, open_game, remark,
  scoops_left, scores_shown, scroll_by, scroll_top, throw_at, wait_for_clear_air, wait_for_kiln,
}

with test_tabs

const set_link = "/?kiln=1&commission=1&set=1_0_0_29.2_0_-400_0.3_500_0_2"

test "after a double click on Start over, space lights the kiln as it was set" {
  set_time_limit(5m)
  tab = open_game(set_link)
  tab.click("Light the kiln")
  for (width, height) in [(1366, 650), (1536, 730), (1366, 768)] {
    tab.resize(width, height)
    button = tab.bounding_box("Start over")
    for (x, y) in [(button.width / 2.0, button.height / 2.0), (130.0, 10.0)] {
      tab.point_at("Start over", x, y)
      tab.double_click("Start over")
      tab.press("space")
      expect tab.address() == set_link and scoops_left(tab) == "3 scoops left"
    }
  }

  throw_at(tab, [150, 420])
  wait_for_clear_air(tab)
  tab.click("Open the kiln")
  expect scores_shown(tab) == "95 70 95 98"
}

test "two quick clicks on a control that stays put count as two" {
  set_time_limit(120s)
  tab = open_commission()
  tab.resize(1366, 768)
  tab.double_click("Turn clockwise")
  expect tab.address() == "/?kiln=1&commission=1&set=1_0_0_2"
  tab.click("Light the kiln")
  wait(1s)
  tab.double_click("Throw salt")
  expect scoops_left(tab) == "1 scoop left"
  tab.click("Start over")
  wait(2s)
  tab.click("Put all back")
  expect tab.address() == "/?kiln=1&commission=1"
}

// Presses a control twice, at a share of its width. A finger may slip before it's lifted again.
fn press_twice(tab: BrowserTab, pointer: Pointer, control: Str, across: F64, slip: F64 = 0.0) {
  wait(1s)
  tab.hover(control)
  box = tab.bounding_box(control)
  (x, y) = (across * box.width, box.height / 2.0)
  if pointer == :mouse {
    tab.point_at(control, x, y)
    tab.double_click(control)
    return
  }

  for slipped in [0.0, slip] {
    top = scroll_top(tab)
    tab.finger_down(css("html"), box.x + x, box.y + y + top)
    if slipped > 0.0 {
      tab.finger_move(css("html"), box.x + x + slipped, box.y + y + top)
    }

    tab.finger_up()
  }
}

// All that a press could change or focus in kiln 1's commission is as the link left it.
fn expect_untouched(tab: BrowserTab, is_lit: Bool = false) {
  expect tab.address().cut('#').0 == set_link and not tab.is_checked("Show when the potter throws")
  if is_lit {
    expect scoops_left(tab) == "3 scoops left" and tab.is_focused("Throw salt")
  } else {
    expect remark(tab) == "The rust gourd is in its own place, turned 1 strip anticlockwise."
    expect tab.is_focused("Light the kiln")
  }
}

test "at any size, a double click or tap does nothing to what its first half brings up" {
  set_time_limit(5m)
  pointer = each(Pointer.all)
  tab = open_game(set_link)
  for (width, height) in [
    (320, 568), (390, 664), (740, 360), (768, 1024), (1366, 768), (1920, 1080),
  ] {
    tab.resize(width, height)
    for across in [0.1, 0.9] {
      press_twice(tab, pointer, "Light the kiln", across)
      expect_untouched(tab, is_lit: true)
      press_twice(tab, pointer, "Start over", across)
      expect_untouched(tab, is_lit: false)
    }
  }
}

test "a double click or tap neither chooses nor moves a pot that comes up as the page scrolls back" {
  set_time_limit(120s)
  tab = open_game(set_link)
  tab.resize(400, 480)
  bottle = tab.bounding_box("Lift the moss bottle")
  tab.press("space")
  scroll_by(tab, 1000.0)
  button = tab.bounding_box("Start over")
  expect bottle.y < button.y + button.height / 2.0 < bottle.y + bottle.height
  across = (bottle.x + bottle.width / 2.0 - button.x) / button.width
  press_twice(tab, each(Pointer.all), "Start over", across, slip: 12.0)
  expect_untouched(tab)
}

test "a double click or tap on Fire it again does nothing to the kiln that it brings up" {
  set_time_limit(5m)
  tab = open_game(set_link)
  tab.resize(740, 360)
  _ = fire(tab, [0])
  press_twice(tab, each(Pointer.all), "Fire it again", 0.9)
  expect_untouched(tab)
}

test "two quick taps count as two, on one control or on two that are side by side" {
  set_time_limit(120s)
  tab = open_commission()
  tab.resize(390, 664)
  press_twice(tab, :finger, "Turn clockwise", 0.2)
  expect tab.address() == "/?kiln=1&commission=1&set=1_0_0_2"
  wait(1s)
  tab.finger_down("Turn clockwise", tab.bounding_box("Turn clockwise").width - 3.0, 15.0)
  tab.finger_up()
  tab.finger_down("Put all back", 3.0, 15.0)
  tab.finger_up()
  expect tab.address() == "/?kiln=1&commission=1"
}

const kiln_7 = "/?kiln=7&commission=1&set=1_0_0_3"
const turned_bottle = "The moss bottle is in its own place, turned 3 strips clockwise."

// Puts a pointer down on the middle of a control.
fn hold(tab: BrowserTab, pointer: Pointer, control: Str) {
  box = tab.bounding_box(control)
  if pointer == :finger {
    tab.finger_down(control, box.width / 2.0, box.height / 2.0)
  } else {
    tab.point_at(control, box.width / 2.0, box.height / 2.0)
    tab.pointer_down()
  }
}

fn lift(tab: BrowserTab, pointer: Pointer) {
  if pointer == :finger { tab.finger_up() } else { tab.pointer_up() }
}

// test/late_presses.mjs has the presses that are over before the page can hear of them.
test "a press that's held during the wait for a commission leaves its setting alone" {
  set_time_limit(5m)
  pointer = each(Pointer.all)
  tab = open_game(kiln_7, pointer: pointer)
  if pointer == :finger { tab.resize(390, 664) }
  for control in ["Put all back", "Set it as the potter does"] {
    tab.click("Kiln after")
    wait_for_kiln(tab)
    tab.back()
    expect tab.is_visible("Setting kiln 7…")
    hold(tab, pointer, control)
    wait_for_kiln(tab)
    lift(tab, pointer)
    expect remark(tab) == turned_bottle and tab.address() == kiln_7
    tab.press("space")
    expect scoops_left(tab) == "6 scoops left" and tab.address() == kiln_7
  }

  tab.press("r")
  wait(1s)
  tab.tap("Put all back")
  expect tab.address() == "/?kiln=7&commission=1"
}

// Leads from the set link to another step of the history with the same setting, and so with the
// very same controls.
fn open_with_way_back() -> BrowserTab {
  tab = open_game(set_link)
  tab.visit("{set_link}#again")
  wait(1s)
  tab
}

test "no press that's under way as a commission arrives does anything to it, wherever it began" {
  set_time_limit(5m)
  pointer = each(Pointer.all)
  tab = open_with_way_back()
  for (control, is_before_the_wait) in [
    ("Put all back", false),
    ("Set it as the potter does", true),
    ("Turn clockwise", false),
    ("Light the kiln", false),
    ("Show when the potter throws", false),
    ("Lift the cobalt urn", false),
    ("Lift the cobalt urn", true),
  ] {
    if is_before_the_wait { hold(tab, pointer, control) }
    if tab.address() == set_link { tab.forward() } else { tab.back() }
    expect tab.is_visible("Setting kiln 1…")
    if not is_before_the_wait { hold(tab, pointer, control) }
    wait_for_kiln(tab)
    if control.starts_with("Lift") {
      if pointer == :finger {
        tab.finger_move(control, 0.0, 0.0)
      } else {
        tab.point_at(control, 0.0, 0.0)
      }
    }

    lift(tab, pointer)
    expect_untouched(tab)
    wait(1s)
  }
}

test "a key that's held as a commission arrives does nothing to it, wherever the focus was" {
  set_time_limit(5m)
  tab = open_with_way_back()
  for (control, key) in [
    ("Put all back", "space"),
    ("Put all back", "enter"),
    ("Pot to turn", "down"),
    ("Lift the cobalt urn", "up"),
    ("Lift the cobalt urn", "e"),
    ("Light the kiln", "tab"),
  ] {
    tab.focus(control)
    if tab.address() == set_link { tab.forward() } else { tab.back() }
    tab.key_down(key)
    wait_for_kiln(tab)
    tab.key_repeat(key)
    tab.key_up(key)
    expect_untouched(tab)
  }
}

test "during the wait for a kiln, Start over does nothing, and the header's buttons work" {
  set_time_limit(120s)
  tab = open_commission()
  tab.click("Light the kiln")
  tab.click("Throw salt")
  tab.click("Kiln after")
  tab.click("Start over")
  expect scoops_left(tab) == "2 scoops left"
  tab.click("Turn sound off")
  expect tab.is_visible("Setting kiln 2…")
  wait_for_kiln(tab)
  expect best_shown(tab) == "Not filled yet, par 2" and tab.has_text(css("#kiln-name"), "Kiln 2")
  expect tab.is_visible("Turn sound on") and tab.is_focused("Light the kiln")
}

// A screen reader can click a control with no pointer and no key.
test "during the wait for a kiln, a bare click sets no pot, and neither lights nor throws" {
  set_time_limit(120s)
  tab = open_with_way_back()
  tab.back()
  for control in [
    "Put all back",
    "Set it as the potter does",
    "Turn clockwise",
    "Lift the rust gourd",
    "Light the kiln",
  ] {
    tab.fire_event(control, "click")
    expect_untouched(tab)
  }

  wait_for_kiln(tab)
  tab.fire_event("Light the kiln", "click")
  tab.fire_event("Throw salt", "click")
  expect scoops_left(tab) == "2 scoops left"
  tab.forward()
  for control in [css("#throw"), css(".kiln")] { tab.fire_event(control, "click") }
  expect scoops_left(tab) == "2 scoops left"
}

test "during the wait for the next kiln, Next kiln is disabled" {
  set_time_limit(120s)
  tab = open_commission()
  _ = fire(tab, [0])
  tab.click("Next kiln")
  expect tab.is_disabled("Next kiln")
}

test "a click that comes during the wait for the next kiln throws none of its salt" {
  tab = open_game()
  tab.click("Kiln after")
  tab.click(css("#kiln"))
  wait(1s)
  expect kiln_name(tab) == "Kiln 2 Not fired yet" and scoops_left(tab) == "3 scoops left"
}

test "however a kiln is reached, every kind of press counts only once it has been shown" {
  set_time_limit(120s)
  tab = open_game("/?kiln=3")
  for arrival in ["Kiln after", "Kiln before", "back", "forward"] {
    match arrival {
      "back" => tab.back()
      "forward" => tab.forward()
      else => tab.click(arrival)
    }

    for expected in ["4 scoops left", "0 scoops left"] {
      tab.press_in("Throw salt", "enter")
      tab.press("space")
      tab.click("Throw salt")
      tab.tap(css("#kiln"))
      expect scoops_left(tab) == expected
      wait_for_kiln(tab)
      expect scoops_left(tab) == expected
    }

    tab.press("r")
  }
}

test "pressing again while the notice is up neither skips a kiln nor throws in the next" {
  set_time_limit(5m)
  tab = open_game()
  tab.resize(320, 568)
  fire_at_once(tab)
  match each("double click", "keys") {
    "double click" => tab.double_click("Next kiln")
    else => {
      tab.click("Kiln after")
      for key in ["space", "enter"] { tab.press(key) }
    }
  }

  notice = tab.bounding_box(css("[role=status] *", text: "Setting kiln 2…"))
  expect notice.y >= 0.0 and notice.y + notice.height <= 568.0
  wait(1s)
  expect kiln_name(tab) == "Kiln 2 Not fired yet" and scoops_left(tab) == "3 scoops left"
  expect tab.is_focused("Throw salt")
}

test "a press that comes during the wait for the next commission lights neither kiln" {
  set_time_limit(120s)
  tab = open_commission()
  tab.click("Kiln after")
  tab.click("Light the kiln")
  tab.press("space")
  expect tab.is_visible("Light the kiln")
  wait_for_kiln(tab)
  expect tab.is_visible("Light the kiln") and kiln_name(tab) == "Kiln 2 Not filled yet, par 2"
}
