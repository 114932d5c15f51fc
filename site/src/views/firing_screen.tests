import test_tabs { BrowserTab, css, wait }

import ../helpers {
  Pointer, open_game, remark, scoops_left, scroll_down, scroll_top, spot, wait_for_kiln,
}

with test_tabs

// The kiln, the scoops left, the button, the swing chart and its switch.
const essentials: List<Text> = ["#kiln", ".scoops", "#throw", "svg[role=img]", ".timing label"]

// The same for a commission that's unlit.
const setting_essentials: List<Text> = [
  "#kiln", "#remark", ".turning", "#put-back", "#as-potter", "#light",
]

fn expect_essentials_in_view(
  tab: BrowserTab,
  width: Int,
  height: Int,
  selectors: [Text] = essentials,
) {
  tab.resize(width, height)
  boxes = selectors.map(selector => tab.bounding_box(css(selector)))
  for i, box in boxes {
    expect box.x >= 0.0 and box.x + box.width <= F64(width)
    expect box.y >= 0.0 and box.y + box.height <= F64(height)
    expect not boxes[..i].any(other => other.overlaps(box))
  }

  expect not tab.overflows_horizontally(css("html"))
}

test "on a phone or a tablet, the kiln, its salt and its hints are in view together" {
  set_time_limit(120s)
  tab = open_game("/?kiln=7")
  tab.press("h")
  for (width, height) in [(360, 640), (320, 568), (390, 664), (740, 360), (768, 1024)] {
    expect_essentials_in_view(tab, width, height)
  }
}

// The kiln fills its column, but leaves 88 pixels of the window's height, or 184 if the rest are
// under it.
fn kiln_width(width: F64, height: F64) -> F64 {
  inside = min(width, 1472.0) - 2.0 * (0.03 * width).clamp(12.0, 40.0)
  is_stacked = width <= 896.0 and width <= height
  column = if is_stacked { inside } else { inside - 32.0 - min(312.0, 0.45 * inside) }
  min(column, (height - if is_stacked { 184.0 } else { 88.0 }) * 10.0 / 9.0)
}

// A touch screen has larger controls, and the last kiln has the longest name.
test "on any screen from a phone's up, the kiln, its salt and its hints fit, and it keeps its size" {
  set_time_limit(5m)
  tab = open_game("/?kiln=999999", pointer: each(Pointer.all))
  expect_in_view_on_every_screen(tab, essentials)
}

test "on any screen from a phone's up, a commission's controls fit, before it's lit and after" {
  set_time_limit(5m)
  tab = open_game("/?kiln=999999&commission=1", pointer: each(Pointer.all))
  tab.press("h")

  // This makes the remark about as long as it gets.
  for key in ["q", "q", "up", "left", "left", "left"] { tab.press_in(css("#pot-0"), key) }
  for _ in 0..10 { tab.press("left") }
  expect remark(tab).contains("too near the")
  if each("unlit", "lit") == "unlit" {
    expect_in_view_on_every_screen(tab, setting_essentials)
  } else {
    tab.click("Light the kiln")
    expect_in_view_on_every_screen(tab, essentials + ["#no-rings"])
  }
}

fn expect_in_view_on_every_screen(tab: BrowserTab, selectors: [Text]) {
  for width in [320, 360, 395, 400, 515, 520, 568, 570, 610, 740, 896, 897, 1920] {
    for height in [360, 568, 609, 660, 740, 860, 900, 1024] {
      if width < 740 and height < 568 { continue }
      expect_essentials_in_view(tab, width, height, selectors: selectors)
      expect tab.bounding_box(css("#kiln")).width.is_near(kiln_width(F64(width), F64(height)), 0.1)
    }
  }
}

test "in a window that's nearly square, the chart is big enough to read" {
  set_time_limit(120s)
  tab = open_game(pointer: :finger)
  for (width, height) in [(520, 568), (568, 568), (610, 660), (896, 900)] {
    tab.resize(width, height)
    chart = tab.bounding_box(css("svg[role=img]"))
    expect chart.width >= 230.0 and chart.height >= 55.0
  }
}

test "on a phone, a finger can set a commission without scrolling, and the next one starts afresh" {
  set_time_limit(5m)
  (width, height) = each((320, 568), (740, 360))
  tab = open_game("/?kiln=7&commission=1", pointer: :finger)
  expect_essentials_in_view(tab, width, height, selectors: setting_essentials)
  tab.tap("Lift the plum vase")
  tab.tap("Turn clockwise")
  expect remark(tab) == "The plum vase is in its own place, turned 1 strip clockwise."

  // A finger that goes up would scroll the page down.
  (from, to) = (spot(tab, -3268, -515), spot(tab, -2268, -2715))
  tab.finger_down(css(".kiln"), from.0, from.1)
  tab.finger_move(css(".kiln"), to.0, to.1)
  tab.finger_up()
  expect remark(tab) == "The rust gourd is 2,200 back and 1,000 right."
  expect scroll_top(tab) == 0.0
  expect_essentials_in_view(tab, width, height, selectors: setting_essentials)
  tab.tap("Light the kiln")
  expect_essentials_in_view(tab, width, height)

  tab.tap("Kiln after")
  wait_for_kiln(tab)
  expect tab.address() == "/?kiln=8&commission=1" and tab.is_visible("Light the kiln")
  for pot in 0..7 {
    tab.focus(css("#pot-{pot}"))
    expect remark(tab).ends_with(" is in its own place.")
  }
}

test "Back and then Forward, from results that were scrolled down, shows the whole kiln" {
  set_time_limit(120s)
  tab = open_game("/?kiln=7")
  tab.resize(360, 640)
  tab.click("Kiln after")
  wait(1s)
  for _ in 0..6 { tab.click("Throw salt") }
  wait(8s)
  expect tab.count(css(".grade")) == 7
  scroll_down(tab)
  tab.back()
  wait(1s)
  tab.forward()
  wait(1s)
  expect tab.has_text(css("#kiln-name"), "Kiln 8") and scoops_left(tab) == "6 scoops left"
  expect_essentials_in_view(tab, 360, 640)
}
