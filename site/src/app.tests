import sim
import test_tabs { BrowserTab, css, open_tab, wait }

import ./helpers { open_commission, open_game, scoops_left, scores_shown }

with test_tabs

test "the kiln's floor is painted" {
  floor = open_tab("/").color_at(css("canvas:first-child"), 400.0, 500.0)
  expect floor.a == 255 and floor.r > floor.b
}

test "the button, the kiln and the space bar each throw one scoop, until there are none" {
  tab = open_tab("/")
  expect scoops_left(tab) == "3 scoops left"
  tab.click("Throw salt")
  expect scoops_left(tab) == "2 scoops left" and tab.count(css(".scoops .full")) == 2
  tab.click(css("#kiln"))
  expect scoops_left(tab) == "1 scoop left"
  tab.press("space")
  expect scoops_left(tab) == "0 scoops left" and tab.is_disabled("Throw salt")
  tab.click(css("#kiln"))
  expect scoops_left(tab) == "0 scoops left"
  tab.press("r")
  expect scoops_left(tab) == "3 scoops left"
}

test "a key that's held on the button throws one scoop" {
  key = each("space", "enter")
  tab = open_tab("/")
  expect tab.is_focused("Throw salt")
  tab.key_down(key)
  tab.key_repeat(key)
  tab.key_repeat(key)
  tab.key_up(key)
  expect scoops_left(tab) == "2 scoops left"
}

test "a tap throws one scoop, and so does holding space when nothing has the focus" {
  tab = open_tab("/")
  tab.tap(css("#kiln"))
  expect scoops_left(tab) == "2 scoops left"
  tab.key_down("space")
  tab.key_repeat("space")
  tab.key_up("space")
  expect scoops_left(tab) == "1 scoop left"
}

test "an interrupted touch and a right click throw nothing" {
  tab = open_tab("/")
  tab.finger_down(css("#kiln"), 300.0, 300.0)
  tab.cancel_touch()
  tab.right_click(css("#kiln"))
  expect scoops_left(tab) == "3 scoops left"
}

test "sound stays off after a reload, and space still throws after it's switched" {
  tab = open_tab("/")
  tab.click("Turn sound off")
  tab.press("space")
  expect scoops_left(tab) == "2 scoops left"
  tab.reload()
  expect tab.is_visible("Turn sound on")
}

test "on a phone, the kiln and its button are in view together, and nothing spills over" {
  set_time_limit(120s)
  (width, height) = each((320, 568), (740, 360))
  tab = open_game("/?kiln=7")
  tab.resize(width, height)
  for target in [css("#kiln"), css("#throw")] {
    box = tab.bounding_box(target)
    expect box.y >= 0.0 and box.y + box.height <= F64(height)
  }

  expect not tab.overflows_horizontally(css("html"))
  for _ in 0..6 { tab.click("Throw salt") }
  wait(8s)
  expect tab.count(css(".grade")) == 7 and not tab.overflows_horizontally(css("html"))
}

test "the page survives random use" {
  set_time_limit(5m)
  open_game().run_random_steps(40)
}

test "a commission survives random use" {
  set_time_limit(5m)
  open_commission().run_random_steps(40)
}

test "space on another control works that control, and throws nothing" {
  tab = open_game()
  tab.focus("Turn sound off")
  tab.press("space")
  expect tab.is_visible("Turn sound on") and scoops_left(tab) == "3 scoops left"
}

test "a key that's held on Start over throws nothing once the focus has moved to the button" {
  tab = open_game()
  tab.focus("Start over")
  tab.key_down("enter")
  expect tab.is_focused("Throw salt")
  tab.key_repeat("enter")
  tab.key_up("enter")
  expect scoops_left(tab) == "3 scoops left"
}

test "a double click is two presses" {
  tab = open_game()
  tab.double_click(each(css("#kiln"), css("#throw")))
  expect scoops_left(tab) == "1 scoop left"
}

test "a click on the kiln while space is down doesn't lose the space's scoop" {
  tab = open_game()
  tab.key_down("space")
  tab.click(css("#kiln"))
  tab.key_up("space")
  expect scoops_left(tab) == "1 scoop left"
}

test "whatever was clicked last, space throws as it goes down, and not again" {
  set_time_limit(120s)
  clicked = each(
    css("h1"),
    css("#kiln"),
    "Throw salt",
    "Start over",
    "Turn sound off",
    "Show when the potter throws",
    "Kiln after",
  )
  tab = open_game()
  tab.click(clicked)
  wait(500ms)
  had = tab.count(css(".scoops .full"))
  tab.key_down("space")
  expect tab.count(css(".scoops .full")) == had - 1
  tab.key_repeat("space")
  tab.key_up("space")
  expect tab.count(css(".scoops .full")) == had - 1
}

fn press(tab: BrowserTab, way: Str) {
  match way {
    "kiln" => tab.click(css("#kiln"))
    "button" => tab.click("Throw salt")
    "tap" => tab.tap(css("#kiln"))
    else => tab.press(way)
  }
}

test "one press spends one scoop, and no more in the minute after it" {
  set_time_limit(5m)
  tab = open_game()
  press(tab, each("kiln", "button", "space"))
  sim.always(() => scoops_left(tab) == "2 scoops left", () => wait(60s))
}

test "after any kind of press, nothing else that happens spends salt, however late" {
  set_time_limit(5m)
  tab = open_game()
  press(tab, each("kiln", "button", "tap", "space", "enter"))
  sim.always(
    () => scoops_left(tab) == "2 scoops left",
    () => {
      for target in [css("#kiln"), css("#throw")] {
        tab.hover(target)
        tab.scroll_by(target, 0.0, 100.0)
      }

      tab.resize(800, 600)
      wait(8s)

      // A hidden tab runs its timers and no frames, so this takes no time.
      tab.hide()
      wait(24h)
      tab.show()
      wait(1s)
    },
  )
}

test "the README's first kiln plays as it says" {
  set_time_limit(120s)
  tab = open_game("/?kiln=1")
  wait(1s)
  tab.press("h")
  expect scoops_left(tab) == "3 scoops left" and tab.count(css("circle.hint")) == 3
  tab.press("r")
  for time in [2.5s, 7s - 2.5s, 13.5s - 7s] {
    wait(time)
    tab.press("space")
  }

  wait(8s)
  expect tab.texts(css("h2")) == ["A beautiful firing: 96 out of 100"]
  expect tab.texts(css(".pots h3")) == ["Rust gourd", "Amber jar", "Cobalt urn", "Moss bottle"]
  expect scores_shown(tab) == "100 89 100 98"
}
