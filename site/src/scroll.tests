import test_tabs { css, wait }

import ./helpers { fire_at_once, open_game, scoops_left, scroll_down, scroll_top }

with test_tabs

test "every new firing starts at the top of the page, wherever any kiln was scrolled to" {
  set_time_limit(5m)
  tab = open_game()
  tab.resize(320, 568)
  ways = [
    "r",
    "Start over",
    "reload",
    "Kiln after",
    "back",
    "forward",
    "Kiln before",
    "link",
    "back",
    "forward",
  ]
  for way in ways {
    tab.press("space")
    scroll_down(tab)
    match way {
      "r" => tab.press("r")
      "reload" => tab.reload()
      "link" => tab.visit("/?kiln=2")
      "back" => tab.back()
      "forward" => tab.forward()
      else => tab.click(way)
    }

    wait(1s)
    expect (way, scoops_left(tab), scroll_top(tab)) == (way, "3 scoops left", 0.0)
  }
}

test "a reload starts at the top, from results that were scrolled further than a firing can be" {
  set_time_limit(120s)
  tab = open_game()
  tab.resize(320, 568)
  fire_at_once(tab)
  scroll_down(tab)
  tab.reload()
  wait(1s)
  expect scoops_left(tab) == "3 scoops left" and scroll_top(tab) == 0.0
  expect tab.bounding_box(css("html")).height < 568.0 + 300.0
}
