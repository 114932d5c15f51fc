import test_tabs { BrowserTab, css, wait }

import ../helpers {
  fire_unevenly, open_game, scoops_left, scores_shown, tab_to, throw_after, throw_at,
  wait_for_clear_air, wait_for_kiln,
}
import ../rules/forecast { Forecast }
import ../rules/kiln { Kiln }

with test_tabs

// The cobalt urn is glazed on the side that faced the player.
fn opened_after_one_scoop() -> BrowserTab {
  tab = open_game()
  throw_after(tab, 7s)
  wait(7s)
  tab.click("Open the kiln")
  tab
}

const urn = css(".pots li:nth-child(3) canvas")

fn shows_blue(tab: BrowserTab) -> Bool {
  color = tab.color_at(urn, 136.0, 170.0)
  color.b > color.r
}

test "the kiln opens once the last cloud has gone, and every pot is graded" {
  set_time_limit(120s)
  tab = open_game()
  fire_unevenly(tab)
  expect tab.texts(css(".pots h3")) == ["Rust gourd", "Amber jar", "Cobalt urn", "Moss bottle"]
  expect tab.texts(css(".grade")) == ["100 Prize pot", "84 Good", "85 Good", "56 Flawed"]
  expect tab.texts(css("h2")) == ["A good firing: {(100 + 84 + 85 + 56) / 4} out of 100"]

  pots = Kiln(1).pots.map(pot => pot.disc)
  glaze = [150, 180, 420].sum(tick => Forecast(pots, tick, 240).coats.sum(strips => strips.sum()))
  expect 100 * glaze / (3 * 720_000) == 85
  expect tab.texts(css("#summary"))
    == ["The potter gets 96 from this kiln. 85% of the salt that you threw became glaze."]
  expect tab.texts(css(".flaws")) == [
    "Just as ordered.",
    "Thin in places. Glaze on its bare side.",
    "Thin in places.",
    "Glaze on its bare side. Drips.",
  ]
}

test "each pot's score adds up from its unrolled bar" {
  set_time_limit(120s)
  tab = open_game()
  fire_unevenly(tab)
  prices = [
    (".wish-gloss.finish-gloss", 10),
    (".wish-gloss.finish-thin", 5),
    (".wish-gloss.finish-drips", 2),
    (".wish-bare.finish-thin", -2),
    (".wish-bare.finish-gloss", -6),
  ]
  for i, score in [100, 84, 85, 56] {
    card = ".pots li:nth-child({i + 1})"
    expect tab.count(css("{card} .unrolled span")) == 30
    expect prices.sum(((kind, points)) => points * tab.count(css("{card} {kind}"))) == score
  }
}

test "a press too many leaves the results up, and firing again starts with bare pots" {
  set_time_limit(120s)
  tab = open_game()
  fire_unevenly(tab)
  tab.press("space")
  tab.click("Fire it again")
  expect scoops_left(tab) == "3 scoops left" and tab.is_focused("Throw salt")

  // This scoop goes right, far from the moss bottle.
  throw_after(tab, 10s)
  wait(7s)
  tab.click("Open the kiln")
  expect tab.texts(css(".grade"))[3] == "0 Spoiled"
}

test "the kiln can be opened early, but not before a throw or while there's vapor in it" {
  set_time_limit(120s)
  tab = open_game()
  expect tab.is_disabled("Open the kiln")
  throw_after(tab, 1s)
  expect tab.is_disabled("Open the kiln")
  wait(8s)
  tab.click("Open the kiln")
  before = tab.screen()
  tab.press("space")
  expect tab.is_visible("Fire it again") and tab.screen() == before
}

test "starting over while the last cloud drifts doesn't open the kiln" {
  set_time_limit(120s)
  tab = open_game()
  for _ in 0..3 { throw_after(tab, 250ms) }
  tab.click("Start over")
  wait(8s)
  tab.press("space")
  expect scoops_left(tab) == "2 scoops left"
}

test "a pot turns to show the side that was hidden, and comes round again" {
  set_time_limit(120s)
  tab = opened_after_one_scoop()
  expect shows_blue(tab)
  wait(4.5s)
  expect not shows_blue(tab)
  wait(4.75s)
  expect shows_blue(tab)
}

test "a pot that's held stops, follows a drag, and turns again if the touch is interrupted" {
  set_time_limit(120s)
  tab = opened_after_one_scoop()
  tab.finger_down(urn, 5.0, 170.0)
  wait(4.5s)
  expect shows_blue(tab)
  tab.finger_move(urn, 270.0, 170.0)
  wait(500ms)
  expect not shows_blue(tab)
  tab.cancel_touch()
  wait(4.5s)
  expect shows_blue(tab)
}

test "the order's band turns with the glaze" {
  set_time_limit(120s)
  tab = opened_after_one_scoop()
  zoom = tab.bounding_box(urn).width / 400.0

  // After nearly a quarter of a turn, the gloss and its band are both at the right edge.
  wait(2s)
  glaze = tab.color_at(urn, 312.0 * zoom, 240.0 * zoom)
  band = tab.color_at(urn, 352.0 * zoom, 376.0 * zoom)
  expect glaze.b > glaze.r and band.g > band.r + 80
}

// A browser that opens its menu as the button goes down never says that the button came up.
test "a pot goes on turning after the browser's menu has opened over it" {
  set_time_limit(120s)
  tab = opened_after_one_scoop()
  tab.point_at(urn, 100.0, 170.0)
  tab.pointer_down()
  tab.fire_event(urn, "contextmenu")
  wait(4.5s)
  expect not shows_blue(tab)
}

test "however a hold ends, the pot turns again" {
  set_time_limit(5m)
  tab = opened_after_one_scoop()
  tab.point_at(urn, 100.0, 170.0)
  match each("mouse", "mouse elsewhere", "two fingers", "long press") {
    "mouse" => {
      tab.pointer_down()
      tab.pointer_up()
    }
    "mouse elsewhere" => {
      tab.pointer_down()
      tab.point_at(urn, 100.0, -20.0)
      tab.pointer_up()
    }
    "two fingers" => {
      for finger in 1..=2 {
        tab.finger_down(urn, 50.0 * F64(finger), 170.0, finger: finger)
      }

      for finger in 1..=2 { tab.finger_up(finger: finger) }
    }
    else => {
      tab.finger_down(urn, 100.0, 170.0)
      tab.fire_event(urn, "contextmenu")
    }
  }

  expect shows_blue(tab)
  wait(4.5s)
  expect not shows_blue(tab)
}

test "Tab reaches a pot, and an arrow key holds it still" {
  set_time_limit(120s)
  tab = opened_after_one_scoop()
  for key in ["tab", "tab", "tab", "right"] { tab.press(key) }

  wait(4.5s)
  expect shows_blue(tab)
}

test "a keyboard alone can fire a kiln, look all around a pot, and go on" {
  set_time_limit(5m)
  tab = open_game()
  wait(7s)
  tab.press("space")
  wait(7s)
  tab_to(tab, "Open the kiln")
  tab.press("enter")
  tab_to(tab, urn)

  // The gloss starts at the front, and follows the arrows by a strip at a time.
  zoom = tab.bounding_box(urn).width / 400.0
  for (key, presses, left_and_right_are_blue) in [
    ("right", 7, [false, true]),
    ("left", 14, [true, false]),
    ("left", 8, [false, false]),
  ] {
    for _ in 0..presses { tab.press(key) }
    wait(1s)
    edges = [88.0, 312.0].map(x => tab.color_at(urn, x * zoom, 240.0 * zoom))
    expect edges.map(color => color.b > color.r) == left_and_right_are_blue
  }

  expect not shows_blue(tab)
  tab_to(tab, "Next kiln")
  wait(4.5s)
  expect shows_blue(tab)
  tab.press("enter")
  wait_for_kiln(tab)
  tab_to(tab, "Kiln before", key: "shift+tab")
  tab.press("enter")
  wait_for_kiln(tab)
  expect tab.address() == "/?kiln=1" and tab.is_focused("Throw salt")
}

test "on a phone, firing again shows the whole kiln" {
  set_time_limit(120s)
  tab = opened_after_one_scoop()
  tab.resize(320, 568)
  tab.click("Fire it again")
  expect tab.bounding_box(css("#kiln")).y >= 0.0
}

test "however the results are left on a phone, the kiln and its button are both in view" {
  set_time_limit(5m)
  (width, height) = each((320, 568), (844, 390))
  tab = open_game()
  tab.resize(width, height)
  for way in ["Next kiln", "back", "r", "Fire it again"] {
    for _ in 0..3 { throw_after(tab, 250ms) }
    wait(8s)
    tab.focus("Fire it again")
    expect tab.bounding_box(css("h1")).y < 0.0
    match way {
      "back" => tab.back()
      "r" => tab.press("r")
      else => tab.click(way)
    }

    wait_for_kiln(tab)
    for target in [css("#kiln"), css("#throw")] {
      box = tab.bounding_box(target)
      expect box.y >= 0.0 and box.y + box.height <= F64(height)
    }
  }
}

test "the last kiln's results offer another firing, and no next kiln" {
  set_time_limit(120s)
  tab = open_game("/?kiln=999999")
  throw_at(tab, [150])
  wait_for_clear_air(tab)
  tab.click("Open the kiln")
  expect scores_shown(tab) == "0 60 0 98 0 0 0"
  expect tab.texts(css("h2")) == ["One for the shard pile: 22 out of 100"]
  expect tab.is_visible("Fire it again") and not tab.is_visible("Next kiln")
}
