import test_tabs { BrowserTab, TestColor, css, wait }

import ../helpers { move, open_commission, open_game, throw_after }
import ../rules/geometry { Disc, Point }
import ../rules/kiln { Kiln }

with test_tabs

// The color over a place in the kiln, at the height of the vapor.
fn color_over(tab: BrowserTab, x: F64, y: F64) -> TestColor {
  zoom = tab.bounding_box(css("#kiln")).width / 1000.0
  tab.color_at(css("#kiln"), (500.0 + x * 0.089) * zoom, (430.0 + y * 0.0712) * zoom)
}

// The color at a distance from the middle of one of a pot's strips.
fn color_beside(tab: BrowserTab, pot: Disc, strip: Int, distance: Int) -> TestColor {
  (angle, radius) = (F64(strip * 12 + 6).to_radians(), F64(pot.radius + distance))
  color_over(
    tab,
    F64(pot.center.x) + radius * angle.cos(),
    F64(pot.center.y) + radius * angle.sin(),
  )
}

test "each pot has a turquoise band where gloss is ordered, and pink dots opposite" {
  tab = open_game()
  first = Kiln(1)
  for i, pot in first.pots {
    start = first.plan.orders[i].first_strip
    band = [1, 4, 8].map(strip => color_beside(tab, pot.disc, start + strip, 225))
    dots = [15, 19, 24].map(strip => color_beside(tab, pot.disc, start + strip, 225))
    expect band.count(color => color.g > color.r + 80) >= 2
    expect dots.any(color => color.r > 230 and 120 < color.b < 160)
  }
}

test "the forecast follows the damper, and lights up the pot that's in its way" {
  set_time_limit(120s)
  tab = open_game()
  front_left = Kiln(1).pots[3].disc
  wait(2.5s)
  expect color_over(tab, -3000.0, 0.0).a > 20 and color_over(tab, 3000.0, 0.0).a == 0
  expect color_beside(tab, front_left, 3, 350).b > 180
  wait(7s)
  expect color_over(tab, -3000.0, 0.0).a == 0 and color_over(tab, 3000.0, 0.0).a > 20
  expect color_beside(tab, front_left, 3, 350).b < 80
}

test "a scoop shows as a pale cloud, and darkens only the pot that it reaches" {
  set_time_limit(120s)
  tab = open_game()
  [_, _, middle, front_left] = Kiln(1).pots.map(pot => pot.disc) else panic("kiln 1 has four pots")
  bare = [middle, front_left].map(pot => color_beside(tab, pot, 3, -200))
  throw_after(tab, 2.5s)
  expect color_over(tab, -800.0, 3800.0).b < 120
  wait(0.75s)
  expect color_over(tab, -800.0, 3800.0).b > 200
  wait(7s)
  expect color_beside(tab, middle, 3, -200) == bare[0]
  expect color_beside(tab, front_left, 3, -200).g < bare[1].g - 30
}

test "the damper's blade points left, and then right" {
  set_time_limit(120s)
  iron = TestColor { r: 87, g: 80, b: 79, a: 255 }
  tab = open_game()
  wait(3.5s)
  expect color_over(tab, -400.0, 5020.0) == iron and color_over(tab, 400.0, 5020.0) != iron
  wait(7s)
  expect color_over(tab, -400.0, 5020.0) != iron and color_over(tab, 400.0, 5020.0) == iron
}

fn has_band(tab: BrowserTab, pot: Disc, strip: Int) -> Bool {
  color = color_beside(tab, pot, strip, 225)
  color.g > color.r + 80
}

test "a band turns and moves with its pot, until all are put back" {
  set_time_limit(120s)
  tab = open_commission()
  urn = Kiln(1).pots[2].disc
  moved = Disc { ..urn, center: Point { x: urn.center.x + 2500, y: urn.center.y } }

  // Its own band covers strips 3 to 12.
  expect has_band(tab, urn, 11) and not has_band(tab, urn, 1)
  for _ in 0..3 { tab.press_in("Lift the cobalt urn", "q") }
  wait(250ms)
  expect not has_band(tab, urn, 11) and has_band(tab, urn, 1)
  _ = move(tab, "cobalt urn", "right", 2500)
  wait(250ms)
  expect not has_band(tab, urn, 1) and has_band(tab, moved, 1)
  tab.click("Put all back")
  wait(250ms)
  expect has_band(tab, urn, 11) and not has_band(tab, urn, 1) and not has_band(tab, moved, 1)
}

// The colors at 30 points along the dashed ring that marks a pot's own place on the floor.
fn ring_around(tab: BrowserTab, home: Disc) -> List<TestColor> {
  List.filled_by(30, strip => {
    (angle, radius) = (F64(strip * 12).to_radians(), F64(home.radius))
    (x, y) = (F64(home.center.x), F64(home.center.y + 366))
    color_over(tab, x + radius * angle.cos(), y + radius * angle.sin())
  })
}

test "a carried pot shows whether it would fit, and once it's down the arcs follow it" {
  set_time_limit(120s)
  tab = open_commission()
  bottle = Kiln(1).pots[3].disc
  moved = Disc { ..bottle, center: Point { x: 2130, y: bottle.center.y } }
  tab.focus("Lift the moss bottle")
  for _ in 0..21 { tab.press("right") }
  wait(250ms)
  by_firebox = color_over(tab, 1000.0, 3500.0)
  expect by_firebox.r > by_firebox.g + 60
  for _ in 0..21 { tab.press("right") }
  wait(250ms)
  in_the_clear = color_over(tab, 3100.0, 3500.0)
  expect in_the_clear.g > in_the_clear.r + 60
  tab.press("enter")

  // The draft goes left, where only a pale, dashed ring is left, and then right.
  wait(2s)
  expect color_beside(tab, bottle, 3, 350).b < 80 and color_beside(tab, moved, 11, 350).b < 80
  expect 8 <= ring_around(tab, bottle).count(color => color.b > 150) <= 24
  wait(7s)
  expect color_beside(tab, moved, 11, 350).b > 180
}

test "a link marks the own places of the pots that it moves, and no others" {
  set_time_limit(120s)
  tab = open_game("/?kiln=1&commission=1&set=1_0_0_29.2_0_-400_0.3_500_0_2")
  wait(250ms)
  are_marked = Kiln(1).pots.map(pot => {
    ring_around(tab, pot.disc).any(color => color.r == 0xe9 and color.g == 0xd5 and color.b == 0xbd)
  })

  expect are_marked == [false, true, true, false]
}
