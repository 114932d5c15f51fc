import test_tabs { css, open_tab }

test "the kiln's floor is painted" with test_tabs {
  floor = open_tab("/").color_at(css("canvas:first-child"), 400.0, 500.0)
  expect floor.a == 255 and floor.r > floor.b
}
