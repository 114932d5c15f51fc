import test_tabs { BrowserTab, css }

import ../helpers { open_game }

with test_tabs

// The kiln, the scoops left, the button, the swing chart and its switch.
const essentials: List<Text> = ["#kiln", ".scoops", "#throw", "svg[role=img]", "label"]

fn expect_essentials_in_view(tab: BrowserTab, width: Int, height: Int) {
  tab.resize(width, height)
  boxes = essentials.map(selector => tab.bounding_box(css(selector)))
  for i, box in boxes {
    expect box.x >= 0.0 and box.x + box.width <= F64(width)
    expect box.y >= 0.0 and box.y + box.height <= F64(height)
    expect not boxes[..i].any(other => other.overlaps(box))
  }

  expect not tab.overflows_horizontally(css("html"))
}

test "on a phone or a tablet, the kiln, its salt and its hints are in view together" {
  set_time_limit(120s)
  tab = open_game("/?kiln=7")
  tab.press("h")
  for (width, height) in [(360, 640), (320, 568), (390, 664), (740, 360), (768, 1024)] {
    expect_essentials_in_view(tab, width, height)
  }
}
