import test_tabs { BrowserTab, css, open_blank_tab, role, wait }

pub fn scoops_left(tab: BrowserTab) -> Text { tab.texts(css("#scoops"))[0] }

pub type Pointer = mouse | finger

// With few frames a second, a whole firing is quick to play. A finger gets a touch screen.
pub fn open_game(
  address: Str = "/",
  browser: Str = "tab",
  pointer: Pointer = :mouse,
) -> BrowserTab {
  tab = open_blank_tab(browser: browser)
  if pointer == :finger { tab.add_touch_screen() }
  tab.set_frame_rate(4)
  tab.visit(address)
  tab
}

pub fn open_commission(number: Int = 1, browser: Str = "tab") -> BrowserTab {
  open_game("/?kiln={number}&commission=1", browser: browser)
}

pub fn kiln_name(tab: BrowserTab) -> Text { tab.texts(css("#kiln-name"))[0] }

pub fn best_shown(tab: BrowserTab) -> Text { tab.texts(css("#kiln-name small"))[0] }

// Counts from the start of a firing. The ticks have to be whole frames apart.
pub fn throw_at(tab: BrowserTab, ticks: [Int]) {
  var last = 0
  for tick in ticks {
    throw_after(tab, 250ms * ((tick - last) / 15))
    last = tick
  }
}

// If the salt is spent, the kiln would open by itself 0.7 seconds later.
pub fn wait_for_clear_air(tab: BrowserTab) {
  expect test_tabs.becomes_true(8s, () => not tab.is_disabled("Open the kiln"))
}

// Lights a commission, throws and opens it. Returns the heading of its results.
pub fn fire(tab: BrowserTab, ticks: [Int]) -> Text {
  tab.click("Light the kiln")
  throw_at(tab, ticks)
  wait_for_clear_air(tab)
  tab.click("Open the kiln")
  tab.texts(css("h2"))[0]
}

pub fn remark(tab: BrowserTab) -> Text { tab.texts(css("#remark"))[0] }

// What the page says of each pot in kiln 1.
pub fn setting(tab: BrowserTab) -> List<Text> {
  ["rust gourd", "amber jar", "cobalt urn", "moss bottle"].map(pot => {
    tab.focus("Lift the {pot}")
    tab.press("escape")
    remark(tab).replace("The {pot} is ", "")
  })
}

pub const at_home = "in its own place."

pub fn tab_to(tab: BrowserTab, target: Str, key: Str = "tab") {
  for _ in 0..10 {
    if not tab.is_focused(target) { tab.press(key) }
  }

  expect tab.is_focused(target)
}

// Carries a pot this far with an arrow key, and puts it down. Returns what the page then says.
pub fn move(tab: BrowserTab, pot: Str, key: Str, distance: Int) -> Text {
  tab.focus("Lift the {pot}")
  for _ in 0..distance / 100 { tab.press(key) }

  tab.press("enter")
  remark(tab)
}

// Where a place on the kiln's floor is, in pixels from the corner of its picture.
pub fn spot(tab: BrowserTab, x: Int, y: Int) -> (F64, F64) {
  zoom = tab.bounding_box(css("#kiln")).width / 1000.0
  ((500.0 + F64(x) * 0.089) * zoom, (456.0 + F64(y) * 0.0712) * zoom)
}

pub fn scores_shown(tab: BrowserTab) -> Text { tab.texts(css(".grade strong")).join(" ") }

pub fn throw_after(tab: BrowserTab, time: Duration) {
  wait(time)
  tab.click("Throw salt")
}

// These throws earn 81 in kiln 1. Two scoops go left, where they overload the moss bottle, and one
// goes up the middle.
pub fn throw_unevenly(tab: BrowserTab, scoops: Int = 3) {
  for time in [2.5s, 0.5s, 4s][..scoops] { throw_after(tab, time) }
}

// This and the next wait for the kiln to open by itself.
pub fn fire_unevenly(tab: BrowserTab) {
  throw_unevenly(tab)
  wait(8s)
}

// At the start of a firing, this earns 21 in kiln 1 and 28 in kiln 2.
pub fn fire_at_once(tab: BrowserTab) {
  for _ in 0..3 { tab.click("Throw salt") }
  wait(8s)
}

pub fn scroll_top(tab: BrowserTab) -> F64 { 0.0 - tab.bounding_box(css("html")).y }

pub fn scroll_by(tab: BrowserTab, distance: F64) {
  tab.scroll_by(css("main"), 0.0, distance)
  wait(500ms)
}

// Scrolls far enough that the header starts to leave the window.
pub fn scroll_down(tab: BrowserTab) {
  scroll_by(tab, 300.0)
  expect tab.bounding_box(css("header")).y < 0.0
}

pub fn notices(tab: BrowserTab) -> List<Text> {
  tab.texts(role(:status)).filter(text => text.starts_with("Setting"))
}

pub fn shows_notice(tab: BrowserTab) -> Bool { tab.count(css(".waiting span")) > 0 }

// Returns just after the kiln in the address is shown, before its first tick.
pub fn wait_for_kiln(tab: BrowserTab) {
  expect test_tabs.becomes_true(1s, () => not shows_notice(tab))
  wait(1ms)
}
