import test_tabs { BrowserTab, css, open_blank_tab, wait }

pub fn scoops_left(tab: BrowserTab) -> Text { tab.texts(css("#scoops"))[0] }

// With few frames a second, a whole firing is quick to play.
pub fn open_game(address: Str = "/", browser: Str = "tab") -> BrowserTab {
  tab = open_blank_tab(browser: browser)
  tab.set_frame_rate(4)
  tab.visit(address)
  tab
}

pub fn throw_after(tab: BrowserTab, time: Duration) {
  wait(time)
  tab.click("Throw salt")
}

// Returns just after the kiln in the address is shown, before its first tick.
pub fn wait_for_kiln(tab: BrowserTab) {
  expect test_tabs.becomes_true(1s, () => tab.count(css(".setting span")) == 0)
  wait(1ms)
}
