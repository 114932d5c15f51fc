import test_tabs { BrowserTab, css, wait }

import ./helpers { open_game, throw_after }

with test_tabs

fn best_shown(tab: BrowserTab) -> Text { tab.texts(css("#kiln-name small"))[0] }

// These throws earn 81 in kiln 1.
fn throw_unevenly(tab: BrowserTab) {
  for time in [2.5s, 0.5s, 4s] { throw_after(tab, time) }
}

test "a score replaces only a lower one, and only in its own kiln" {
  set_time_limit(120s)
  (was, expected) = each((80, 81), (82, 82))
  tab = open_game()
  tab.store(:local, "records", "\{\"best\":[[1,{was}],[2,5]]}")
  throw_unevenly(tab)
  wait(8s)
  expect tab.texts(css("h2")) == ["A good firing: 81 out of 100"]
  expect tab.stored(:local, "records") == "\{\"best\":[[1,{expected}],[2,5]]}"
}

test "tabs that fire at the same time keep one another's best scores" {
  set_time_limit(5m)
  (better, worse, other_kiln) = (open_game(), open_game(), open_game("/?kiln=2"))
  throw_unevenly(better)
  wait(2s)
  for tab in [worse, other_kiln] {
    for _ in 0..3 { tab.click("Throw salt") }
  }

  wait(8s)
  expect [better, worse, other_kiln].map(tab => tab.texts(css("h2"))[0]) == [
    "A good firing: 81 out of 100",
    "One for the shard pile: 3 out of 100",
    "One for the shard pile: 8 out of 100",
  ]
  for tab in [better, worse, other_kiln] { tab.reload() }

  expect [better, worse, other_kiln].map(best_shown) == ["Best 81", "Best 81", "Best 8"]
}

test "leaving a kiln just before it opens by itself gives neither kiln a score" {
  set_time_limit(120s)
  tab = open_game()
  throw_unevenly(tab)
  expect test_tabs.becomes_true(8s, () => not tab.is_disabled("Open the kiln"))
  tab.click("Kiln after")
  wait(2s)
  expect tab.is_visible("Throw salt") and best_shown(tab) == "Not fired yet"
  expect tab.stored(:local, "records") is none
}

test "a score outlasts the save of a tab that hadn't yet seen it" {
  set_time_limit(120s)
  tab = open_game()
  throw_unevenly(tab)
  wait(8s)
  tab.store(:local, "records", `{"best":[[2,8]]}`)
  tab.reload()
  expect best_shown(tab) == "Best 81"
}

test "a damaged score takes no other with it" {
  set_time_limit(120s)
  tab = open_game()
  throw_unevenly(tab)
  wait(8s)
  tab.store(:local, "records", `{"best":[[1,81],[2,101]]}`)
  tab.reload()
  expect best_shown(tab) == "Best 81"
}
