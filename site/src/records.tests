import test_tabs { BrowserTab, TabStorageArea, css, role, wait }

import ./helpers {
  best_shown, fire, fire_at_once, fire_unevenly, kiln_name, open_commission, open_game, scoops_left,
  throw_after, throw_at, throw_unevenly, wait_for_clear_air, wait_for_kiln,
}

with test_tabs

test "a score replaces only a lower one, and only in its own kiln" {
  set_time_limit(120s)
  (was, expected) = each((80, 81), (82, 82))
  tab = open_game()
  tab.store(:local, "records", "\{\"best\":[[1,{was}],[2,5]]}")
  fire_unevenly(tab)
  expect tab.texts(css("h2")) == ["A good firing: 81 out of 100"]
  expect first_two_bests(tab) == ["Best {expected}", "Best 5"]
}

test "tabs that fire at the same time keep one another's best scores" {
  set_time_limit(5m)
  (better, worse, other_kiln) = (open_game(), open_game(), open_game("/?kiln=2"))
  throw_unevenly(better)
  wait(2s)
  for tab in [worse, other_kiln] {
    for _ in 0..3 { tab.click("Throw salt") }
  }

  wait(8s)
  expect [better, worse, other_kiln].map(tab => tab.texts(css("h2"))[0]) == [
    "A good firing: 81 out of 100",
    "One for the shard pile: 3 out of 100",
    "One for the shard pile: 8 out of 100",
  ]
  expect best_shown(worse) == "Best 81"
  for tab in [better, worse, other_kiln] { tab.reload() }

  expect [better, worse, other_kiln].map(best_shown) == ["Best 81", "Best 81", "Best 8"]
}

test "a finished firing keeps its score if it's started over or reloaded before it opens" {
  set_time_limit(120s)
  tab = open_game()
  throw_unevenly(tab)
  wait_for_clear_air(tab)
  if each("r", "reload") == "r" { tab.press("r") } else { tab.reload() }
  expect best_shown(tab) == "Best 81" and scoops_left(tab) == "3 scoops left"
}

test "leaving a kiln just before it opens by itself gives it the score, and the next kiln none" {
  set_time_limit(120s)
  tab = open_game()
  throw_unevenly(tab)
  wait_for_clear_air(tab)
  tab.click("Kiln after")
  wait(2s)
  expect tab.is_visible("Throw salt") and tab.texts(css("#kiln-name")) == ["Kiln 2 Not fired yet"]
  tab.back()
  wait(2s)
  expect tab.texts(css("#kiln-name")) == ["Kiln 1 Best 81"]
}

test "a firing earns nothing if it's left with vapor in the air, or with salt to spare" {
  set_time_limit(120s)
  (throws, pause) = each((3, 1s), (2, 8s))
  tab = open_game()
  throw_unevenly(tab, scoops: throws)
  wait(pause)
  tab.press("r")
  wait(10s)
  expect best_shown(tab) == "Not fired yet" and all_saved(tab).is_empty()
}

test "a score outlasts the save of a tab that hadn't yet seen it" {
  set_time_limit(120s)
  tab = open_game()
  fire_unevenly(tab)
  tab.store(:local, "records", `{"best":[[2,8]]}`)
  tab.reload()
  expect best_shown(tab) == "Best 81"
}

test "a damaged score takes no other with it" {
  set_time_limit(120s)
  tab = open_game()
  fire_unevenly(tab)
  tab.store(:local, "records", `{"best":[[1,81],[2,101]]}`)
  tab.reload()
  expect best_shown(tab) == "Best 81"
}

fn all_saved(tab: BrowserTab) -> List<(TabStorageArea, Text, Text?)> {
  [TabStorageArea.local, :unsent].flat_map(area => {
    tab.stored_keys(area).map(key => (area, copy key, tab.stored(area, key)))
  })
}

fn first_two_bests(tab: BrowserTab) -> List<Text> {
  tab.visit("/")
  first = best_shown(tab)
  tab.click("Kiln after")
  wait_for_kiln(tab)
  [first, best_shown(tab)]
}

test "in whatever order the saves of tabs that can't see one another land, each kiln keeps its best" {
  set_time_limit(5m)
  saves = [("/", true), ("/", false), ("/?kiln=2", false)].map(((address, is_careful)) => {
    alone = open_game(address, browser: "{address} {is_careful}")
    if is_careful { fire_unevenly(alone) } else { fire_at_once(alone) }

    texts = all_saved(alone)
    alone.close()
    texts
  })

  tab = open_game()
  for order in [[0, 1, 2], [0, 2, 1], [1, 0, 2], [1, 2, 0], [2, 0, 1], [2, 1, 0]] {
    for (area, key, _) in all_saved(tab) { tab.store(area, key, none) }
    for i in order {
      for (area, key, text) in saves[i] { tab.store(area, key, text) }
    }

    expect first_two_bests(tab) == ["Best 81", "Best 28"]
  }
}

test "whichever saved text is damaged, at most one kiln loses its score" {
  set_time_limit(5m)
  tab = open_game()
  fire_at_once(tab)
  tab.visit("/?kiln=2")
  fire_at_once(tab)
  expect first_two_bests(tab) == ["Best 21", "Best 28"] and not all_saved(tab).is_empty()
  for (area, key, text) in all_saved(tab) {
    for damage in [
      "",
      "nonsense",
      `{"kiln":1,"score":101}`,
      `{"kiln":1,"score":99}`,
      `{"kiln":9223372036854776,"score":0}`,
    ] {
      tab.store(area, key, damage)
      bests = first_two_bests(tab)
      expect bests[0] == "Best 21" or bests[1] == "Best 28"
      expect bests[0] is "Best 21" | "Not fired yet" and bests[1] is "Best 28" | "Not fired yet"
    }

    tab.store(area, key, text)
  }
}

test "the player is told of a score that can't be saved, and it's saved with the next" {
  set_time_limit(5m)
  warning = "Your score couldn’t be saved on this device."
  tab = open_game()
  tab.set_storage_full(true)
  fire_at_once(tab)
  expect tab.is_visible(warning) and best_shown(tab) == "Best 21"
  tab.set_storage_full(false)
  tab.click("Next kiln")
  wait_for_kiln(tab)
  fire_at_once(tab)
  expect not tab.is_visible(warning)
  expect first_two_bests(tab) == ["Best 21", "Best 28"]
}

// Nothing else would notice a change to where players' scores are.
test "a score is saved under the key that it always has been" {
  set_time_limit(120s)
  tab = open_game()
  fire_at_once(tab)
  expect tab.stored(:unsent, "score/1021") == `{"kiln":1,"score":21}`
}

test "however a finished firing is left, its score is saved, and for no other kiln" {
  set_time_limit(5m)
  way = each("Start over", "Kiln before", "back", "forward", "link", "close")
  tab = open_game()
  for _ in 0..2 { tab.click("Kiln after") }
  tab.back()
  wait_for_kiln(tab)
  for _ in 0..3 { tab.click("Throw salt") }
  wait_for_clear_air(tab)
  match way {
    "back" => tab.back()
    "forward" => tab.forward()
    "link" => tab.visit("/?kiln=3")
    "close" => tab.close()
    else => tab.click(way)
  }

  wait(1s)
  later = open_game("/?kiln=2")
  expect best_shown(later) == "Best 28" and later.stored_keys(:unsent) == ["score/2028"]
}

test "the player is told that a finished firing couldn't be saved, though they never opened it" {
  set_time_limit(120s)
  tab = open_game()
  tab.set_storage_full(true)
  throw_unevenly(tab)
  wait_for_clear_air(tab)
  tab.press("r")
  expect best_shown(tab) == "Best 81"
  expect tab.texts(role(:alert)) == ["Your score couldn’t be saved on this device."]
}

test "a firing that's left just before its air clears earns nothing during the wait" {
  set_time_limit(120s)
  stayed = open_game(browser: "stayed")
  for _ in 0..3 { stayed.click("Throw salt") }
  var frames = 0
  while stayed.is_disabled("Open the kiln") {
    wait(250ms)
    frames += 1
  }

  stayed.close()
  left = open_game()
  for _ in 0..3 { left.click("Throw salt") }
  wait(250ms * (frames - 1))
  left.click("Kiln after")
  wait(2s)
  expect all_saved(left).is_empty()
}

fn tally(tab: BrowserTab) -> Text { tab.texts(css("#tally"))[0] }

test "a commission's record is its fewest scoops, and outlasts starting over and a reload" {
  set_time_limit(5m)
  tab = open_commission()
  expect tally(tab) == "0 commissions filled, 0 at par or better."
  tab.click("Light the kiln")
  throw_at(tab, [150, 420, 810])
  wait_for_clear_air(tab)
  tab.press("r")
  expect best_shown(tab) == "Best 3 scoops, par 2"
  expect tally(tab) == "1 commission filled, 0 at par or better."

  expect fire(tab, [30, 420]) == "Filled with 2 scoops"
  expect tab.texts(css(".grade strong")) == ["88", "100", "85", "85"]
  tab.click("Fire it again")
  expect fire(tab, [150, 420, 810]) == "Filled with 3 scoops"
  tab.reload()
  expect best_shown(tab) == "Best 2 scoops, par 2"
  expect tally(tab) == "1 commission filled, 1 at par or better."

  // Nothing else would notice a change to where players' records are.
  expect all_saved(tab).sorted_by(saved => saved.1[..]) == [
    (:unsent, "fill/1-2-2", some(`{"kiln":1,"scoops":2,"par":2}`)),
    (:unsent, "fill/1-3-2", some(`{"kiln":1,"scoops":3,"par":2}`)),
  ]
}

test "a commission that's left with salt to spare isn't filled, though every pot is Good" {
  set_time_limit(120s)
  tab = open_commission()
  tab.click("Light the kiln")
  throw_at(tab, [30, 420])
  wait_for_clear_air(tab)
  tab.press("r")
  expect best_shown(tab) == "Not filled yet, par 2" and all_saved(tab).is_empty()
}

test "a commission and its plain kiln can be fired at once, and each keeps only its own record" {
  set_time_limit(5m)
  (commission, plain, onlooker) = (open_commission(), open_game(), open_commission(2))
  commission.click("Light the kiln")
  for time in [2.5s, 4.5s, 6.5s] {
    throw_after(commission, time)
    plain.click("Throw salt")
  }

  wait_for_clear_air(commission)
  commission.close()
  wait(1s)
  expect best_shown(plain) == "Best 96" and best_shown(onlooker) == "Not filled yet, par 2"
  expect tally(onlooker) == "1 commission filled, 0 at par or better."
  expect plain.stored_keys(:unsent).sorted() == ["fill/1-3-2", "score/1096"]
}

test "a damaged record takes no other with it, and makes none up" {
  set_time_limit(120s)
  tab = open_commission()
  tab.store(:unsent, "fill/1-3-2", `{"kiln":1,"scoops":3,"par":2}`)
  for damage in [
    "",
    "nonsense",
    `{"kiln":1,"scoops":1,"par":2}`,
    `{"kiln":2,"scoops":0,"par":2}`,
    `{"kiln":2,"scoops":3,"par":3}`,
  ] {
    tab.store(:unsent, "fill/2-3-2", damage)
    expect best_shown(tab) == "Best 3 scoops, par 2"
    expect tally(tab) == "1 commission filled, 0 at par or better."
  }

  tab.store(:unsent, "fill/2-3-2", `{"kiln":2,"scoops":3,"par":2}`)
  expect tally(tab) == "2 commissions filled, 0 at par or better."
}

test "the player is told of a record that can't be saved, and it's saved with the next score" {
  set_time_limit(5m)
  tab = open_commission()
  tab.set_storage_full(true)
  expect fire(tab, [30, 420]) == "Filled with 2 scoops"
    and best_shown(tab) == "Best 2 scoops, par 2"
  expect tab.texts(role(:alert)) == ["Your score couldn’t be saved on this device."]
  tab.set_storage_full(false)
  tab.click("Commission")
  wait_for_kiln(tab)
  fire_at_once(tab)
  expect tab.count(role(:alert)) == 0
  expect tab.stored_keys(:unsent).sorted() == ["fill/1-2-2", "score/1021"]
}

test "a refused score and a refused fill are both saved at the next firing, though it earns nothing" {
  set_time_limit(5m)
  warning = "Your score couldn’t be saved on this device."
  tab = open_game()
  tab.set_storage_full(true)
  throw_at(tab, [150, 420, 810])
  wait(8s)
  tab.click("Commission")
  wait_for_kiln(tab)
  expect fire(tab, [30, 420]) == "Filled with 2 scoops"
  expect tab.is_visible(warning) and all_saved(tab).is_empty()

  tab.set_storage_full(false)
  tab.click("Fire it again")
  expect fire(tab, [150, 420]) == "Not filled" and not tab.is_visible(warning)
  expect all_saved(tab).map(saved => copy saved.1).sorted() == ["fill/1-2-2", "score/1096"]
  tab.reload()
  expect best_shown(tab) == "Best 2 scoops, par 2"
  tab.visit("/?kiln=1")
  expect best_shown(tab) == "Best 96"
}

test "a kiln's best score outlasts a worse firing and a reload" {
  set_time_limit(120s)
  tab = open_game()
  fire_unevenly(tab)
  expect kiln_name(tab) == "Kiln 1 Best 81"

  tab.click("Fire it again")
  fire_at_once(tab)
  tab.click("Next kiln")
  wait_for_kiln(tab)
  expect kiln_name(tab) == "Kiln 2 Not fired yet" and tab.is_focused("Throw salt")
  tab.click("Kiln before")
  tab.reload()
  expect kiln_name(tab) == "Kiln 1 Best 81"
}

test "the pots are graded even if the records are damaged and can't be saved" {
  set_time_limit(120s)
  tab = open_game()
  tab.store(:local, "records", "nonsense")
  tab.set_storage_full(true)
  fire_at_once(tab)
  expect tab.count(css(".grade")) == 4
}
