import test_tabs { BrowserTab, css, role, wait }

import ../helpers {
  fire_at_once, fire_unevenly, open_commission, open_game, scoops_left, throw_after, wait_for_kiln,
}

with test_tabs

fn kiln_name(tab: BrowserTab) -> Text { tab.texts(css("#kiln-name"))[0] }

test "moving to another kiln, or back, drops the firing that was under way" {
  tab = open_game("/?kiln=2")
  throw_after(tab, 1s)
  tab.click("Kiln after")
  wait(1s)
  expect tab.address() == "/?kiln=3" and kiln_name(tab) == "Kiln 3 Not fired yet"
  expect scoops_left(tab) == "4 scoops left"
  tab.back()
  wait(1s)
  expect kiln_name(tab) == "Kiln 2 Not fired yet" and scoops_left(tab) == "3 scoops left"
}

test "an address that names no kiln gives the first" {
  tab = open_game(each("/?kiln=0", "/?kiln=salt", "/?kiln=1000000"))
  expect kiln_name(tab) == "Kiln 1 Not fired yet" and tab.is_disabled("Kiln before")
}

test "the last kiln has none after it" {
  expect open_game("/?kiln=999999").is_disabled("Kiln after")
}

test "a kiln's best score outlasts a worse firing and a reload" {
  set_time_limit(120s)
  tab = open_game()
  fire_unevenly(tab)
  expect kiln_name(tab) == "Kiln 1 Best 81"

  tab.click("Fire it again")
  fire_at_once(tab)
  tab.click("Next kiln")
  wait_for_kiln(tab)
  expect kiln_name(tab) == "Kiln 2 Not fired yet" and tab.is_focused("Throw salt")
  tab.click("Kiln before")
  tab.reload()
  expect kiln_name(tab) == "Kiln 1 Best 81"
}

test "the pots are graded even if the records are damaged and can't be saved" {
  set_time_limit(120s)
  tab = open_game()
  tab.store(:local, "records", "nonsense")
  tab.set_storage_full(true)
  fire_at_once(tab)
  expect tab.count(css(".grade")) == 4
}

test "a click that comes during the wait for the next kiln throws none of its salt" {
  tab = open_game()
  tab.click("Kiln after")
  tab.click(css("#kiln"))
  wait(1s)
  expect kiln_name(tab) == "Kiln 2 Not fired yet" and scoops_left(tab) == "3 scoops left"
}

test "however a kiln is reached, every kind of press counts only once it has been shown" {
  set_time_limit(120s)
  tab = open_game("/?kiln=3")
  for arrival in ["Kiln after", "Kiln before", "back", "forward"] {
    match arrival {
      "back" => tab.back()
      "forward" => tab.forward()
      else => tab.click(arrival)
    }

    for expected in ["4 scoops left", "0 scoops left"] {
      tab.press_in("Throw salt", "enter")
      tab.press("space")
      tab.click("Throw salt")
      tab.tap(css("#kiln"))
      expect scoops_left(tab) == expected
      wait_for_kiln(tab)
      expect scoops_left(tab) == expected
    }

    tab.press("r")
  }
}

test "the page says which kiln is coming before it shows it, and space meanwhile throws nothing" {
  set_time_limit(120s)
  tab = open_game("/?kiln=7")
  tab.click("Kiln after")
  expect tab.texts(role(:status)).has("Setting kiln 8…")
    and kiln_name(tab) == "Kiln 7 Not fired yet"
  tab.press("space")
  expect scoops_left(tab) == "6 scoops left"
  expect test_tabs.becomes_true(1s, () => kiln_name(tab) == "Kiln 8 Not fired yet")
  expect scoops_left(tab) == "6 scoops left" and not tab.has_text(css("body"), "Setting")
}

fn notices(tab: BrowserTab) -> List<Text> {
  tab.texts(role(:status)).filter(text => text.starts_with("Setting"))
}

fn in_address(tab: BrowserTab) -> Text { tab.address().strip_prefix("/?kiln=") else "1" }

type Move = after | before | back | forward

test "after any two quick moves, the notice names the kiln in the address until that's shown" {
  set_time_limit(5m)
  (first, second) = (each(Move.all), each(Move.all))

  // A move of the page's own leaves nothing to go forward to.
  if first is :after | :before and second == :forward { return }
  tab = open_game()
  for _ in 0..4 { tab.click("Kiln after") }
  for _ in 0..2 { tab.back() }
  wait_for_kiln(tab)
  tab.press("space")
  for move in [first, second] {
    match move {
      :after => tab.click("Kiln after")
      :before => tab.click("Kiln before")
      :back => tab.back()
      :forward => tab.forward()
    }

    tab.press("space")
    wait(100ms)
    expect notices(tab) == ["Setting kiln {in_address(tab)}…"]
    expect kiln_name(tab) == "Kiln 3 Not fired yet" and scoops_left(tab) == "3 scoops left"
  }

  wait(500ms)
  expect notices(tab).is_empty() and kiln_name(tab) == "Kiln {in_address(tab)} Not fired yet"
  expect tab.count(css(".scoops .full")) == tab.count(css(".scoops svg"))
}

test "pressing again while the notice is up neither skips a kiln nor throws in the next" {
  set_time_limit(5m)
  tab = open_game()
  tab.resize(320, 568)
  fire_at_once(tab)
  match each("double click", "keys") {
    "double click" => tab.double_click("Next kiln")
    else => {
      tab.click("Kiln after")
      for key in ["space", "enter"] { tab.press(key) }
    }
  }

  notice = tab.bounding_box(css("[role=status] *", text: "Setting kiln 2…"))
  expect notice.y >= 0.0 and notice.y + notice.height <= 568.0
  wait(1s)
  expect kiln_name(tab) == "Kiln 2 Not fired yet" and scoops_left(tab) == "3 scoops left"
  expect tab.is_focused("Throw salt")
}

test "two quick clicks of Kiln after move on by two kilns" {
  tab = open_game()
  tab.double_click("Kiln after")
  wait_for_kiln(tab)
  expect tab.address() == "/?kiln=3" and kiln_name(tab) == "Kiln 3 Not fired yet"
}

test "the switch leads to a kiln's commission and back, and other moves stay among commissions" {
  set_time_limit(5m)
  tab = open_game()
  for (way, address, name) in [
    ("Commission", "/?kiln=1&commission=1", "Kiln 1 Not filled yet, par 2"),
    ("Kiln after", "/?kiln=2&commission=1", "Kiln 2 Not filled yet, par 2"),
    ("Commission", "/?kiln=2", "Kiln 2 Not fired yet"),
    ("back", "/?kiln=2&commission=1", "Kiln 2 Not filled yet, par 2"),
    ("Kiln before", "/?kiln=1&commission=1", "Kiln 1 Not filled yet, par 2"),
  ] {
    if way == "back" { tab.back() } else { tab.click(way) }
    expect notices(tab).size == 1
    wait_for_kiln(tab)
    is_commission = address.ends_with("commission=1")
    expect tab.address() == address and kiln_name(tab) == name
    expect tab.is_checked("Commission") == is_commission
    expect tab.is_focused(if is_commission { "Light the kiln" } else { "Throw salt" })
  }
}

test "a press that comes during the wait for the next commission lights neither kiln" {
  set_time_limit(120s)
  tab = open_commission()
  tab.click("Kiln after")
  tab.click("Light the kiln")
  tab.press("space")
  expect tab.is_visible("Light the kiln")
  wait_for_kiln(tab)
  expect tab.is_visible("Light the kiln") and kiln_name(tab) == "Kiln 2 Not filled yet, par 2"
}
