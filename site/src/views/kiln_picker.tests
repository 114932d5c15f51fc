import test_tabs { wait }

import ../helpers { kiln_name, notices, open_game, scoops_left, throw_after, wait_for_kiln }

with test_tabs

test "moving to another kiln, or back, drops the firing that was under way" {
  tab = open_game("/?kiln=2")
  throw_after(tab, 1s)
  tab.click("Kiln after")
  wait(1s)
  expect tab.address() == "/?kiln=3" and kiln_name(tab) == "Kiln 3 Not fired yet"
  expect scoops_left(tab) == "4 scoops left"
  tab.back()
  wait(1s)
  expect kiln_name(tab) == "Kiln 2 Not fired yet" and scoops_left(tab) == "3 scoops left"
}

test "an address that names no kiln gives the first" {
  tab = open_game(each("/?kiln=0", "/?kiln=salt", "/?kiln=1000000"))
  expect kiln_name(tab) == "Kiln 1 Not fired yet" and tab.is_disabled("Kiln before")
}

test "the last kiln has none after it" {
  expect open_game("/?kiln=999999").is_disabled("Kiln after")
}

test "two quick clicks of Kiln after move on by two kilns" {
  tab = open_game()
  tab.double_click("Kiln after")
  wait_for_kiln(tab)
  expect tab.address() == "/?kiln=3" and kiln_name(tab) == "Kiln 3 Not fired yet"
}

test "the switch leads to a kiln's commission and back, and other moves stay among commissions" {
  set_time_limit(5m)
  tab = open_game()
  for (way, address, name) in [
    ("Commission", "/?kiln=1&commission=1", "Kiln 1 Not filled yet, par 2"),
    ("Kiln after", "/?kiln=2&commission=1", "Kiln 2 Not filled yet, par 2"),
    ("Commission", "/?kiln=2", "Kiln 2 Not fired yet"),
    ("back", "/?kiln=2&commission=1", "Kiln 2 Not filled yet, par 2"),
    ("Kiln before", "/?kiln=1&commission=1", "Kiln 1 Not filled yet, par 2"),
  ] {
    if way == "back" { tab.back() } else { tab.click(way) }
    expect notices(tab).size == 1
    wait_for_kiln(tab)
    is_commission = address.ends_with("commission=1")
    expect tab.address() == address and kiln_name(tab) == name
    expect tab.is_checked("Commission") == is_commission
    expect tab.is_focused(if is_commission { "Light the kiln" } else { "Throw salt" })
  }
}
