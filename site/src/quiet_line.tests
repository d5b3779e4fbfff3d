import test_tabs { open_tab }
import ./page_helpers { act_on, check_in, open_small_move, quiet_line }

test "the line follows the truck as it empties" with test_tabs {
  tab = open_tab("/")
  expect quiet_line(tab)
    == "Still missing: switch-1 (DC-48207), which holds up 22 services and 23 other machines."
  check_in(tab, ["207"])
  expect quiet_line(tab)
    == "Still missing: dns-1 (DC-77314), which holds up 17 services and 16 other machines."
  check_in(tab, ["314"])
  expect quiet_line(tab)
    == "Still missing: san-1 (DC-65118), which holds up 13 services and 12 other machines."
}

test "the line leaves out what's lost or stuck, and then counts the lost boxes" with test_tabs {
  tab = open_small_move()
  check_in(tab, ["16", "14"])
  act_on(tab, ["11", "13"], "f9")
  expect quiet_line(tab)
    == "Still missing: dns-2 (12), which holds up 2 services and 1 other machine."
  check_in(tab, ["15"])
  act_on(tab, ["12"], "f9")
  expect quiet_line(tab) == "The truck is empty, and 3 boxes are lost."
  check_in(tab, ["13", "11"])
  expect quiet_line(tab) == "The truck is empty, and 1 box is lost."
}

test "the line asks for the other choice once the first is set aside" with test_tabs {
  tab = open_small_move()
  check_in(tab, ["16", "14", "15", "13", "11"])
  tab.press("f9")
  expect quiet_line(tab)
    == "Still missing: dns-2 (12), which holds up 4 services and 3 other machines."
}

expect cost(Holdup { machine: 0, services: 1, dependents: 0 }) == "1 service"
expect cost(Holdup { machine: 0, services: 0, dependents: 1 }) == "1 other machine"
