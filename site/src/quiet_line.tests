import test_tabs { open_tab }
import ./page_helpers { check_in, quiet_line }

test "the line follows the truck as it empties" with test_tabs {
  tab = open_tab("/")
  expect quiet_line(tab)
    == "Still missing: switch-1 (DC-48207), which holds up 22 services and 23 other machines."
  check_in(tab, ["207"])
  expect quiet_line(tab)
    == "Still missing: dns-1 (DC-77314), which holds up 17 services and 16 other machines."
  check_in(tab, ["314"])
  expect quiet_line(tab)
    == "Still missing: san-1 (DC-65118), which holds up 13 services and 12 other machines."
}

expect cost(Holdup { machine: 0, services: 1, dependents: 0 }) == "1 service"
expect cost(Holdup { machine: 0, services: 0, dependents: 1 }) == "1 other machine"
