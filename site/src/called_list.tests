import test_tabs { css, open_tab }
import ./page_helpers { check_in }

test "the list counts only those that are called, and gives each one's cart" with test_tabs {
  tab = open_tab("/")
  check_in(tab, ["887", "118", "081", "433", "560", "207"])
  expect tab.texts(css(".called h2")) == ["Called forward 2"]
  expect tab.texts(css(".called li")) == ["san-1 DC-65118 Cart 1", "firewall DC-31560 Cart 2"]
}
