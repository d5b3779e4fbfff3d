// Writing a machine off with F9. What that leaves stuck is in losses.tests.
import test_tabs { css, open_tab }
import ./page_helpers { act_on, called_names, check_in, headline, open_small_move, sign }

with test_tabs

test "F9 sets the machine on the sign aside, and undo brings it back" {
  tab = open_small_move()
  check_in(tab, ["16", "14", "15", "13", "11"])
  for _ in 0..3 { tab.press("down") }
  expect called_names(tab) == ["mail", "db"]
  tab.press("f9")
  expect sign(tab).starts_with("Written off | dns-1 11 | Set aside") and called_names(tab) == []
  expect tab.texts(css(".set-aside li")) == ["dns-1 11 broken"]

  for (key, words) in [
    ("enter", "Repeated tag"),
    ("f9", "Already written off"),
    ("right", "Written off"),
    ("up", "Written off"),
  ] {
    act_on(tab, ["11"], key)
    expect sign(tab) == "Nothing changed | dns-1 11 | {words} | It's set aside."
  }

  tab.reload()
  tab.press("left")
  expect sign(tab) == "Writing off | dns-1 11 | Undone | It's in rack A, slot 1."
  expect tab.texts(css(".rack .box")) == ["3 san 13", "1 dns-1 11 broken"]
  expect called_names(tab) == ["mail", "db"]
}

test "a machine that's set aside makes room on its cart, and undo gives it back its turn" {
  tab = open_small_move()
  check_in(tab, ["16", "14"])
  act_on(tab, ["16"], "f9")
  check_in(tab, ["15"])
  expect headline(tab) == "Cart 1"
  for _ in 0..2 { tab.press("left") }
  expect tab.texts(css(".truck li")) == ["11", "12", "13", "15"]
  expect tab.texts(css(".cart h3, .cart .label")) == ["Cart 1", "mail", "db"]
  check_in(tab, ["13", "11"])
  expect called_names(tab) == ["mail", "db"]
}

test "a lost box takes no key but Enter" {
  tab = open_tab("/")
  act_on(tab, ["207"], "f9")
  expect headline(tab) == "Lost" and tab.texts(css(".lost li")) == ["switch-1 DC-48207"]
  for key in ["right", "up", "down"] {
    act_on(tab, ["207"], key)
    expect sign(tab).ends_with("Not checked in | It's lost.")
  }

  check_in(tab, ["207"])
  expect headline(tab) == "Rack A Slot 42" and tab.count(css(".lost li")) == 0
}
