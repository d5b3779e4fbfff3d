import test_tabs { css, open_tab }
import ./page_helpers { check_in, headline, press_keys, sign, start_move }

with test_tabs

test "the field says what the tag matches so far" {
  tab = open_tab("/")
  for (typed, preview) in [("7", "3 match"), ("87", "wiki DC-34887"), ("987", "No match")] {
    tab.type("Tag", typed)
    expect tab.texts(css(".preview")) == [preview]
  }
}

test "typing goes on when the field has lost the focus" {
  tab = open_tab("/")
  press_keys(tab, "29")
  tab.click(css("h1"))
  expect not tab.is_focused("Tag")
  tab.press("backspace")
  tab.click(css("h1"))
  press_keys(tab, "07")
  expect tab.value("Tag") == "207" and tab.is_focused("Tag")
}

test "a half-typed tag is kept wherever the focus goes, and however it comes back" {
  detours: List<Text> = ["tab", "shift+tab", "f4 escape"]
  tab = open_tab("/")
  for key in "2 {detours[each(0..3)]} {detours[each(0..3)]} 0 7".words() { tab.press(key) }
  expect tab.value("Tag") == "207"
}

test "a tag that is the end of another can still be checked in" {
  tab = open_tab("/")
  start_move(tab, "17,disk,N,1\n117,shop,N,2,disk,Shop\n5,blog,S,1,disk")
  check_in(tab, ["17"])
  expect sign(tab)
    .ends_with("17 and 117 end in 17. Type more of the tag, or =17 if that's all of it.")
  check_in(tab, ["=17"])
  expect headline(tab) == "Rack N Slot 1"
}

test "an unknown tag is quoted as it was compared, or as it was typed if it has a strange mark" {
  tab = open_tab("/")
  for (typed, quoted) in [("=207", "=207"), ("dc-9 x", "DC9X"), ("x9%", "x9%")] {
    tab.type("Tag", typed)
    tab.press("enter")
    expect sign(tab) == "Nothing changed | No such tag | No tag on the manifest ends in {quoted}."
  }

  check_in(tab, ["=dc48207"])
  expect sign(tab) == "Send it inside | switch-1 DC-48207 | Rack A Slot 42 |"
  for key in ["up", "left"] { tab.press(key) }
  expect sign(tab) == "Marking as running | switch-1 DC-48207 | Undone | It's in rack A, slot 42."
}

test "a slip of Shift is an unknown tag, and no key acts on another box for it" {
  tab = open_tab("/")
  check_in(tab, ["207", "!!*"])
  expect headline(tab) == "No such tag"
  tab.press("down")
  expect headline(tab) == "Which one?"

  for (typed, key) in [("!!*", "f9"), ("-", "enter"), ("94%", "enter")] {
    check_in(tab, ["207"])
    press_keys(tab, typed)
    expect tab.texts(css(".subject strong, .preview")) == ["switch-1", "No match"]
    tab.press(key)
    expect sign(tab) == "Nothing changed | No such tag | No tag on the manifest ends in {typed}."
  }

  tab.press("left")
  expect sign(tab) == "Check-in | switch-1 DC-48207 | Undone | It's on the truck."
  tab.press("left")
  expect headline(tab) == "Nothing to undo"
}

test "spaces, dashes, a leading = and the manifest's own marks are still ignored" {
  tab = open_tab("/")
  tab.type("Tag", "dc 65-118")
  tab.press("enter")
  expect sign(tab).starts_with("Park it | san-1 DC-65118")

  start_move(tab, "B#117,disk,A,1\n17,dns,A,2")
  tab.click("Erase it")
  check_in(tab, ["#117"])
  expect headline(tab) == "Rack A Slot 1"
  check_in(tab, ["=17"])
  expect headline(tab) == "Rack A Slot 2"
}

test "spaces alone count as nothing typed" {
  tab = open_tab("/")
  check_in(tab, ["207"])
  for (key, words) in [("enter", "Rack A Slot 42"), ("down", "scuffed"), ("left", "Undone")] {
    tab.type("Tag", " \u{a0}")
    expect tab.count(css(".preview")) == 0
    tab.press(key)
    expect headline(tab) == words and tab.value("Tag") == ""
  }

  tab.type("Tag", " ")
  tab.press_in("Report", "enter")
  expect tab.is_visible("Closing report")
}
