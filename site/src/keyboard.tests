import test_tabs { BrowserTab, css, open_tab }
import ./page_helpers { act_on, called_names, check_in, headline, press_keys, sign }

with test_tabs

fn key_targets(tab: BrowserTab) -> List<Text> { tab.texts(css(".keys small")) }

test "called machines go in by the right arrow, starting with the one that has waited longest" {
  tab = open_tab("/")
  check_in(tab, ["433", "314", "560"])
  expect tab.is_visible("3 machines are parked, and none is ready.")
  tab.press("right")
  expect headline(tab) == "None called"
  check_in(tab, ["207"])
  expect tab.texts(css(".called li")) == ["dns-1 DC-77314 Cart 1", "firewall DC-31560 Cart 1"]
  expect key_targets(tab) == ["dns-1", "switch-1", "switch-1", "switch-1", "switch-1"]
  tab.press("right")
  expect sign(tab)
    == "Send it in from cart 1 | dns-1 DC-77314 | Rack A Slot 36 | That calls forward ldap."
  expect called_names(tab) == ["ldap", "firewall"]
}

test "a called machine can go in by its tag, and undo puts it back where it stood" {
  tab = open_tab("/")
  check_in(tab, ["118", "314", "560", "207"])
  press_keys(tab, "314")
  expect key_targets(tab) == ["dns-1", "—", "dns-1", "typing", "dns-1"]
  tab.press("right")
  expect called_names(tab) == ["san-1", "firewall"]
  tab.reload()
  tab.press(each("left", "ctrl+z"))
  expect sign(tab)
    == "Sending inside | dns-1 DC-77314 | Undone | It's on cart 1, and is called forward."
  expect called_names(tab) == ["san-1", "dns-1", "firewall"]
  expect tab.texts(css(".next strong")) == ["dns-1"]
}

test "a machine can't go in or run before its turn" {
  tab = open_tab("/")
  check_in(tab, ["118"])
  tab.press("up")
  expect headline(tab) == "Not inside yet"
  act_on(tab, ["118"], "right")
  expect sign(tab).ends_with("Not its turn | It's on cart 1, waiting for switch-1.")
  act_on(tab, ["207"], each("right", "up", "down"))
  expect sign(tab).ends_with("Not checked in | It's on the truck.")
}

test "the up and down arrows act on the machine on the sign, or on a typed tag" {
  tab = open_tab("/")
  check_in(tab, ["207", "118"])
  for words in ["scuffed", "dented", "broken", "Already broken"] {
    tab.press("down")
    expect sign(tab).contains("san-1 DC-65118 | {words}")
  }

  tab.press("left")
  expect sign(tab).ends_with("Undone | It's now recorded as dented.")
  act_on(tab, ["207"], "up")
  expect sign(tab) == "Marked as | switch-1 DC-48207 | Running | It's in rack A, slot 42."
  tab.press("up")
  expect headline(tab) == "Already running"
}

test "damage that follows a mistyped tag doesn't land on the machine before" {
  tab = open_tab("/")
  check_in(tab, ["207", each("07", "999")])
  tab.press("down")
  expect headline(tab) == "Which one?"
}

test "a half-typed tag is dropped without undoing the last machine" {
  tab = open_tab("/")
  check_in(tab, ["207"])
  act_on(tab, ["11"], each("left", "escape"))
  expect tab.value("Tag") == "" and headline(tab) == "Rack A Slot 42"
}

test "a key that's held down acts once" {
  tab = open_tab("/")
  check_in(tab, ["207", "118"])
  tab.key_down("left")
  tab.key_repeat("left")
  tab.key_up("left")
  expect sign(tab) == "Check-in | san-1 DC-65118 | Undone | It's on the truck."
  tab.press("left")
  tab.press("left")
  expect headline(tab) == "Nothing to undo"
}

test "damage is recorded even if Shift is still down from typing the tag" {
  tab = open_tab("/")
  check_in(tab, ["207", "118"])
  act_on(tab, ["207"], "shift+down")
  expect sign(tab).starts_with("Damage recorded | switch-1") and tab.value("Tag") == ""
}

test "the keys for redo don't undo" {
  tab = open_tab("/")
  check_in(tab, ["207"])
  tab.press("ctrl+shift+z")
  expect headline(tab) == "Rack A Slot 42"
}

test "a key on the screen does what its arrow does, and hands the focus back" {
  tab = open_tab("/")
  check_in(tab, ["118", "207"])
  tab.click("→ Send in san-1 DC-65118")
  expect headline(tab) == "Rack A Slot 10" and tab.is_focused("Tag")
  act_on(tab, ["118"], "right")
  expect headline(tab) == "Already inside"
}

test "F9 and F10 do nothing behind the manifest or the report" {
  tab = open_tab("/")
  check_in(tab, ["207"])
  key = each("f9", "f10")

  // F10 needs a machine that's set aside.
  if key == "f10" { tab.press("f9") }
  saved = tab.stored(:unsent, "move")
  tab.press(each("f2", "f4"))
  tab.press(key)
  expect tab.stored(:unsent, "move") == saved
}
