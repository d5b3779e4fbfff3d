import test_tabs { BrowserTab, css, open_tab }
import ./page_helpers {
  act_on, called_names, check_in, headline, open_small_move, press_keys, quiet_line, sign,
  start_move,
}

with test_tabs

fn key_targets(tab: BrowserTab) -> List<Text> { tab.texts(css(".keys small")) }

test "called machines go in by the right arrow, starting with the one that has waited longest" {
  tab = open_tab("/")
  check_in(tab, ["433", "314", "560"])
  expect tab.is_visible("3 machines are parked, and none is ready.")
  tab.press("right")
  expect headline(tab) == "None called"
  check_in(tab, ["207"])
  expect tab.texts(css(".called li")) == ["dns-1 DC-77314 Cart 1", "firewall DC-31560 Cart 1"]
  expect key_targets(tab) == ["dns-1", "switch-1", "switch-1", "switch-1", "switch-1"]
  tab.press("right")
  expect sign(tab)
    == "Send it in from cart 1 | dns-1 DC-77314 | Rack A Slot 36 | That calls forward ldap."
  expect called_names(tab) == ["ldap", "firewall"]
}

test "a called machine can go in by its tag, and undo puts it back where it stood" {
  tab = open_tab("/")
  check_in(tab, ["118", "314", "560", "207"])
  press_keys(tab, "314")
  expect key_targets(tab) == ["dns-1", "—", "dns-1", "typing", "dns-1"]
  tab.press("right")
  expect called_names(tab) == ["san-1", "firewall"]
  tab.reload()
  tab.press(each("left", "ctrl+z"))
  expect sign(tab)
    == "Sending inside | dns-1 DC-77314 | Undone | It's on cart 1, and is called forward."
  expect called_names(tab) == ["san-1", "dns-1", "firewall"]
  expect tab.texts(css(".next strong")) == ["dns-1"]
}

test "a machine can't go in or run before its turn" {
  tab = open_tab("/")
  check_in(tab, ["118"])
  tab.press("up")
  expect headline(tab) == "Not inside yet"
  act_on(tab, ["118"], "right")
  expect sign(tab).ends_with("Not its turn | It's on cart 1, waiting for switch-1.")
  act_on(tab, ["207"], each("right", "up", "down"))
  expect sign(tab).ends_with("Not checked in | It's on the truck.")
}

test "the up and down arrows act on the machine on the sign, or on a typed tag" {
  tab = open_tab("/")
  check_in(tab, ["207", "118"])
  for words in ["scuffed", "dented", "broken", "Already broken"] {
    tab.press("down")
    expect sign(tab).contains("san-1 DC-65118 | {words}")
  }

  tab.press("left")
  expect sign(tab).ends_with("Undone | It's now recorded as dented.")
  act_on(tab, ["207"], "up")
  expect sign(tab) == "Marked as | switch-1 DC-48207 | Running | It's in rack A, slot 42."
  tab.press("up")
  expect headline(tab) == "Already running"
}

test "damage that follows a mistyped tag doesn't land on the machine before" {
  tab = open_tab("/")
  check_in(tab, ["207", each("07", "999")])
  tab.press("down")
  expect headline(tab) == "Which one?"
}

test "a half-typed tag is dropped without undoing the last machine" {
  tab = open_tab("/")
  check_in(tab, ["207"])
  act_on(tab, ["11"], each("left", "escape"))
  expect tab.value("Tag") == "" and headline(tab) == "Rack A Slot 42"
}

test "a key that's held down acts once" {
  tab = open_tab("/")
  check_in(tab, ["207", "118"])
  tab.key_down("left")
  tab.key_repeat("left")
  tab.key_up("left")
  expect sign(tab) == "Check-in | san-1 DC-65118 | Undone | It's on the truck."
  tab.press("left")
  tab.press("left")
  expect headline(tab) == "Nothing to undo"
}

test "damage is recorded even if Shift is still down from typing the tag" {
  tab = open_tab("/")
  check_in(tab, ["207", "118"])
  act_on(tab, ["207"], "shift+down")
  expect sign(tab).starts_with("Damage recorded | switch-1") and tab.value("Tag") == ""
}

test "the keys for redo don't undo" {
  tab = open_tab("/")
  check_in(tab, ["207"])
  tab.press("ctrl+shift+z")
  expect headline(tab) == "Rack A Slot 42"
}

test "a key on the screen does what its arrow does, and hands the focus back" {
  tab = open_tab("/")
  check_in(tab, ["118", "207"])
  tab.click("→ Send in san-1 DC-65118")
  expect headline(tab) == "Rack A Slot 10" and tab.is_focused("Tag")
  act_on(tab, ["118"], "right")
  expect headline(tab) == "Already inside"
}

test "a move that's reopened with an empty truck says to clear the carts" {
  tab = open_tab("/")
  start_move(tab, "1,disk,A,1\n2,web,A,2,disk")
  check_in(tab, ["2", "1"])
  tab.reload()
  expect headline(tab) == "Clear the carts"
  tab.press("right")
  expect headline(tab) == "Rack A Slot 2"
}

test "F9 sets the machine on the sign aside, and undo brings it back" {
  tab = open_small_move()
  check_in(tab, ["16", "14", "15", "13", "11"])
  for _ in 0..3 { tab.press("down") }
  expect called_names(tab) == ["mail", "db"]
  tab.press("f9")
  expect sign(tab).starts_with("Written off | dns-1 11 | Set aside") and called_names(tab) == []
  expect tab.texts(css(".set-aside li")) == ["dns-1 11 broken"]

  for (key, words) in [
    ("enter", "Repeated tag"),
    ("f9", "Already written off"),
    ("right", "Written off"),
    ("up", "Written off"),
  ] {
    act_on(tab, ["11"], key)
    expect sign(tab) == "Nothing changed | dns-1 11 | {words} | It's set aside."
  }

  tab.reload()
  tab.press("left")
  expect sign(tab) == "Writing off | dns-1 11 | Undone | It's in rack A, slot 1."
  expect tab.texts(css(".rack .box")) == ["3 san 13", "1 dns-1 11 broken"]
  expect called_names(tab) == ["mail", "db"]
}

test "a machine that's set aside makes room on its cart, and undo gives it back its turn" {
  tab = open_small_move()
  check_in(tab, ["16", "14"])
  act_on(tab, ["16"], "f9")
  check_in(tab, ["15"])
  expect headline(tab) == "Cart 1"
  for _ in 0..2 { tab.press("left") }
  expect tab.texts(css(".truck li")) == ["11", "12", "13", "15"]
  expect tab.texts(css(".cart h3, .cart .label")) == ["Cart 1", "mail", "db"]
  check_in(tab, ["13", "11"])
  expect called_names(tab) == ["mail", "db"]
}

test "a lost box takes no key but Enter" {
  tab = open_tab("/")
  act_on(tab, ["207"], "f9")
  expect headline(tab) == "Lost" and tab.texts(css(".lost li")) == ["switch-1 DC-48207"]
  for key in ["right", "up", "down"] {
    act_on(tab, ["207"], key)
    expect sign(tab).ends_with("Not checked in | It's lost.")
  }

  check_in(tab, ["207"])
  expect headline(tab) == "Rack A Slot 42" and tab.count(css(".lost li")) == 0
}

test "F9 does nothing behind the manifest or the report" {
  set_time_limit(120s)
  tab = open_tab("/")
  check_in(tab, ["207"])
  saved = tab.stored(:unsent, "move")
  for key in [each("f2", "f4"), "f9"] { tab.press(key) }
  expect tab.stored(:unsent, "move") == saved
}

test "F10 does nothing behind the manifest or the report" {
  set_time_limit(120s)
  tab = open_tab("/")
  check_in(tab, ["207"])
  tab.press("f9")
  saved = tab.stored(:unsent, "move")
  for key in [each("f2", "f4"), "f10"] { tab.press(key) }
  expect tab.stored(:unsent, "move") == saved
}

fn last_key(tab: BrowserTab) -> Text { tab.texts(css(".keys button:last-child")).join("") }

test "F10 gives a machine its cart and its turn again, and undo sets it aside again" {
  set_time_limit(120s)
  tab = open_small_move()
  check_in(tab, ["16", "14"])
  act_on(tab, ["16"], "f9")
  check_in(tab, ["13", "11"])
  expect called_names(tab) == ["db"] and last_key(tab) == "F9 Write off dns-1 11"
  press_keys(tab, "16")
  expect last_key(tab) == "F10 Put back mail 16" and tab.count(css(".keys button")) == 5
  tab.press("f10")
  expect sign(tab) == "Put back | mail 16 | Cart 1 | It's called forward."
  expect called_names(tab) == ["mail", "db"] and last_key(tab) == "F9 Write off mail 16"

  tab.press("left")
  expect sign(tab) == "Putting back | mail 16 | Undone | It's set aside."
  expect called_names(tab) == ["db"] and tab.texts(css(".set-aside li")) == ["mail 16"]
  if each(true, false) { tab.press("f10") } else { tab.click("F10 Put back mail 16") }
  expect called_names(tab) == ["mail", "db"] and tab.is_focused("Tag")
}

test "F10 puts a machine back in its rack, damaged and not running, and the calls follow" {
  set_time_limit(120s)
  tab = open_small_move()
  check_in(tab, ["11"])
  for key in ["up", "down", "f9"] { tab.press(key) }
  check_in(tab, ["16", "13", "14"])
  expect quiet_line(tab)
    == "Still missing: dns-2 (12), which holds up 4 services and 3 other machines."
  act_on(tab, ["11"], "f10")
  expect sign(tab) == "Put back | dns-1 11 | Rack A Slot 1 | That calls forward mail and db."
  expect tab.texts(css(".rack .box")) == ["3 san 13", "1 dns-1 11 scuffed"]
  expect quiet_line(tab).ends_with("which holds up 1 service.")
  map = tab.texts(css(".floor"))
  tab.reload()
  expect tab.texts(css(".floor")) == map and tab.is_visible("0 running")
}

test "F10 changes nothing on a machine that isn't set aside, and says where it is" {
  set_time_limit(120s)
  tab = open_small_move()
  act_on(tab, ["12"], "f9")
  check_in(tab, ["11", "15"])
  saved = tab.stored(:unsent, "move")
  for (tag, name, note) in [
    ("12", "dns-2", "It's lost."),
    ("11", "dns-1", "It's in rack A, slot 1."),
    ("15", "web", "It's on cart 1, waiting for db."),
    ("13", "san", "It's on the truck."),
  ] {
    act_on(tab, [tag], "f10")
    expect sign(tab) == "Nothing changed | {name} {tag} | Not set aside | {note}"
  }

  act_on(tab, ["9"], "f10")
  expect headline(tab) == "No such tag" and tab.stored(:unsent, "move") == saved
  tab.press("left")
  expect sign(tab) == "Check-in | web 15 | Undone | It's on the truck."
}

test "a machine goes back on the cart that it left, even if a lower one is empty" {
  set_time_limit(120s)
  tab = open_small_move()
  check_in(tab, ["16", "14", "15"])
  act_on(tab, ["15", "14", "16"], "f9")
  for (tag, cart) in [("15", "Cart 2"), ("14", "Cart 1"), ("16", "Cart 1")] {
    act_on(tab, [tag], "f10")
    expect headline(tab) == cart
  }

  expect sign(tab) == "Put back | mail 16 | Cart 1 | It waits for dns-1 or dns-2."
  check_in(tab, ["13", "11"])
  expect called_names(tab) == ["mail", "db"]
}

test "the sign says when a machine's old cart is full" {
  set_time_limit(120s)
  tab = open_small_move()
  check_in(tab, ["16", "14"])
  act_on(tab, ["16"], "f9")
  check_in(tab, ["15", "13", "11"])
  act_on(tab, ["16"], "f10")
  expect sign(tab) == "Put back | mail 16 | Cart 2 | It's called forward. Cart 1 is full."
  expect tab.texts(css(".called li")) == ["mail 16 Cart 2", "db 14 Cart 1"]
}

test "the sign says what a machine needs before it can go back in its rack" {
  set_time_limit(120s)
  tab = open_small_move()
  check_in(tab, ["11", "16"])
  act_on(tab, ["16", "11"], "f9")
  act_on(tab, ["16"], "f10")
  expect sign(tab)
    == "Nothing changed | mail 16 | Unmet need | It stays set aside, waiting for dns-1 or dns-2."
  expect last_key(tab) == "F10 Put back —"
  check_in(tab, ["12"])
  act_on(tab, ["16"], "f10")
  expect headline(tab) == "Rack B Slot 3"
}

test "a slip of Shift is an unknown tag, and no key acts on another box for it" {
  set_time_limit(120s)
  tab = open_tab("/")
  check_in(tab, ["207", "!!*"])
  expect headline(tab) == "No such tag"
  tab.press("down")
  expect headline(tab) == "Which one?"

  for (typed, key) in [("!!*", "f9"), ("-", "enter"), ("94%", "enter")] {
    check_in(tab, ["207"])
    press_keys(tab, typed)
    expect tab.texts(css(".subject strong, .preview")) == ["switch-1", "No match"]
    tab.press(key)
    expect sign(tab) == "Nothing changed | No such tag | No tag on the manifest ends in {typed}."
  }

  tab.press("left")
  expect sign(tab) == "Check-in | switch-1 DC-48207 | Undone | It's on the truck."
  tab.press("left")
  expect headline(tab) == "Nothing to undo"
}

test "spaces, dashes, a leading = and the manifest's own marks are still ignored" {
  set_time_limit(120s)
  tab = open_tab("/")
  tab.type("Tag", "dc 65-118")
  tab.press("enter")
  expect sign(tab).starts_with("Park it | san-1 DC-65118")

  start_move(tab, "B#117,disk,A,1\n17,dns,A,2")
  tab.click("Erase it")
  check_in(tab, ["#117"])
  expect headline(tab) == "Rack A Slot 1"
  check_in(tab, ["=17"])
  expect headline(tab) == "Rack A Slot 2"
}

test "spaces alone count as nothing typed" {
  set_time_limit(120s)
  tab = open_tab("/")
  check_in(tab, ["207"])
  for (key, words) in [("enter", "Rack A Slot 42"), ("down", "scuffed"), ("left", "Undone")] {
    tab.type("Tag", " \u{a0}")
    expect tab.count(css(".preview")) == 0
    tab.press(key)
    expect headline(tab) == words and tab.value("Tag") == ""
  }

  tab.type("Tag", " ")
  tab.press_in("Report", "enter")
  expect tab.is_visible("Closing report")
}
