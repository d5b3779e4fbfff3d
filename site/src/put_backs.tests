// Putting a machine back with F10.
import test_tabs { BrowserTab, css }
import ./page_helpers {
  act_on, called_names, check_in, headline, open_after_a_detour, open_small_move, press_keys,
  quiet_line, sign,
}

with test_tabs

fn last_key(tab: BrowserTab) -> Text { tab.texts(css(".keys button:last-child")).join("") }

test "F10 gives a machine its cart and its turn again, and undo sets it aside again" {
  tab = open_small_move()
  check_in(tab, ["16", "14"])
  act_on(tab, ["16"], "f9")
  check_in(tab, ["13", "11"])
  expect called_names(tab) == ["db"] and last_key(tab) == "F9 Write off dns-1 11"
  press_keys(tab, "16")
  expect last_key(tab) == "F10 Put back mail 16" and tab.count(css(".keys button")) == 5
  tab.press("f10")
  expect sign(tab) == "Put back | mail 16 | Cart 1 | It's called forward."
  expect called_names(tab) == ["mail", "db"] and last_key(tab) == "F9 Write off mail 16"

  tab.press("left")
  expect sign(tab) == "Putting back | mail 16 | Undone | It's set aside."
  expect called_names(tab) == ["db"] and tab.texts(css(".set-aside li")) == ["mail 16"]
  if each(true, false) { tab.press("f10") } else { tab.click("F10 Put back mail 16") }
  expect called_names(tab) == ["mail", "db"] and tab.is_focused("Tag")
}

test "F10 puts a machine back in its rack, damaged and not running, and the calls follow" {
  tab = open_small_move()
  check_in(tab, ["11"])
  for key in ["up", "down", "f9"] { tab.press(key) }
  check_in(tab, ["16", "13", "14"])
  expect quiet_line(tab)
    == "Still missing: dns-2 (12), which holds up 4 services and 3 other machines."
  act_on(tab, ["11"], "f10")
  expect sign(tab) == "Put back | dns-1 11 | Rack A Slot 1 | That calls forward mail and db."
  expect tab.texts(css(".rack .box")) == ["3 san 13", "1 dns-1 11 scuffed"]
  expect quiet_line(tab).ends_with("which holds up 1 service.")
  map = tab.texts(css(".floor"))
  tab.reload()
  expect tab.texts(css(".floor")) == map and tab.is_visible("0 running")
}

test "F10 changes nothing on a machine that isn't set aside, and says where it is" {
  tab = open_small_move()
  act_on(tab, ["12"], "f9")
  check_in(tab, ["11", "15"])
  saved = tab.stored(:unsent, "move")
  for (tag, name, note) in [
    ("12", "dns-2", "It's lost."),
    ("11", "dns-1", "It's in rack A, slot 1."),
    ("15", "web", "It's on cart 1, waiting for db."),
    ("13", "san", "It's on the truck."),
  ] {
    act_on(tab, [tag], "f10")
    expect sign(tab) == "Nothing changed | {name} {tag} | Not set aside | {note}"
  }

  act_on(tab, ["9"], "f10")
  expect headline(tab) == "No such tag" and tab.stored(:unsent, "move") == saved
  tab.press("left")
  expect sign(tab) == "Check-in | web 15 | Undone | It's on the truck."
}

test "a machine goes back on the cart that it left, even if a lower one is empty" {
  tab = open_small_move()
  check_in(tab, ["16", "14", "15"])
  act_on(tab, ["15", "14", "16"], "f9")
  for (tag, cart) in [("15", "Cart 2"), ("14", "Cart 1"), ("16", "Cart 1")] {
    act_on(tab, [tag], "f10")
    expect headline(tab) == cart
  }

  expect sign(tab) == "Put back | mail 16 | Cart 1 | It waits for dns-1 or dns-2."
  check_in(tab, ["13", "11"])
  expect called_names(tab) == ["mail", "db"]
}

test "the sign says when a machine's old cart is full" {
  tab = open_small_move()
  check_in(tab, ["16", "14"])
  act_on(tab, ["16"], "f9")
  check_in(tab, ["15", "13", "11"])
  act_on(tab, ["16"], "f10")
  expect sign(tab) == "Put back | mail 16 | Cart 2 | It's called forward. Cart 1 is full."
  expect tab.texts(css(".called li")) == ["mail 16 Cart 2", "db 14 Cart 1"]
}

test "the sign says that a machine is stuck, what it waits for, and then that its cart is full" {
  expect sign(open_after_a_detour())
    == "Put back | db 2 | Cart 2 | It's stuck because san is lost. It waits for san. Cart 1 is full."
}

test "the last machine to go inside may be one that's put back" {
  tab = open_small_move(rows: "1,san,A,1\n2,db,A,2,san")
  check_in(tab, ["1", "2"])
  for key in ["f9", "f10"] { tab.press(key) }
  expect sign(tab)
    == "Put back | db 2 | Rack A Slot 2 | That's the last one. Press F4 for the closing report."
}

test "the sign says what a machine needs before it can go back in its rack" {
  tab = open_small_move()
  check_in(tab, ["11", "16"])
  act_on(tab, ["16", "11"], "f9")
  act_on(tab, ["16"], "f10")
  expect sign(tab)
    == "Nothing changed | mail 16 | Unmet need | It stays set aside, waiting for dns-1 or dns-2."
  expect last_key(tab) == "F10 Put back —"
  check_in(tab, ["12"])
  act_on(tab, ["16"], "f10")
  expect headline(tab) == "Rack B Slot 3"
}
