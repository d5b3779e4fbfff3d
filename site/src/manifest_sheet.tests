import test_tabs { BrowserTab, css, open_tab }
import ./page_helpers { check_in, headline, paste_manifest, press_keys, sign, start_move }

with test_tabs

const three_machines = "17,disk,N,1\n117,shop,N,2,disk,Shop\n5,blog,S,1,disk"

test "a pasted manifest is used, with its own size of cart" {
  tab = open_tab("/")
  paste_manifest(tab, three_machines)
  expect tab.is_visible("3 machines for 2 racks, of which 1 can go straight inside.")
  tab.type("Machines to a cart", "1")
  tab.press("enter")
  expect tab.is_focused("Tag")
  check_in(tab, ["117", "5"])
  expect headline(tab) == "Cart 2"
  tab.reload()
  tab.click("Manifest")
  expect tab.value("Machines").ends_with(three_machines)
}

test "the help explains choices" {
  tab = open_tab("/")
  tab.press("f2")
  expect tab.has_text(css("form"), "list those choices with a bar, as in san; dns-1 | dns-2.")
}

test "a paste replaces the text that was there" {
  tab = open_tab("/")
  tab.press("f2")
  tab.paste("Machines", "tag")
  expect tab.value("Machines") == "tag"
}

test "a faulty manifest can't be started, and is still there after the dialog is closed" {
  tab = open_tab("/")
  start_move(tab, "1,web,A,1,db")
  expect tab.texts(css(".problem")) == ["Line 2: web needs “db”, which isn't on the manifest."]
  expect tab.is_disabled("Start a new move")
  tab.press("escape")
  expect tab.is_focused("Machines to a cart")
  tab.press("escape")
  expect tab.is_focused("Tag")
  expect sign(tab).starts_with("24 machines")
  tab.press("f2")
  expect tab.value("Machines").ends_with("1,web,A,1,db")
  tab.click("Use the sample")
  tab.click("Discard it")
  expect tab.is_visible("24 machines for 4 racks, of which 1 can go straight inside.")
}

test "the first four problems are shown, and the rest are counted" {
  tab = open_tab("/")
  rows = """
    1,san,A,1
    2,dns,A,2
    12,wiki,A,3
    4,db,A,4,1/2
    5,web,A,5,2*
    6,mail,A,6,dns |
    7,git,A,7,ldap
    8,ftp,A,8,nas
    """
  paste_manifest(tab, rows)
  expect tab.texts(css(".verdict p")) == [
    "Line 5: db needs “1/2”. Put ; between them, or write 12 if that's meant.",
    "Line 6: web needs “2*”, but the tag 2 has no * in it. "
      + "Remove that, and put ; between a list's items.",
    "Line 7: mail needs “dns |”, with a blank choice. "
      + "Put a machine on each side of the |, or remove it.",
    "Line 8: git needs “ldap”, which isn't on the manifest.",
    "And 1 more.",
  ]
}

test "a cart has to hold something" {
  tab = open_tab("/")
  paste_manifest(tab, three_machines)
  tab.type("Machines to a cart", each("0", ""))
  tab.press("ctrl+enter")
  tab.click("Close")
  expect sign(tab).starts_with("24 machines")
}

test "a move that's under way is only erased after a question" {
  tab = open_tab("/")
  check_in(tab, ["740"])
  paste_manifest(tab, three_machines)
  tab.click("Start a new move")
  tab.click("Keep it")
  tab.click("Close")
  expect headline(tab) == "Cart 1"
  tab.press("f2")
  tab.click("Start a new move")
  tab.click("Erase it")
  expect sign(tab).starts_with("3 machines") and tab.is_focused("Tag")
}

test "a shorter manifest from another tab replaces the answer on the sign" {
  (first, second) = (open_tab("/"), open_tab("/"))
  check_in(first, ["740"])
  paste_manifest(second, three_machines)
  second.click("Start a new move")
  second.click("Erase it")
  expect sign(first).starts_with("3 machines")
  first.press("f2")
  expect first.value("Machines").ends_with(three_machines)
}

test "a half-written manifest outlasts a reload" {
  tab = open_tab("/")
  paste_manifest(tab, "1,web,A,1,db")
  tab.reload()
  tab.press("f2")
  expect tab.value("Machines").ends_with("1,web,A,1,db")
}

test "the manifest's text is kept, whatever edited it last and whatever interrupts it" {
  var tab = open_tab("/")
  paste_manifest(tab, "1,web,A,1,db")
  tab.press(each("2", "backspace", "enter", "tab"))
  written = tab.value("Machines")
  match each("reload", "another tab", "the sample") {
    "reload" => tab.reload()
    "another tab" => tab = open_tab("/")
    else => {
      tab.click("Use the sample")
      tab.press("escape")
    }
  }

  tab.press("f2")
  expect tab.value("Machines") == written
}

test "the move's own manifest can be brought back after a tag is typed over it" {
  tab = open_tab("/")
  start_move(tab, three_machines)
  for key in ["f2", "5"] { tab.press(key) }
  expect tab.value("Machines") == "5"
  tab.click("Revert")
  tab.click("Discard it")
  expect tab.value("Machines").ends_with(three_machines) and tab.is_focused("Machines")
  tab.reload()
  tab.press("f2")
  expect tab.value("Machines").ends_with(three_machines) and not tab.is_visible("Revert")
}

// Starts a move from a spreadsheet's cells or from CSV, checks in dns, and opens the manifest.
fn open_for_correction(separator: Str) -> BrowserTab {
  rows = "tag_name_rack_slot_needs_services\n11_dns_A_1__DNS\n13_san_A_3__\n14_db_B_1__Orders"
  tab = open_tab("/")
  tab.press("f2")
  tab.paste("Machines", rows.replace("_", separator))
  tab.press("ctrl+enter")
  check_in(tab, ["11"])
  tab.press("f2")
  tab
}

test "a need that's typed after a Tab isn't joined to the slot" {
  tab = open_for_correction(each("\t", ","))
  tab.press("ctrl+end")
  for _ in "__Orders".chars { tab.press("left") }
  tab.press("tab")
  press_keys(tab, "san")
  expect tab.texts(css(".problem")) is [problem]
    and problem.starts_with("Line 4: This has more cells than the heading.")
  tab.press("delete")
  tab.click("Correct this move")
  check_in(tab, ["14"])
  expect sign(tab) == "Park it | db 14 | Cart 1 | It waits for san."
}

test "a row can be typed for an unlisted box, with Tab between its cells" {
  tab = open_for_correction(each("\t", ","))
  written = tab.value("Machines")
  tab.press("tab")
  expect tab.value("Machines") == written
  for key in "ctrl+end enter 1 5 tab w e b tab B tab 2 tab d b".words() { tab.press(key) }
  expect tab.is_visible("4 machines for 2 racks, of which 3 can go straight inside.")
  tab.click("Correct this move")
  check_in(tab, ["15"])
  expect sign(tab) == "Park it | web 15 | Cart 1 | It waits for db."
}

test "Tab types the text's separator wherever the caret is, and never changes anything else" {
  // A run presses seven keys in Chromium at each place in the text, and takes about 5 s.
  set_time_limit(5m)

  separator = each("\t", ",", ";", "|")
  written = "_a_b\n\n _ \"c\n1".replace("_", separator)
  tab = open_tab("/")
  tab.press("f2")
  tab.paste("Machines", written)
  for key in ["escape", "shift+tab"] { tab.press(key) }
  for caret in reverse 0..=written.size {
    tab.press("tab")
    expect tab.value("Machines") == "{written[..caret]}{separator}{written[caret..]}"
    for key in ["ctrl+z", "shift+tab"] { tab.press(key) }
    expect tab.value("Machines") == written
    if caret == 0 { break }
    for key in ["shift+left", "tab", "shift+tab", "left"] { tab.press(key) }
    expect tab.value("Machines") == written
  }

  tab.press("escape")
  expect tab.is_focused("Machines to a cart")
}

test "Tab types a tab in a text that has no separator yet" {
  tab = open_tab("/")
  for key in ["f2", "backspace"] { tab.press(key) }
  written = each("", "tag")
  press_keys(tab, written)
  tab.press("tab")
  expect tab.value("Machines") == "{written}\t"
}
