import test_tabs { css, open_tab }
import ./manifest_text
import ./page_helpers {
  act_on, called_names, check_in, headline, note, quiet_line, sign, start_move,
}

with test_tabs

test "the first move in README.md goes as it says" {
  tab = open_tab("/")
  rows = """
    DC-65118,san,A,10,,
    DC-77314,dns-1,A,36,,DNS
    DC-20945,dns-2,A,34,,DNS
    DC-12751,mail,D,32,san; dns-1 | dns-2,Email; Calendar
    """
  start_move(tab, rows)
  expect quiet_line(tab)
    == "Still missing: dns-1 (DC-77314), which holds up 3 services and 1 other machine."

  for (typed, key, lead, answer, remark) in [
    ("751", "enter", "Park it", "Cart 1", "It waits for san, and for dns-1 or dns-2."),
    ("118", "enter", "Send it inside", "Rack A Slot 10", ""),
    ("314", "enter", "Send it inside", "Rack A Slot 36", "That calls forward mail."),
    ("", "right", "Send it in from cart 1", "Rack D Slot 32", ""),
    ("", "up", "Marked as", "Running", "It's in rack D, slot 32."),
    (
      "",
      "down",
      "Damage recorded",
      "scuffed",
      "It's in rack D, slot 32. Press ↓ again if it's worse.",
    ),
    ("945", "f9", "Written off", "Lost", "Nothing is stuck or cut off."),
  ] {
    act_on(tab, [typed], key)
    expect sign(tab).starts_with("{lead} |") and headline(tab) == answer and note(tab) == remark
  }

  tab.press("f4")
  expect tab.texts(css(".stats dd"))[0] == "3 of 4"
  expect tab.texts(css("dialog h3, dialog li"))
    == ["Not received", "DC-20945 dns-2", "Damaged", "DC-12751 mail, scuffed"]
}

test "a tag is answered with a cart, or with a rack and a slot" {
  tab = open_tab("/")
  expect sign(tab).starts_with("24 machines on the truck | Type a tag")
  check_in(tab, ["081"])
  expect sign(tab) == "Park it | db-main DC-52081 | Cart 1 | It waits for san-1 and dns-1."
  check_in(tab, ["118", "dc-48207"])
  expect sign(tab)
    == "Send it inside | switch-1 DC-48207 | Rack A Slot 42 | That calls forward san-1."
  check_in(tab, ["314", "081"])
  expect sign(tab)
    == "Nothing changed | db-main DC-52081 | Repeated tag | It's on cart 1, waiting for san-1."
}

test "a refused tag saves nothing, and isn't joined to the next one" {
  tab = open_tab("/")
  check_in(tab, ["207"])
  saved = tab.stored(:unsent, "move")
  expect saved is not none
  check_in(tab, ["07"])
  expect sign(tab)
    == "Nothing changed | 2 tags match | DC-48207 and DC-90507 end in 07. Type more of the tag."
  check_in(tab, ["x9"])
  expect sign(tab) == "Nothing changed | No such tag | No tag on the manifest ends in X9."
  check_in(tab, ["207"])
  expect sign(tab).ends_with("Repeated tag | It's in rack A, slot 42.")
  expect tab.stored(:unsent, "move") == saved
}

test "a second Enter leaves the answer up" {
  tab = open_tab("/")
  check_in(tab, ["207", ""])
  expect headline(tab) == "Rack A Slot 42"
}

test "the sample carries on without dns-1, once dns-2 will do" {
  // This plays the whole sample in Chromium, which takes about 6 s.
  set_time_limit(5m)

  tab = open_tab("/")
  for row in manifest_text.sample_text.lines()[1..] {
    if not row.contains(",dns-1,A") { check_in(tab, [row[5..8]]) }
  }

  saved = tab.stored(:unsent, "move")
  act_on(tab, ["4"], "f9")
  expect headline(tab).ends_with("tags match") and tab.stored(:unsent, "move") == saved
  act_on(tab, ["314"], "f9")
  expect sign(tab).ends_with("Lost | In all, 16 machines are stuck and 16 services are cut off.")
  tab.press("f4")
  cut_off = tab.texts(css(".cut-off li"))
  expect tab.count(css("dialog .stuck li")) == 16 and cut_off.size == 16
  expect cut_off.has("Email") and not cut_off.has("DNS")
  tab.press("escape")

  tab.press("f2")
  tab.paste(
    "Machines",
    manifest_text.sample_text
      .replace("dns-1,", "dns-1 | dns-2,")
      .replace("314,dns-1 | dns-2", "314,dns-1"),
  )
  tab.click("Correct this move")
  expect called_names(tab) == ["ldap", "db-main", "queue"]
  expect tab.count(css(".is-stuck")) == 0 and tab.texts(css(".lost .label")) == ["dns-1"]
  for _ in 0..16 { tab.press("right") }
  expect tab.is_visible("Nothing is parked.")

  tab.reload()
  expect sign(tab).ends_with("No more can go in | Press F4 for the closing report.")
  tab.press("f4")
  expect tab.texts(css(".stats dd"))[0] == "23 of 24"
  tab.click("Download CSV")
  expect tab.downloads()[0].text().lines().has("DC-77314,dns-1,Lost,,,")
}
