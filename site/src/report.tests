import test_tabs { BrowserTab, css, open_tab, wait }
import ./page_helpers { check_in, headline, press_keys, start_move }

// The simulated clock starts at 9:00.
// Leaves disk running and scuffed, dns inside, web parked and dented, and two on the truck.
fn after_a_morning() -> BrowserTab {
  tab = open_tab("/")
  start_move(tab, "T5,disk,A,1\nT4,dns,A,2\nT3,db,B,3\nT2,web,B,4,db\nT1,mail,B,5")
  check_in(tab, ["5"])
  tab.press("up")
  wait(2m)
  check_in(tab, ["4", "2"])
  for _ in 0..2 { tab.press("down") }
  wait(3m)
  press_keys(tab, "5")
  tab.press("down")

  // What has been undone leaves no trace.
  check_in(tab, ["1"])
  for key in ["down", "left", "left", "f4"] { tab.press(key) }
  tab
}

test "the report says what came, when, and in what state" with test_tabs {
  tab = after_a_morning()
  expect tab.texts(css(".stats dd")) == ["3 of 5", "2", "2", "1", "1"]
  expect tab.texts(css(".missing li")) == ["T1 mail", "T3 db"]
  expect tab.texts(css(".damaged li")) == ["T2 web, dented", "T5 disk, scuffed"]
  expect tab.texts(css("tbody td")).chunks(6).map(cells => cells.join("|")) == [
    "T1|mail|Not received|||",
    "T2|web|Cart 1|9:02 AM|dented|9:02 AM",
    "T3|db|Not received|||",
    "T4|dns|Rack A slot 2|9:02 AM|unharmed|",
    "T5|disk|Rack A slot 1 (running)|9:00 AM|scuffed|9:05 AM",
  ]
  tab.click("Download CSV")
  rows = tab.downloads()[0].text()
  expect rows.lines().size == 6 and rows.lines()[1] == "T1,mail,Not received,,,"
  expect rows.lines()[5]
    == `T5,disk,Rack A slot 1 (running),"Mar 1, 2027, 9:00 AM",scuffed,"Mar 1, 2027, 9:05 AM"`
}

test "a tag that's typed over the report is checked in" with test_tabs {
  tab = open_tab("/")
  tab.click("Report")
  expect tab.is_visible("Print")
  press_keys(tab, "207")
  expect tab.value("Tag") == "207" and not tab.is_visible("Print")
  tab.press("enter")
  expect headline(tab) == "Rack A Slot 42"
}

test "a long report is printed in full" with test_tabs {
  set_time_limit(120s)
  tab = open_tab("/")
  start_move(tab, List.filled_by(300, n => "T{n},m{n},A,{n}").join("\n"))
  tab.press("f4")
  tab.set_printing(true)
  expect tab.count(css("td", text: "Not received")) == 300
}

test "each total counts its own machines" with test_tabs {
  tab = open_tab("/")
  for ending in ["887", "081"] {
    check_in(tab, [ending])
    tab.press("down")
  }

  check_in(tab, ["433", "207"])
  for key in ["up", "f4"] { tab.press(key) }
  expect tab.texts(css(".stats dt, .stats dd")).join(" ")
    == "Received 4 of 24 Not received 20 Damaged 2 Still on carts 3 Running 1"
}
