import clock { FakeClock }
import json
import test_tabs { BrowserTab, css, open_blank_tab, open_tab, wait }
import ./helpers { small_manifest }
import ./page_helpers {
  act_on, called_names, check_in, headline, open_after_a_detour, open_small_move, press_keys, sign,
  start_move,
}

fn table_rows(tab: BrowserTab) -> List<Text> {
  tab.texts(css("tbody td")).chunks(6).map(cells => cells.join("|"))
}

// The simulated clock starts at 9:00.
// Leaves disk running and scuffed, dns inside, web parked and dented, and two on the truck.
fn after_a_morning() -> BrowserTab {
  tab = open_tab("/")
  start_move(tab, "T5,disk,A,1\nT4,dns,A,2\nT3,db,B,3\nT2,web,B,4,db\nT1,mail,B,5")
  check_in(tab, ["5"])
  tab.press("up")
  wait(2m)
  check_in(tab, ["4", "2"])
  for _ in 0..2 { tab.press("down") }
  wait(3m)
  act_on(tab, ["5"], "down")

  // What has been undone leaves no trace.
  check_in(tab, ["1"])
  for key in ["down", "left", "left", "f4"] { tab.press(key) }
  tab
}

test "the report says what came, when, and in what state" with test_tabs {
  tab = after_a_morning()
  expect tab.texts(css(".stats dd")) == ["3 of 5", "2", "2", "1", "1"]
  expect tab.texts(css(".missing li")) == ["T1 mail", "T3 db"]
  expect tab.texts(css(".damaged li")) == ["T2 web, dented", "T5 disk, scuffed"]
  expect table_rows(tab) == [
    "T1|mail|Not received|||",
    "T2|web|Cart 1|9:02 AM|dented|9:02 AM",
    "T3|db|Not received|||",
    "T4|dns|Rack A slot 2|9:02 AM|unharmed|",
    "T5|disk|Rack A slot 1 (running)|9:00 AM|scuffed|9:05 AM",
  ]
  tab.click("Download CSV")
  rows = tab.downloads()[0].text()
  expect rows.lines().size == 6 and rows.lines()[1] == "T1,mail,Not received,,,"
  expect rows.lines()[5]
    == `T5,disk,Rack A slot 1 (running),"Mar 1, 2027, 9:00 AM",scuffed,"Mar 1, 2027, 9:05 AM"`
}

test "a tag that's typed over the report is checked in" with test_tabs {
  tab = open_tab("/")
  tab.click("Report")
  expect tab.is_visible("Print")
  press_keys(tab, "207")
  expect tab.value("Tag") == "207" and not tab.is_visible("Print")
  tab.press("enter")
  expect headline(tab) == "Rack A Slot 42"
}

test "a long report is printed in full" with test_tabs {
  tab = open_tab("/")
  start_move(tab, List.filled_by(300, n => "T{n},m{n},A,{n}").join("\n"))
  tab.press("f4")
  tab.set_printing(true)
  expect tab.count(css("td", text: "Not received")) == 300
}

test "each total counts its own machines" with test_tabs {
  tab = open_tab("/")
  for ending in ["887", "081"] {
    check_in(tab, [ending])
    tab.press("down")
  }

  check_in(tab, ["433", "207"])
  for key in ["up", "f4"] { tab.press(key) }
  expect tab.texts(css(".stats dt, .stats dd")).join(" ")
    == "Received 4 of 24 Not received 20 Damaged 2 Still on carts 3 Running 1"
}

test "a machine that's set aside is reported as received, with its damage" with test_tabs {
  tab = open_small_move()
  check_in(tab, ["16", "14", "15", "13", "11"])
  for key in ["down", "down", "down", "f9", "f4"] { tab.press(key) }
  expect tab.texts(css(".stats dd")) == ["5 of 6", "1", "1", "3", "0"]
  expect tab.texts(css("dialog h3, dialog li")).join(" | ")
    == "Not received | 12 dns-2 | Damaged | 11 dns-1, broken | Set aside | 11 dns-1, broken"
  tab.click("Download CSV")
  expect tab.downloads()[0].text().lines()[1]
    == `11,dns-1,Set aside,"Mar 1, 2027, 9:00 AM",broken,"Mar 1, 2027, 9:00 AM"`
}

test "a lost box isn't received until it turns up, and what it costs is listed" with test_tabs {
  tab = open_small_move()
  act_on(tab, ["11", "13"], "f9")
  check_in(tab, ["11", "14"])
  tab.press("f4")
  expect tab.texts(css(".missing li")) == ["12 dns-2", "13 san", "15 web", "16 mail"]
  expect tab.texts(css("dialog .stuck li")) == ["14 db", "15 web"]
  expect tab.texts(css(".cut-off li")) == ["Orders", "Shop"]
  expect table_rows(tab)[..3]
    == ["11|dns-1|Rack A slot 1|9:00 AM|unharmed|", "12|dns-2|Not received|||", "13|san|Lost|||"]
}

test "a machine that's put back is reported in its rack, as received when it came" with test_tabs {
  tab = open_small_move()
  check_in(tab, ["13", "11"])
  act_on(tab, ["13"], "f9")
  expect sign(tab).ends_with("In all, 2 machines are stuck and 2 services are cut off.")
  check_in(tab, ["14"])
  expect sign(tab).ends_with("Cart 1 | It's stuck because san is set aside. It waits for san.")
  wait(7m)
  act_on(tab, ["13"], "f10")
  expect tab.count(css(".is-stuck")) == 0 and called_names(tab) == ["db"]
  tab.press("f4")
  expect tab.texts(css("dialog h3")) == ["Not received"]
  expect table_rows(tab)[2] == "13|san|Rack A slot 3|9:00 AM|unharmed|"
  tab.click("Download CSV")
  expect tab.downloads()[0].text().lines()[3]
    == `13,san,Rack A slot 3,"Mar 1, 2027, 9:00 AM",unharmed,`
}

test "every kind of place is listed, and the table sorts them by their words" with test_tabs {
  tab = open_after_a_detour()
  for (tag, key) in [("4", "up"), ("5", "f9")] {
    check_in(tab, [tag])
    tab.press(key)
  }

  tab.press("f4")
  expect tab.texts(css(".stats dd"))[0] == "4 of 6"
  expect tab.texts(css(".missing li")) == ["1 san", "6 git"]
  expect tab.texts(css("dialog .set-aside li")) == ["5 wiki"]
  expect tab.texts(css("dialog .stuck li")) == ["2 db", "3 web"]

  places: List<Text> = [
    "Cart 1",
    "Cart 2",
    "Lost",
    "Not received",
    "Rack A slot 4 (running)",
    "Set aside",
  ]
  tab.click("Place")
  expect tab.texts(css("tbody td:nth-child(3)")) == places
  tab.click("Place")
  expect tab.texts(css("tbody td:nth-child(3)")) == places.reversed()
}

// 23:50 on January 8, 2027.
const late_evening_ms = 1_799_452_200_000

// In pixels, inside Chromium's usual margins.
const a4_width = 718

test "once a move has run past midnight, the report dates every time"
    with test_tabs, Clock = FakeClock { ms: late_evening_ms } {
  tab = open_tab("/")
  tab.resize(1366, 768)
  check_in(tab, ["207"])
  tab.press("down")
  wait(5m)
  tab.press("f4")
  expect tab.is_visible("For the movers, as of Jan 8, 2027, 11:55 PM")
  expect table_rows(tab).has("DC-48207|switch-1|Rack A slot 42|11:50 PM|scuffed|11:50 PM")

  tab.press("escape")
  wait(15m)
  check_in(tab, ["118"])
  tab.press("f4")
  for (is_printing, width) in [(false, 1366), (true, a4_width)] {
    tab.set_printing(is_printing)
    tab.resize(width, 768)
    expect tab.is_visible("For the movers, as of Jan 9, 2027, 12:10 AM")
    expect table_rows(tab).filter(row => row.contains("Rack")) == [
      "DC-48207|switch-1|Rack A slot 42|Jan 8, 2027, 11:50 PM|scuffed|Jan 8, 2027, 11:50 PM",
      "DC-65118|san-1|Rack A slot 10|Jan 9, 2027, 12:10 AM|unharmed|",
    ]
    expect not tab.overflows_horizontally(css("dialog, .inventory, th, td"))
  }

  tab.set_printing(false)
  tab.click("Download CSV")
  expect tab.downloads()[0]
    .text()
    .lines()
    .has(`DC-65118,san-1,Rack A slot 10,"Jan 9, 2027, 12:10 AM",unharmed,`)
}

// The clock is at 9:00 UTC on March 1, and each zone comes with how long ago its midnight was.
test "every time has its date just when any is on another day, in any zone" with test_tabs {
  (zone, since_midnight) = each(("UTC", 9h), ("Asia/Tokyo", 18h), ("Pacific/Honolulu", 23h))
  midnight = Clock.now() - since_midnight
  tab = open_blank_tab()
  tab.set_time_zone(zone)
  tab.visit("/")
  tab.press("f4")

  // These go from a year before to a day after, as they may if the laptop's clock is put right.
  for offset in [-24h * 365, -24h * 28, -1m, 0m, 23h + 59m, 24h] {
    for odd_one in 0..3 {
      var times = [midnight + 1h, midnight + 2h, midnight + 3h], move = Move(small_manifest())
      times[odd_one] = midnight + offset
      _ = move.act(:check_in, 0, times[0])
      _ = move.act(:check_in, 1, times[1])
      _ = move.act(:record_damage, 1, times[2])
      tab.store(:unsent, "move", json.encode(move))

      shown = tab.texts(css("tbody td")).filter(cell => cell.contains(":"))
      dated = shown.count(cell => cell.contains(", 202"))
      expect shown.size == 3 and dated == if 0m <= offset < 24h { 0 } else { 3 }
    }
  }
}
