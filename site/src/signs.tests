import test_tabs { open_tab }
import ./helpers { two_name_servers }
import ./page_helpers {
  act_on, called_names, check_in, headline, note, open_small_move, quiet_line, sign, start_move,
}

test "either name server calls mail forward, and the second calls nobody" with test_tabs {
  tab = open_small_move(
    rows: two_name_servers.replace("dns-1|dns-2", each("dns-1|dns-2", "11 | 12"))
  )
  check_in(tab, ["16"])
  expect sign(tab) == "Park it | mail 16 | Cart 1 | It waits for dns-1 or dns-2."
  check_in(tab, ["14"])
  expect sign(tab).ends_with("It waits for san, and for dns-1 or dns-2.")
  check_in(tab, ["15"])
  expect quiet_line(tab)
    == "Still missing: dns-1 (11), which holds up 4 services and 3 other machines."

  check_in(tab, ["12"])
  expect sign(tab).ends_with("That calls forward mail.") and called_names(tab) == ["mail"]
  expect quiet_line(tab)
    == "Still missing: san (13), which holds up 2 services and 2 other machines."
  tab.reload()
  check_in(tab, ["11"])
  expect sign(tab) == "Send it inside | dns-1 11 | Rack A Slot 1 |"
  check_in(tab, ["14"])
  expect sign(tab).ends_with("It's on cart 1, waiting for san.")
}

test "the note on damage says where the machine is, and whether it can be worse" with test_tabs {
  tab = open_tab("/")
  check_in(tab, ["081"])
  tab.press("down")
  expect headline(tab) == "scuffed"
  expect note(tab) == "It's on cart 1, waiting for san-1 and dns-1. Press ↓ again if it's worse."
  for key in ["f9", "down"] { tab.press(key) }
  expect headline(tab) == "dented" and note(tab) == "It's set aside. Press ↓ again if it's worse."
  tab.press("down")
  expect headline(tab) == "broken" and note(tab) == "It's set aside."
  tab.press("down")
  expect headline(tab) == "Already broken"
  act_on(tab, ["081"], "right")
  expect headline(tab) == "Written off"
}

test "a list of needs, choices or tags has four parts at most" with test_tabs {
  tab = open_tab("/")
  rows = """
    10,a,A,1
    20,b,A,2
    30,c,A,3
    40,d,A,4
    50,e,A,5
    61,db,B,1,a;b;c;d;e
    62,web,B,2,a|b|c|d|e
    """
  start_move(tab, rows)
  check_in(tab, ["61"])
  expect note(tab) == "It waits for a, b, c and 2 more."
  check_in(tab, ["62"])
  expect note(tab) == "It waits for a or b or c or 2 more."
  check_in(tab, ["0"])
  expect sign(tab)
    == "Nothing changed | 5 tags match | 10, 20, 30 and 2 more end in 0. Type more of the tag."
  check_in(tab, ["10", "61"])
  expect note(tab) == "It's on cart 1, waiting for b, c, d and e."
}

test "with nobody left to call, the idle sign points to the report" with test_tabs {
  (arrived, written_off, words) = each(
    ("1 2", "", "All inside"),
    ("1", "2", "No more can go in"),
    ("2", "1", "No more can go in"),
    ("1 2", "2", "No more can go in"),
  )
  tab = open_tab("/")
  start_move(tab, "1,disk,A,1\n2,web,A,2,disk")
  check_in(tab, arrived.words().list())
  act_on(tab, written_off.words().list(), "f9")
  tab.reload()
  expect sign(tab) == "0 machines on the truck | {words} | Press F4 for the closing report."
}

test "a move that's reopened with an empty truck says to clear the carts" with test_tabs {
  tab = open_tab("/")
  start_move(tab, "1,disk,A,1\n2,web,A,2,disk")
  check_in(tab, ["2", "1"])
  tab.reload()
  expect headline(tab) == "Clear the carts"
  tab.press("right")
  expect headline(tab) == "Rack A Slot 2"
}
