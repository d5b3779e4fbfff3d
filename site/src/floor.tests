import test_tabs { css, open_tab }
import ./manifest_text
import ./page_helpers { check_in, press_keys, start_move }

with test_tabs

test "the map shows each machine in its one place" {
  tab = open_tab("/")
  expect tab.texts(css(".zone h2")) == ["On the truck 24", "On carts 0", "Inside 0 0 running"]
  check_in(tab, ["887", "118", "081", "433", "751"])
  tab.press("down")
  check_in(tab, ["207"])
  tab.press("up")
  check_in(tab, ["872"])

  expect tab.texts(css(".zone h2")) == ["On the truck 17", "On carts 5", "Inside 2 1 running"]
  expect tab.count(css(".box")) == 24
  expect tab.texts(css(".truck li"))[..3] == ["DC-20945", "DC-25398", "DC-28476"]
  expect tab.texts(css(".cart h3, .cart li")).join(", ")
    == "Cart 1, wiki DC-34887, san-1 DC-65118 called, db-main DC-52081, ldap DC-19433, "
      + "Cart 2, mail DC-12751 scuffed"
  expect tab.texts(css(".rack h3, .rack li"))[..8].join(", ")
    == "Rack A 2 of 6, 42 switch-1 DC-48207 running, 40, 36, 34, 10, 4 san-2 DC-65872, "
      + "Rack B 0 of 6"
}

test "the map picks out the machines that match, and then the one on the sign" {
  tab = open_tab("/")
  press_keys(tab, "07")
  expect tab.texts(css(".is-lit")) == ["DC-48207", "DC-90507"]
  tab.press("enter")
  expect tab.texts(css(".is-lit")) == ["DC-48207", "DC-90507"]
  check_in(tab, ["507"])
  expect tab.texts(css(".is-lit")) == ["backup DC-90507"]
}

test "the sample fits a small laptop's window, even with every cart in use" {
  // This checks in 23 machines in Chromium, which takes about 4 s.
  set_time_limit(120s)

  tab = open_tab("/")
  tab.resize(1280, 620)

  // The switch comes first, and everything else needs it.
  for machine in manifest_text.sample().machines[1..] { check_in(tab, [machine.tag[5..]]) }
  boxes = tab.bounding_boxes(css(".box"))
  expect boxes.size == 24 and boxes.all(box => box.y + box.height <= 620.0)
  expect tab.bounding_box(css("h1")).y >= 0.0
  tab.resize(390, 800)
  expect not tab.overflows_horizontally(css("html"))
}

test "a long map scrolls to the machine on the sign" {
  tab = open_tab("/")
  tab.resize(1366, 768)
  start_move(tab, List.filled_by(40, n => "T{n},m{n},A,{n}").join("\n"))
  check_in(tab, ["t0"])
  expect tab.bounding_box(css(".is-lit")).y < 768.0 and tab.bounding_box(css("h1")).y >= 0.0
}

test "a rack is drawn from the top down, even if a machine takes several slots" {
  tab = open_tab("/")
  start_move(tab, "1,san,Annex,10-13\n2,dns,Annex,40\n3,ups,Annex,9\n4,a,B10,1\n5,b,B9,1")
  expect tab.texts(css(".rack h3, .rack li")).join(", ")
    == "Rack ANNEX 0 of 3, 40, 10-13, 9, Rack B9 0 of 1, 1, Rack B10 0 of 1, 1"
}
