// Reloads, saves that are missing, unreadable or from an earlier version, and a second tab.
import test_tabs { css, open_tab }
import ./page_helpers { act_on, check_in, headline, open_small_move, press_keys, sign }

with test_tabs

test "the move outlasts a reload" {
  tab = open_tab("/")
  check_in(tab, ["207"])
  tab.reload()
  check_in(tab, ["118"])
  expect headline(tab) == "Rack A Slot 10"
}

// After a crash the page opens without its latest save, which only comes back if nothing has been
// saved in the meantime.
test "undo with nothing to undo doesn't save an empty move" {
  tab = open_tab("/")
  tab.press("left")
  expect tab.stored(:unsent, "move") is none
}

test "a missing or unreadable save is replaced only by a key that takes a step" {
  tab = open_tab("/")
  if each(false, true) { tab.store(:unsent, "move", "nonsense") }
  before = tab.stored(:unsent, "move")
  (typed, key) = (each("", "207", "07", "999"), each("enter", "right", "up", "down", "left"))
  act_on(tab, [typed], key)
  expect (tab.stored(:unsent, "move") != before) == (typed == "207" and key == "enter")
}

test "the move goes on when the browser's storage is full" {
  tab = open_tab("/")
  tab.set_storage_full(true)
  check_in(tab, ["207", "118"])
  expect headline(tab) == "Rack A Slot 10"
}

test "a saved move that can't be read isn't passed over in silence" {
  tab = open_tab("/")
  tab.store(:unsent, "move", "nonsense")
  tab.reload()
  expect tab.is_visible("The saved move couldn't be read, so this is the sample.")
}

// The page wrote this before it compared rack units, or kept a correction's machines parked.
const earlier_save = `{"manifest":{"machines":[`
  + `{"tag":"1","name":"san","rack":"A","slot":"10-13","needs":[],"services":[]},`
  + `{"tag":"2","name":"db","rack":"A","slot":"12","needs":[0],"services":[]}],"cart_size":4},`
  + `"log":[{"action":"check_in","machine":1,"at":"2027-03-01T09:00:00.000252Z"},`
  + `{"action":"check_in","machine":0,"at":"2027-03-01T09:00:00.000252Z"}]}`

test "a move that an earlier version saved opens and undoes, even if its slots overlap" {
  tab = open_tab("/")
  tab.store(:unsent, "move", earlier_save)
  tab.reload()
  expect tab.texts(css(".rack .label")) == ["san"]
  expect tab.texts(css(".called li")) == ["db 2 Cart 1"]
  tab.press("left")
  expect tab.texts(css(".truck li")) == ["1"]
  expect tab.texts(css(".cart h3, .cart .label")) == ["Cart 1", "db"]
  expect tab.count(css(".called li")) == 0
}

// The page wrote this before a need could have choices. A correction has freed web.
const save_without_choices = `{"manifest":{"machines":[`
  + `{"tag":"1","name":"san","rack":"A","slot":"1","needs":[],"services":[]},`
  + `{"tag":"2","name":"dns","rack":"A","slot":"2","needs":[],"services":[]},`
  + `{"tag":"3","name":"db","rack":"A","slot":"3","needs":[0,1],"services":[]},`
  + `{"tag":"4","name":"web","rack":"A","slot":"4","needs":[],"services":[]}],"cart_size":4},"log":[`
  + `{"action":"check_in","machine":2,"at":"2027-03-01T09:00:00.000252Z","must_park":true},`
  + `{"action":"check_in","machine":3,"at":"2027-03-01T09:00:00.000252Z","must_park":true},`
  + `{"action":"check_in","machine":1,"at":"2027-03-01T09:00:00.000252Z","must_park":false}]}`

test "a machine in a save from before choices still waits for all of its needs" {
  tab = open_tab("/")
  tab.store(:unsent, "move", save_without_choices)
  tab.reload()
  expect tab.texts(css(".called li strong")) == ["web"]
  check_in(tab, ["1"])
  tab.reload()
  expect tab.texts(css(".called li strong")) == ["db", "web"]
}

// The page wrote this before F10. It has db set aside from a cart, and dns from its rack.
const save_without_put_backs = `{"manifest":{"machines":[`
  + `{"stet_version":2,"tag":"1","name":"san","rack":"A","slot":"1","needs":[],"services":[]},`
  + `{"stet_version":2,"tag":"2","name":"db","rack":"A","slot":"2","needs":[[0]],"services":[]},`
  + `{"stet_version":2,"tag":"3","name":"web","rack":"A","slot":"3","needs":[[0]],"services":[]},`
  + `{"stet_version":2,"tag":"4","name":"dns","rack":"A","slot":"4","needs":[],"services":[]},`
  + `{"stet_version":2,"tag":"5","name":"wiki","rack":"A","slot":"5","needs":[],"services":[]}],`
  + `"cart_size":4},"log":[`
  + `{"action":"check_in","machine":1,"at":"2027-03-01T09:00:00.000252Z","must_park":false},`
  + `{"action":"check_in","machine":2,"at":"2027-03-01T09:00:00.000252Z","must_park":false},`
  + `{"action":"write_off","machine":1,"at":"2027-03-01T09:00:00.000252Z","must_park":false},`
  + `{"action":"check_in","machine":3,"at":"2027-03-01T09:00:00.000252Z","must_park":false},`
  + `{"action":"write_off","machine":3,"at":"2027-03-01T09:00:00.000252Z","must_park":false},`
  + `{"action":"write_off","machine":4,"at":"2027-03-01T09:00:00.000252Z","must_park":false}]}`

test "machines that were set aside in a save from before F10 can be put back" {
  tab = open_tab("/")
  tab.store(:unsent, "move", save_without_put_backs)
  tab.reload()
  expect tab.texts(css(".lost li, .set-aside li")) == ["wiki 5", "db 2", "dns 4"]
  act_on(tab, ["2", "4"], "f10")
  tab.reload()
  expect tab.texts(css(".cart h3, .cart .label, .rack .label")) == ["Cart 1", "db", "web", "dns"]
}

test "two tabs that have the same tag typed check it in once" {
  (first, second) = (open_tab("/"), open_tab("/"))
  press_keys(first, "207")
  press_keys(second, "207")
  first.press("enter")
  second.press("enter")
  expect headline(first) == "Rack A Slot 42" and headline(second) == "Repeated tag"
  check_in(second, ["118"])
  expect sign(first).starts_with("22 machines on the truck")
}

test "a sign that sends a machine in comes down when another tab undoes that step" {
  first = open_tab("/")
  check_in(first, ["118", "207"])
  first.press("right")
  expect sign(first).starts_with("Send it in from cart 1 | san-1")
  open_tab("/").press("left")
  expect sign(first).starts_with("22 machines on the truck")
}

test "two tabs can't each write off one of the two name servers that mail has" {
  first = open_small_move()
  check_in(first, ["11", "12", "16"])
  second = open_tab("/")
  press_keys(first, "11")
  press_keys(second, "12")
  first.press("f9")
  second.press("f9")
  expect headline(first) == "Set aside" and headline(second) == "Still needed"
}

test "two tabs that each put a machine back can't both take the last place on a cart" {
  first = open_small_move()
  check_in(first, ["16", "14"])
  act_on(first, ["16", "14"], "f9")
  check_in(first, ["15"])
  second = open_tab("/")
  press_keys(first, "14")
  press_keys(second, "16")
  first.press("f10")
  second.press("f10")
  expect first.texts(css(".cart h3, .cart .label")) == ["Cart 1", "db", "web", "Cart 2", "mail"]
}
