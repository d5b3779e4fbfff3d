import test_tabs { BrowserTab, css, open_tab }
import ./helpers { heading, two_name_servers }

// Presses a key for each character, wherever the focus is.
pub fn press_keys(tab: BrowserTab, text: Str) {
  for character in text.chars { tab.press("{character}") }
}

// Types each ending in turn, and presses the key after it.
pub fn act_on(tab: BrowserTab, endings: [Str], key: Str) {
  for ending in endings {
    press_keys(tab, ending)
    tab.press(key)
  }
}

pub fn check_in(tab: BrowserTab, endings: [Str]) { act_on(tab, endings, "enter") }

// The lines of the big sign, from the top.
pub fn sign(tab: BrowserTab) -> Text { tab.texts(css(".sign p")).join(" | ").trim() }

pub fn headline(tab: BrowserTab) -> Text { tab.texts(css(".headline")).join("") }

pub fn note(tab: BrowserTab) -> Text { tab.texts(css(".note")).join("") }

pub fn called_names(tab: BrowserTab) -> List<Text> { tab.texts(css(".called li strong")) }

pub fn quiet_line(tab: BrowserTab) -> Text { tab.texts(css(".quiet-line")).join("") }

pub fn paste_manifest(tab: BrowserTab, rows: Str) {
  tab.press("f2")
  tab.paste("Machines", heading + rows)
}

pub fn start_move(tab: BrowserTab, rows: Str) {
  paste_manifest(tab, rows)
  tab.press("ctrl+enter")
}

pub fn open_small_move(rows: Str = two_name_servers, cart_size: Int = 2) -> BrowserTab {
  tab = open_tab("/")
  paste_manifest(tab, rows)
  tab.type("Machines to a cart", "{cart_size}")
  tab.press("enter")
  tab
}

// Leaves san lost, web on cart 1, and db just put back on cart 2, since it lost its place to web.
pub fn open_after_a_detour() -> BrowserTab {
  rows = """
    1,san,A,1,,Files
    2,db,A,2,san,Orders
    3,web,A,3,san,Shop
    4,dns,A,4
    5,wiki,A,5
    6,git,A,6
    """
  tab = open_small_move(rows: rows, cart_size: 1)
  check_in(tab, ["2"])
  tab.press("f9")
  check_in(tab, ["3"])
  act_on(tab, ["1"], "f9")
  act_on(tab, ["2"], "f10")
  tab
}
