// Measures the page in Chromium, since a text that's read back may be cut short on the screen.
import test_tabs { BoundingBox, BrowserTab, css, open_tab }
import ./page_helpers { act_on, called_names, check_in, headline, note, press_keys, start_move }

with test_tabs

// Layout rounds to fractions of a pixel.
const slack = 0.5

fn is_within(inner: BoundingBox, outer: BoundingBox) -> Bool {
  inner.x >= outer.x - slack
    and inner.y >= outer.y - slack
    and inner.x + inner.width <= outer.x + outer.width + slack
    and inner.y + inner.height <= outer.y + outer.height + slack
}

fn are_whole(tab: BrowserTab, target: Str, frame: Str) -> Bool {
  (boxes, outer) = (tab.bounding_boxes(css(target)), tab.bounding_box(css(frame)))
  not boxes.is_empty()
    and boxes.all(box => is_within(box, outer))
    and not tab.overflows_horizontally(css(target))
}

fn start_with_servers(tag_start: Str, name_start: Str, name_end: Str) -> BrowserTab {
  tab = open_tab("/")
  tab.resize(1366, 768)
  var rows = "AT-90001,prod-east-san-001.corp,A,1"
  for n in 1..=12 {
    rows.add("\n{tag_start}{40000 + n},{name_start}{n.zero_pad(3)}{name_end},B,{n},AT-90001")
  }

  start_move(tab, rows)
  tab
}

// Leaves one web server in slot 1 of rack B, five called from the carts and six on the truck.
fn open_with_servers(tag_start: Str, name_start: Str, name_end: Str) -> BrowserTab {
  tab = start_with_servers(tag_start, name_start, name_end)
  check_in(tab, ["40001", "40002", "40003", "40004", "40005", "40006", "90001"])
  tab.press("right")
  tab
}

test "machines whose names begin alike can be told apart on a laptop" {
  tab = open_with_servers("AT-", "prod-east-web-", ".corp")
  expect called_names(tab)[0] == "prod-east-web-002.corp"
  expect are_whole(tab, ".called .next strong", ".called")

  expect tab.texts(css(".key-send_in .tag, .key-record_damage .tag")) == ["AT-40002", "AT-40001"]
  expect are_whole(tab, ".keys .tag", ".keys")

  expect tab.texts(css(".cart .tag")) == List.filled_by(5, n => "AT-{40002 + n}")
  expect are_whole(tab, ".cart .tag", ".contents:has(.carts)")

  expect tab.texts(css(".rack .is-lit small, .rack .is-lit .tag")) == ["1", "AT-40001"]
  expect are_whole(tab, ".is-lit .tag", ".is-lit")
  expect are_whole(tab, ".is-lit, .rack h3", ".contents:has(.racks)")

  sign = tab.bounding_box(css(".sign"))
  expect sign.width >= 953.0 and sign.height >= 383.0
}

test "rack counts, a lost box, the F9 key and the preview can be read on a laptop" {
  tab = start_with_servers("AT-", "prod-east-web-", ".corp")
  check_in(tab, ["90001", "40001"])
  act_on(tab, ["40002"], "f9")
  press_keys(tab, "40003")

  expect tab.texts(css(".rack h3")) == ["Rack A 1 of 1", "Rack B 1 of 12"]
  expect are_whole(tab, ".rack h3 > *", ".contents:has(.racks)")
  expect tab.texts(css(".zone:has(.lost) h2, .lost .tag")) == ["Lost 1", "AT-40002"]
  expect are_whole(tab, ".lost .tag", ".contents:has(.lost)")
  expect tab.texts(css(".key-write_off .tag, .preview .tag")) == ["AT-40003", "AT-40003"]
  expect are_whole(tab, ".key-write_off .tag", ".key-write_off")
  expect are_whole(tab, ".preview .tag", ".preview")
  expect not tab.overflows_horizontally(css("#tag"))

  sign = tab.bounding_box(css(".sign"))
  expect sign.width >= 953.0 and sign.height >= 383.0
}

// The width in pixels of an ellipsis and three characters.
const shortest_tag = 30.0

fn expect_tags_to_keep_their_ends(tab: BrowserTab, holders: Str) {
  frames = tab.bounding_boxes(css(holders))
  windows = tab.bounding_boxes(css("{holders} .tag"))
  texts = tab.bounding_boxes(css("{holders} .tag bdi"))
  expect not frames.is_empty() and windows.size == frames.size
  for at, window in windows {
    text = texts[at]
    ending = BoundingBox { ..window, x: text.x + text.width - shortest_tag, width: shortest_tag }
    expect is_within(ending, window) and is_within(window, frames[at])
  }
}

test "a machine can be read wherever it's shown, however long its name and its tag are" {
  // A run measures every box in Chromium, and takes about 5 s.
  set_time_limit(5m)

  (name_start, fits_in_rack) =
    each(("w", true), ("WWWWWWW", false), ("WWWWWWWWWWWWWWWWWWWWW", false))
  tab = open_with_servers(each("", "#2027/WAREHOUSE-EAST/DATA-CENTER/SERVERS/"), name_start, "")

  // The marks for running and damage take some of the room.
  for key in ["up", "down"] { tab.press(key) }
  for holders in [".truck li", ".cart li", ".called li", ".keys .is-live"] {
    expect_tags_to_keep_their_ends(tab, holders)
  }

  expect not tab.overflows_horizontally(css(".called li, .called strong"))
  expect are_whole(tab, ".is-lit .label", ".is-lit .name-or-tag") == fits_in_rack
  if not fits_in_rack { expect_tags_to_keep_their_ends(tab, ".is-lit .name-or-tag") }

  act_on(tab, ["40006", "40007"], "f9")
  expect_tags_to_keep_their_ends(tab, ".write-offs li")
  press_keys(tab, "40008")
  fits_in_preview = name_start == "w"
  expect are_whole(tab, ".preview .label", ".preview") == fits_in_preview
  if not fits_in_preview { expect_tags_to_keep_their_ends(tab, ".preview") }
}

test "a rack's heading stays in view above whichever slot the map scrolls to" {
  // Chromium lays out 120 machines after each key, so a run takes about 3 s.
  set_time_limit(120s)

  tab = open_tab("/")
  tab.resize(1366, 768)
  hall = each("", "WEST-HALL-")
  start_move(tab, List.filled_by(120, n => "{100 + n},m{n},{hall}{n / 20},{n % 20}").join("\n"))
  for tag in ["100", "112", "200", "214", "219", "105", "119"] {
    check_in(tab, [tag])
    expect are_whole(tab, ".is-lit, .rack:has(.is-lit) h3", ".contents:has(.racks)")
    heading = tab.bounding_box(css(".rack:has(.is-lit) h3"))
    expect heading.y + heading.height <= tab.bounding_box(css(".is-lit")).y + slack
  }
}

// A line of the note is 30 pixels high.
fn note_has_three_lines_at_most(tab: BrowserTab) -> Bool {
  tab.bounding_box(css(".note")).height <= 90.0 + slack
}

test "a stuck machine's note says so first, and names only as many needs as fit" {
  tab = open_tab("/")
  tab.resize(1366, 768)
  names = ["dns", "san", "ldap", "db"].flat_map(
    kind => List.filled_by(3, n => "prod-east-{kind}-00{n + 1}.corp")
  )
  rows = List.filled_by(12, n => "AT-{40001 + n},{names[n]},A,{n + 1}").join("\n")
  needs = names.chunks(3).map(group => group.join(" | ")).join("; ")
  start_move(tab, "{rows}\nAT-50001,prod-east-app-001.corp,B,1,{needs}")
  act_on(tab, ["40001", "40002", "40003"], "f9")
  check_in(tab, ["50001"])
  expect headline(tab) == "Cart 1" and note_has_three_lines_at_most(tab)
  expect note(tab)
    == "It's stuck because prod-east-dns-001.corp is lost. It waits for prod-east-dns-001.corp or "
      + "prod-east-dns-002.corp or prod-east-dns-003.corp, and for 3 more."

  check_in(tab, ["40004"])
  tab.press("f9")
  expect tab.texts(css(".key-put_back .tag")) == ["AT-40004"]
  expect are_whole(tab, ".key-put_back .tag, .key-put_back kbd kbd", ".key-put_back")
}

test "every note keeps to three lines, whatever the letters in names of 25 characters" {
  // A run presses about 90 keys in Chromium, and takes about 5 s.
  set_time_limit(5m)

  tab = open_tab("/")
  tab.resize(1366, 768)
  start = each("prod-east-database-eu-", "PROD_EAST_DATABASE_EU_", "W".repeat(22), "Щ".repeat(22))
  choices = each(1, 5)
  needs = List.filled_by(25, n => "{100 + n}").chunks(choices).map(it => it.join("|")).join(";")
  rows = List.filled_by(
    31,
    n => "{100 + n},{start}{100 + n},A,{n},{if n == 25 { needs } else if n > 25 { "124" } else { "" }}",
  )
  start_move(tab, rows.join("\n"))

  check_in(tab, ["125"])
  expect note(tab).starts_with("It waits for {start}100") and note(tab).ends_with(" more.")
  expect note_has_three_lines_at_most(tab)

  check_in(tab, ["126", "127", "128", "129", "130", "124"])
  expect note(tab).starts_with("That calls forward {start}126") and note(tab).ends_with(" more.")
  expect note_has_three_lines_at_most(tab)

  // These leave the machine stuck.
  for tag in ["100", "101", "102", "103", "104"] {
    check_in(tab, [tag])
    tab.press("f9")
  }

  for key in ["enter", "down", "right", "f10"] {
    if key == "f10" { act_on(tab, ["125"], "f9") }
    act_on(tab, ["125"], key)
    expect note(tab).starts_with("It's stuck because {start}100 is set aside.")
    expect note_has_three_lines_at_most(tab)
  }
}
