// Presses keys at random, and compares the page with a plain model of what README.md says they do.
// No claim reaches the code that picks a key's machine, or the views.
import json
import random
import test_tabs { BrowserTab, css, open_tab }
import ./helpers { small_manifest }
import ./manifest { Machine }
import ./move { Move }
import ./page_helpers { called_names }

const listed: List<Machine> = small_manifest().machines
const grades: List<Text> = ["", " scuffed", " dented", " broken"]

// A machine that has come off the truck. One that has no cart is inside, unless it's set aside.
// One that's set aside still has the cart that it left.
data Arrival { cart: Int?, is_running: Bool = false, knocks: Int = 0, is_set_aside: Bool = false }

// The map is in order of arrival. A box that has turned up stays in `given_up`.
data Bay { arrivals: Map<Int, Arrival> = Map(), given_up: List<Int> = [] }

data Model {
  bay: Bay = Bay {},
  history: List<(Bay, Int)> = [],
  typed: Text = "",
  on_sign: Int? = none,
}

fn Bay.on(self, cart: Int?) -> List<Int> {
  @arrivals.filter((_, arrival) => arrival.cart == cart and not arrival.is_set_aside).keys()
}

fn Bay.lost(self) -> List<Int> { @given_up.filter(id => not @arrivals.has(id)) }
fn Bay.set_aside(self) -> List<Int> { @arrivals.filter((_, it) => it.is_set_aside).keys() }

fn Bay.has_needs_of(self, id: Int) -> Bool {
  listed[id].needs.all(need => need.any(choice => @on(none).has(choice)))
}

fn Bay.called(self) -> List<Int> {
  @arrivals
    .filter((id, it) => it.cart is not none and not it.is_set_aside and @has_needs_of(id))
    .keys()
}

fn Bay.is_written_off(self, id: Int) -> Bool { @lost().has(id) or @set_aside().has(id) }

fn Bay.is_stuck(self, id: Int) -> Bool {
  not @is_written_off(id)
    and listed[id].needs.any(need => need.all(it => @is_written_off(it) or @is_stuck(it)))
}

// Returns none if the key does nothing to this machine.
fn Bay.effect_of(self, key: Str, id: Int) -> Bay? {
  var after = copy self
  if key == "f9" and not @arrivals.has(id) and not @given_up.has(id) {
    after.given_up.push(id)
  } else {
    after.arrivals[id] = try @arrival_after(key, id)
  }

  if after.on(none).all(inside => after.has_needs_of(inside)) { after } else { none }
}

fn Bay.arrival_after(self, key: Str, id: Int) -> Arrival? {
  match (key, @arrivals.get(id)) {
    ("enter", none) if @has_needs_of(id) => Arrival { cart: none }
    ("enter", none) => Arrival { cart: if @on(1).size < 2 { 1 } else { 2 } }
    ("right", some(it)) if @called().has(id) => Arrival { ..it, cart: none }
    ("up", some(it)) if @on(none).has(id) and not it.is_running => Arrival {
      ..it,
      is_running: true,
    }
    ("down", some(it)) if it.knocks < 3 => Arrival { ..it, knocks: it.knocks + 1 }
    ("f9", some(it)) if not it.is_set_aside => Arrival {
      ..it,
      is_running: false,
      is_set_aside: true,
    }
    ("f10", some(it)) if it.is_set_aside => Arrival {
      ..it,
      // At most three machines are ever parked, so if one cart is full, the other has room.
      cart: it.cart.map(left => if @on(left).size < 2 { left } else { 3 - left }),
      is_set_aside: false,
    }
    else => none
  }
}

fn Model.target_of(self, key: Str) -> Int? {
  if not @typed.is_empty() {
    if listed.count(machine => machine.tag.ends_with(@typed)) > 1 { return none }
    return listed.find_where(machine => machine.tag.ends_with(@typed))
  }

  if key != "right" or @bay.called().any(id => @on_sign == id) { return @on_sign }
  @bay.called().first()
}

fn Model.act(edit self, key: Str) {
  @on_sign = @target_of(key)
  @typed = ""
  id = @on_sign else return
  after = @bay.effect_of(key, id) else return
  @history.push((@bay, id))
  @bay = after
}

fn Model.undo(edit self) {
  @on_sign = none
  (bay, id) = @history.pop() else return
  @bay = bay
  @on_sign = id
}

fn Model.press(edit self, key: Str) {
  match key {
    "enter" if @typed.is_empty() => {}
    "enter" | "right" | "up" | "down" | "f9" | "f10" => @act(key)
    "left" if @typed.is_empty() => @undo()
    "left" | "escape" => @typed = ""
    else => @typed.add(key)
  }
}

fn name_and_tag(id: Int) -> Text { "{listed[id].name} {listed[id].tag}" }

fn Model.caption_of(self, key: Str) -> Text {
  if key == "left" and not @typed.is_empty() { return "typing" }
  match (key, @history.last(), @target_of(key)) {
    ("left", some((_, id)), _) => name_and_tag(id)
    (_, _, some(id)) if @bay.effect_of(key, id) is not none => name_and_tag(id)
    else => "—"
  }
}

fn Bay.label_of(self, id: Int) -> Text {
  arrival = @arrivals[id]
  slot = if @on(none).has(id) { "{listed[id].slot} " } else { "" }
  state = if arrival.is_running { " running" } else if @called().has(id) { " called" } else { "" }
  stuck = if @is_stuck(id) { " stuck" } else { "" }
  "{slot}{name_and_tag(id)}{grades[arrival.knocks]}{state}{stuck}"
}

fn Bay.labels_on(self, cart: Int) -> List<Text> {
  var labels = @on(cart).map(id => @label_of(id))
  if not labels.is_empty() { labels.insert(0, "Cart {cart}") }
  labels
}

fn compare(tab: BrowserTab, model: Model) {
  bay = model.bay
  expect tab.value("Tag") == model.typed
  expect tab.texts(css(".subject strong")).first() == model.on_sign.map(id => listed[id].name)
  is_on_set_aside = bay.set_aside().any(id => model.target_of("f9") == id)
  expect tab.texts(css(".keys button > span"))
    == [
      ("Send in", "right"),
      ("Running", "up"),
      ("Damage", "down"),
      ("Undo", "left"),
      if is_on_set_aside { ("Put back", "f10") } else { ("Write off", "f9") },
    ].map(((label, key)) => "{label} {model.caption_of(key)}")
  expect called_names(tab) == bay.called().map(id => listed[id].name)
  expect tab.count(css(".truck li")) == listed.size - bay.arrivals.size - bay.lost().size
  expect tab.texts(css(".lost li")) == bay.lost().sorted().map(id => name_and_tag(id))
  expect tab.texts(css(".set-aside li")) == bay.set_aside().sorted().map(id => bay.label_of(id))
  expect tab.texts(css(".cart h3, .cart li")) == bay.labels_on(1) + bay.labels_on(2)
  expect tab.texts(css(".rack .box"))
    == bay.on(none).sorted().reversed().map(id => bay.label_of(id))
}

// Each is a few keys in a row. The tag 1 is ambiguous, and 9 is unknown.
const endings: List<Text> = ["", "", "", "", "1 1", "2 1", "2", "2", "3", "3", "5 4", "4", "1", "9"]

const commands: List<Text> = [
  "enter", "enter", "enter", "right", "right", "up", "down", "left", "escape",
]

fn press_at_random(
  seed: Int,
  held: Str = "",
  choices: [Text] = commands,
  typing: [Text] = endings,
) {
  var dice = random.new(seed), model = Model {}
  tab = open_tab("/")
  tab.store(:unsent, "move", json.encode(Move(small_manifest())))
  for _ in 0..40 {
    keys = "{typing[dice.below(typing.size)]} {choices[dice.below(choices.size)]}"
    for key in keys.words() {
      // A digit arrives as itself, whether or not it took Shift to type it.
      tab.press(if key.size == 1 { key } else { "{held}{key}" })
      model.press(key)
      compare(tab, model)
    }
  }
}

test "each key acts on the machine that it names, and on no other" with test_tabs {
  press_at_random(each(1..=12))
}

test "each key does the same with Shift held" with test_tabs {
  press_at_random(each(13..=15), held: "shift+")
}

test "F9 acts on the machine that it names, among the other keys" with test_tabs {
  seed = each(16..=23)
  held = if seed > 21 { "shift+" } else { "" }
  press_at_random(seed, held: held, choices: commands + ["f9", "f9", "left"])
}

test "F10 acts on the machine that it names, among the other keys" with test_tabs {
  seed = each(24..=31)
  held = if seed > 29 { "shift+" } else { "" }
  press_at_random(seed, held: held, choices: commands + ["enter", "f9", "f9", "f10", "f10", "f10"])
}

test "a slip among the tags is answered, and no key acts on a machine for it" with test_tabs {
  slips: List<Text> = ["! !", "@", "#", "-", "=", "2 !", "% 4", "3 *", "2 =", "1 . 1"]
  press_at_random(each(32..=35), choices: commands + ["f9", "f10"], typing: endings + slips)
}
