// Compares the page with a plain model, which shares none of its rules, after every key.
import random
import test_tabs { BrowserTab, css, open_tab }
import ./manifest { Machine }
import ./page_helpers { called_names, check_in, headline, sign }

with test_tabs

data Model { parked: List<MachineId> = [], inside: List<MachineId> = [] }

fn Model.is_ready(self, machine: Machine) -> Bool {
  machine.needs.all(need => need.any(choice => @inside.has(choice)))
}

fn Model.after_tag(self, id: MachineId, listed: [Machine]) -> Model {
  if @parked.has(id) or @inside.has(id) { return self }
  if @is_ready(listed[id]) {
    Model { ..self, inside: @inside + [id] }
  } else {
    Model { ..self, parked: @parked + [id] }
  }
}

fn Model.after_sending(self, listed: [Machine]) -> Model {
  id = @parked.first_where(it => @is_ready(listed[it])) else return self
  Model { parked: @parked.filter(it => it != id), inside: @inside + [id] }
}

fn compare(tab: BrowserTab, model: Model, listed: [Machine]) {
  ready = model.parked.filter(id => model.is_ready(listed[id]))
  expect called_names(tab) == ready.map(id => listed[id].name)
  expect tab.texts(css(".cart .label")).sorted() == model.parked.map(id => listed[id].name).sorted()
  expect tab.texts(css(".rack .label")).sorted() == model.inside.map(id => listed[id].name).sorted()
  expect tab.count(css(".box")) == listed.size
}

test "a muddled day, with repeats and undos, ends with everything inside" {
  // A run reads or presses the page well over a thousand times, and takes about 10 s.
  set_time_limit(5m)

  var dice = random.new(each(1, 2, 3)), model = Model {}, history = List<Model>()
  listed = manifest_text.sample().machines
  tab = open_tab("/")
  while model.inside.size < listed.size {
    before = copy model
    roll = dice.below(10)
    if roll == 0 {
      tab.press("left")
      model = history.pop() else Model {}
    } else if roll < 4 {
      // An ambiguous tag clears the sign, so the arrow takes the first in line.
      check_in(tab, ["7"])
      tab.press("right")
      model = model.after_sending(listed)
    } else {
      id = dice.below(listed.size)
      check_in(tab, [listed[id].tag[5..]])
      model = model.after_tag(id, listed)
    }

    if roll != 0 and model != before { history.push(before) }
    compare(tab, model, listed)
  }

  expect sign(tab).ends_with("That's the last one. Press F4 for the closing report.")
  expect tab.is_visible("Nothing is missing.") and tab.is_visible("The truck is empty.")
  tab.reload()
  expect headline(tab) == "All inside"
}
