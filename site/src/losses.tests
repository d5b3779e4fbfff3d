import test_tabs { BrowserTab, css }
import ./helpers { Scenario, database, mail, manifest_of, names, small_manifest, storage, web }
import ./page_helpers { act_on, called_names, check_in, headline, open_small_move, sign }

test "a machine is stuck once its last choice is written off, and so is whatever needs it" {
  var dock = Dock(small_manifest(mail_needs: [[names, database]]))
  dock.apply(:write_off, names)
  expect not stuck(dock).has(true) and cut_off(dock).values() == ["DNS"]
  dock.apply(:write_off, storage)
  expect stuck(dock) == [false, false, true, true, true]
  expect to_blame(dock, web) == storage and to_blame(dock, storage) is none
  expect cut_off(dock).values() == ["DNS", "Orders", "Email", "Shop"]
  dock.apply(:write_off, mail)
  expect not stuck(dock)[mail]
}

test "a service isn't cut off while another machine gives it, however that spells it" {
  var dock = Dock(manifest_of("1,a,A,1,,Büro\n2,b,A,2,,bu\u{308}ro"))
  dock.apply(:write_off, 0)
  expect cut_off(dock).size == 0
  dock.apply(:write_off, 1)
  expect cut_off(dock).values() == ["Büro"]
}

// Takes in all that can be, with no written-off box coming back.
fn played_out(take dock: Dock) -> Dock {
  for _ in dock.manifest.ids() {
    for id in reverse dock.manifest.ids() {
      dock.apply(if dock.places[id] == :truck { :check_in } else { :send_in }, id)
    }
  }

  dock
}

test "what's stuck or cut off is just what never gets inside" (scenario: Scenario) {
  for dock in scenario.docks() {
    (ids, places) = (dock.manifest.ids(), played_out(dock).places)
    expect stuck(dock) == places.map(place => place.is_parked())

    services = ids.flat_map(id => dock.manifest.machines[id].services)
    given = ids
      .filter(id => places[id].has_gone_inside())
      .flat_map(id => dock.manifest.machines[id].services)
    expect cut_off(dock).values() == Set.of(services.filter(it => not given.has(it))).keys()
  }
}

// Whether the box is behind a need of this machine that would never be met.
fn is_behind(box: MachineId, id: MachineId, ending: Dock) -> Bool {
  if ending.places[id].is_written_off() { return id == box }
  ending.manifest.machines[id].needs.any(
    need => not ending.meets(need) and need.any(choice => is_behind(box, choice, ending))
  )
}

test "the box that's blamed is behind a need that can't be met" (scenario: Scenario) {
  for dock in scenario.docks() {
    ending = played_out(dock)
    for id, place in ending.places {
      if place.is_parked() {
        expect to_blame(dock, id) is some(box) and is_behind(box, id, ending)
      }
    }
  }
}

fn stuck_tags(tab: BrowserTab) -> List<Text> { tab.texts(css(".is-stuck .tag")).sorted() }

test "the sign and the map follow what's stuck, as boxes are lost and turn up" with test_tabs {
  tab = open_small_move()
  check_in(tab, ["16", "14"])
  act_on(tab, ["11"], "f9")
  expect sign(tab) == "Written off | dns-1 11 | Lost | Nothing is stuck or cut off."
  act_on(tab, ["13"], "f9")
  expect sign(tab).ends_with("Lost | In all, 2 machines are stuck and 2 services are cut off.")
  expect tab.texts(css(".is-stuck")) == ["15 stuck", "db 14 stuck"]
  expect tab.count(css(".is-stuck svg")) == 2 and tab.texts(css(".stuck-total")) == ["2 stuck"]

  check_in(tab, ["15"])
  expect sign(tab) == "Park it | web 15 | Cart 2 | It's stuck because san is lost. It waits for db."
  act_on(tab, ["12"], "f9")
  expect sign(tab).ends_with("Lost | In all, 3 machines are stuck and 4 services are cut off.")
  map = tab.texts(css(".floor"))
  tab.reload()
  expect tab.texts(css(".floor")) == map and tab.texts(css(".lost .tag")) == ["11", "12", "13"]

  check_in(tab, ["13"])
  expect headline(tab) == "Rack A Slot 3" and stuck_tags(tab) == ["14", "15", "16"]
  check_in(tab, ["11"])
  expect stuck_tags(tab) == [] and tab.count(css(".stuck-total")) == 0
  expect called_names(tab) == ["mail", "db"]
}

test "a machine that's set aside cuts off its own service, and can be to blame" with test_tabs {
  tab = open_small_move()
  check_in(tab, ["16", "14"])
  act_on(tab, ["16"], "f9")
  expect sign(tab).ends_with("Set aside | In all, 0 machines are stuck and 1 service is cut off.")
  act_on(tab, ["14"], "f9")
  check_in(tab, ["15", "15"])
  expect sign(tab).ends_with("It's stuck because db is set aside. It's on cart 1, waiting for db.")
}
