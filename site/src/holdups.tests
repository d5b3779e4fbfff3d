import random
import ./helpers { Scenario, database, mail, manifest_of, names, small_manifest, storage, web }
import ./manifest_text

test "services are counted through other machines, and each only once" {
  var dock = Dock(small_manifest())
  expect worst(dock) == Holdup { machine: storage, services: 3, dependents: 3 }
  for id in [storage, names] { dock.apply(:check_in, id) }

  // The web server has the same two services, but nothing needs it.
  expect worst(dock) == Holdup { machine: database, services: 2, dependents: 1 }
}

test "a parked machine isn't missing" {
  var dock = Dock(small_manifest())
  for id in [database, web, storage, names] { dock.apply(:check_in, id) }
  expect worst(dock) == Holdup { machine: mail, services: 1, dependents: 0 }
  dock.apply(:check_in, mail)
  expect worst(dock) is none
}

test "a box holds up a machine that could use it, until another choice is inside" {
  var dock = Dock(small_manifest(mail_needs: [[storage, names]]))
  expect worst(dock) == Holdup { machine: storage, services: 3, dependents: 3 }
  dock.apply(:check_in, names)
  expect worst(dock) == Holdup { machine: storage, services: 2, dependents: 2 }
}

fn worst_of(rows: Str) -> Text? {
  manifest = manifest_of(rows)
  manifest.machines[(try worst(Dock(manifest))).machine].name
}

test "services count for more than machines, which only break a tie" {
  expect worst_of("1,hub,A,1,,x\n2,spoke,A,2,hub,X\n3,loner,A,3,,y;z") == "loner"
  expect worst_of("3,loner,A,3,,y\n1,hub,A,1,,x\n2,spoke,A,2,hub") == "hub"
}

test "a service counts once whether its accent is a character of its own or not" {
  expect worst_of("1,hub,A,1,,Büro\n2,spoke,A,2,hub,bu\u{308}ro\n3,loner,A,3,,y;z") == "loner"
}

test "the movers are never asked for a box that would wait for another on the truck" (seed: u32) {
  var dice = random.new(seed), dock = Dock(manifest_text.sample())
  var arrivals = dock.manifest.ids()
  dice.shuffle(edit arrivals)
  for id in arrivals {
    missing = (worst(dock) else panic("the truck isn't empty")).machine
    expect dock.manifest.machines[missing].needs.all(need => dock.places[need[0]] != :truck)
    dock.apply(:check_in, id)
  }
}

test "a stuck box on the truck holds up nothing, not even its own services" {
  var dock = Dock(small_manifest())
  dock.apply(:write_off, storage)
  expect worst(dock) == Holdup { machine: names, services: 1, dependents: 0 }
  dock.apply(:check_in, names)
  expect worst(dock) == Holdup { machine: database, services: 0, dependents: 0 }
}

// A slow model of the rule, which shares no code with it.
fn is_out(dock: Dock, id: MachineId) -> Bool {
  dock.places[id] is :lost | :set_aside(_)
    or dock.manifest.machines[id].needs.any(need => need.all(choice => is_out(dock, choice)))
}

fn holds_up(dock: Dock, box: MachineId, id: MachineId) -> Bool {
  unmet = dock.manifest.machines[id].needs.filter(
    need => need.all(choice => dock.places[choice] is not :inside | :running)
  )
  not is_out(dock, id)
    and (id == box or unmet.any(need => need.any(choice => holds_up(dock, box, choice))))
}

test "the missing box is the one that a slow model picks" (scenario: Scenario) {
  // The model follows every chain of choices, which can take over 30 s on a large scenario.
  set_time_limit(120s)

  for dock in scenario.docks() {
    ids = dock.manifest.ids()
    candidates = ids.filter(box => dock.places[box] == :truck).map(box => {
      held = ids.filter(id => holds_up(dock, box, id))
      services = Set.of(held.flat_map(id => dock.manifest.machines[id].services))
      Holdup { machine: box, services: services.size, dependents: held.count(id => id != box) }
    })

    expect worst(dock) == candidates.sorted_by(it => (-it.services, -it.dependents)).first()
  }
}
