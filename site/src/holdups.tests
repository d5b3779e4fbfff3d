import random
import ./helpers { database, mail, names, small_manifest, storage, web }
import ./manifest_text

test "services are counted through other machines, and each only once" {
  var dock = Dock(small_manifest())
  expect worst(dock) == Holdup { machine: storage, services: 3, dependents: 3 }
  for id in [storage, names] { dock.apply(:check_in, id) }

  // The web server has the same two services, but nothing needs it.
  expect worst(dock) == Holdup { machine: database, services: 2, dependents: 1 }
}

test "a parked machine isn't missing" {
  var dock = Dock(small_manifest())
  for id in [database, web, storage, names] { dock.apply(:check_in, id) }
  expect worst(dock) == Holdup { machine: mail, services: 1, dependents: 0 }
  dock.apply(:check_in, mail)
  expect worst(dock) is none
}

test "a box holds up a machine that could use it, until another choice is inside" {
  var dock = Dock(small_manifest(mail_needs: [[storage, names]]))
  expect worst(dock) == Holdup { machine: storage, services: 3, dependents: 3 }
  dock.apply(:check_in, names)
  expect worst(dock) == Holdup { machine: storage, services: 2, dependents: 2 }
}

fn worst_of(rows: Str) -> Text? {
  :usable(manifest) =
    manifest_text.parse("tag,name,rack,slot,needs,services\n{rows}", 4) else return none
  manifest.machines[(try worst(Dock(manifest))).machine].name
}

test "services count for more than machines, which only break a tie" {
  expect worst_of("1,hub,A,1,,x\n2,spoke,A,2,hub,X\n3,loner,A,3,,y;z") == "loner"
  expect worst_of("3,loner,A,3,,y\n1,hub,A,1,,x\n2,spoke,A,2,hub") == "hub"
}

test "a service counts once whether its accent is a character of its own or not" {
  expect worst_of("1,hub,A,1,,Büro\n2,spoke,A,2,hub,bu\u{308}ro\n3,loner,A,3,,y;z") == "loner"
}

test "the movers are never asked for a box that would wait for another on the truck" (seed: u32) {
  var dice = random.new(seed), dock = Dock(manifest_text.sample())
  var arrivals = dock.manifest.ids()
  dice.shuffle(edit arrivals)
  for id in arrivals {
    missing = (worst(dock) else panic("the truck isn't empty")).machine
    expect dock.manifest.machines[missing].needs.all(need => dock.places[need[0]] != :truck)
    dock.apply(:check_in, id)
  }
}
