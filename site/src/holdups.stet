// Finds the machine on the truck that the most services are waiting for.
import unicode
import ./dock { Dock, Place }
import ./manifest { MachineId, Manifest }

// `services` counts those on the machine itself too, and each just once. `dependents` counts the
// other machines that can't go inside without it.
pub data Holdup { machine: MachineId, services: Size, dependents: Int }

// Says for each machine whether it's the missing one or needs it, directly or through others.
fn held_up_by(manifest: Manifest, missing: MachineId) -> List<Bool> {
  claim result.size == manifest.machines.size
  claim every id in 0..result.size {
    result[id] == (id == missing or any need in manifest.machines[id].needs { result[need] })
  }

  // One pass is enough, since each machine comes after all that it needs.
  var is_held = List<Bool>()
  for id, machine in manifest.machines {
    is_held.push(id == missing or machine.needs.any(need => is_held[need]))
  }

  is_held
}

// Each name is kept as its key, so that "Email" and "email" are one service.
fn services_on(manifest: Manifest, is_held: [Bool]) -> Set<Text> {
  require is_held.size == manifest.machines.size
  claim every name: Text {
    result.has(name) == any id, machine in manifest.machines {
      is_held[id] and any service in machine.services { unicode.name_key(service) == name }
    }
  }

  var services = Set<Text>()
  for id, machine in manifest.machines {
    if not is_held[id] { continue }
    for service in machine.services { services.add(unicode.name_key(service)) }
  }

  services
}

fn holdup_of(manifest: Manifest, missing: MachineId) -> Holdup {
  require missing < manifest.machines.size

  spec held = held_up_by(manifest, missing)
  claim result.machine == missing and result.services == services_on(manifest, held).size
  claim result.dependents == range_list(0, held.size).count(id => held[id] and id != missing)

  is_held = held_up_by(manifest, missing)
  services = services_on(manifest, is_held)
  Holdup { machine: missing, services: services.size, dependents: is_held.count(it => it) - 1 }
}

pub fn worst(dock: Dock) -> Holdup? {
  claim (result is none) == (every place in dock.places { place != :truck })
  claim if result is some(found) {
    dock.places.get(found.machine) == some(Place.truck)
      and found == holdup_of(dock.manifest, found.machine)
      and every id in 0..dock.places.size {
        dock.places[id] != :truck or holdup_of(dock.manifest, id).services <= found.services
      }
  }

  // A tie goes to the machine with more dependents.
  claim if result is some(found) {
    every id in 0..dock.places.size {
      rival = holdup_of(dock.manifest, id)
      if dock.places[id] == :truck and rival.services == found.services {
        rival.dependents <= found.dependents
      }
    }
  }

  var worst_yet: Holdup? = none
  for id, place in dock.places {
    if place != :truck { continue }
    holdup = holdup_of(dock.manifest, id)
    if worst_yet is some(other) and other.weight() >= holdup.weight() { continue }
    worst_yet = holdup
  }

  worst_yet
}

fn Holdup.weight(self) -> (Int, Int) { (@services, @dependents) }
