// Finds the machine on the truck that the most services are waiting for.
import unicode
import ./dock { Dock, Place }
import ./manifest { MachineId, Manifest }

// `services` counts those on the machine itself too, and each just once. `dependents` counts the
// other machines that can't go inside without it.
pub data Holdup { machine: MachineId, services: Size, dependents: Int }

// Says for each machine whether it's the missing one or needs it, directly or through others.
fn held_up_by(manifest: Manifest, missing: MachineId) -> List<Bool> {
  claim result.size == manifest.machines.size
  claim every id in 0..result.size {
    result[id] == (id == missing or any need in manifest.machines[id].needs { result[need] })
  }

  // One pass is enough, since each machine comes after all that it needs.
  var is_held = List<Bool>()
  for id, machine in manifest.machines {
    is_held.push(id == missing or machine.needs.any(need => is_held[need]))
  }

  is_held
}

fn holdup_of(manifest: Manifest, missing: MachineId) -> Holdup {
  is_held = held_up_by(manifest, missing)
  var services = Set<Text>()
  for id, machine in manifest.machines {
    if not is_held[id] { continue }
    for service in machine.services { services.add(unicode.lower(service)) }
  }

  Holdup { machine: missing, services: services.size, dependents: is_held.count(it => it) - 1 }
}

// A tie goes to the machine with more dependents.
pub fn worst(dock: Dock) -> Holdup? {
  claim (result is none) == (every place in dock.places { place != :truck })
  claim if result is some(found) {
    dock.places.get(found.machine) == some(Place.truck)
      and found == holdup_of(dock.manifest, found.machine)
      and every id in 0..dock.places.size {
        dock.places[id] != :truck or holdup_of(dock.manifest, id).services <= found.services
      }
  }

  var worst_yet: Holdup? = none
  for id, place in dock.places {
    if place != :truck { continue }
    holdup = holdup_of(dock.manifest, id)
    if worst_yet is some(other) and other.weight() >= holdup.weight() { continue }
    worst_yet = holdup
  }

  worst_yet
}

fn Holdup.weight(self) -> (Int, Int) { (@services, @dependents) }
