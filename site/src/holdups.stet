// Finds the machine on the truck that the most services are waiting for.
import ./dock { Dock, Place }
import ./losses
import ./manifest { MachineId }

part proofs/holdups

// `services` counts those on the machine itself too, and each just once. `dependents` counts the
// other machines that it holds up.
pub data Holdup { machine: MachineId, services: Size, dependents: Int }

// Says for each machine whether it's the missing one, or has an unmet need with a held-up choice.
// One that's stuck or written off isn't in play, and is never held up.
fn held_up_by(dock: Dock, is_in_play: [Bool], missing: MachineId) -> List<Bool> {
  require is_in_play.size == dock.places.size
  claim result.size == dock.places.size
  claim every id in 0..result.size {
    result[id]
      == (is_in_play[id]
        and (id == missing or any need in dock.manifest.machines[id].needs {
          (any choice in need { result[choice] })
            and every choice in need { dock.places[choice] is not :inside | :running }
        }))
  }

  // One pass is enough, since each machine comes after all of its choices.
  var is_held = List<Bool>()
  for id, machine in dock.manifest.machines {
    is_held.push(
      is_in_play[id]
        and (id == missing
          or machine.needs.any(
            need => need.any(choice => is_held[choice]) and not dock.meets(need)
          ))
    )
  }

  is_held
}

fn holdup_of(dock: Dock, is_in_play: [Bool], missing: MachineId) -> Holdup {
  require missing < dock.places.size and is_in_play.size == dock.places.size

  spec held = held_up_by(dock, is_in_play, missing)
  claim result.machine == missing and result.services == dock.manifest.services_on(held).size
  claim result.dependents == range_list(0, held.size).count(id => held[id] and id != missing)

  is_held = held_up_by(dock, is_in_play, missing)
  services = dock.manifest.services_on(is_held)
  dependents = is_held.count(it => it) - if is_held[missing] { 1 } else { 0 }
  proof count_without(is_held, missing, is_held.size)
  Holdup { machine: missing, services: services.size, dependents }
}

pub fn worst(dock: Dock) -> Holdup? {
  spec in_play = losses.in_play(dock)
  claim (result is none) == (every place in dock.places { place != :truck })
  claim if result is some(found) {
    dock.places.get(found.machine) == some(Place.truck)
      and found == holdup_of(dock, in_play, found.machine)
      and every id in 0..dock.places.size {
        dock.places[id] != :truck or holdup_of(dock, in_play, id).services <= found.services
      }
  }

  // A tie goes to the machine with more dependents.
  claim if result is some(found) {
    every id in 0..dock.places.size {
      rival = holdup_of(dock, in_play, id)
      if dock.places[id] == :truck and rival.services == found.services {
        rival.dependents <= found.dependents
      }
    }
  }

  is_in_play = losses.in_play(dock)
  var worst_yet: Holdup? = none
  for id, place in dock.places {
    if place != :truck { continue }
    holdup = holdup_of(dock, is_in_play, id)
    if worst_yet is some(other) and other.weight() >= holdup.weight() { continue }
    worst_yet = holdup
  }

  worst_yet
}

fn Holdup.weight(self) -> (Int, Int) { (@services, @dependents) }
