// What the write-offs cost: the machines that are stuck, and the services that are cut off.
import unicode
import ./dock { Dock }
import ./manifest { MachineId, Need }

part proofs/losses

// Says for each machine whether it's stuck.
pub fn stuck(dock: Dock) -> List<Bool> {
  claim marks_the_stuck(dock, result)

  // One pass is enough, since each machine comes after all of its choices.
  var is_stuck = List<Bool>()
  for id, machine in dock.manifest.machines {
    is_stuck.push(
      not dock.places[id].is_written_off()
        and machine.needs.any(need => is_hopeless(need, dock, is_stuck))
    )
  }

  is_stuck
}

// A machine that isn't written off is stuck if it has a need whose every choice is written off or
// stuck.
pub spec fn marks_the_stuck(dock: Dock, is_stuck: [Bool]) -> Bool {
  is_stuck.size == dock.places.size and every id in 0..is_stuck.size {
    is_stuck[id]
      == (dock.places[id] is not :lost | :set_aside(_)
        and any need in dock.manifest.machines[id].needs {
          every choice in need {
            dock.places[choice] is :lost | :set_aside(_) or is_stuck[choice]
          }
        })
  }
}

fn is_hopeless(need: Need, dock: Dock, is_stuck: [Bool]) -> Bool {
  need.all(choice => dock.places[choice].is_written_off() or is_stuck[choice])
}

// Says for each machine whether it's neither written off nor stuck.
pub fn in_play(dock: Dock) -> List<Bool> {
  claim result.size == dock.places.size
  claim every id in 0..result.size {
    result[id] == (dock.places[id] is not :lost | :set_aside(_) and not stuck(dock)[id])
  }

  is_stuck = stuck(dock)
  List.filled_by(is_stuck.size, id => not is_stuck[id] and not dock.places[id].is_written_off())
}

// Follows needs that can't be met, from a stuck machine to a box that's written off.
pub fn to_blame(dock: Dock, id: MachineId) -> MachineId? {
  require id < dock.places.size
  claim (result is not none) == stuck(dock)[id]
  claim if result is some(box) { dock.places.get(box) is some(:lost | :set_aside(_)) }

  is_stuck = stuck(dock)
  if not is_stuck[id] { return none }
  var at = id
  while is_stuck[at] {
    needs = dock.manifest.machines[at].needs
    at = (needs.first_where(need => is_hopeless(need, dock, is_stuck)) else panic("it's stuck"))[0]
  }

  at
}

// The services that only stuck and written-off machines give, each under its key.
pub fn cut_off(dock: Dock) -> Map<Text, Text> {
  spec machines = dock.manifest.machines
  claim every key: Text {
    result.has(key)
      == ((any machine in machines { machine.gives(key) })
        and every id, machine in machines { not machine.gives(key) or not in_play(dock)[id] })
  }

  remaining = dock.manifest.services_on(in_play(dock))
  var found = Map<Text, Text>()
  for id, machine in dock.manifest.machines {
    invariant every known: Text {
      found.has(known)
        == (not remaining.has(known) and any earlier in 0..id { machines[earlier].gives(known) })
    }

    spec before = found
    for at, service in machine.services {
      invariant every known: Text {
        found.has(known)
          == (before.has(known)
            or (not remaining.has(known)
              and any earlier in 0..at { unicode.name_key(machine.services[earlier]) == known }))
      }

      key = unicode.name_key(service)
      if not remaining.has(key) and not found.has(key) { found[key] = service }
    }
  }

  found
}
