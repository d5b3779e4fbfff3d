// What the write-offs cost: the machines that are stuck, and the services that are cut off.
import unicode
import ./dock { Dock }
import ./manifest { MachineId, Need }

// Says for each machine whether it's stuck.
pub fn stuck(dock: Dock) -> List<Bool> {
  claim marks_the_stuck(dock, result)

  // One pass is enough, since each machine comes after all of its choices.
  var is_stuck = List<Bool>()
  for id, machine in dock.manifest.machines {
    is_stuck.push(
      not dock.places[id].is_written_off()
        and machine.needs.any(need => is_hopeless(need, dock, is_stuck))
    )
  }

  is_stuck
}

// A machine that isn't written off is stuck if it has a need whose every choice is written off or
// stuck.
pub spec fn marks_the_stuck(dock: Dock, is_stuck: [Bool]) -> Bool {
  is_stuck.size == dock.places.size and every id in 0..is_stuck.size {
    is_stuck[id]
      == (dock.places[id] is not :lost | :set_aside(_)
        and any need in dock.manifest.machines[id].needs {
          every choice in need {
            dock.places[choice] is :lost | :set_aside(_) or is_stuck[choice]
          }
        })
  }
}

fn is_hopeless(need: Need, dock: Dock, is_stuck: [Bool]) -> Bool {
  need.all(choice => dock.places[choice].is_written_off() or is_stuck[choice])
}

// Says for each machine whether it's neither written off nor stuck.
pub fn in_play(dock: Dock) -> List<Bool> {
  claim result.size == dock.places.size
  claim every id in 0..result.size {
    result[id] == (dock.places[id] is not :lost | :set_aside(_) and not stuck(dock)[id])
  }

  is_stuck = stuck(dock)
  List.filled_by(is_stuck.size, id => not is_stuck[id] and not dock.places[id].is_written_off())
}

// Follows needs that can't be met, from a stuck machine to a box that's written off.
pub fn to_blame(dock: Dock, id: MachineId) -> MachineId? {
  require id < dock.places.size
  claim (result is not none) == stuck(dock)[id]
  claim if result is some(box) { dock.places.get(box) is some(:lost | :set_aside(_)) }

  is_stuck = stuck(dock)
  if not is_stuck[id] { return none }
  var at = id
  while is_stuck[at] {
    needs = dock.manifest.machines[at].needs
    at = (needs.first_where(need => is_hopeless(need, dock, is_stuck)) else panic("it's stuck"))[0]
  }

  at
}

// The services that only stuck and written-off machines give, each under its key.
pub fn cut_off(dock: Dock) -> Map<Text, Text> {
  spec machines = dock.manifest.machines
  claim every key: Text {
    result.has(key)
      == ((any machine in machines { machine.gives(key) })
        and every id, machine in machines { not machine.gives(key) or not in_play(dock)[id] })
  }

  remaining = dock.manifest.services_on(in_play(dock))
  var found = Map<Text, Text>()
  for id, machine in dock.manifest.machines {
    invariant every known: Text {
      found.has(known)
        == (not remaining.has(known) and any earlier in 0..id { machines[earlier].gives(known) })
    }

    spec before = found
    for at, service in machine.services {
      invariant every known: Text {
        found.has(known)
          == (before.has(known)
            or (not remaining.has(known)
              and any earlier in 0..at { unicode.name_key(machine.services[earlier]) == known }))
      }

      key = unicode.name_key(service)
      if not remaining.has(key) and not found.has(key) { found[key] = service }
    }
  }

  found
}

// A stuck machine could never go inside: whatever dock the move comes to, it isn't inside unless a
// box that's now written off is too.
pub proof fn stuck_stays_out(dock: Dock, later: Dock, id: MachineId) {
  require identical(later.manifest, dock.manifest)
  require every box, place in dock.places {
    place is not :lost | :set_aside(_) or later.places[box] is not :inside | :running
  }

  require id < dock.places.size and stuck(dock)[id]
  claim later.places[id] is not :inside | :running
  decreases id

  prove every earlier in 0..id {
    if stuck(dock)[earlier] { later.places[earlier] is not :inside | :running }
  } by {
    stuck_stays_out(dock, later, earlier)
  }
}

// Every other machine that isn't written off could go inside, with no written-off box coming back.
pub proof fn the_rest_can_go_in(dock: Dock) {
  spec ending = all_taken_in(dock, stuck(dock))
  claim every id, place in dock.places {
    if place is :lost | :set_aside(_) {
      ending.places[id] == place
    } else {
      stuck(dock)[id] or ending.places[id] is :inside | :running
    }
  }
}

// Takes each machine in turn off the truck or its cart, as far as the dock allows.
fn all_taken_in(dock: Dock, is_stuck: [Bool]) -> Dock {
  proved require marks_the_stuck(dock, is_stuck)
  claim has_taken_in(result, dock, is_stuck, dock.places.size)

  var later = copy dock
  for next, place in dock.places {
    invariant has_taken_in(later, dock, is_stuck, next)

    later.apply(if place == :truck { :check_in } else { :send_in }, next)
  }

  later
}

spec fn has_taken_in(later: Dock, dock: Dock, is_stuck: [Bool], count: Int) -> Bool {
  identical(later.manifest, dock.manifest) and every id, place in dock.places {
    if id >= count or place is :lost | :set_aside(_) {
      later.places[id] == place
    } else {
      is_stuck[id] or later.places[id] is :inside | :running
    }
  }
}

// Nothing is stranded: once the truck is empty, some machine is called for as long as any that's
// parked isn't stuck.
pub proof fn nothing_is_stranded(dock: Dock, parked: MachineId) {
  require every place in dock.places { place != :truck }
  require parked < dock.places.size and dock.places[parked].is_parked() and not stuck(dock)[parked]
  claim not dock.called().is_empty()
  decreases parked

  prove every earlier in 0..parked {
    if dock.places[earlier].is_parked() and not stuck(dock)[earlier] {
      not dock.called().is_empty()
    }
  } by {
    nothing_is_stranded(dock, earlier)
  }
}

// With nothing written off, nothing is stuck.
pub proof fn only_write_offs_strand(dock: Dock, id: MachineId) {
  require every place in dock.places { place is not :lost | :set_aside(_) }
  require id < dock.places.size
  claim not stuck(dock)[id]
  decreases id

  prove every earlier in 0..id { not stuck(dock)[earlier] } by {
    only_write_offs_strand(dock, earlier)
  }
}
