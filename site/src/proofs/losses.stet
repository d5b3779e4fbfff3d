// What being stuck comes to, and why nothing else is ever stranded.
// The page runs none of this: only claims call the ordinary functions here.
part of losses

// A stuck machine could never go inside: whatever dock the move comes to, it isn't inside unless a
// box that's now written off is too.
pub proof fn stuck_stays_out(dock: Dock, later: Dock, id: MachineId) {
  require identical(later.manifest, dock.manifest)
  require every box, place in dock.places {
    place is not :lost | :set_aside(_) or later.places[box] is not :inside | :running
  }

  require id < dock.places.size and stuck(dock)[id]
  claim later.places[id] is not :inside | :running
  decreases id

  prove every earlier in 0..id {
    if stuck(dock)[earlier] { later.places[earlier] is not :inside | :running }
  } by {
    stuck_stays_out(dock, later, earlier)
  }
}

// Every other machine that isn't written off could go inside, with no written-off box coming back.
pub proof fn the_rest_can_go_in(dock: Dock) {
  spec ending = all_taken_in(dock, stuck(dock))
  claim every id, place in dock.places {
    if place is :lost | :set_aside(_) {
      ending.places[id] == place
    } else {
      stuck(dock)[id] or ending.places[id] is :inside | :running
    }
  }
}

// Takes each machine in turn off the truck or its cart, as far as the dock allows.
fn all_taken_in(dock: Dock, is_stuck: [Bool]) -> Dock {
  proved require marks_the_stuck(dock, is_stuck)
  claim has_taken_in(result, dock, is_stuck, dock.places.size)

  var later = copy dock
  for next, place in dock.places {
    invariant has_taken_in(later, dock, is_stuck, next)

    later.apply(if place == :truck { :check_in } else { :send_in }, next)
  }

  later
}

spec fn has_taken_in(later: Dock, dock: Dock, is_stuck: [Bool], count: Int) -> Bool {
  identical(later.manifest, dock.manifest) and every id, place in dock.places {
    if id >= count or place is :lost | :set_aside(_) {
      later.places[id] == place
    } else {
      is_stuck[id] or later.places[id] is :inside | :running
    }
  }
}

// Nothing is stranded: once the truck is empty, some machine is called for as long as any that's
// parked isn't stuck.
pub proof fn nothing_is_stranded(dock: Dock, parked: MachineId) {
  require every place in dock.places { place != :truck }
  require parked < dock.places.size and dock.places[parked].is_parked() and not stuck(dock)[parked]
  claim not dock.called().is_empty()
  decreases parked

  prove every earlier in 0..parked {
    if dock.places[earlier].is_parked() and not stuck(dock)[earlier] {
      not dock.called().is_empty()
    }
  } by {
    nothing_is_stranded(dock, earlier)
  }
}

// With nothing written off, nothing is stuck.
pub proof fn only_write_offs_strand(dock: Dock, id: MachineId) {
  require every place in dock.places { place is not :lost | :set_aside(_) }
  require id < dock.places.size
  claim not stuck(dock)[id]
  decreases id

  prove every earlier in 0..id { not stuck(dock)[earlier] } by {
    only_write_offs_strand(dock, earlier)
  }
}
