// A put-back undoes a write-off, and the line keeps its order.
// The page runs none of this: only claims call the ordinary functions here.
part of dock

// Dock.apply, in a form that a claim can call. This isn't a spec function, since one of those can't
// assume that a call which edits its argument returns.
pub fn applied(take dock: Dock, action: Action, id: MachineId, must_park: Bool = false) -> Dock {
  dock.apply(action, id, must_park: must_park)
  dock
}

// Setting a machine aside and putting it straight back is always allowed, and changes nothing but
// that the machine isn't running.
pub proof fn put_back_restores(before: Dock, id: MachineId) {
  require before.allows(:write_off, id) and before.places[id] != :truck

  spec after = applied(applied(before, :write_off, id), :put_back, id)
  claim after.damage == before.damage and after.waiting() == before.waiting()
  claim every other, place in before.places {
    after.places[other] == if other == id and place == :running { :inside } else { place }
  }
}

// How the line changes when just one machine changes its place.
proof fn others_keep_their_order(
  turns: [MachineId],
  before: [Place],
  after: [Place],
  id: MachineId,
) {
  require id < before.size and before.size == after.size
  require every other in turns { other < before.size }
  require every other, place in before { other == id or after[other] == place }

  spec line = turns.filter(other => before[other].is_parked())
  spec new_line = turns.filter(other => after[other].is_parked())
  claim if before[id].is_parked() == after[id].is_parked() or not turns.has(id) { new_line == line }
  claim if not after[id].is_parked() { new_line == line.filter(other => other != id) }
  claim if not before[id].is_parked() { line == new_line.filter(other => other != id) }

  if turns.size > 0 {
    others_keep_their_order(turns[..turns.size - 1], before, after, id)
  }
}
