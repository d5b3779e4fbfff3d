// The lemmas behind the claims of `correct`.
part of corrections

spec fn is_replay(dock: Dock, manifest: Manifest, log: [Step]) -> Bool {
  identical(dock, replayed(manifest, log)) and identical(dock.manifest, manifest)
}

// Two waiting lines match if the same machines have had turns, and the same ones are still parked.
proof fn same_turns_give_same_line(
  before: Dock,
  turns: [MachineId],
  after: Dock,
  new_turns: [MachineId],
) {
  require agree_on_shared_machines(before, after)
  require are_same_machines(before.manifest, turns, after.manifest, new_turns)
  claim are_same_machines(
    before.manifest,
    turns.filter(id => before.places[id].is_parked()),
    after.manifest,
    new_turns.filter(id => after.places[id].is_parked()),
  )

  if turns.size > 0 {
    last = turns.size - 1
    same_turns_give_same_line(before, turns[..last], after, new_turns[..last])
  }
}

// If the next step leaves the docks alike, the history goes on. If it doesn't, no other log could
// do better, since a tag names just one machine.
proof fn next_step_decides(
  move: Move,
  manifest: Manifest,
  log: [Step],
  step: Step,
  before: Dock,
  after: Dock,
) {
  spec longer = log + [step]

  require longer.size <= move.log.size
  require are_same_steps(move.manifest, move.log[..longer.size], manifest, longer)
  require parks_the_same_machines(move, longer)
  require is_replay(before, move.manifest, move.log[..longer.size])
  require is_replay(after, manifest, longer)

  claim if are_alike(before, after) and has_same_history(move, manifest, log) {
    has_same_history(move, manifest, longer)
  }

  claim if not are_alike(before, after) { cannot_be_carried_over(move, manifest) }
}
