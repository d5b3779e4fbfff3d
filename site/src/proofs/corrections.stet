// The lemmas behind the claims of `correct`.
part of corrections

spec fn is_replay(dock: Dock, manifest: Manifest, log: [Step]) -> Bool {
  identical(dock, replayed(manifest, log)) and identical(dock.manifest, manifest)
}

// Two waiting lines still match once the same machine has left both.
proof fn leaving_keeps_lines_alike(
  before: Manifest,
  line: [MachineId],
  id: MachineId,
  after: Manifest,
  new_line: [MachineId],
  new_id: MachineId,
) {
  require is_same_machine(before, id, after, new_id)
  claim if are_same_machines(before, line, after, new_line) {
    are_same_machines(
      before,
      line.filter(other => other != id),
      after,
      new_line.filter(other => other != new_id),
    )
  }

  if line.size > 0 and new_line.size == line.size {
    last = line.size - 1
    leaving_keeps_lines_alike(before, line[..last], id, after, new_line[..last], new_id)
  }
}

// If the next step leaves the docks alike, the history goes on. If it doesn't, no other log could
// do better, since a tag names just one machine.
proof fn next_step_decides(
  move: Move,
  manifest: Manifest,
  log: [Step],
  step: Step,
  before: Dock,
  after: Dock,
) {
  spec longer = log + [step]

  require longer.size <= move.log.size
  require are_same_steps(move.manifest, move.log[..longer.size], manifest, longer)
  require parks_the_same_machines(move, longer)
  require is_replay(before, move.manifest, move.log[..longer.size])
  require is_replay(after, manifest, longer)

  claim if are_alike(before, after) and has_same_history(move, manifest, log) {
    has_same_history(move, manifest, longer)
  }

  claim if not are_alike(before, after) { cannot_be_carried_over(move, manifest) }
}
