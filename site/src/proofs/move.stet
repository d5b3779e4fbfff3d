// Undo takes back just what a step did.
// The page runs none of this: only claims call the ordinary functions here.
part of move

// Undo puts back the whole dock: each machine's place, its damage and the waiting order.
pub proof fn undo_restores(before: Move, action: Action, id: MachineId, now: Moment) {
  require before.dock().allows(action, id)

  spec after = done_and_undone(before, action, id, now)
  claim identical(after, before) and identical(after.dock(), before.dock())
}

fn done_and_undone(before: Move, action: Action, id: MachineId, now: Moment) -> Move {
  var move = copy before
  _ = move.act(action, id, now)
  _ = move.undo()
  move
}

// The same goes for a step that's taken by typing a tag.
pub proof fn undo_restores_after_tag(before: Move, action: Action, typed: Str, now: Moment) {
  require before.manifest.search(typed).matches is [id] and before.dock().allows(action, id)

  spec after = typed_and_undone(before, action, typed, now)
  claim identical(after, before) and identical(after.dock(), before.dock())
}

fn typed_and_undone(before: Move, action: Action, typed: Str, now: Moment) -> Move {
  var move = copy before
  _ = move.act_on_tag(action, typed, now)
  _ = move.undo()
  move
}
